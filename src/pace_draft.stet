// The plan as it stands during one round of src/pacing, and the moves that alter it.
import time { DayNumber }
import ./baseline { Baseline, Opening }
import ./coverage { Bottleneck, Coverage, Delta, Fruit }
import ./pace_options { RipeningRoom }
import ./revising
import ./schedule { Revision, Run, Schedule }

// What becomes of the plan's runs. One that's added is as large as it could be, until it's booked.
pub type Runs = same | add(Run) | revise(Revision)

// Taking one of a room's options, which fills `gain` more boxes within the plan's days.
pub data Move { option: Size, gain: Int = 0, runs: Runs = :same }

// The least is the best. Doing nothing is the first option, so a change that's to spare loses to
// taking it back. Every move that's made ranks ahead of the plan as it stands, so the search ends.
fn Move.rank(self) -> (Int, Int, Size) {
  more_runs = match @runs {
    :same => 0
    :add(_) => 1
    :revise(revision) => revision.added.size - revision.removed.size
  }

  (-@gain, more_runs, @option)
}

pub fn Move.beats(self, other: Move) -> Bool { @rank() < other.rank() }

// A way to add a run. `fruit` is the run's own, and `delta` also has what it takes from another.
pub data Addition { runs: Runs, fruit: Fruit, delta: Delta }

// A run, and the bottleneck that an option would have to clear for the plan to do without it.
pub data Booking { run: Run, bottleneck: Bottleneck }

// A new run ahead of a loaded room's first, and the bottleneck that an option would have to clear
// to make up for what that one loses.
pub data HeadStart { addition: Addition, bottleneck: Bottleneck }

pub type Draft {
  pub readonly last_day: DayNumber,
  pub readonly planned: Schedule,
  pub readonly covered: Coverage,
  pub readonly gap_bottleneck: Bottleneck,
  pub readonly openings: List<Opening>,  // best first

  // A move can put the bottlenecks in these out of date, but then there's another round.
  pub readonly bookings: List<Booking>,  // for the runs that the round began with
  pub readonly head_starts: List<Frozen<HeadStart>> = [],
}

pub fn Draft.new(base: Baseline, runs: [Run], take openings: List<Opening>) -> Draft {
  (last_day, planned, covered) = (base.last_day, base.booked_with(runs), base.covered_with(runs))
  bookings = find_bookings(planned, covered)
  gap_bottleneck = covered.gap_bottleneck(last_day)
  var draft = Draft { last_day, planned, covered, gap_bottleneck, openings, bookings }
  draft.head_starts = draft.find_head_starts()
  draft
}

fn find_bookings(planned: Schedule, covered: Coverage) -> List<Booking> {
  var by_fruit = Map<Fruit, Bottleneck>()  // Many runs are alike.
  planned.runs.filter_map(run => {
    delta = revising.delta_of(try planned.without(run), covered)
    fruit = covered.fruit_of(run.course(), run.boxes())
    bottleneck = by_fruit.get_or_insert_by(fruit, () => covered.bottleneck_without(fruit))
    Booking { run, bottleneck: bottleneck_left_by(delta, run, bottleneck) }
  })
}

fn Draft.find_head_starts(self) -> List<Frozen<HeadStart>> {
  if @gap_bottleneck.lacking == 0 { return [] }
  var found = List<Frozen<HeadStart>>(), seen = Set<Delta>()  // Many of them come to the same.
  for first in @planned.first_in_loaded_rooms() {
    bottleneck = @covered.bottleneck_without(@covered.fruit_of(first.course(), first.boxes()))
    for Opening { course, kind } in @openings {
      for revision in @planned.ways_to_precede(first, course) {
        delta = revising.delta_of(revision, @covered)
        if not seen.add(delta) { continue }
        fruit = delta.first_where(each => each.kind == kind) else panic("it has the new run")
        found.push(Frozen.of(HeadStart {
          bottleneck: bottleneck_left_by(delta, first, bottleneck),
          addition: Addition { runs: :revise(revision), fruit, delta },
        }))
      }
    }
  }

  found
}

// The bottleneck after a delta that revises the run, given the one without any of the run's fruit.
fn bottleneck_left_by(delta: Delta, run: Run, bottleneck: Bottleneck) -> Bottleneck {
  lacking = bottleneck.lacking - run.boxes() - bottleneck.share_of(delta)
  Bottleneck { ..copy bottleneck, lacking }
}

// ## Trying a move

// The draft's coverage with one of a room's options, and the runs as they are.
pub data Trial {
  last_day: DayNumber,
  option: Size,
  covered: Coverage,
  gain: Int,
  keeps_promises: Bool,
}

// `covered` is the draft's coverage with none of the room's fruit.
pub fn Trial.new(
  last_day: DayNumber,
  take covered: Coverage,
  room: RipeningRoom,
  option: Size,
) -> Trial {
  covered.exchange([], room.options[option].fruit)
  (gain, keeps_promises) = (covered.gain_until(last_day), covered.keeps_promises())
  Trial { last_day, option, covered, gain, keeps_promises }
}

// What the option gains with this delta too, or none if that breaks a promise.
pub fn Trial.gain_with(self, delta: Delta) -> Int? {
  (try @covered.try_delta(delta)).gain_until(@last_day)
}

// ## Making a move

pub fn Draft.make(edit self, room: RipeningRoom, move: Move) {
  option = room.options[move.option]
  @covered.exchange(room.current().fruit, option.fruit)
  @planned.move_end(room.at, option.ends_on)
  match move.runs {
    :same => {}
    :add(largest) => @book_part_of(largest)
    :revise(revision) => @revise(revision)
  }

  @covered.promise_until(@last_day)
  @gap_bottleneck = @covered.gap_bottleneck(@last_day)
  if move.runs is not :same { @head_starts = @find_head_starts() }
}

fn Draft.revise(edit self, revision: Revision) {
  @covered = @covered.try_delta(revising.delta_of(revision, @covered)) else panic("it was tried")
  @planned.revise(revision)
  @bookings.retain(booking => not revision.removed.has(booking.run))
}

// Books as much of a run as is of use.
fn Draft.book_part_of(edit self, largest: Run) {
  fruit = @covered.fruit_of(largest.course(), largest.boxes())
  var trial = copy @covered
  trial.add(fruit)
  trial.promise_until(@last_day)
  needed = largest.boxes() - trial.withdraw(fruit)
  if needed == 0 { return }

  run = @planned.cut_to(largest, needed)
  @covered.add(Fruit { ..fruit, boxes: run.boxes() })
  @planned.book(run)
}
