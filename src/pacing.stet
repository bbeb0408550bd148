// Chooses which rooms to warm or cool, given the runs that a plan has. It tries every pace and
// length in one room after another, and takes any that's better for the plan at no order's cost.
// Rooms are known by their positions.
import time { DayNumber }
import ./allocation { Supply, positions }
import ./baseline { Baseline, Opening }
import ./coverage { Bottleneck, Coverage, Delta, Fruit, Kind }
import ./pace_options { Programs, RipeningRoom }
import ./revising
import ./ripening { PaceChange }
import ./schedule { Revision, Run, Schedule }

// With more rooms ripening, later rounds only go back to those that have a change, to see that it's
// still needed.
const most_rooms_for_full_search = 30

pub type Pacing {
  pub readonly changes: List<PaceChange?>,  // for each room, the one that's chosen
  rooms: List<RipeningRoom>,
  has_searched: Bool = false,
}

// Starts with no changes, as the baseline does.
pub fn Pacing.new(base: Baseline, supplies: [Supply], programs: Programs) -> Pacing {
  Pacing {
    changes: List.filled(programs.running.size, none),
    rooms: programs.ripening_rooms(base.today, supplies, base.covered),
  }
}

// Goes through the rooms once, and makes its changes in the baseline. Returns the runs that the
// plan then has, or none if it's unaltered. Of new runs that do equally well, it takes the first of
// `best_first`, but prefers one that ends within the plan's days.
pub fn Pacing.improve(
  edit self,
  edit base: Baseline,
  runs: [Run],
  best_first: [Opening],
) -> List<Run>? {
  if @rooms.is_empty() { return none }
  is_hasty = replace(edit @has_searched, true) and @rooms.size > most_rooms_for_full_search
  openings = best_first.sorted_by(opening => opening.course.ready_on() > base.last_day)
  var draft = Draft.new(base, runs, openings), is_altered = false
  for edit room in @rooms {
    if is_hasty and room.current().change is none { continue }
    move = draft.best_move(room) else continue
    base.switch(room, move.option)
    draft.make(room, move)
    room.chosen = move.option
    @changes[room.at] = room.current().change
    is_altered = true
  }

  if is_altered { draft.planned.runs } else { none }
}

// ## The search in one room

// A run, and what a change would have to bring for the plan to do without it.
data Booking { run: Run, bottleneck: Bottleneck }

// A new run ahead of a loaded room's first. `fruit` is its own, `delta` is all that it adds and
// takes away, and `bottleneck` is what an option would have to bring to make up for that.
data HeadStart { revision: Revision, fruit: Fruit, delta: Delta, bottleneck: Bottleneck }

// The plan as it stands.
data Draft {
  last_day: DayNumber,
  planned: Schedule,
  covered: Coverage,
  gap_bottleneck: Bottleneck,
  openings: List<Opening>,

  // A move can put the bottlenecks in these out of date, but then there's another round.
  bookings: List<Booking>,  // one for each run that the round began with
  head_starts: List<HeadStart> = [],
}

fn Draft.new(base: Baseline, runs: [Run], take openings: List<Opening>) -> Draft {
  (last_day, planned, covered) = (base.last_day, base.booked_with(runs), base.covered_with(runs))
  var by_fruit = Map<Fruit, Bottleneck>()  // Many runs are alike.
  bookings = planned.runs.filter_map(run => {
    delta = revising.delta_of(try planned.without(run), covered)
    fruit = covered.fruit_of(run.course(), run.boxes)
    bottleneck = by_fruit.get_or_insert_by(fruit, () => covered.bottleneck_without(fruit))
    Booking { run, bottleneck: bottleneck_left_by(delta, run, bottleneck) }
  })

  gap_bottleneck = covered.gap_bottleneck(last_day)
  var draft = Draft { last_day, planned, gap_bottleneck, covered, openings, bookings }
  draft.head_starts = draft.find_head_starts()
  draft
}

// What would have to be made up after a delta, given the bottleneck without all of a run's fruit.
fn bottleneck_left_by(delta: Delta, run: Run, bottleneck: Bottleneck) -> Bottleneck {
  Bottleneck {
    ..copy bottleneck,
    lacking: bottleneck.lacking - run.boxes - bottleneck.share_of(delta),
  }
}

fn Draft.find_head_starts(self) -> List<HeadStart> {
  if @gap_bottleneck.lacking == 0 { return [] }
  var found = List<HeadStart>(), seen = Set<Delta>()  // Many of them come to the same.
  for first in @planned.first_in_loaded_rooms() {
    bottleneck = @covered.bottleneck_without(@covered.fruit_of(first.course(), first.boxes))
    for Opening { course, kind } in @openings {
      for revision in @planned.ways_to_precede(first, course) {
        delta = revising.delta_of(revision, @covered)
        if not seen.add(delta) { continue }
        fruit = delta.first_where(each => each.kind == kind) else panic("it has the new run")
        found.push(HeadStart {
          revision,
          fruit,
          delta,
          bottleneck: bottleneck_left_by(delta, first, bottleneck),
        })
      }
    }
  }

  found
}

// A coverage, and the bottleneck that each delta that has been asked about would leave in it. Many
// trials share a part, which this lets them try just once.
type Bottlenecks { covered: Coverage, by_delta: Map<Delta, Bottleneck> = Map() }

// If it's false, the delta breaks a promise even with the added fruit.
fn Bottlenecks.could_clear(edit self, delta: Delta, added: [Fruit]) -> Bool {
  bottleneck = @by_delta.get_or_insert_by(delta, () => @covered.bottleneck_with(delta))
  bottleneck.could_be_cleared_by(added)
}

// What becomes of the plan's runs. One that's added is as large as it could be, until it's booked.
type Runs = same | add(Run) | revise(Revision)

// Taking one of a room's options, which fills `gain` more boxes within the plan's days.
data Move { option: Size, gain: Int = 0, runs: Runs = :same }

// The least is the best. Doing nothing is the first option, so a change that's to spare loses to
// taking it back. Every move that's made ranks ahead of the plan as it stands, so the search ends.
fn Move.rank(self) -> (Int, Int, Size) {
  more_runs = match @runs {
    :same => 0
    :add(_) => 1
    :revise(revision) => revision.added.size - revision.removed.size
  }

  (-@gain, more_runs, @option)
}

fn Move.beats(self, other: Move) -> Bool { @rank() < other.rank() }

fn Draft.make(edit self, room: RipeningRoom, move: Move) {
  option = room.options[move.option]
  @covered.exchange(room.current().fruit, option.fruit)
  @planned.move_end(room.at, option.ends_on)
  match move.runs {
    :same => {}
    :add(largest) => @book_part_of(largest)
    :revise(revision) => {
      @covered =
        @covered.try_delta(revising.delta_of(revision, @covered)) else panic("it was tried")
      @planned.revise(revision)
      @bookings.retain(booking => not revision.removed.has(booking.run))
    }
  }

  @covered.promise_until(@last_day)
  @gap_bottleneck = @covered.gap_bottleneck(@last_day)
  if move.runs is not :same { @head_starts = @find_head_starts() }
}

// Books as much of a run as is of use.
fn Draft.book_part_of(edit self, largest: Run) {
  fruit = @covered.fruit_of(largest.course(), largest.boxes)
  var trial = copy @covered
  trial.add(fruit)
  trial.promise_until(@last_day)
  needed = largest.boxes - trial.withdraw(fruit)
  if needed == 0 { return }

  run = @planned.cut_to(largest, needed)
  @covered.add(Fruit { ..fruit, boxes: run.boxes })
  @planned.book(run)
}

// The best move, if any is better than leaving the room as the plan has it. A trial takes far
// longer than a bound on what it could gain, so most are ruled out by those.
fn Draft.best_move(self, room: RipeningRoom) -> Move? {
  current = room.current()
  booked = @planned.runs.filter(run => run.room == room.at)
  droppable = @bookings_replaceable_by(current.fruit)
  var best = Move { option: room.chosen }, emptied = copy @covered
  emptied.exchange(current.fruit, [])

  // which each option's fruit would have to clear
  var bottlenecks = Bottlenecks { covered: copy emptied }
  for at, option in room.options {
    in_the_way = booked.filter(run => run.start_on < option.ends_on)
    needless = droppable.filter(booking => {
      in_the_way.all(other => other == @bookings[booking].run)
        and room.brings(at, @bookings[booking].bottleneck) >= @bookings[booking].bottleneck.lacking
    })

    openings = if in_the_way.is_empty() { @openings_for(room, at) } else { [] }
    head_starts = if in_the_way.is_empty() { @head_starts_for(room, at) } else { [] }
    could_win =
      in_the_way.is_empty() and Move { option: at, gain: @most_gain(room, at) }.beats(best)
    could_add = not openings.is_empty() or not head_starts.is_empty()
    if not could_win and needless.is_empty() and not could_add { continue }

    var changed = copy emptied
    changed.exchange([], option.fruit)
    @try_dropping(edit best, edit bottlenecks, room, at, changed, needless)
    if changed.keeps_promises() {
      alone = Move { option: at, gain: changed.gain_until(@last_day) }
      if could_win and alone.beats(best) { best = alone }

      // Any run that it makes useful is found when the runs are next planned.
      if alone.gain > 0 { continue }
    }

    @try_adding(edit best, edit bottlenecks, room, at, changed, openings, head_starts)
  }

  if best.option == room.chosen { none } else { best }
}

// The runs that this fruit has enough boxes to stand in for, if it ripened at another pace.
fn Draft.bookings_replaceable_by(self, fruit: [Fruit]) -> List<Size> {
  boxes = fruit.sum(each => each.boxes)
  positions(@bookings.size).filter(booking => {
    bottleneck = @bookings[booking].bottleneck
    boxes - bottleneck.share_of(fruit) >= bottleneck.lacking
  })
}

// A bound on what an option could gain, with this other fruit.
fn Draft.most_gain(self, room: RipeningRoom, option: Size, added: [Fruit] = []) -> Int {
  min(
    room.brings(option, @gap_bottleneck) + @gap_bottleneck.share_of(added),
    @gap_bottleneck.lacking,
  )
}

// No run that could be booked as things are would help a gap. So unless the option's own fruit gets
// further, a gap can only gain from a run in the days that it frees the room.
fn Draft.openings_for(self, room: RipeningRoom, option: Size) -> List<Opening> {
  if @most_gain(room, option) > 0 { return @openings }
  (sooner, later) = (room.options[option].ends_on, room.current().ends_on)
  @openings.filter(
    each => sooner <= each.course.started_on < later and @gap_bottleneck.kinds.has(each.kind)
  )
}

// The head starts that an option could make up for, and that could then gain something.
fn Draft.head_starts_for(self, room: RipeningRoom, option: Size) -> List<Size> {
  to_gaps = room.brings(option, @gap_bottleneck)
  positions(@head_starts.size).filter(at => {
    HeadStart { delta, bottleneck, .. } = @head_starts[at]
    to_gaps + @gap_bottleneck.share_of(delta) > 0
      and room.brings(option, bottleneck) >= bottleneck.lacking
  })
}

// Tries an option without each of these runs. `changed` has the option's fruit. If that breaks a
// promise, waiting fruit that moves to a later run may still make up for it.
fn Draft.try_dropping(
  self,
  edit best: Move,
  edit bottlenecks: Bottlenecks,
  room: RipeningRoom,
  option: Size,
  changed: Coverage,
  bookings: [Size],
) {
  if bookings.is_empty() { return }
  (gain, is_owing) = (max(changed.gain_until(@last_day), 0), not changed.keeps_promises())
  for booking in bookings {
    revision = @planned.without(@bookings[booking].run) else continue
    if is_owing and revision.added.is_empty() { continue }
    var move = Move { option, gain, runs: :revise(revision) }
    if not move.beats(best) { return }
    delta = revising.delta_of(revision, changed)
    if not revision.added.is_empty()
        and not bottlenecks.could_clear(delta, room.options[option].fruit) {
      continue
    }

    trial = changed.try_delta(delta) else continue
    move.gain = trial.gain_until(@last_day)
    if move.beats(best) { best = move }
  }
}

// Tries an option with each run that could go with it. One is no use if a run of its kind that was
// as large, and took nothing from another, has been tried.
fn Draft.try_adding(
  self,
  edit best: Move,
  edit bottlenecks: Bottlenecks,
  room: RipeningRoom,
  option: Size,
  changed: Coverage,
  openings: [Opening],
  head_starts: [Size],
) {
  if openings.is_empty() and head_starts.is_empty() { return }
  (kinds, owed) = (changed.kinds_to_gain(@last_day), changed.owed())
  if head_starts.is_empty() and not openings.any(each => kinds.has(each.kind)) { return }

  var moved = copy @planned, tried = Map<Kind, Int>(), has_gained = false
  moved.move_end(room.at, room.options[option].ends_on)
  for Opening { course, kind } in openings {
    // A run that can't get to a gap only makes up for what the option takes, so one is enough.
    if not kinds.has(kind) or (has_gained and not @gap_bottleneck.kinds.has(kind)) { continue }
    run = moved.largest_run(course) else continue
    if run.boxes < owed or run.boxes <= (tried.get(kind) else 0) { continue }
    tried[kind] = run.boxes

    delta = [Fruit { kind, boxes: run.boxes }]
    move = Move { option, gain: @most_gain(room, option, delta), runs: :add(run) }
    if @try_move(edit best, move, changed, delta) { has_gained = true }
  }

  // which each new run's fruit would have to clear
  var losses = Bottlenecks { covered: copy changed }
  for at in head_starts {
    HeadStart { revision, fruit, delta, .. } = @head_starts[at]
    Fruit { kind, boxes } = fruit
    if not kinds.has(kind) or (has_gained and not @gap_bottleneck.kinds.has(kind)) { continue }
    if boxes < owed or boxes <= (tried.get(kind) else 0) { continue }
    move = Move { option, gain: @most_gain(room, option, delta), runs: :revise(revision) }
    if delta.first_where(each => each.boxes < 0) is some(loss) {
      if not move.beats(best) { continue }
      if not losses.could_clear([loss], delta.filter(each => each.boxes > 0)) { continue }
      if not bottlenecks.could_clear(delta, room.options[option].fruit) { continue }
    } else {
      tried[kind] = boxes
    }

    if @try_move(edit best, move, changed, delta) { has_gained = true }
  }
}

// Tries a move that adds a run, if the most that it could gain would make it the best. `changed`
// has its option's fruit, and `delta` is the rest. Returns whether it was found to gain.
fn Draft.try_move(self, edit best: Move, take move: Move, changed: Coverage, delta: Delta) -> Bool {
  if not move.beats(best) { return false }
  trial = changed.try_delta(delta) else return false
  move.gain = trial.gain_until(@last_day)
  if move.gain == 0 { return false }
  if move.beats(best) { best = move }
  true
}
