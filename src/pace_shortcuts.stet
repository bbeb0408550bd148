// Says which moves src/pace_search can skip. Trying one takes far longer than a bound on what it
// could gain, so most are ruled out by those.
import bitset { BitSet }
import ./baseline { Opening }
import ./coverage { Bottleneck, Coverage, Delta, Fruit, Kind }
import ./pace_draft { Addition, Booking, Draft, HeadStart, Move, Trial }
import ./pace_options { RipeningRoom }
import ./revising
import ./schedule { Revision, Run }

// A coverage, and the bottleneck that each delta would leave in it, once that has been asked. Many
// moves share a delta, which this lets them try just once.
type Bottlenecks { covered: Coverage, by_delta: Map<Delta, Bottleneck> = Map() }

// If it's false, the delta breaks a promise even with the added fruit.
fn Bottlenecks.could_clear(edit self, delta: Delta, added: [Fruit]) -> Bool {
  bottleneck = @by_delta.get_or_insert_by(delta, () => @covered.bottleneck_with(delta))
  bottleneck.could_be_cleared_by(added)
}

// The shortcuts for one room.
pub type Shortcuts {
  draft: read Draft,
  room: read RipeningRoom,
  replaceable: List<read Booking>,  // those that the room has enough boxes to stand in for
  emptied: Bottlenecks,             // with none of the room's fruit
}

// `emptied` is the draft's coverage with none of the room's fruit.
pub fn Shortcuts.new(draft: Draft, room: RipeningRoom, emptied: Coverage) -> Shortcuts {
  fruit = room.current().fruit
  boxes = fruit.sum(each => each.boxes)
  var replaceable = List<read Booking>()
  for booking in draft.bookings {
    could_bring = boxes - booking.bottleneck.share_of(fruit)
    if could_bring >= booking.bottleneck.lacking { replaceable.push(booking) }
  }

  Shortcuts { draft, room, replaceable, emptied: Bottlenecks { covered: emptied } }
}

// A bound on what an option could gain, with this delta.
fn Shortcuts.most_gain(self, option: Size, delta: [Fruit] = []) -> Int {
  bottleneck = @draft.gap_bottleneck
  min(@room.brings(option, bottleneck) + bottleneck.share_of(delta), bottleneck.lacking)
}

// ## Before an option's trial

pub fn Shortcuts.could_win_alone(self, option: Size, best: Move) -> Bool {
  Move { option, gain: @most_gain(option) }.beats(best)
}

fn Shortcuts.brings_enough(self, option: Size, bottleneck: Bottleneck) -> Bool {
  @room.brings(option, bottleneck) >= bottleneck.lacking
}

// The runs that an option could make needless.
pub fn Shortcuts.runs_to_drop(self, option: Size) -> List<Run> {
  @replaceable.filter(each => @brings_enough(option, each.bottleneck)).map(each => each.run)
}

// No run that could be booked as things are would help a gap. So unless the option's own fruit gets
// further, a gap can only gain from a run in the days that it frees the room.
pub fn Shortcuts.openings(self, option: Size) -> List<Opening> {
  if @most_gain(option) > 0 { return @draft.openings }
  (sooner, later) = (@room.options[option].ends_on, @room.current().ends_on)
  @draft.openings.filter(each => {
    sooner <= each.course.started_on < later and @draft.gap_bottleneck.kinds.has(each.kind)
  })
}

// The head starts that an option could make up for, and that could then gain something.
pub fn Shortcuts.head_starts(self, option: Size) -> List<Frozen<HeadStart>> {
  brought = @room.brings(option, @draft.gap_bottleneck)
  @draft.head_starts.filter(each => {
    brought + @draft.gap_bottleneck.share_of(each.addition.delta) > 0
      and @brings_enough(option, each.bottleneck)
  })
}

// ## Dropping a run

pub fn Shortcuts.is_worth_dropping(
  edit self,
  trial: Trial,
  revision: Revision,
  best: Move,
) -> Bool {
  // If the option breaks a promise, only waiting fruit that moves to a later run can make it up.
  moves_fruit = not revision.added.is_empty()
  if not trial.keeps_promises and not moves_fruit { return false }

  at_best = Move { option: trial.option, gain: max(trial.gain, 0), runs: :revise(revision) }
  if not at_best.beats(best) { return false }
  not moves_fruit or @could_make_up(trial.option, revising.delta_of(revision, trial.covered))
}

// If it's false, the delta breaks a promise even with the option's fruit.
fn Shortcuts.could_make_up(edit self, option: Size, delta: Delta) -> Bool {
  @emptied.could_clear(delta, @room.options[option].fruit)
}

// ## Adding a run

// What's known so far about the runs that could go with one option.
pub type Sieve {
  option: Size,
  kinds: BitSet,                  // those that could still be of use
  owed: Int,                      // the fewest boxes that would make up for what the option takes
  tried: Map<Kind, Int> = Map(),  // the most boxes in a run that took nothing from another
  changed: Bottlenecks,           // with the option's fruit
}

pub fn Sieve.new(trial: Trial) -> Sieve {
  Sieve {
    option: trial.option,
    kinds: trial.covered.kinds_to_gain(trial.last_day),
    owed: trial.covered.owed(),
    changed: Bottlenecks { covered: trial.covered },
  }
}

pub fn Sieve.wants(self, kind: Kind) -> Bool { @kinds.has(kind) }

// A run that can't get to a gap only makes up for what the option takes, so one is enough.
pub fn Sieve.note_gain(edit self, draft: Draft) { @kinds.retain_all(draft.gap_bottleneck.kinds) }

// A run is no use if one of its kind that was as large, and took nothing from another, came before.
pub fn Shortcuts.is_worth_adding(
  edit self,
  edit sieve: Sieve,
  addition: Addition,
  best: Move,
) -> Bool {
  Addition { runs, fruit, delta } = addition
  if not sieve.wants(fruit.kind) or fruit.boxes < sieve.owed { return false }
  if fruit.boxes <= (sieve.tried.get(fruit.kind) else 0) { return false }
  loss = delta.first_where(each => each.boxes < 0)
  if loss is none { sieve.tried[fruit.kind] = fruit.boxes }

  at_best = Move { option: sieve.option, gain: @most_gain(sieve.option, delta), runs }
  if not at_best.beats(best) { return false }

  lost = loss else return true
  sieve.changed.could_clear([lost], delta.filter(each => each.boxes > 0))
    and @could_make_up(sieve.option, delta)
}
