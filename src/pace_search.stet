// The search for the best move in one room. It tries each of the room's options without one of the
// plan's runs, alone, and with one more run. src/pace_shortcuts says which of those it can skip.
import ./baseline { Opening }
import ./coverage { Fruit }
import ./pace_draft { Addition, Draft, HeadStart, Move, Trial }
import ./pace_options { RipeningRoom }
import ./pace_shortcuts { Shortcuts, Sieve }
import ./revising
import ./schedule { Run }

type Search {
  draft: read Draft,
  room: read RipeningRoom,
  booked: List<Run>,  // in that room
  shortcuts: Shortcuts,
  best: Move,
}

// The best move, if any is better than leaving the room as the plan has it.
pub fn best_move(draft: Draft, room: RipeningRoom) -> Move? {
  var emptied = copy draft.covered
  emptied.exchange(room.current().fruit, [])
  var search = Search {
    draft,
    room,
    booked: draft.planned.runs.filter(run => run.room == room.at),
    shortcuts: Shortcuts.new(draft, room, emptied),
    best: Move { option: room.chosen },
  }

  for option in 0..room.options.size {
    shortlist = search.shortlist(option)
    if shortlist.is_empty() { continue }
    search.try_option(Trial.new(draft.last_day, copy emptied, room, option), shortlist)
  }

  if search.best.option == room.chosen { none } else { search.best }
}

// What's to be tried with one option.
data Shortlist {
  runs_to_drop: List<Run>,
  alone: Bool = false,
  openings: List<Opening> = [],
  head_starts: List<Frozen<HeadStart>> = [],
}

fn Shortlist.adds_nothing(self) -> Bool { @openings.is_empty() and @head_starts.is_empty() }
fn Shortlist.is_empty(self) -> Bool { @runs_to_drop.is_empty() and not @alone and @adds_nothing() }

// If an option would end after a run's start, it's only possible without that run.
fn Search.shortlist(self, option: Size) -> Shortlist {
  in_the_way = @booked.filter(run => run.start_on < @room.options[option].ends_on)
  var runs_to_drop = @shortcuts.runs_to_drop(option)
  runs_to_drop.retain(run => in_the_way.all(other => other == run))
  if not in_the_way.is_empty() { return Shortlist { runs_to_drop } }

  Shortlist {
    runs_to_drop,
    alone: @shortcuts.could_win_alone(option, @best),
    openings: @shortcuts.openings(option),
    head_starts: @shortcuts.head_starts(option),
  }
}

fn Search.consider(edit self, take move: Move) {
  if move.beats(@best) { @best = move }
}

fn Search.try_option(edit self, trial: Trial, shortlist: Shortlist) {
  for run in shortlist.runs_to_drop { @try_dropping(trial, run) }
  if trial.keeps_promises {
    if shortlist.alone { @consider(Move { option: trial.option, gain: trial.gain }) }

    // Any run that it makes useful is found when the runs are next planned.
    if trial.gain > 0 { return }
  }

  if not shortlist.adds_nothing() { @try_adding(trial, shortlist) }
}

fn Search.try_dropping(edit self, trial: Trial, run: Run) {
  revision = @draft.planned.without(run) else return
  if not @shortcuts.is_worth_dropping(trial, revision, @best) { return }
  gain = trial.gain_with(revising.delta_of(revision, trial.covered)) else return
  @consider(Move { option: trial.option, gain, runs: :revise(revision) })
}

// Tries the option with the largest run that each opening has a room for, and with each head start.
fn Search.try_adding(edit self, trial: Trial, shortlist: Shortlist) {
  var sieve = Sieve.new(trial)
  if shortlist.openings.any(opening => sieve.wants(opening.kind)) {
    var planned = copy @draft.planned
    planned.move_end(@room.at, @room.options[trial.option].ends_on)
    for Opening { course, kind } in shortlist.openings {
      if not sieve.wants(kind) { continue }
      run = planned.largest_run(course) else continue
      fruit = Fruit { kind, boxes: run.boxes() }
      @try_addition(edit sieve, trial, Addition { runs: :add(run), fruit, delta: [fruit] })
    }
  }

  for each in shortlist.head_starts { @try_addition(edit sieve, trial, each.addition) }
}

// A run is only added if it gains something.
fn Search.try_addition(edit self, edit sieve: Sieve, trial: Trial, addition: Addition) {
  if not @shortcuts.is_worth_adding(edit sieve, addition, @best) { return }
  gain = trial.gain_with(addition.delta) else return
  if gain == 0 { return }
  sieve.note_gain(@draft)
  @consider(Move { option: trial.option, gain, runs: addition.runs })
}
