// Chooses which rooms to warm or cool, given the runs that a plan has. It tries every pace and
// length in one room after another, and takes any that's better for the plan at no order's cost.
// Rooms are known by their positions.
import time { DayNumber }
import ./allocation { Demand, Supply, positions }
import ./coverage { Bottleneck, Coverage, Fruit, Kind }
import ./revising { Opening }
import ./ripening { Course, PaceChange, Tenths }
import ./schedule { Revision, Run, Schedule }

// The programs that a change could alter, and the fruit that's in them.
pub data Programs {
  running: List<PaceChange?> = [],  // for each room that's ripening, how it stands today
  room_of: List<Size?> = [],        // for each supply that hasn't been unloaded
}

// The supplies once the changes are made. There's one, or none, for each room.
pub fn Programs.applied(self, changes: [PaceChange?], supplies: [Supply]) -> List<Supply> {
  claim result.size == supplies.size
  claim every at, supply in supplies {
    result[at].boxes == supply.boxes
      and if @room_of.get(at) is some(some(room)) and changes.get(room) is some(some(change)) {
        result[at].course == supply.course.with_change(change)
      } else {
        result[at].course == supply.course
      }
  }

  List.filled_by(supplies.size, at => {
    change = @room_of[at].map(room => changes[room]) else none
    Supply { boxes: supplies[at].boxes, course: after(change, supplies[at].course) }
  })
}

fn after(change: PaceChange?, course: Course) -> Course {
  if change is some(made) { course.with_change(made) } else { course }
}

// What could be done with a room today, from doing nothing to the most that would be altered.
fn options_for(now: PaceChange) -> List<PaceChange?> {
  var changes = List<PaceChange>()
  for days in max(ripening.fewest_days, now.day + 1)..=ripening.most_days {
    for tenths in ripening.slowest.units..=ripening.fastest.units {
      changes.push(PaceChange { day: now.day, pace: Tenths.units(tenths), days })
    }
  }

  changes.sort_by(each => ((each.days - now.days).abs(), (each.pace.units - now.pace.units).abs()))
  [none] + changes.map(each => some(each))
}

// What would come of one of those.
data Option { change: PaceChange?, ends_on: DayNumber, fruit: List<Fruit> }

data Room { at: Size, options: List<Option>, chosen: Size = 0 }

// How many more boxes an option would bring to a bottleneck than the chosen one does.
fn Room.brings(self, option: Size, to: Bottleneck) -> Int {
  to.share_of(@options[option].fruit) - to.share_of(@options[@chosen].fruit)
}

// With more rooms ripening, later rounds only go back to those that have a change, to see that it's
// still needed.
const most_rooms_for_full_search = 30

pub type Pacing {
  last_day: DayNumber,
  rooms: List<Room>,  // those that are ripening
  has_searched: Bool = false,
  pub readonly run_courses: List<Course>,  // those that a run could be of use on

  // These have the changes that are chosen, and no runs.
  pub readonly changes: List<PaceChange?>,
  pub readonly unbooked: Schedule,
  pub readonly covered: Coverage,
}

// Starts with no changes. Every demand is promised what the supplies give it.
pub fn Pacing.new(
  today: DayNumber,
  last_day: DayNumber,
  demands: [Demand],
  supplies: [Supply],
  programs: Programs,
  unbooked: Schedule,
) -> Pacing {
  var inside = List.filled(programs.running.size, Map<Course, Int>())
  for at, supply in supplies {
    room = programs.room_of[at] else continue
    inside[room].get_or_insert(supply.course, 0) += supply.boxes
  }

  // A demand that's due after all of this fruit has spoiled has nothing to lose.
  spoiled_on = supplies.map(supply => supply.course.unsellable_on()).max() else today
  horizon = max(last_day, spoiled_on)
  run_courses = courses_until(today, horizon)
  var courses = supplies.map(supply => supply.course) + run_courses
  for at, running in programs.running {
    for change in options_for(running else continue) {
      for course, _ in inside[at] { courses.push(after(change, course)) }
    }
  }

  var covered = Coverage.new(today, demands.filter(each => each.window.day <= horizon), courses)
  covered.add_all(supplies)
  covered.promise_until(horizon)

  var rooms = List<Room>()
  for at, running in programs.running {
    now = running else continue
    options = options_for(now).map(change => Option {
      change,
      ends_on: today - now.day + (change else now).days,
      fruit: inside[at].map((course, boxes) => covered.fruit_of(after(change, course), boxes)),
    })

    rooms.push(Room { at, options })
  }

  Pacing {
    last_day,
    rooms,
    run_courses,
    changes: List.filled(programs.running.size, none),
    unbooked,
    covered,
  }
}

// Every program and start day, from today on, whose fruit is out by `last_day`.
fn courses_until(today: DayNumber, last_day: DayNumber) -> List<Course> {
  var courses = List<Course>()
  for days in ripening.fewest_days..=ripening.most_days {
    for target_color in ripening.lowest_target..=ripening.highest_target {
      for started_on in today..(last_day - days + 1) {
        courses.push(Course { started_on, program: ripening.Program { days, target_color } })
      }
    }
  }

  courses
}

// The coverage with these runs. A demand that's due is promised what it then gets, and a later one
// only what it had without the plan.
pub fn Pacing.covered_with(self, runs: [Run]) -> Coverage {
  var covered = copy @covered
  covered.add_all(runs.map(run => run.supply()))
  covered.promise_until(@last_day)
  covered
}

// Goes through the rooms once, and returns the runs that the plan then has, or none if it's
// unaltered. Of new runs that do equally well, it takes the one with the least `cost`.
pub fn Pacing.improve(edit self, runs: [Run], cost: fn(Course) -> (Int, Int)) -> List<Run>? {
  if @rooms.is_empty() { return none }
  is_hasty = replace(edit @has_searched, true) and @rooms.size > most_rooms_for_full_search
  courses = @run_courses.sorted_by(course => (course.ready_on() > @last_day, cost(course)))
  var draft = Draft.new(@last_day, @unbooked.with_runs(runs), @covered_with(runs), courses)
  var is_altered = false
  for edit room in @rooms {
    if is_hasty and room.chosen == 0 { continue }
    move = draft.best_move(room) else continue
    (was, now) = (room.options[room.chosen], room.options[move.option])
    @covered.exchange(was.fruit, now.fruit)
    @unbooked.move_end(room.at, now.ends_on)
    @changes[room.at] = now.change
    draft.make(room, move)
    room.chosen = move.option
    is_altered = true
  }

  if is_altered { draft.planned.runs } else { none }
}

// ## The search in one room

// A run, and what a change would have to bring for the plan to do without it.
data Booking { run: Run, need: Bottleneck }

// A new run ahead of a loaded room's first. `fruit` is its own, `changes` are all that it adds and
// takes away, and `need` is what an option would have to bring to make up for those.
data HeadStart { revision: Revision, fruit: Fruit, changes: List<Fruit>, need: Bottleneck }

// The plan as it stands.
data Draft {
  last_day: DayNumber,
  planned: Schedule,
  covered: Coverage,
  gaps: Bottleneck,
  openings: List<Opening>,

  // A move can put the needs in these out of date, but then there's another round.
  bookings: List<Booking>,  // one for each run that the round began with
  head_starts: List<HeadStart> = [],
}

fn Draft.new(
  last_day: DayNumber,
  take planned: Schedule,
  take covered: Coverage,
  courses: [Course],
) -> Draft {
  var needs = Map<Fruit, Bottleneck>()  // Many runs are alike.
  bookings = planned.runs.filter_map(run => {
    changes = revising.fruit_of(try planned.without(run), covered)
    fruit = covered.fruit_of(run.course(), run.boxes)
    need = needs.get_or_insert_by(fruit, () => covered.need_for(fruit))
    Booking { run, need: need_after(changes, run, need) }
  })

  openings = courses.map(course => Opening { course, kind: covered.kind_of(course) })
  gaps = covered.shortage_until(last_day)
  var draft = Draft { last_day, planned, gaps, covered, openings, bookings }
  draft.head_starts = draft.find_head_starts()
  draft
}

// What would have to be made up after these changes of fruit, given the need for all of a run's.
fn need_after(changes: [Fruit], run: Run, need: Bottleneck) -> Bottleneck {
  Bottleneck { ..copy need, lacking: need.lacking - run.boxes - need.share_of(changes) }
}

fn Draft.find_head_starts(self) -> List<HeadStart> {
  if @gaps.lacking == 0 { return [] }
  var found = List<HeadStart>(), seen = Set<List<Fruit>>()  // Many of them come to the same.
  for first in @planned.first_in_loaded_rooms() {
    need = @covered.need_for(@covered.fruit_of(first.course(), first.boxes))
    for Opening { course, kind } in @openings {
      for revision in @planned.ways_to_precede(first, course) {
        changes = revising.fruit_of(revision, @covered)
        if not seen.add(changes) { continue }
        fruit = changes.first_where(each => each.kind == kind) else panic("it has the new run")
        found.push(HeadStart { revision, fruit, changes, need: need_after(changes, first, need) })
      }
    }
  }

  found
}

// A coverage, and what each list of changes that has been asked about would leave it owing. Many
// trials share a part, which this lets them try just once.
type Debts { covered: Coverage, after: Map<List<Fruit>, Bottleneck> = Map() }

// If it's false, the changes break a promise even with the added fruit.
fn Debts.could_pay(edit self, changes: [Fruit], added: [Fruit]) -> Bool {
  debt = @after.get_or_insert_by(changes, () => @covered.debt_after(changes))
  debt.share_of(added) >= debt.lacking
}

// What becomes of the plan's runs. One that's added is as large as it could be, until it's booked.
type Runs = same | add(Run) | revise(Revision)

// Taking one of a room's options, which fills `gain` more boxes within the plan's days.
data Move { option: Size, gain: Int = 0, runs: Runs = :same }

// The least is the best. Doing nothing is the first option, so a change that's to spare loses to
// taking it back. Every move that's made ranks ahead of the plan as it stands, so the search ends.
fn Move.rank(self) -> (Int, Int, Size) {
  more_runs = match @runs {
    :same => 0
    :add(_) => 1
    :revise(revision) => revision.added.size - revision.removed.size
  }

  (-@gain, more_runs, @option)
}

fn Move.beats(self, other: Move) -> Bool { @rank() < other.rank() }

fn Draft.make(edit self, room: Room, move: Move) {
  option = room.options[move.option]
  @covered.exchange(room.options[room.chosen].fruit, option.fruit)
  @planned.move_end(room.at, option.ends_on)
  match move.runs {
    :same => {}
    :add(largest) => @book_part_of(largest)
    :revise(revision) => {
      @covered = @covered.after(revising.fruit_of(revision, @covered)) else panic("it was tried")
      @planned.revise(revision)
      @bookings.retain(booking => not revision.removed.has(booking.run))
    }
  }

  @covered.promise_until(@last_day)
  @gaps = @covered.shortage_until(@last_day)
  if move.runs is not :same { @head_starts = @find_head_starts() }
}

// Books as much of a run as is of use.
fn Draft.book_part_of(edit self, largest: Run) {
  fruit = @covered.fruit_of(largest.course(), largest.boxes)
  var trial = copy @covered
  trial.add(fruit)
  trial.promise_until(@last_day)
  needed = largest.boxes - trial.withdraw(fruit)
  if needed == 0 { return }

  run = @planned.cut_to(largest, needed)
  @covered.add(Fruit { ..fruit, boxes: run.boxes })
  @planned.book(run)
}

// The best move, if any is better than leaving the room as the plan has it. A trial takes far
// longer than a bound on what it could gain, so most are ruled out by those.
fn Draft.best_move(self, room: Room) -> Move? {
  current = room.options[room.chosen]
  booked = @planned.runs.filter(run => run.room == room.at)
  droppable = @runs_replaceable_by(current.fruit)
  var best = Move { option: room.chosen }, emptied = copy @covered
  emptied.exchange(current.fruit, [])
  var debts = Debts { covered: copy emptied }  // which each option's fruit would have to pay
  for at, option in room.options {
    in_the_way = booked.filter(run => run.start_on < option.ends_on)
    needless = droppable.filter(run => {
      in_the_way.all(other => other == @bookings[run].run)
        and room.brings(at, @bookings[run].need) >= @bookings[run].need.lacking
    })

    openings = if in_the_way.is_empty() { @openings_for(room, at) } else { [] }
    head_starts = if in_the_way.is_empty() { @head_starts_for(room, at) } else { [] }
    could_win =
      in_the_way.is_empty() and Move { option: at, gain: @most_gain(room, at) }.beats(best)
    could_add = not openings.is_empty() or not head_starts.is_empty()
    if not could_win and needless.is_empty() and not could_add { continue }

    var changed = copy emptied
    changed.exchange([], option.fruit)
    @try_dropping(edit best, edit debts, room, at, changed, needless)
    if changed.keeps_promises() {
      alone = Move { option: at, gain: changed.gain_until(@last_day) }
      if could_win and alone.beats(best) { best = alone }

      // Any run that it makes useful is found when the runs are next planned.
      if alone.gain > 0 { continue }
    }

    @try_adding(edit best, edit debts, room, at, changed, openings, head_starts)
  }

  if best.option == room.chosen { none } else { best }
}

// The runs that this fruit has enough boxes to stand in for, if it ripened at another pace.
fn Draft.runs_replaceable_by(self, fruit: [Fruit]) -> List<Size> {
  boxes = fruit.sum(each => each.boxes)
  positions(@bookings.size).filter(run => {
    need = @bookings[run].need
    boxes - need.share_of(fruit) >= need.lacking
  })
}

// A bound on what an option could gain, with this other fruit.
fn Draft.most_gain(self, room: Room, option: Size, added: [Fruit] = []) -> Int {
  min(room.brings(option, @gaps) + @gaps.share_of(added), @gaps.lacking)
}

// No run that could be booked as things are would help a gap. So unless the option's own fruit gets
// further, a gap can only gain from a run in the days that it frees the room.
fn Draft.openings_for(self, room: Room, option: Size) -> List<Opening> {
  if @most_gain(room, option) > 0 { return @openings }
  (sooner, later) = (room.options[option].ends_on, room.options[room.chosen].ends_on)
  @openings.filter(each => sooner <= each.course.started_on < later and @gaps.kinds.has(each.kind))
}

// The head starts that an option could make up for, and that could then gain something.
fn Draft.head_starts_for(self, room: Room, option: Size) -> List<Size> {
  to_gaps = room.brings(option, @gaps)
  positions(@head_starts.size).filter(at => {
    HeadStart { changes, need, .. } = @head_starts[at]
    to_gaps + @gaps.share_of(changes) > 0 and room.brings(option, need) >= need.lacking
  })
}

// Tries an option without each of these runs. `changed` has the option's fruit. If that breaks a
// promise, waiting fruit that moves to a later run may still make up for it.
fn Draft.try_dropping(
  self,
  edit best: Move,
  edit debts: Debts,
  room: Room,
  option: Size,
  changed: Coverage,
  runs: [Size],
) {
  if runs.is_empty() { return }
  (gain, is_owing) = (max(changed.gain_until(@last_day), 0), not changed.keeps_promises())
  for run in runs {
    revision = @planned.without(@bookings[run].run) else continue
    if is_owing and revision.added.is_empty() { continue }
    var move = Move { option, gain, runs: :revise(revision) }
    if not move.beats(best) { return }
    changes = revising.fruit_of(revision, changed)
    if not revision.added.is_empty() and not debts.could_pay(changes, room.options[option].fruit) {
      continue
    }

    trial = changed.after(changes) else continue
    move.gain = trial.gain_until(@last_day)
    if move.beats(best) { best = move }
  }
}

// Tries an option with each run that could go with it. One is no use if a run of its kind that was
// as large, and took nothing from another, has been tried.
fn Draft.try_adding(
  self,
  edit best: Move,
  edit debts: Debts,
  room: Room,
  option: Size,
  changed: Coverage,
  openings: [Opening],
  head_starts: [Size],
) {
  if openings.is_empty() and head_starts.is_empty() { return }
  (kinds, owed) = (changed.kinds_to_gain(@last_day), changed.owed())
  if head_starts.is_empty() and not openings.any(each => kinds.has(each.kind)) { return }

  var moved = copy @planned, tried = Map<Kind, Int>(), has_gained = false
  moved.move_end(room.at, room.options[option].ends_on)
  for Opening { course, kind } in openings {
    // A run that can't get to a gap only makes up for what the option takes, so one is enough.
    if not kinds.has(kind) or (has_gained and not @gaps.kinds.has(kind)) { continue }
    run = moved.largest_run(course) else continue
    if run.boxes < owed or run.boxes <= (tried.get(kind) else 0) { continue }
    tried[kind] = run.boxes

    changes = [Fruit { kind, boxes: run.boxes }]
    move = Move { option, gain: @most_gain(room, option, changes), runs: :add(run) }
    if @try_move(edit best, move, changed, changes) { has_gained = true }
  }

  var losses = Debts { covered: copy changed }  // which each new run's fruit would have to pay
  for at in head_starts {
    HeadStart { revision, fruit, changes, .. } = @head_starts[at]
    Fruit { kind, boxes } = fruit
    if not kinds.has(kind) or (has_gained and not @gaps.kinds.has(kind)) { continue }
    if boxes < owed or boxes <= (tried.get(kind) else 0) { continue }
    move = Move { option, gain: @most_gain(room, option, changes), runs: :revise(revision) }
    if changes.first_where(each => each.boxes < 0) is some(loss) {
      if not move.beats(best) { continue }
      if not losses.could_pay([loss], changes.filter(each => each.boxes > 0)) { continue }
      if not debts.could_pay(changes, room.options[option].fruit) { continue }
    } else {
      tried[kind] = boxes
    }

    if @try_move(edit best, move, changed, changes) { has_gained = true }
  }
}

// Tries a move that adds a run, if the most that it could gain would make it the best. `changed`
// has its option's fruit, and `changes` are the rest. Returns whether it was found to gain.
fn Draft.try_move(
  self,
  edit best: Move,
  take move: Move,
  changed: Coverage,
  changes: [Fruit],
) -> Bool {
  if not move.beats(best) { return false }
  trial = changed.after(changes) else return false
  move.gain = trial.gain_until(@last_day)
  if move.gain == 0 { return false }
  if move.beats(best) { best = move }
  true
}
