// What color a batch is expected to be on each day.
import json { Json }
import sql { Row }
import time { DayNumber }

pub type Tenths = Decimal(1)

// The trade's color chart runs from 1 (green) to 7 (flecked with brown). 8 stands for anything
// riper, which can't be sold.
pub type Color = Tenths where 1.0 <= it <= 8.0

// A whole color. Fruit is at stage 4 from 4.0 to 4.9.
pub type Stage = Int where 1 <= it <= 8

pub const green: Color = 1.0
pub const overripe: Color = 8.0

// Once its program is over, fruit gains half a color a day.
const tenths_per_shelf_day = 5

pub const fewest_days = 4
pub const usual_days = 6
pub const most_days = 8
pub const lowest_target = 2
pub const highest_target = 5

pub type ProgramDays = Int where fewest_days <= it <= most_days
pub type Target = Int where lowest_target <= it <= highest_target

// A program takes green fruit to the target color at an even pace.
pub data Program is Json, Row { days: ProgramDays, target_color: Target }

// The color that's gained in a day.
pub type Pace = Tenths where 0.1 <= it <= 1.0

pub const slowest: Pace = 0.1
pub const fastest: Pace = 1.0

pub fn Program.average_pace(self) -> Pace { Tenths.units((@target_color - 1) * 10 / @days) }

// A day of a program, which starts on day 0.
pub type ProgramDay = Int where 0 <= it < most_days

// From its color on `day`, the fruit gains `pace` a day, and the program takes `days` in all.
pub data PaceChange is Json { day: ProgramDay, pace: Pace, days: ProgramDays }

// A color that an operator saw.
pub data Check { day: DayNumber, color: Color }

// All that decides a batch's color, once its program has started.
pub data Course {
  started_on: DayNumber,
  program: Program,                // as it was started
  changes: List<PaceChange> = [],  // oldest first
  unloaded_on: DayNumber? = none,
  last_check: Check? = none,
}

pub fn stage_of(color: Color) -> Stage {
  claim result * 10 <= color.units < result * 10 + 10

  color.units / 10
}

pub fn Course.with_change(self, change: PaceChange) -> Course {
  Course { ..copy self, changes: @changes + [change] }
}

// How long the program takes, as it now stands.
fn Course.days(self) -> ProgramDays {
  claim result == if @changes.is_empty() { @program.days } else { @changes[@changes.size - 1].days }

  @changes.last()?.days else @program.days
}

// The day that the program ends, or was cut short. Until then the fruit is sealed in its room.
pub fn Course.ready_on(self) -> Int {
  // Fruit is out of its program on a day just if its days are up, or it's been unloaded by then.
  claim every day: Int {
    (result <= day)
      == (@started_on + @days() <= day or (@unloaded_on is some(unloaded) and unloaded <= day))
  }

  end = @started_on + @days()
  min(end, @unloaded_on else end)
}

// What the first `days` of a program gain, in tenths. Each change takes over from its day.
spec fn gain_of(program: Program, changes: [PaceChange], days: Int) -> Int {
  last = changes.last() else return (program.target_color - 1) * 10 * days / program.days
  before = gain_of(program, changes[..changes.size - 1], min(days, last.day))
  before + last.pace.units * max(days - last.day, 0)
}

fn Course.gain_in_first(self, days: Int) -> Int {
  require 0 <= days <= most_days

  claim result == gain_of(@program, @changes, days) and 0 <= result <= 10 * days
  claim never panics
  claim terminates

  var gain = 0, days_left = days
  for at, change in reverse @changes {
    invariant gain + gain_of(@program, @changes[..at], days_left)
      == gain_of(@program, @changes, days)

    invariant 0 <= days_left <= days and 0 <= gain <= 10 * (days - days_left)

    gain += change.pace.units * max(days_left - change.day, 0)
    days_left = min(days_left, change.day)
  }

  gain + (@program.target_color - 1) * 10 * days_left / @program.days
}

// Tenths of a color that the fruit should have gained by `day`, going by its program alone.
fn Course.gain_by(self, day: DayNumber) -> Int {
  days_in_program = max(min(day, @ready_on()) - @started_on, 0)
  days_on_shelf = max(day - @ready_on(), 0)
  @gain_in_first(days_in_program) + tenths_per_shelf_day * days_on_shelf
}

// The last thing that's known for sure. Until it's checked, fruit is taken to have started green.
fn Course.last_seen(self) -> Check { @last_check else Check { day: @started_on, color: green } }

// Fruit goes on from its last check at the program's pace, so it stays as far ahead or behind.
pub fn Course.color_on(self, day: DayNumber) -> Color {
  // It's never greener than it was seen to be, and on the day of a check it's just that.
  claim if @last_check is some(seen) {
    result >= seen.color and if day == seen.day { result == seen.color }
  }

  // Left alone, it's at its target when the program ends.
  claim if @last_check is none and @changes.is_empty() and @unloaded_on is none {
    if day == @started_on + @program.days { result.units == @program.target_color * 10 }
  }

  seen = @last_seen()
  gain = max(@gain_by(day) - @gain_by(seen.day), 0)
  Tenths.units(min(seen.color.units + gain, overripe.units))
}

pub fn Course.stage_on(self, day: DayNumber) -> Stage { stage_of(@color_on(day)) }

// The first day on which the fruit is expected to be overripe.
pub fn Course.unsellable_on(self) -> DayNumber {
  claim @color_on(result) == overripe
  claim every day: DayNumber {
    if @last_seen().day <= day < result { @color_on(day) < overripe }
  }

  var day = @last_seen().day
  while @color_on(day) < overripe { day += 1 }
  day
}

pub proof fn never_gets_greener(course: Course, earlier: DayNumber, later: DayNumber) {
  require earlier <= later

  claim course.color_on(earlier) <= course.color_on(later)
  claim course.stage_on(earlier) <= course.stage_on(later)

  gain_never_falls(course.program, course.changes, days_in(course, earlier), days_in(course, later))
}

spec fn days_in(course: Course, day: Int) -> Int {
  max(min(day, course.ready_on()) - course.started_on, 0)
}

proof fn gain_never_falls(program: Program, changes: [PaceChange], fewer: Int, more: Int) {
  require 0 <= fewer <= more

  claim gain_of(program, changes, fewer) <= gain_of(program, changes, more)

  if changes.last() is some(last) {
    gain_never_falls(
      program,
      changes[..changes.size - 1],
      min(fewer, last.day),
      min(more, last.day),
    )
  }
}

// Whether the change is made in the middle of the program, after any check, and leaves the program
// at least a day to go.
spec fn Course.can_take(self, change: PaceChange) -> Bool {
  today = @started_on + change.day
  @unloaded_on is none
    and today < @ready_on()
    and change.day < change.days
    and @last_seen().day <= today
}

// A change never alters the color on its own day, or on an earlier one.
pub proof fn change_leaves_the_past(course: Course, change: PaceChange, day: DayNumber) {
  require course.can_take(change) and day <= course.started_on + change.day

  claim course.with_change(change).color_on(day) == course.color_on(day)
}

// From then on, the fruit gains the new pace each day, and is sealed in until the new end.
pub proof fn change_sets_the_pace(
  course: Course,
  change: PaceChange,
  day: DayNumber,
  next: DayNumber,
) {
  require course.can_take(change) and next == day + 1
  require course.started_on + change.day <= day < course.started_on + change.days

  spec changed = course.with_change(change)
  claim changed.ready_on() == course.started_on + change.days
  claim changed.color_on(next).units == min(changed.color_on(day).units + change.pace.units, 80)

  gain_never_falls(
    course.program,
    changed.changes,
    days_in(changed, course.last_seen().day),
    days_in(changed, day),
  )
}

// The plan adds its change to a room's others, where the route would replace that day's.
pub proof fn second_change_replaces_the_first(
  course: Course,
  first: PaceChange,
  second: PaceChange,
  day: DayNumber,
) {
  require first.day == second.day

  spec both = course.with_change(first).with_change(second)
  claim both.ready_on() == course.with_change(second).ready_on()
  claim both.color_on(day) == course.with_change(second).color_on(day)
}

// Until it's checked or its pace is changed, fruit is as far from green to its target as its
// program has run, to within a tenth. That's so even if the program is cut short afterward.
pub proof fn ripens_evenly(course: Course, day: DayNumber) {
  require course.last_check is none and course.changes.is_empty()
  require course.started_on <= day <= course.ready_on()

  spec gained = course.color_on(day).units - 10
  spec share = (course.program.target_color * 10 - 10) * (day - course.started_on)
  claim gained * course.program.days <= share < (gained + 1) * course.program.days
}

// Once its program and its last check are behind it, fruit gains half a color a day.
pub proof fn ripens_on_the_shelf(course: Course, day: DayNumber, next: DayNumber) {
  require next == day + 1 and course.ready_on() <= day and course.last_seen().day <= day

  claim course.color_on(next).units == min(course.color_on(day).units + 5, 80)

  gain_never_falls(
    course.program,
    course.changes,
    days_in(course, course.last_seen().day),
    days_in(course, day),
  )
}

// While it's in its program, fruit stays as far ahead or behind as its last check found it.
pub proof fn check_shifts_the_course(course: Course, seen: Check, day: DayNumber) {
  require course.last_check is none and course.started_on <= seen.day <= day <= course.ready_on()

  // Only a changed pace can take unchecked fruit to the end of the chart within its program.
  require course.changes.is_empty() or course.color_on(day) < overripe

  spec ahead = seen.color.units - course.color_on(seen.day).units
  claim Course { ..course, last_check: seen }.color_on(day).units
    == min(course.color_on(day).units + ahead, 80)

  gain_never_falls(course.program, course.changes, days_in(course, seen.day), days_in(course, day))
}
