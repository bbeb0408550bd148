const six_days = Course { started_on: 0, program: Program { days: 6, target_color: 4 } }

fn colors(course: Course, from: DayNumber, to: DayNumber) -> Text {
  var shown = List<Text>()
  for day in from..=to { shown.push(course.color_on(day).text()) }
  shown.join(" ")
}

test "a program ripens evenly, and then the fruit gains half a color a day" {
  slow = Course { started_on: 0, program: Program { days: 7, target_color: 3 } }
  expect colors(slow, -1, 9) == "1.0 1.0 1.2 1.5 1.8 2.1 2.4 2.7 3.0 3.5 4.0"
  expect colors(six_days, 12, 15) == "7.0 7.5 8.0 8.0"
  expect six_days.unsellable_on() == 14
}

test "fruit stays as far ahead or behind as its last check found it" {
  ahead = Course { ..six_days, last_check: Check { day: 2, color: 3.0 } }
  expect colors(ahead, 2, 6) == "3.0 3.5 4.0 4.5 5.0" and ahead.unsellable_on() == 12

  behind = Course { ..six_days, last_check: Check { day: 2, color: 1.2 } }
  expect colors(behind, 2, 6) == "1.2 1.7 2.2 2.7 3.2" and behind.unsellable_on() == 16
}

test "unloading early ends the program, and unloading late doesn't prolong it" {
  fast = Course { started_on: 0, program: Program { days: 4, target_color: 5 } }
  early = Course { ..fast, unloaded_on: 2 }
  expect colors(early, 0, 4) == "1.0 2.0 3.0 3.5 4.0" and early.ready_on() == 2

  late = Course { ..fast, unloaded_on: 6 }
  expect colors(late, 3, 7) == "4.0 5.0 5.5 6.0 6.5" and late.ready_on() == 4
}

test "a stage lasts until the next whole color" {
  expect stage_of(3.9) == 3 and stage_of(4.0) == 4 and stage_of(overripe) == 8
}

test "a change of pace goes on from that day's color, and may move the end" {
  cooled = six_days.with_change(PaceChange { day: 2, pace: 0.3, days: 8 })
  expect colors(cooled, 0, 9) == "1.0 1.5 2.0 2.3 2.6 2.9 3.2 3.5 3.8 4.3"
  expect cooled.ready_on() == 8 and cooled.unsellable_on() == 17

  unloaded = Course { ..copy cooled, unloaded_on: 3 }
  expect colors(unloaded, 2, 4) == "2.0 2.3 2.8" and unloaded.ready_on() == 3
}

test "each change takes over from the one before it, and a check only shifts them" {
  course = Course { started_on: 0, program: Program { days: 7, target_color: 4 } }
    .with_change(PaceChange { day: 3, pace: 0.9, days: 7 })
    .with_change(PaceChange { day: 3, pace: 0.2, days: 7 })
    .with_change(PaceChange { day: 5, pace: 1.0, days: 7 })
  expect colors(course, 3, 8) == "2.2 2.4 2.6 3.6 4.6 5.1"

  ahead = Course { ..copy course, last_check: Check { day: 3, color: 3.0 } }
  expect colors(ahead, 3, 8) == "3.0 3.2 3.4 4.4 5.4 5.9"
}
