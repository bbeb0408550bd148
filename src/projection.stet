// How many boxes will be at each stage on a day.
import time { DayNumber }
import ./allocation { Assignment, Demand, Supply }

// The boxes of each supply that will still be here on the morning of `day`.
pub fn on_hand(
  day: DayNumber,
  demands: [Demand],
  supplies: [Supply],
  assignments: [Assignment],
) -> List<Int> {
  left_after(supplies, assignments.filter(each => demands[each.demand].window.day < day))
}

// The boxes of each supply that these assignments don't take.
pub fn left_after(supplies: [Supply], assignments: [Assignment]) -> List<Int> {
  var left = supplies.map(supply => Int(supply.boxes))
  for each in assignments { left[each.supply] -= each.boxes }
  left
}

// Returns a count for each stage, from 1 to 8. `boxes` says how many to count of each supply, and
// `green` is the boxes that aren't in a program.
pub fn by_stage(day: DayNumber, green: Int, supplies: [Supply], boxes: [Int]) -> List<Int> {
  require boxes.size == supplies.size

  // Every box is counted once.
  claim result.size == 8 and result.sum() == green + boxes.sum()

  var counts = List.filled(8, 0)
  counts[0] = green
  for at, supply in supplies { counts[supply.course.stage_on(day) - 1] += boxes[at] }

  counts
}
