// How many boxes will be at each stage on a day.
import time { DayNumber }
import ./allocation { Assignment, Demand, Supply }
import ./lots { Lot }
import ./stock { Stock }

// Each has a count for each stage, from 1 to 8.
pub data Counts { boxes: List<Int>, unassigned: List<Int> }

pub fn counts_on(day: DayNumber, now: Stock, lots: [Lot]) -> Counts {
  claim result.boxes.size == 8 and result.unassigned.size == 8

  // A batch's boxes are at its stage that day. Assigned ones are here through their delivery day.
  claim every stage in 1..=8 {
    result.boxes[stage - 1]
      == green_at(stage, now, lots) + range_list(0, now.supplies.size).sum(at => {
        if_at_stage(stage, day, now.supplies[at], boxes_here(day, now, at))
      })
  }

  claim every stage in 1..=8 {
    result.unassigned[stage - 1]
      == green_at(stage, now, lots) + range_list(0, now.supplies.size).sum(at => {
        if_at_stage(stage, day, now.supplies[at], boxes_unassigned(now, at))
      })
  }

  // Nobody is told that there's fruit to sell which isn't here.
  claim every at in 0..8 { 0 <= result.unassigned[at] <= result.boxes[at] }

  green = lots.sum(lot => lot.pallets_left * lot.boxes_per_pallet)
    + now.waiting.sum(batch => Int(batch.boxes_left))
  here = on_hand(day, now.demands, now.supplies, now.assignments)
  unassigned = left_after(now.supplies, now.assignments)
  prove every at in 0..now.supplies.size { 0 <= unassigned[at] <= here[at] }
  prove green >= 0
  prove every stage in 1..=8 {
    0 <= count_at(stage, day, now.supplies, unassigned) <= count_at(stage, day, now.supplies, here)
  }

  Counts {
    boxes: by_stage(day, green, now.supplies, here),
    unassigned: by_stage(day, green, now.supplies, unassigned),
  }
}

// Fruit that hasn't been started is all at stage 1.
spec fn green_at(stage: Int, now: Stock, lots: [Lot]) -> Int {
  if stage != 1 { return 0 }
  lots.sum(lot => lot.pallets_left * lot.boxes_per_pallet)
    + now.waiting.sum(batch => Int(batch.boxes_left))
}

spec fn if_at_stage(stage: Int, day: DayNumber, supply: Supply, boxes: Int) -> Int {
  if stage * 10 <= supply.course.color_on(day).units < stage * 10 + 10 { boxes } else { 0 }
}

spec fn count_at(stage: Int, day: DayNumber, supplies: [Supply], boxes: [Int]) -> Int {
  range_list(0, supplies.size)
    .sum(at => if_at_stage(stage, day, supplies[at], boxes.get(at) else 0))
}

spec fn boxes_here(day: DayNumber, now: Stock, at: Int) -> Int {
  (now.supplies.get(at)?.boxes else 0) - sent_before(day, now.demands, now.assignments, at)
}

spec fn boxes_unassigned(now: Stock, at: Int) -> Int {
  (now.supplies.get(at)?.boxes else 0) - allocation.taken_from(now.assignments, at)
}

spec fn sent_before(day: DayNumber, demands: [Demand], assignments: [Assignment], at: Int) -> Int {
  assignments.sum(each => {
    is_sent = demands.get(each.demand) is some(demand) and demand.window.day < day
    if is_sent and each.supply == at { each.boxes } else { 0 }
  })
}

// The boxes of each supply that will still be here on the morning of `day`.
fn on_hand(
  day: DayNumber,
  demands: [Demand],
  supplies: [Supply],
  assignments: [Assignment],
) -> List<Int> {
  claim result.size == supplies.size
  claim every at, supply in supplies {
    result[at] == supply.boxes - sent_before(day, demands, assignments, at)
  }

  left_after(supplies, assignments.filter(each => demands[each.demand].window.day < day))
}

// The boxes of each supply that these assignments don't take.
pub fn left_after(supplies: [Supply], assignments: [Assignment]) -> List<Int> {
  claim result.size == supplies.size
  claim every at, supply in supplies {
    result[at] == supply.boxes - allocation.taken_from(assignments, at)
  }

  var left = supplies.map(supply => Int(supply.boxes))
  for each in assignments { left[each.supply] -= each.boxes }
  left
}

// Returns a count for each stage, from 1 to 8. `boxes` says how many to count of each supply, and
// `green` is the boxes that aren't in a program.
fn by_stage(day: DayNumber, green: Int, supplies: [Supply], boxes: [Int]) -> List<Int> {
  require boxes.size == supplies.size

  // Every box is counted once, and at its own stage.
  claim result.size == 8 and result.sum() == green + boxes.sum()
  claim every stage in 1..=8 {
    result[stage - 1]
      == (if stage == 1 { green } else { 0 }) + count_at(stage, day, supplies, boxes)
  }

  var counts = List.filled(8, 0)
  counts[0] = green
  for at, supply in supplies { counts[supply.course.stage_on(day) - 1] += boxes[at] }

  counts
}
