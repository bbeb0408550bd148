import random
import ./ripening { Program }

// Fruit that comes out of its room at color 4 on the given day.
fn ready_on(day: DayNumber, boxes: Boxes) -> Supply {
  Supply {
    boxes,
    course: Course { started_on: day - 6, program: Program { days: 6, target_color: 4 } },
  }
}

fn wanted(day: DayNumber, min_color: RipeStage, max_color: RipeStage, boxes: Boxes) -> Demand {
  Demand { boxes, window: Window { day, min_color, max_color } }
}

fn link(demand: Size, supply: Size, boxes: Boxes) -> Assignment {
  Assignment { demand, supply, boxes }
}

test "fruit isn't assigned while it's sealed in, too green or too ripe" {
  fruit = [ready_on(6, 10)]
  expect assign([wanted(5, 2, 7, 10), wanted(7, 5, 7, 10), wanted(8, 2, 4, 10)], fruit) == []
  expect assign([wanted(7, 4, 4, 4), wanted(8, 5, 5, 4)], fruit) == [link(0, 0, 4), link(1, 0, 4)]
}

test "the soonest order is served first, and then the oldest" {
  demands = [wanted(7, 4, 5, 6), wanted(7, 4, 4, 6), wanted(6, 4, 4, 6)]
  expect assign(demands, [ready_on(6, 10)]) == [link(0, 0, 4), link(2, 0, 6)]
}

test "the ripest fruit goes first, unless another order can take nothing else" {
  fruit = [ready_on(6, 10), ready_on(4, 10)]
  expect assign([wanted(6, 4, 5, 10)], fruit) == [link(0, 1, 10)]
  expect assign([wanted(6, 4, 5, 10), wanted(6, 5, 5, 10)], fruit)
    == [link(0, 0, 10), link(1, 1, 10)]
}

test "the check refuses each kind of wrong answer" {
  demands = [wanted(6, 4, 4, 8), wanted(6, 4, 4, 8), wanted(6, 6, 7, 8)]
  fruit = [ready_on(6, 10), ready_on(6, 10)]
  expect passes_check(demands, fruit, [link(0, 0, 8), link(1, 0, 2)])
  expect not passes_check(demands, fruit, [link(0, 0, 8), link(1, 0, 3)])
  expect not passes_check(demands, fruit, [link(0, 0, 8), link(0, 1, 1)])
  expect not passes_check(demands, fruit, [link(2, 0, 1)])
  expect not passes_check(demands, fruit, [link(3, 0, 1)])
}

// The most that these demands could get between them, by the min-cut theorem: for some subset, all
// the fruit that suits any of its members, and all that the others ask for.
fn most_possible(demands: [Demand], supplies: [Supply]) -> Int {
  var most = Int.max_value()
  for subset in 0..(1 << demands.size) {
    var inside = List<Window>(), cut = 0
    for at, demand in demands {
      if ((subset >> at) & 1) == 1 { inside.push(demand.window) } else { cut += demand.boxes }
    }

    for supply in supplies {
      if inside.any(window => suits(window, supply.course)) { cut += supply.boxes }
    }

    most = min(most, cut)
  }

  most
}

fn suits(window: Window, course: Course) -> Bool {
  stage = course.color_on(window.day).to_int(:down)
  window.day >= course.started_on + course.program.days
    and window.min_color <= stage <= window.max_color
}

test "no order could get more without an order ahead of it getting less" (seed: u64) {
  var rng = random.new(seed)
  for _ in 0..20 { compare_with_model(edit rng) }
}

fn compare_with_model(edit rng: random.Rng) {
  var demands = List<Demand>(), supplies = List<Supply>()
  for _ in 0..rng.below(7) { supplies.push(ready_on(2 + rng.below(8), 1 + rng.below(9))) }
  for _ in 0..rng.below(9) {
    low = 4 + rng.below(4)
    demands.push(wanted(7 + rng.below(4), low, low + rng.below(8 - low), 1 + rng.below(9)))
  }

  assignments = assign(demands, supplies)
  var ahead = List<Demand>(), total = 0
  for day in 7..11 {
    for at, demand in demands {
      if demand.window.day != day { continue }
      ahead.push(demand)
      total += assignments.filter(each => each.demand == at).sum(each => Int(each.boxes))
      expect total == most_possible(ahead, supplies)
    }
  }
}
