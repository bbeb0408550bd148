import random { Rng }
import ./matching { Matching }
import ./ripening { Check, Program }

fn random_course(edit rng: Rng) -> Course {
  program = Program { days: 4 + rng.below(5), target_color: 2 + rng.below(4) }
  last_check = Check { day: 0, color: ripening.Tenths.units(10 + rng.below(40)) }
  Course { started_on: -rng.below(9), program, last_check }
}

fn random_demand(edit rng: Rng) -> Demand {
  low = 2 + rng.below(6)
  window = Window { day: 2 + rng.below(6), min_color: low, max_color: low + rng.below(8 - low) }
  Demand { boxes: 1 + rng.below(20), window }
}

// The boxes that `assign` gives to each node that's a window, when there are that many on each
// course.
fn Coverage.as_assigned(self, demands: [Demand], courses: [Course], boxes: [Int]) -> List<Int> {
  var supplies = List<Supply>()
  for at, course in courses {
    if boxes[at] > 0 { supplies.push(Supply { boxes: boxes[at], course }) }
  }

  assignments = allocation.assign(demands, supplies)
  List.filled(@graph.kinds.size, 0) + @graph.queues.map(queue => {
    assignments.sum(each => if demands[each.demand].window == queue.window {
      each.boxes
    } else {
      0
    })
  })
}

fn Coverage.boxes_by_window(self) -> List<Int> {
  List.filled(@graph.kinds.size, 0) + @paired[@graph.kinds.size..]
}

fn is_at_least(boxes: [Int], promised: [Int]) -> Bool {
  List.filled_by(boxes.size, at => boxes[at] >= promised[at]).all(is_kept => is_kept)
}

test "each window gets what `assign` would give it, and only what it can spare is withdrawn" (
  seed: u64,
) {
  var rng = random.new(seed), demands = List<Demand>(), courses = List<Course>()
  for _ in 0..rng.below(25) { demands.push(random_demand(edit rng)) }
  for _ in 0..8 { courses.push(random_course(edit rng)) }

  var covered = Coverage.new(0, demands, courses), boxes = List.filled(courses.size, 0)
  for step in 0..40 {
    at = rng.below(courses.size)
    if step == 25 { covered.promise_until(rng.below(9)) }
    if rng.below(2) == 0 {
      added = rng.below(40)
      covered.add(covered.fruit_of(courses[at], added))
      boxes[at] += added
    } else {
      most = rng.below(boxes[at] + 1)
      taken = covered.withdraw(covered.fruit_of(courses[at], most))
      boxes[at] -= taken

      var fewer = copy boxes
      fewer[at] -= 1
      expect taken == most
        or not is_at_least(covered.as_assigned(demands, courses, fewer), covered.promised)
    }

    assigned = covered.as_assigned(demands, courses, boxes)
    expect covered.boxes_by_window() == assigned and is_at_least(assigned, covered.promised)
  }
}

test "an exchange gives what `assign` would, and gains no more than it brings to the gaps" (
  seed: u64,
) {
  var rng = random.new(seed), demands = List<Demand>(), courses = List<Course>()
  for _ in 0..rng.below(25) { demands.push(random_demand(edit rng)) }
  for _ in 0..8 { courses.push(random_course(edit rng)) }

  var covered = Coverage.new(0, demands, courses), boxes = List.filled(courses.size, 0)
  for _ in 0..40 {
    (from, to, last_day) = (rng.below(courses.size), rng.below(courses.size), rng.below(9))
    removed = covered.fruit_of(courses[from], rng.below(boxes[from] + 1))
    added = covered.fruit_of(courses[to], rng.below(30))
    covered.promise_until(9)
    bottleneck = covered.gap_bottleneck(last_day)
    covered.exchange([removed], [added])
    boxes[from] -= removed.boxes
    boxes[to] += added.boxes

    assigned = covered.as_assigned(demands, courses, boxes)
    expect covered.boxes_by_window() == assigned
    expect covered.keeps_promises() == is_at_least(assigned, covered.promised)
    brought = bottleneck.share_of([added]) - bottleneck.share_of([removed])
    expect covered.gain_until(last_day) <= min(brought, bottleneck.lacking)
  }
}

test "a delta keeps the promises just if `assign` would, and only if its bottleneck is cleared" (
  seed: u64,
) {
  var rng = random.new(seed), demands = List<Demand>(), courses = List<Course>()
  for _ in 0..rng.below(25) { demands.push(random_demand(edit rng)) }
  for _ in 0..8 { courses.push(random_course(edit rng)) }

  var covered = Coverage.new(0, demands, courses), boxes = List<Int>()
  for course in courses {
    boxes.push(rng.below(30))
    covered.add(covered.fruit_of(course, boxes[boxes.size - 1]))
  }

  covered.promise_until(rng.below(9))
  for _ in 0..40 {
    var changed = copy boxes, delta = List<Fruit>()
    for is_loss in [true, false, false] {
      at = rng.below(courses.size)
      more = if is_loss { -rng.below(changed[at] + 1) } else { rng.below(20) }
      delta.push(covered.fruit_of(courses[at], more))
      changed[at] += more
    }

    is_kept = is_at_least(covered.as_assigned(demands, courses, changed), covered.promised)
    expect (covered.try_delta(delta) is not none) == is_kept
    expect not is_kept or covered.bottleneck_with(delta[..2]).could_be_cleared_by(delta[2..])
  }
}

// The gaps in the windows that accept one of these courses, if their demands are served last.
fn gaps_if_served_last(
  demands: [Demand],
  supplies: [Supply],
  courses: [Course],
) -> List<(Window, Int)> {
  in_reach = demands.map(demand => courses.any(course => demand.window.accepts(course)))
  choices = demands.map(demand => {
    allocation.positions(supplies.size).filter(at => demand.window.accepts(supplies[at].course))
  })

  var matched = Matching.new(choices, supplies.map(supply => Int(supply.boxes)))
  var lacking = Map<Window, Int>()
  in_turn =
    allocation.positions(demands.size).sorted_by(at => (in_reach[at], demands[at].window.day))
  for at in in_turn {
    short = demands[at].boxes - matched.request(at, demands[at].boxes)
    if in_reach[at] and short > 0 { lacking.get_or_insert(demands[at].window, 0) += short }
  }

  lacking.map((window, boxes) => (window, boxes))
}

test "the gaps in reach of some fruit are those that its windows would have if they came last" (
  seed: u64,
) {
  var rng = random.new(seed)
  demands = List.filled_by(rng.below(25), _ => random_demand(edit rng))
  courses = List.filled_by(8, _ => random_course(edit rng))
  supplies = courses.map(course => Supply { boxes: 1 + rng.below(30), course })
  var covered = Coverage.new(0, demands, courses)
  covered.add_all(supplies)
  for _ in 0..20 {
    (offered, last_day) = (rng.sample(courses, rng.below(4)), rng.below(9))
    due = demands.filter(demand => demand.window.day <= last_day)
    gaps = covered.gaps_in_reach(offered.map(course => covered.kind_of(course)), last_day)
    expect gaps.map(gap => (gap.window, gap.boxes)) == gaps_if_served_last(due, supplies, offered)
  }
}
