import random { Rng }
import ./allocation { Supply }
import ./ripening { Check, Program }

fn random_course(edit rng: Rng) -> Course {
  program = Program { days: 4 + rng.below(5), target_color: 2 + rng.below(4) }
  last_check = Check { day: 0, color: ripening.Tenths.units(10 + rng.below(40)) }
  Course { started_on: -rng.below(9), program, last_check }
}

fn random_demand(edit rng: Rng) -> Demand {
  low = 2 + rng.below(6)
  window = Window { day: 2 + rng.below(6), min_color: low, max_color: low + rng.below(8 - low) }
  Demand { boxes: 1 + rng.below(20), window }
}

// The boxes that `assign` gives to each window, when there are that many on each course.
fn Coverage.as_assigned(self, demands: [Demand], courses: [Course], boxes: [Int]) -> List<Int> {
  var supplies = List<Supply>()
  for at, course in courses {
    if boxes[at] > 0 { supplies.push(Supply { boxes: boxes[at], course }) }
  }

  assignments = allocation.assign(demands, supplies)
  @graph.windows.map(window => {
    assignments.sum(each => if demands[each.demand].window == window { each.boxes } else { 0 })
  })
}

fn is_at_least(boxes: [Int], promised: [Int]) -> Bool {
  List.filled_by(boxes.size, at => boxes[at] >= promised[at]).all(is_kept => is_kept)
}

test "each window gets what `assign` would give it, and only what it can spare is withdrawn" (
  seed: u64,
) {
  var rng = random.new(seed), demands = List<Demand>(), courses = List<Course>()
  for _ in 0..rng.below(25) { demands.push(random_demand(edit rng)) }
  for _ in 0..8 { courses.push(random_course(edit rng)) }

  var covered = Coverage.new(0, demands, courses), boxes = List.filled(courses.size, 0)
  for step in 0..40 {
    at = rng.below(courses.size)
    kind = covered.kind_of(courses[at])
    if step == 25 { covered.promise_until(rng.below(9)) }
    if rng.below(2) == 0 {
      added = rng.below(40)
      covered.add(kind, added)
      boxes[at] += added
    } else {
      most = rng.below(boxes[at] + 1)
      taken = covered.withdraw(kind, most)
      boxes[at] -= taken

      var fewer = copy boxes
      fewer[at] -= 1
      expect taken == most
        or not is_at_least(covered.as_assigned(demands, courses, fewer), covered.promised)
    }

    assigned = covered.as_assigned(demands, courses, boxes)
    expect covered.paired[..assigned.size] == assigned and is_at_least(assigned, covered.promised)
  }
}
