import random { Rng }
import ./allocation { positions }
import ./matching { Matching }
import ./ripening { Check, Program }

fn random_course(edit rng: Rng) -> Course {
  program = Program { days: 4 + rng.below(5), target_color: 2 + rng.below(4) }
  last_check = Check { day: 0, color: ripening.Tenths.units(10 + rng.below(40)) }
  Course { started_on: -rng.below(9), program, last_check }
}

fn random_demand(edit rng: Rng) -> Demand {
  low = 2 + rng.below(6)
  window = Window { day: 2 + rng.below(6), min_color: low, max_color: low + rng.below(8 - low) }
  Demand { boxes: 1 + rng.below(20), window }
}

// A coverage of random demands, beside a plain count of its boxes on each of some random courses.
data Sample { demands: List<Demand>, courses: List<Course>, boxes: List<Int>, covered: Coverage }

const course_count = 8

// It has no fruit yet.
fn Sample.new(edit rng: Rng) -> Sample {
  demands = List.filled_by(rng.below(25), _ => random_demand(edit rng))
  courses = List.filled_by(course_count, _ => random_course(edit rng))
  covered = Coverage.new(0, demands, courses)
  Sample { demands, courses, boxes: List.filled(course_count, 0), covered }
}

fn Sample.stocked(edit rng: Rng) -> Sample {
  var sample = Sample.new(edit rng)
  for at in 0..course_count { sample.add(at, rng.below(30)) }
  sample
}

fn Sample.fruit(self, at: Size, boxes: Int) -> Fruit { @covered.fruit_of(@courses[at], boxes) }

fn Sample.add(edit self, at: Size, boxes: Int) {
  @covered.add(@fruit(at, boxes))
  @boxes[at] += boxes
}

// The supplies, if there were that many boxes on each course.
fn Sample.supplies(self, boxes: [Int]) -> List<Supply> {
  var supplies = List<Supply>()
  for at, course in @courses {
    if boxes[at] > 0 { supplies.push(Supply { boxes: boxes[at], course }) }
  }

  supplies
}

// The boxes that `assign` would then give to each window.
fn Sample.assigned(self, boxes: [Int]) -> List<Int> {
  assignments = allocation.assign(@demands, @supplies(boxes))
  @covered.graph.queues.map(queue => {
    to_window = assignments.filter(each => @demands[each.demand].window == queue.window)
    to_window.sum(each => Int(each.boxes))
  })
}

fn Sample.agrees_with_assign(self) -> Bool {
  @covered.paired[@covered.graph.kinds.size..] == @assigned(@boxes)
}

fn Sample.would_keep_promises(self, boxes: [Int]) -> Bool {
  (assigned, promised) = (@assigned(boxes), @covered.promised[@covered.graph.kinds.size..])
  positions(assigned.size).all(at => assigned[at] >= promised[at])
}

test "each window gets what `assign` would give it, and only what it can spare is withdrawn" (
  seed: u64,
) {
  var rng = random.new(seed)
  var sample = Sample.new(edit rng)
  for step in 0..40 {
    at = rng.below(course_count)
    if step == 25 { sample.covered.promise_until(rng.below(9)) }
    if rng.below(2) == 0 {
      sample.add(at, rng.below(40))
    } else {
      most = rng.below(sample.boxes[at] + 1)
      taken = sample.covered.withdraw(sample.fruit(at, most))
      sample.boxes[at] -= taken

      var fewer = copy sample.boxes
      fewer[at] -= 1
      expect taken == most or not sample.would_keep_promises(fewer)
    }

    expect sample.agrees_with_assign() and sample.would_keep_promises(sample.boxes)
  }
}

test "an exchange gives what `assign` would, and gains no more than it brings to the gaps" (
  seed: u64,
) {
  var rng = random.new(seed)
  var sample = Sample.new(edit rng)
  for _ in 0..40 {
    (from, to, last_day) = (rng.below(course_count), rng.below(course_count), rng.below(9))
    removed = sample.fruit(from, rng.below(sample.boxes[from] + 1))
    added = sample.fruit(to, rng.below(30))
    sample.covered.promise_until(9)
    bottleneck = sample.covered.gap_bottleneck(last_day)
    sample.covered.exchange([removed], [added])
    sample.boxes[from] -= removed.boxes
    sample.boxes[to] += added.boxes

    expect sample.agrees_with_assign()
    expect sample.covered.keeps_promises() == sample.would_keep_promises(sample.boxes)
    brought = bottleneck.share_of([added]) - bottleneck.share_of([removed])
    expect sample.covered.gain_until(last_day) <= min(brought, bottleneck.lacking)
  }
}

test "a delta keeps the promises just if `assign` would, and only if its bottleneck is cleared" (
  seed: u64,
) {
  var rng = random.new(seed)
  var sample = Sample.stocked(edit rng)
  sample.covered.promise_until(rng.below(9))
  for _ in 0..40 {
    var boxes = copy sample.boxes, delta = List<Fruit>()
    for is_loss in [true, false, false] {
      at = rng.below(course_count)
      more = if is_loss { -rng.below(boxes[at] + 1) } else { rng.below(20) }
      delta.push(sample.fruit(at, more))
      boxes[at] += more
    }

    is_kept = sample.would_keep_promises(boxes)
    expect (sample.covered.try_delta(delta) is not none) == is_kept
    expect not is_kept or sample.covered.bottleneck_with(delta[..2]).could_be_cleared_by(delta[2..])
  }
}

// What the windows that accept one of these courses lack, if their demands are served last.
fn gaps_if_served_last(
  demands: [Demand],
  supplies: [Supply],
  courses: [Course],
) -> List<(Window, Int)> {
  in_reach = demands.map(demand => courses.any(course => demand.window.accepts(course)))
  choices = demands.map(demand => {
    positions(supplies.size).filter(at => demand.window.accepts(supplies[at].course))
  })

  var matched = Matching.new(choices, supplies.map(supply => Int(supply.boxes)))
  var lacking = Map<Window, Int>()
  for at in positions(demands.size).sorted_by(at => (in_reach[at], demands[at].window.day)) {
    short = demands[at].boxes - matched.request(at, demands[at].boxes)
    if in_reach[at] and short > 0 { lacking.get_or_insert(demands[at].window, 0) += short }
  }

  lacking.map((window, boxes) => (window, boxes))
}

test "the gaps in reach of some fruit are those that its windows would have if they came last" (
  seed: u64,
) {
  var rng = random.new(seed)
  sample = Sample.stocked(edit rng)
  for _ in 0..20 {
    (offered, last_day) = (rng.sample(sample.courses, rng.below(4)), rng.below(9))
    due = sample.demands.filter(demand => demand.window.day <= last_day)
    kinds = offered.map(course => sample.covered.kind_of(course))
    expect sample.covered.gaps_in_reach(kinds, last_day).map(gap => (gap.window, gap.boxes))
      == gaps_if_served_last(due, sample.supplies(sample.boxes), offered)
  }
}
