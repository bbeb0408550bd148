// Which boxes go to which order. Nothing here is stored: it's worked out afresh from the orders and
// the batches, so an assignment can't outlast the projection that it was made from.
import time { DayNumber }
import ./matching { Matching }
import ./ripening { Course }

pub type Boxes = Int where 1 <= it <= 1_000_000

// The stages that can be ordered.
pub type RipeStage = Int where 2 <= it <= 7

// A batch whose program has started.
pub data Supply { boxes: Boxes, course: Course }

// The day that fruit is wanted, and the stages that it may be at then.
pub data Window { day: DayNumber, min_color: RipeStage, max_color: RipeStage }

// An open order.
pub data Demand { boxes: Boxes, window: Window }

// `demand` and `supply` are positions in the lists that were given to `assign`.
pub data Assignment { demand: Size, supply: Size, boxes: Boxes }

// Whether fruit on this course will be out of its program, and at a color that's wanted.
pub fn Window.accepts(self, course: Course) -> Bool {
  claim result
    == (course.ready_on() <= @day
      and @min_color * 10 <= course.color_on(@day).units < (@max_color + 1) * 10)

  // No customer is sent fruit that's still green, or overripe.
  claim if result { ripening.green < course.color_on(@day) < ripening.overripe }

  course.ready_on() <= @day and @min_color <= course.stage_on(@day) <= @max_color
}

// Serves the demands by their day, and then in the order given. Each gets all that it can without
// one before it getting less, and takes the fruit that will spoil soonest.
pub fn assign(demands: [Demand], supplies: [Supply]) -> List<Assignment> {
  claim is_sound(demands, supplies, result)

  assignments = search(demands, supplies)
  if not passes_check(demands, supplies, assignments) { panic("an assignment broke a rule") }
  assignments
}

fn search(demands: [Demand], supplies: [Supply]) -> List<Assignment> {
  spoils_on = supplies.map(supply => supply.course.unsellable_on())
  ripest_first = positions(supplies.size).sorted_by(at => spoils_on[at])
  in_turn = positions(demands.size).sorted_by(at => demands[at].window.day)

  // Demands with the same window accept the same fruit, so they're matched as one group.
  var groups = Map<Window, Size>(), choices = List<List<Size>>()
  for demand in demands {
    if groups.has(demand.window) { continue }
    groups[demand.window] = choices.size
    choices.push(ripest_first.filter(at => demand.window.accepts(supplies[at].course)))
  }

  var grants = List.filled(choices.size, List<Grant>())
  var matched = Matching.new(choices, supplies.map(supply => Int(supply.boxes)))
  for at in in_turn {
    group = groups.get(demands[at].window) else panic("every window has a group")
    grants[group].push(Grant { demand: at, boxes: matched.request(group, demands[at].boxes) })
  }

  var assignments = List<Assignment>()
  for group, granted in grants { assignments.append(deal(matched.shares_of(group), granted)) }
  assignments
}

pub fn positions(count: Size) -> List<Size> { List.filled_by(count, at => at) }

// How many of its group's boxes a demand gets.
data Grant { demand: Size, boxes: Int }

// Deals a group's shares out to its demands, whose grants add up to the same.
fn deal(take shares: List<matching.Share>, grants: [Grant]) -> List<Assignment> {
  var assignments = List<Assignment>(), next = 0
  for grant in grants {
    var owed = grant.boxes
    while owed > 0 {
      boxes = min(owed, shares[next].amount)
      assignments.push(Assignment { demand: grant.demand, supply: shares[next].stock, boxes })
      owed -= boxes
      shares[next].amount -= boxes
      if shares[next].amount == 0 { next += 1 }
    }
  }

  assignments
}

// ## The rules, which every answer of the search is checked against

pub spec fn taken_from(assignments: [Assignment], supply: Int) -> Int {
  assignments.sum(each => if each.supply == supply { each.boxes } else { 0 })
}

pub spec fn given_to(assignments: [Assignment], demand: Int) -> Int {
  assignments.sum(each => if each.demand == demand { each.boxes } else { 0 })
}

spec fn is_right_color(demands: [Demand], supplies: [Supply], each: Assignment) -> Bool {
  each.demand < demands.size
    and each.supply < supplies.size
    and demands[each.demand].window.accepts(supplies[each.supply].course)
}

pub spec fn is_sound(demands: [Demand], supplies: [Supply], assignments: [Assignment]) -> Bool {
  (every each in assignments { is_right_color(demands, supplies, each) })
    and (every at, supply in supplies { taken_from(assignments, at) <= supply.boxes })
    and (every at, demand in demands { given_to(assignments, at) <= demand.boxes })
}

fn passes_check(demands: [Demand], supplies: [Supply], assignments: [Assignment]) -> Bool {
  claim if result { is_sound(demands, supplies, assignments) }

  var taken = List.filled(supplies.size, 0), given = List.filled(demands.size, 0)
  for done, each in assignments {
    invariant every at, supply in supplies {
      taken[at] == taken_from(assignments[..done], at) and taken[at] <= supply.boxes
    }

    invariant every at, demand in demands {
      given[at] == given_to(assignments[..done], at) and given[at] <= demand.boxes
    }

    demand = demands.get(each.demand) else return false
    supply = supplies.get(each.supply) else return false
    taken[each.supply] += each.boxes
    given[each.demand] += each.boxes
    if not demand.window.accepts(supply.course) { return false }
    if taken[each.supply] > supply.boxes or given[each.demand] > demand.boxes { return false }
  }

  true
}
