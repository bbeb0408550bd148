// Examples of plans. src/plan_rules.tests checks the rules on random warehouses.
import ./green_stock { Lot }
import ./plan_model { World }
import ./plan_worlds { wanted }
import ./ripening { Program }
import ./schedule { Room }

// Plans on day 0, with empty rooms of these sizes and plenty of fruit, at 10 boxes a pallet.
fn plan_for(demands: [Demand], capacities: [Size], supplies: [Supply] = []) -> List<Text> {
  plenty = Lot { pallets: 100, boxes_per_pallet: 10, green_until: 30 }
  var world = World { last_day: 13, demands, lots: [plenty] }
  for capacity in capacities { world.add_room(Room { capacity, free_on: 0 }) }
  for supply in supplies { world.add_supply(supply) }
  world.plan().schedule.runs.map(run => {
    "{run.boxes()} in room {run.room}, days {run.start_on}-{run.course().ready_on()}, to {run.program.target_color}"
  })
}

test "with time to spare a program takes six days, and with less it's faster" {
  expect plan_for([wanted(10, 4, 4, 25)], [5]) == ["30 in room 0, days 4-10, to 4"]
  expect plan_for([wanted(4, 4, 4, 25)], [5]) == ["30 in room 0, days 0-4, to 4"]
}

test "nothing is proposed for an order that's too soon, too far off or already filled" {
  expect plan_for([wanted(3, 2, 7, 10), wanted(7, 7, 7, 10), wanted(14, 4, 4, 10)], [5]) == []

  course = Course { started_on: 0, program: Program { days: 6, target_color: 4 } }
  expect plan_for([wanted(6, 4, 4, 10)], [5], [Supply { boxes: 10, course }]) == []
}

test "orders that one run can serve share it, and a large order takes several rooms" {
  expect plan_for([wanted(6, 4, 4, 20), wanted(8, 5, 5, 20)], [5, 5])
    == ["40 in room 0, days 0-6, to 4"]
  expect plan_for([wanted(6, 4, 4, 70)], [2, 5])
    == ["50 in room 1, days 0-6, to 4", "20 in room 0, days 0-6, to 4"]
}

test "when rooms are scarce, the programs are hurried to fit in another" {
  expect plan_for([wanted(9, 4, 4, 100)], [5])
    == ["50 in room 0, days 0-4, to 2", "50 in room 0, days 4-8, to 4"]
}

test "a run takes over an order, to free its fruit for one that no run could reach" {
  // This is at 7 on day 7, and nothing that's started now can be.
  course = Course { started_on: -2, program: Program { days: 5, target_color: 5 } }
  expect plan_for([wanted(6, 4, 7, 30), wanted(7, 7, 7, 20)], [5], [Supply { boxes: 30, course }])
    == ["20 in room 0, days 0-6, to 4"]
}
