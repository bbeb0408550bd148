fn four_days_from(day: DayNumber) -> Course {
  Course { started_on: day, program: Program { days: 4, target_color: 4 } }
}

fn empty(capacity: Size) -> Room { Room { capacity, free_on: 0 } }

fn lot(pallets: Size, green_until: DayNumber) -> Lot {
  Lot { pallets, boxes_per_pallet: 10, green_until }
}

fn load(lot: Size, pallets: Size) -> Load { Load { lot, pallets, boxes_per_pallet: 10 } }

fn Run.room_and_boxes(self) -> (Size, Int) { (@room, @boxes()) }

test "a run takes the smallest room that will do, or else the largest" {
  schedule = Schedule.new([empty(8), empty(2), empty(4)], [lot(20, green_until: 9)])
  expect schedule.draft(four_days_from(0), 21)?.room_and_boxes() == some((2, 30))
  expect schedule.draft(four_days_from(0), 500)?.room_and_boxes() == some((0, 80))
}

test "a run takes the oldest fruit that's still green" {
  schedule = Schedule.new([empty(8)], [lot(9, green_until: 9), lot(2, 3), lot(9, 2)])
  expect schedule.draft(four_days_from(3), 50)?.loads
    == some([load(lot: 1, pallets: 2), load(lot: 0, pallets: 3)])
  expect schedule.draft(four_days_from(10), 50) is none
}

test "a room is free up to the day that a run starts, and from the day that it ends" {
  var schedule = Schedule.new([empty(8)], [lot(9, green_until: 20)])
  schedule.book(schedule.draft(four_days_from(5), 10) else panic("the room is free"))
  expect [0, 1, 2, 8, 9].filter(day => schedule.draft(four_days_from(day), 10) is not none)
    == [0, 1, 9]
}

test "a room that's already loaded is topped up and goes first" {
  loaded = Room { ..empty(4), waiting: Waiting { pallets: 3, boxes: 30, green_until: 6 } }
  var schedule = Schedule.new([empty(8), loaded], [lot(9, green_until: 20)])
  expect schedule.draft(four_days_from(7), 80)?.room == some(0)

  run = schedule.draft(four_days_from(6), 80) else panic("both rooms are free")
  expect run.room_and_boxes() == (1, 40) and run.loads == [load(lot: 0, pallets: 1)]
  schedule.book(run)
  expect schedule.draft(four_days_from(0), 10)?.room == some(0)
}

test "a booked run is topped up with the oldest green fruit, as far as its room has space" {
  loaded = Room { ..empty(8), waiting: Waiting { pallets: 1, boxes: 10, green_until: 6 } }
  var schedule = Schedule.new([loaded], [lot(9, green_until: 9), lot(2, 5), lot(9, 2)])
  loads: List<Load> = [load(lot: 0, pallets: 2)]
  schedule.book(Run { ..Run.new(0, four_days_from(3), loaded.waiting), loads })
  expect schedule.could_add(0) == 50

  schedule.top_up(0, 21)
  expect schedule.runs[0].loads == [load(lot: 1, pallets: 2), load(lot: 0, pallets: 3)]
  expect schedule.runs[0].boxes() == 60 and schedule.could_add(0) == 20
  expect schedule.stock.lots.map(each => each.pallets) == [6, 0, 9]
}

test "a run only passes over the usual room or the oldest fruit if it needs more boxes" {
  loaded = Room { ..empty(2), waiting: Waiting { pallets: 1, boxes: 10, green_until: 6 } }
  fuller = Lot { pallets: 9, boxes_per_pallet: 20, green_until: 9 }
  schedule = Schedule.new([empty(4), loaded], [fuller, lot(9, green_until: 5)])
  largest = schedule.largest_run(four_days_from(0)) else panic("both rooms are free")
  expect largest.room_and_boxes() == (0, 80)

  runs = [20, 21, 41].map(boxes => schedule.cut_to(largest, boxes))
  expect runs.map(run => (run.room, run.loads[0].lot, run.boxes()))
    == [(1, 1, 20), (0, 1, 30), (0, 0, 60)]
}

test "a run that goes ahead of a loaded room's first gets the waiting fruit" {
  loaded = Room { ..empty(4), waiting: Waiting { pallets: 3, boxes: 30, green_until: 6 } }
  var schedule = Schedule.new([loaded], [lot(4, green_until: 20)])
  next = schedule.draft(four_days_from(5), 40) else panic("the room is free")
  schedule.book(next)
  expect schedule.ways_to_precede(next, four_days_from(5)) == []

  // The three pallets that are left can't both fill the new run and make up the other.
  ways = schedule.ways_to_precede(next, four_days_from(1))
  expect ways.map(way => way.added.map(run => (run.start_on, run.boxes())))
    == [[(5, 30), (1, 40)], [(5, 40), (1, 30)]]

  schedule.revise(ways[0])
  expect schedule.runs == ways[0].added and schedule.stock.lots[0].pallets == 0
  expect schedule.first_in_loaded_rooms().map(run => run.start_on) == [1]
}

test "without a loaded room's first run, the next takes the waiting fruit if it can start in time" {
  green_until = each(4, 5, 9)
  loaded = Room { ..empty(4), waiting: Waiting { pallets: 3, boxes: 30, green_until } }
  var schedule = Schedule.new([loaded], [lot(9, green_until: 20)])
  for day in [0, 9] {
    schedule.book(schedule.draft(four_days_from(day), 30) else panic("the room is free"))
  }

  left = schedule.without(schedule.runs[0]).map(revision => {
    revision.added.map(run => (run.start_on, run.ready_on(), run.boxes()))
  })

  expect left == if green_until == 4 { none } else { some([(green_until, 13, 40)]) }
}

test "a run is shortened for one before it, which gets the pallets that would then have turned" {
  var schedule = Schedule.new([empty(4)], [lot(2, green_until: 3), lot(9, green_until: 20)])
  six_days = Course { started_on: 3, program: Program { days: 6, target_color: 3 } }
  next = schedule.draft(six_days, 30) else panic("the room is free")
  schedule.book(next)
  expect schedule.ways_to_precede(next, four_days_from(2)) == []

  [way] = schedule.ways_to_precede(next, four_days_from(0)) else panic("there's plenty of fruit")
  expect way.added.map(run => (run.start_on, run.ready_on(), run.program.target_color, run.boxes()))
    == [(4, 9, 3, 30), (0, 4, 4, 40)]
  expect way.added.map(run => run.loads.map(load => (load.lot, load.pallets)))
    == [[(1, 3)], [(0, 2), (1, 2)]]
}

test "a pallet is exchanged for older ones, if its room has space for enough or it has boxes to spare" {
  small = Lot { pallets: 9, boxes_per_pallet: 6, green_until: 3 }
  var schedule = Schedule.new([empty(3)], [lot(9, green_until: 9), small, lot(9, green_until: 2)])
  loads: List<Load> = [load(lot: 0, pallets: 2)]
  run = Run { ..Run.new(0, four_days_from(3), waiting: none), loads }
  schedule.book(run)

  exchanged = [0, 2].map(spare => {
    older = (schedule.with_older_pallets(run, spare) else panic("there's space for one")).added[0]
    (older.boxes(), older.loads.map(load => (load.lot, load.pallets)))
  })

  expect exchanged == [(22, [(1, 2), (0, 1)]), (18, [(1, 3)])]
}
