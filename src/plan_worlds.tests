// The warehouses that the planner is tested on. Each kind brings out cases that the others seldom
// do.
import random { Rng }
import time { DayNumber }
import ./allocation { Boxes, Demand, RipeStage, Supply, Window }
import ./green_stock { Lot }
import ./plan_model { World }
import ./ripening { Check, Course, PaceChange, Program, Tenths }
import ./schedule { Room, Waiting }

pub fn wanted(day: DayNumber, min_color: RipeStage, max_color: RipeStage, boxes: Boxes) -> Demand {
  Demand { boxes, window: Window { day, min_color, max_color } }
}

// ## The kinds of warehouse. A pair is the least and the most that may be drawn.

// It may have no rooms, lots or orders at all, and its plan may end before its orders are due.
pub fn sparse_world(edit rng: Rng) -> World {
  last_day = if rng.below(3) == 0 { rng.between(0, 20) } else { 20 }
  draw(edit rng, last_day, drawing => {
    drawing.add_rooms((0, 3), capacity: (2, 5), free_on: (-2, 3))
    drawing.load_some_rooms(one_in: 3, green_until: (0, 11))
    drawing.add_lots((0, 3), pallets: (1, 9), boxes_per_pallet: (5, 10), green_until: (0, 15))
    drawing.add_orders((0, 6), day: (0, 20), colors: :any_range, boxes: (1, 50))
    drawing.add_fixed_supplies((0, 4))
  })
}

// Orders that are due close together compete for one or two large rooms. So a gap often moves to a
// run that's already booked, when there's no time left for another.
pub fn busy_world(edit rng: Rng) -> World {
  last_day = rng.between(11, 14)
  draw(edit rng, last_day, drawing => {
    drawing.add_rooms((1, 2), capacity: (4, 15), free_on: (-2, 2))
    drawing.load_some_rooms(one_in: 4, green_until: (4, 11))
    drawing.add_lots((2, 5), pallets: (1, 25), boxes_per_pallet: (1, 15), green_until: (0, 15))
    drawing.add_orders((4, 11), day: (7, 13), colors: :any_range, boxes: (1, 70))
    drawing.add_fixed_supplies((0, 2))
  })
}

// Some rooms are in the middle of their programs, so the plan can change their pace.
pub fn ripening_world(edit rng: Rng, ripening_rooms: Int, most_orders: Int) -> World {
  last_day = rng.between(4, 13)
  draw(edit rng, last_day, drawing => {
    for _ in 0..ripening_rooms { drawing.add_ripening_room() }
    drawing.add_rooms((0, 2), capacity: (2, 6), free_on: (0, 0))
    drawing.load_some_rooms(one_in: 4, green_until: (0, 11))
    drawing.add_lots((0, 3), pallets: (1, 12), boxes_per_pallet: (3, 12), green_until: (0, 13))
    drawing.add_orders((2, most_orders), day: (1, 12), colors: :at_most(3), boxes: (1, 50))
    if drawing.one_in(3) { drawing.add_fixed_supplies((1, 1)) }
  })
}

// A small warehouse on the morning after some of its rooms were loaded. Its orders are about as
// large as its rooms, so a room often has to run twice.
pub fn loaded_world(edit rng: Rng, ripening_rooms: Int) -> World {
  draw(edit rng, 13, drawing => {
    for _ in 0..ripening_rooms { drawing.add_ripening_room() }
    for _ in 0..drawing.number((1, 2)) { drawing.add_loaded_room() }
    for _ in 0..drawing.number((1, 3)) { drawing.add_plentiful_or_scarce_lot() }
    drawing.add_orders((2, 6), day: (4, 13), colors: :at_most(2), boxes: (1, 60))
  })
}

// ## Drawing their parts

type Bounds = (Int, Int)

// How many stages an order accepts.
type Colors = any_range | at_most(Int)

data Drawing { rng: Rng, world: World }

fn draw(edit rng: Rng, last_day: DayNumber, add_parts: fn(edit Drawing)) -> World {
  var drawing = Drawing { rng: random.new(rng.next()), world: World { last_day } }
  add_parts(edit drawing)
  drawing.world
}

fn Drawing.number(edit self, bounds: Bounds) -> Int { @rng.between(bounds.0, bounds.1) }
fn Drawing.one_in(edit self, count: Int) -> Bool { @rng.below(count) == 0 }
fn Drawing.pallet_size(edit self) -> Int { [10, 10, 6, 14][@rng.below(4)] }

fn Drawing.program(edit self) -> Program {
  Program { days: @number((4, 8)), target_color: @number((2, 5)) }
}

fn Drawing.add_rooms(edit self, count: Bounds, capacity: Bounds, free_on: Bounds) {
  for _ in 0..@number(count) {
    room = Room { capacity: @number(capacity), free_on: @number(free_on) }
    @world.add_room(room)
  }
}

// Puts two pallets in some of the rooms that aren't ripening.
fn Drawing.load_some_rooms(edit self, one_in: Int, green_until: Bounds) {
  for at in 0..@world.rooms.size {
    if @world.programs.running[at] is not none or not @one_in(one_in) { continue }
    waiting = Waiting { pallets: 2, boxes: 15, green_until: @number(green_until) }
    @world.rooms[at].waiting = waiting
  }
}

// It may be anything up to full.
fn Drawing.add_loaded_room(edit self) {
  capacity = @number((2, 6))
  pallets = @number((1, capacity))
  green_until = if @one_in(3) { @number((0, 9)) } else { 21 }
  waiting = Waiting { pallets, boxes: pallets * @pallet_size(), green_until }
  @world.add_room(Room { capacity, free_on: 0, waiting })
}

// It may have been changed before, or even today, and its batches may have been checked or all
// thrown away.
fn Drawing.add_ripening_room(edit self) {
  program = @program()
  day = @number((0, program.days - 1))
  var now = PaceChange { day, pace: program.average_pace(), days: program.days }
  var course = Course { started_on: -day, program }
  if @one_in(4) {
    now.pace = Tenths.units(@number((1, 10)))
    now.days = max(@number((4, 8)), day + 1)
    course.changes.push(PaceChange { ..now, day: @number((0, day)) })
  }

  room = @world.rooms.size
  for _ in 0..[0, 1, 1, 1, 2, 2, 3][@rng.below(7)] {
    if @one_in(2) {
      course.last_check = Check { day: 0, color: Tenths.units(@number((10, 49))) }
    }

    boxes = @number((5, 44))
    @world.add_supply(Supply { boxes, course }, room)
  }

  capacity = @number((2, 6))
  @world.add_room(Room { capacity, free_on: now.days - day }, running: now)
}

// Fruit that was started by day 0, and that no change can alter. It may have been unloaded, or
// found to be ahead or behind.
fn Drawing.add_fixed_supplies(edit self, count: Bounds) {
  for _ in 0..@number(count) {
    started_on = @number((-8, 0))
    var course = Course { started_on, program: @program() }
    if @one_in(3) { course.unloaded_on = @number((started_on, 0)) }
    if @one_in(3) {
      color = Tenths.units(@number((10, 59)))
      course.last_check = Check { day: @number((started_on, 0)), color }
    }

    boxes = @number((1, 60))
    @world.add_supply(Supply { boxes, course })
  }
}

fn Drawing.add_lots(
  edit self,
  count: Bounds,
  pallets: Bounds,
  boxes_per_pallet: Bounds,
  green_until: Bounds,
) {
  for _ in 0..@number(count) {
    lot = Lot {
      pallets: @number(pallets),
      boxes_per_pallet: @number(boxes_per_pallet),
      green_until: @number(green_until),
    }

    @world.lots.push(lot)
  }
}

fn Drawing.add_plentiful_or_scarce_lot(edit self) {
  lot = Lot {
    pallets: if @one_in(2) { 50 } else { @number((1, 8)) },
    boxes_per_pallet: @pallet_size(),
    green_until: if @one_in(2) { 21 } else { @number((0, 9)) },
  }

  @world.lots.push(lot)
}

fn Drawing.add_orders(edit self, count: Bounds, day: Bounds, colors: Colors, boxes: Bounds) {
  for _ in 0..@number(count) {
    (low, high) = @color_range(colors)
    demand = wanted(@number(day), low, high, @number(boxes))
    @world.demands.push(demand)
  }
}

fn Drawing.color_range(edit self, colors: Colors) -> Bounds {
  match colors {
    :any_range => {
      low = @number((2, 7))
      (low, @number((low, 7)))
    }
    :at_most(stages) => {
      low = @number((2, 6))
      (low, min(low + @rng.below(stages), 7))
    }
  }
}
