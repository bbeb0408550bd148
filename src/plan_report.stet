// The planner's report: the paces to change, the runs to start, the orders that are short, and the
// fruit that will spoil.
import format
import json { Json }
import time { Date, DayNumber }
import ./allocation { Supply }
import ./batches { Batch }
import ./green_stock
import ./lots { Lot }
import ./orders { Terms }
import ./pace_options { Programs }
import ./planning { Plan }
import ./projection
import ./ripening { Course, Pace, Program, ProgramDays }
import ./rooms { Room }
import ./schedule { Schedule }
import ./stock { Stock }

pub data Report is Json {
  pace_changes: List<Change>,
  proposals: List<Proposal>,
  gaps: List<Gap>,
  at_risk: List<Risk>,
}

// A change that's to be made today. The rest of the report assumes that it has been.
pub data Change { room_id: Int, pace: Pace, days: ProgramDays }

// `program` and each of `loads` are the bodies that start and load the room.
pub data Proposal {
  room_id: Int,
  start_on: Date,
  ready_on: Date,
  program: Program,
  loads: List<rooms.Load>,
  boxes: Int,
  spare_boxes: Int,
  order_ids: List<Int>,
}

spec fn Proposal.course(self) -> Course {
  Course { started_on: @start_on.day_number(), program: @program }
}

pub data Gap { order_id: Int, terms: format.Flat<Terms>, short: Int, short_after_plan: Int }

// Fruit that no order takes, even if the proposals are followed.
pub data Risk { reason: Reason, lot_id: Int, batch_id: Int?, boxes: Int, unsellable_on: Date }
pub type Reason = overripe | green_too_long

// The warehouse at one moment.
pub data Warehouse { now: Stock, rooms: List<Room>, lots: List<Lot> }

// Covers `days` days, counting today.
pub fn Warehouse.report(self, days: Int) -> Report {
  last_day = @now.today.day_number() + days - 1
  plan = @plan(last_day)
  unassigned = projection.left_after(plan.supplies, plan.assignments)
  risks = @overripe_risks(plan.supplies, unassigned)
    + @spare_risks(plan.schedule, unassigned)
    + @green_risks(plan.schedule)
  Report {
    pace_changes: @pace_changes(plan),
    proposals: @proposals(plan, unassigned).sorted_by(each => (each.start_on, each.room_id)),
    gaps: @gaps(plan, last_day).sorted_by(gap => gap.terms.value.delivery_on),
    at_risk: risks
      .filter(risk => risk.unsellable_on.day_number() <= last_day)
      .sorted_by(risk => risk.unsellable_on),
  }
}

fn Warehouse.plan(self, last_day: DayNumber) -> Plan {
  claim allocation.is_sound(@now.demands, result.supplies, result.assignments)
  claim result.ends_with_runs(@now.supplies.size)

  // No order gets fewer boxes because of it, whenever that's due.
  claim every at in 0..@now.demands.size {
    allocation.given_to(result.assignments, at) >= allocation.given_to(@now.assignments, at)
  }

  today = @now.today.day_number()
  plan =
    planning.propose(today, last_day, @now.demands, @now.supplies, @programs(), @free_schedule())
  before = planning.shortfalls(@now.demands, @now.assignments)
  for at, short in planning.shortfalls(@now.demands, plan.assignments) {
    if short > before[at] { panic("the plan costs an order some boxes") }
  }

  plan
}

fn Warehouse.programs(self) -> Programs {
  var positions = Map<Int, Size>()
  for at, room in @rooms { positions[room.id.value] = at }
  Programs {
    running: @rooms.map(room => room.running(@now.today)),
    room_of: @now.started.map(batch => {
      if batch.unloaded_on is none { positions.get(batch.room_id) } else { none }
    }),
  }
}

fn Warehouse.pace_changes(self, plan: Plan) -> List<Change> {
  // Each would be accepted today.
  claim every change in result {
    any room in @rooms {
      room.id.value == change.room_id and room.accepts_change(@now.today, change.days)
    }
  }

  var changes = List<Change>()
  for at, room in @rooms {
    change = plan.changes[at] else continue
    days = room.check_change(@now.today, change.days) catch _ { panic("a change would be refused") }
    changes.push(Change { room_id: room.id.value, pace: change.pace, days })
  }

  changes
}

fn Warehouse.waiting_in(self, room: Room) -> List<Batch> {
  @now.waiting.filter(batch => batch.room_id == room.id.value)
}

fn Warehouse.free_schedule(self) -> Schedule {
  free_rooms = @rooms.map(room => {
    inside = @waiting_in(room)
    waiting = inside.map(batch => batch.green_until.day_number()).min().map(green_until => {
      boxes = inside.sum(batch => Int(batch.boxes_left))
      schedule.Waiting { pallets: room.pallets, boxes, green_until }
    })

    free_on = (room.ends_on else @now.today).day_number()
    schedule.Room { capacity: room.capacity, free_on, waiting }
  })

  Schedule.new(free_rooms, @lots.map(lot => green_stock.Lot {
    pallets: lot.pallets_left,
    boxes_per_pallet: lot.boxes_per_pallet,
    green_until: lot.green_until.day_number(),
  }))
}

spec fn would_take(now: Stock, order_id: Int, course: Course) -> Bool {
  any at, order in now.open {
    order.id == order_id and now.demands[at].window.accepts(course)
  }
}

// The ids of the orders that each of the plan's supplies goes to.
fn Warehouse.served_by_supply(self, plan: Plan) -> List<List<Int>> {
  proved require allocation.is_sound(@now.demands, plan.supplies, plan.assignments)

  claim result.size == plan.supplies.size
  claim every at, supply in plan.supplies {
    every id in result[at] { would_take(@now, id, supply.course) }
  }

  var served = List.filled(plan.supplies.size, List<Int>())
  for each in plan.assignments { served[each.supply].push(@now.open[each.demand].id) }
  served
}

fn Warehouse.proposals(self, plan: Plan, unassigned: [Int]) -> List<Proposal> {
  proved require plan.ends_with_runs(@now.supplies.size)
  proved require allocation.is_sound(@now.demands, plan.supplies, plan.assignments)

  // A proposal only names open orders that its fruit would suit.
  claim every proposal in result {
    every id in proposal.order_ids { would_take(@now, id, proposal.course()) }
  }

  served = @served_by_supply(plan)
  var proposals = List<Proposal>()
  for at, run in plan.schedule.runs {
    supply = @now.supplies.size + at
    proposals.push(Proposal {
      room_id: @rooms[run.room].id.value,
      start_on: Date.from_day_number(run.start_on),
      ready_on: Date.from_day_number(run.course().ready_on()),
      program: run.program,
      loads: run.loads.map(load => rooms.Load {
        lot_id: @lots[load.lot].id.value,
        pallets: load.pallets,
      }),
      boxes: run.boxes(),
      spare_boxes: unassigned[supply],
      order_ids: served[supply].sorted(),
    })
  }

  proposals
}

spec fn Warehouse.is_gap(self, at: Int, last_day: DayNumber) -> Bool {
  @now.demands.get(at) is some(demand)
    and demand.window.day <= last_day
    and allocation.given_to(@now.assignments, at) < demand.boxes
}

fn Warehouse.gaps(self, plan: Plan, last_day: DayNumber) -> List<Gap> {
  // The gaps are just the orders that are due by then and short now, each with its own figures.
  claim every gap in result {
    any at, order in @now.open {
      gap.order_id == order.id
        and @is_gap(at, last_day)
        and gap.short == order.terms.boxes - allocation.given_to(@now.assignments, at)
        and gap.short_after_plan == order.terms.boxes - allocation.given_to(plan.assignments, at)
    }
  }

  claim every at, order in @now.open {
    if @is_gap(at, last_day) {
      any gap in result { gap.order_id == order.id }
    }
  }

  before = planning.shortfalls(@now.demands, @now.assignments)
  after = planning.shortfalls(@now.demands, plan.assignments)
  var gaps = List<Gap>()
  for at, order in @now.open {
    if before[at] == 0 or @now.demands[at].window.day > last_day { continue }
    terms = format.Flat(order.terms)
    gaps.push(Gap { order_id: order.id, terms, short: before[at], short_after_plan: after[at] })
  }

  gaps
}

fn Warehouse.overripe_risks(self, supplies: [Supply], unassigned: [Int]) -> List<Risk> {
  require supplies.size >= @now.started.size and unassigned.size >= @now.started.size

  // There's one for each batch with boxes that no order takes, and it has that batch's figures.
  claim every risk in result {
    any at, batch in @now.started {
      risk.batch_id == batch.id
        and risk.boxes == unassigned[at]
        and risk.unsellable_on.day_number() == supplies[at].course.unsellable_on()
    }
  }

  claim every at, batch in @now.started {
    if unassigned[at] != 0 {
      any risk in result { risk.batch_id == batch.id }
    }
  }

  var risks = List<Risk>()
  for at, batch in @now.started {
    if unassigned[at] == 0 { continue }
    risks.push(Risk {
      reason: :overripe,
      lot_id: batch.lot_id,
      batch_id: batch.id,
      boxes: unassigned[at],
      unsellable_on: Date.from_day_number(supplies[at].course.unsellable_on()),
    })
  }

  risks
}

// Fruit that a proposal would ripen and no order would take. It's counted against what goes into
// the room last, since orders take from the earlier batches first.
fn Warehouse.spare_risks(self, planned: Schedule, unassigned: [Int]) -> List<Risk> {
  var risks = List<Risk>()
  for at, run in planned.runs {
    var spare = unassigned[@now.supplies.size + at]
    if spare == 0 { continue }
    unsellable_on = Date.from_day_number(run.course().unsellable_on())
    for part in @parts_of(run).reversed() {
      if spare == 0 { break }
      boxes = min(spare, part.boxes)
      spare -= boxes
      Part { lot_id, batch_id, .. } = part
      risks.push(Risk { reason: :overripe, lot_id, batch_id, boxes, unsellable_on })
    }
  }

  risks
}

// Boxes of one lot in a proposed run. They have a batch if they're in the room already.
data Part { lot_id: Int, batch_id: Int? = none, boxes: Int }

// In the order that they go into the room.
fn Warehouse.parts_of(self, run: schedule.Run) -> List<Part> {
  inside = if run.waiting is none { [] } else { @waiting_in(@rooms[run.room]) }
  inside.map(batch => Part { lot_id: batch.lot_id, batch_id: batch.id, boxes: batch.boxes_left })
    + run.loads.map(load => Part { lot_id: @lots[load.lot].id.value, boxes: load.boxes() })
}

// Green fruit that no run uses, whether it's in its lot or waiting in a room.
fn Warehouse.green_risks(self, planned: Schedule) -> List<Risk> {
  var risks = List<Risk>()
  for at, lot in @lots {
    boxes = planned.stock.lots[at].pallets * lot.boxes_per_pallet
    if boxes > 0 {
      risks.push(green_risk(lot.id.value, none, boxes, lot.green_until))
    }
  }

  for at, room in @rooms {
    if planned.left_waiting(at) is none { continue }
    for batch in @waiting_in(room) {
      risks.push(green_risk(batch.lot_id, batch.id, batch.boxes_left, batch.green_until))
    }
  }

  risks
}

fn green_risk(lot_id: Int, batch_id: Int?, boxes: Int, green_until: Date) -> Risk {
  unsellable_on = Date.from_day_number(green_until.day_number() + 1)
  Risk { reason: :green_too_long, lot_id, batch_id, boxes, unsellable_on }
}
