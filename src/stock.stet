// The ripening fruit and the open orders as they are now, and which boxes go to which order.
import json { Json }
import sql { Row }
import time { Date }
import server/db { Tx }
import ./access
import ./allocation { Assignment, Boxes, Demand, Supply }
import ./batches { Batch }
import ./calendar
import ./orders { Order }
import ./ripening { Color }

pub type Stock {
  pub readonly today: Date,
  pub readonly waiting: List<Batch>,  // loaded, in a room that hasn't been started
  pub readonly started: List<Batch>,
  pub readonly supplies: List<Supply>,
  pub readonly open: List<Order>,
  pub readonly demands: List<Demand>,
  pub readonly assignments: List<Assignment>,
}
  // Each supply is the started batch at its position, and each demand is the open order at its own.
  claim @supplies.size == @started.size and @demands.size == @open.size
  claim every at, batch in @started { is_supply_of(@supplies[at], batch) }
  claim every at, order in @open { @demands[at] == order.demand(@today) }

  // No batch or order is there twice, so each id has one position.
  claim every j in 0..@started.size {
    every i in 0..j { @started[i].id < @started[j].id }
  }
  claim every j in 0..@open.size {
    every i in 0..j { @open[i].id < @open[j].id }
  }

  claim allocation.is_sound(@demands, @supplies, @assignments)

spec fn is_supply_of(supply: Supply, batch: Batch) -> Bool {
  supply.boxes == batch.boxes_left and batch.course() == supply.course
}

pub fn load(edit tx: Tx) -> Stock {
  in_stock = tx.all<Batch>("select * from {batches.in_stock()} order by id")
  open = tx.all<Order>("select * from {access.orders()} where status = 'open' order by id")
  Stock.of(calendar.today(), in_stock, open)
}

pub fn Stock.of(today: Date, in_stock: [Batch], take open: List<Order>) -> Stock {
  require every at in 1..in_stock.size { in_stock[at - 1].id < in_stock[at].id }
  require every at in 1..open.size { open[at - 1].id < open[at].id }

  // Nothing is left out.
  claim result.today == today and result.open == open
  claim result.started == in_stock.filter(batch => batch.course() is not none)
  claim result.waiting == in_stock.filter(batch => batch.course() is none)

  var waiting = List<Batch>(), started = List<Batch>(), supplies = List<Supply>()
  for batch in in_stock {
    if batch.course() is some(course) {
      supplies.push(Supply { boxes: batch.boxes_left, course })
      started.push(batch)
    } else {
      waiting.push(batch)
    }
  }

  demands = open.map(order => order.demand(today))
  assignments = allocation.assign(demands, supplies)
  Stock { today, waiting, started, supplies, open, demands, assignments }
}

// ## Assignments by id, as replies show them

// Boxes from one batch, and their color on delivery.
pub data Line is Json, Row { batch_id: Int, boxes: Boxes, color: Color }

// A line that's assigned to an order, or was delivered to it.
pub data Share is Row { order_id: Int, line: Line }

pub spec fn boxes_from(shares: [Share], batch_id: Int) -> Int {
  shares.sum(share => if share.line.batch_id == batch_id { share.line.boxes } else { 0 })
}

pub spec fn boxes_for(shares: [Share], order_id: Int) -> Int {
  shares.sum(share => if share.order_id == order_id { share.line.boxes } else { 0 })
}

// Whether the batch will be out of its program when the order is delivered, and `color` is both its
// color then and one that was ordered.
pub spec fn suits(batch: Batch, order: Order, today: Date, color: Color) -> Bool {
  day = max(order.terms.delivery_on.day_number(), today.day_number())
  batch.course() is some(course)
    and course.ready_on() <= day
    and color == course.color_on(day)
    and order.terms.min_color * 10 <= color.units < (order.terms.max_color + 1) * 10
}

pub fn Stock.shares(self) -> List<Share> {
  // Each names an open order and a started batch, which suits it.
  claim every share in result {
    any order in @open {
      any batch in @started {
        order.id == share.order_id
          and batch.id == share.line.batch_id
          and suits(batch, order, @today, share.line.color)
      }
    }
  }

  // No batch gives more boxes than it has left, and no order gets more than it asks for.
  claim every batch in @started { boxes_from(result, batch.id) <= batch.boxes_left }
  claim every order in @open { boxes_for(result, order.id) <= order.terms.boxes }

  // Nothing that was assigned is left out.
  claim every at, batch in @started {
    boxes_from(result, batch.id) == allocation.taken_from(@assignments, at)
  }

  claim every at, order in @open {
    boxes_for(result, order.id) == allocation.given_to(@assignments, at)
  }

  @assignments.map(each => {
    color = @supplies[each.supply].course.color_on(@demands[each.demand].window.day)
    line = Line { batch_id: @started[each.supply].id, boxes: each.boxes, color }
    Share { order_id: @open[each.demand].id, line }
  })
}

// How many boxes come from each batch, by its id.
pub fn boxes_by_batch(shares: [Share]) -> Map<Int, Int> {
  claim every id: Int { (result.get(id) else 0) == boxes_from(shares, id) }

  var boxes = Map<Int, Int>()
  for share in shares {
    boxes.get_or_insert(share.line.batch_id, 0) += share.line.boxes
  }

  boxes
}

// Each order's lines, by its id.
pub fn lines_by_order(shares: [Share]) -> Map<Int, List<Line>> {
  claim every id: Int { (result.get(id) else []) == lines_for(shares, id) }

  var lines = Map<Int, List<Line>>()
  for share in shares { lines.get_or_insert(share.order_id, []).push(share.line) }
  lines
}

pub spec fn lines_for(shares: [Share], order_id: Int) -> [Line] {
  shares.filter(share => share.order_id == order_id).map(share => share.line)
}

// A change in how many boxes an order has from a batch.
pub data Move is Json { order_id: Int, batch_id: Int, boxes_before: Int, boxes_after: Int }

spec fn boxes_between(shares: [Share], order_id: Int, batch_id: Int) -> Int {
  shares.sum(share => {
    if share.order_id == order_id and share.line.batch_id == batch_id {
      share.line.boxes
    } else {
      0
    }
  })
}

pub fn moves(before: [Share], after: [Share]) -> List<Move> {
  claim every move in result {
    move.boxes_before == boxes_between(before, move.order_id, move.batch_id)
      and move.boxes_after == boxes_between(after, move.order_id, move.batch_id)
      and move.boxes_before != move.boxes_after
  }

  // No change is left out.
  claim every ids: (Int, Int) {
    if boxes_between(before, ids.0, ids.1) != boxes_between(after, ids.0, ids.1) {
      any move in result { move.order_id == ids.0 and move.batch_id == ids.1 }
    }
  }

  (was, now) = (boxes_by_ids(before), boxes_by_ids(after))
  pairs = Set.of(was.keys() + now.keys()).keys().sorted()
  prove every ids: (Int, Int) {
    if was.has(ids) or now.has(ids) { pairs.has(ids) }
  }

  var found = List<Move>()
  for at, (order_id, batch_id) in pairs {
    invariant every ids in pairs[..at] {
      if (was.get(ids) else 0) != (now.get(ids) else 0) {
        any move in found { move.order_id == ids.0 and move.batch_id == ids.1 }
      }
    }

    boxes_before = was.get((order_id, batch_id)) else 0
    boxes_after = now.get((order_id, batch_id)) else 0
    if boxes_before != boxes_after {
      found.push(Move { order_id, batch_id, boxes_before, boxes_after })
    }
  }

  found
}

fn boxes_by_ids(shares: [Share]) -> Map<(Int, Int), Int> {
  claim every ids: (Int, Int) {
    (result.get(ids) else 0) == boxes_between(shares, ids.0, ids.1)
  }

  var boxes = Map<(Int, Int), Int>()
  for share in shares {
    boxes.get_or_insert((share.order_id, share.line.batch_id), 0) += share.line.boxes
  }

  boxes
}
