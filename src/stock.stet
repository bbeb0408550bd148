// The ripening fruit and the open orders as they are now, and which boxes go to which order.
import json { Json }
import time { Date }
import server/db { Tx }
import ./allocation { Assignment, Demand, Supply }
import ./batches { Batch }
import ./calendar
import ./orders { Order }
import ./access

pub type Stock {
  pub readonly today: Date,
  pub readonly waiting: List<Batch>,  // loaded, in a room that hasn't been started
  pub readonly started: List<Batch>,
  pub readonly supplies: List<Supply>,
  pub readonly open: List<Order>,
  pub readonly demands: List<Demand>,
  pub readonly assignments: List<Assignment>,
}
  // Each supply is the started batch at its position, and each demand is the open order at its own.
  claim @supplies.size == @started.size and @demands.size == @open.size
  claim every at, batch in @started { is_supply_of(@supplies[at], batch) }
  claim every at, order in @open { @demands[at] == order.demand(@today) }

  // No batch or order is there twice, so each id has one position.
  claim every j in 0..@started.size {
    every i in 0..j { @started[i].id < @started[j].id }
  }
  claim every j in 0..@open.size {
    every i in 0..j { @open[i].id < @open[j].id }
  }

  claim allocation.is_sound(@demands, @supplies, @assignments)

spec fn is_supply_of(supply: Supply, batch: Batch) -> Bool {
  supply.boxes == batch.boxes_left and batch.course() == supply.course
}

pub fn load(edit tx: Tx) -> Stock {
  in_stock = tx.all<Batch>("select * from {batches.in_stock()} order by id")
  open = tx.all<Order>("select * from {access.orders()} where status = 'open' order by id")
  Stock.of(calendar.today(), in_stock, open)
}

pub fn Stock.of(today: Date, in_stock: [Batch], take open: List<Order>) -> Stock {
  require every at in 1..in_stock.size { in_stock[at - 1].id < in_stock[at].id }
  require every at in 1..open.size { open[at - 1].id < open[at].id }

  // Nothing is left out.
  claim result.today == today and result.open == open
  claim result.started == in_stock.filter(batch => batch.course() is not none)
  claim result.waiting == in_stock.filter(batch => batch.course() is none)

  var waiting = List<Batch>(), started = List<Batch>(), supplies = List<Supply>()
  for batch in in_stock {
    if batch.course() is some(course) {
      supplies.push(Supply { boxes: batch.boxes_left, course })
      started.push(batch)
    } else {
      waiting.push(batch)
    }
  }

  demands = open.map(order => order.demand(today))
  assignments = allocation.assign(demands, supplies)
  Stock { today, waiting, started, supplies, open, demands, assignments }
}

// How many boxes are assigned from each batch, by its id.
pub fn Stock.assigned_by_batch(self) -> Map<Int, Int> {
  var assigned = Map<Int, Int>()
  for each in @assignments {
    assigned.get_or_insert(@started[each.supply].id, 0) += each.boxes
  }

  assigned
}

// A change in how many boxes an order has from a batch.
pub data Move is Json { order_id: Int, batch_id: Int, boxes_before: Int, boxes_after: Int }

pub fn moves(before: Stock, after: Stock) -> List<Move> {
  (was, now) = (before.boxes_by_ids(), after.boxes_by_ids())
  var found = List<Move>()
  for (order_id, batch_id) in Set.of(was.keys() + now.keys()).keys().sorted() {
    boxes_before = was.get((order_id, batch_id)) else 0
    boxes_after = now.get((order_id, batch_id)) else 0
    if boxes_before != boxes_after {
      found.push(Move { order_id, batch_id, boxes_before, boxes_after })
    }
  }

  found
}

fn Stock.boxes_by_ids(self) -> Map<(Int, Int), Int> {
  Map.of(@assignments, each => ((@open[each.demand].id, @started[each.supply].id), Int(each.boxes)))
}
