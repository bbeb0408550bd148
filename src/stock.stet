// The ripening fruit and the open orders as they are now, and which boxes go to which order.
import json { Json }
import time { Date }
import server/db { Tx }
import ./allocation { Assignment, Demand, Supply }
import ./batches { Batch }
import ./calendar
import ./orders { Order }
import ./access

// `supplies` is in step with `started`, and `demands` with `open`.
pub data Stock {
  today: Date,
  waiting: List<Batch>,  // loaded, in a room that hasn't been started
  started: List<Batch>,
  supplies: List<Supply>,
  open: List<Order>,
  demands: List<Demand>,
  assignments: List<Assignment>,
}

pub fn load(edit tx: Tx) -> Stock {
  in_stock = tx.all<Batch>("select * from {batches.in_stock()} order by id")
  open = tx.all<Order>("select * from {access.orders()} where status = 'open' order by id")
  Stock.of(calendar.today(), in_stock, open)
}

pub fn Stock.of(today: Date, in_stock: [Batch], take open: List<Order>) -> Stock {
  var waiting = List<Batch>(), started = List<Batch>(), supplies = List<Supply>()
  for batch in in_stock {
    if batch.course() is some(course) {
      supplies.push(Supply { boxes: batch.boxes_left, course })
      started.push(batch)
    } else {
      waiting.push(batch)
    }
  }

  demands = open.map(order => order.demand(today))
  assignments = allocation.assign(demands, supplies)
  Stock { today, waiting, started, supplies, open, demands, assignments }
}

// How many boxes are assigned from each batch, by its id.
pub fn Stock.assigned_by_batch(self) -> Map<Int, Int> {
  var assigned = Map<Int, Int>()
  for each in @assignments {
    assigned.get_or_insert(@started[each.supply].id, 0) += each.boxes
  }

  assigned
}

// A change in how many boxes an order has from a batch.
pub data Move is Json { order_id: Int, batch_id: Int, boxes_before: Int, boxes_after: Int }

pub fn moves(before: Stock, after: Stock) -> List<Move> {
  (was, now) = (before.boxes_by_ids(), after.boxes_by_ids())
  var found = List<Move>()
  for (order_id, batch_id) in Set.of(was.keys() + now.keys()).keys().sorted() {
    boxes_before = was.get((order_id, batch_id)) else 0
    boxes_after = now.get((order_id, batch_id)) else 0
    if boxes_before != boxes_after {
      found.push(Move { order_id, batch_id, boxes_before, boxes_after })
    }
  }

  found
}

fn Stock.boxes_by_ids(self) -> Map<(Int, Int), Int> {
  Map.of(@assignments, each => ((@open[each.demand].id, @started[each.supply].id), Int(each.boxes)))
}
