// The ripening fruit and the open orders as they are now, and which boxes go to which order.
import time { Date }
import server/db { Tx }
import ./allocation { Assignment, Demand, Supply }
import ./batches { Batch }
import ./calendar
import ./orders { Order }
import ./access

// `supplies` is in step with `started`, and `demands` with `open`.
pub data Stock {
  today: Date,
  waiting: List<Batch>,  // loaded, in a room that hasn't been started
  started: List<Batch>,
  supplies: List<Supply>,
  open: List<Order>,
  demands: List<Demand>,
  assignments: List<Assignment>,
}

pub fn load(edit tx: Tx) -> Stock {
  today = calendar.today()
  var waiting = List<Batch>(), started = List<Batch>(), supplies = List<Supply>()
  for batch in tx.all<Batch>("select * from {batches.in_stock()} order by id") {
    if batch.course() is some(course) {
      supplies.push(Supply { boxes: batch.boxes_left, course })
      started.push(batch)
    } else {
      waiting.push(batch)
    }
  }

  open = tx.all<Order>("select * from {access.orders()} where status = 'open' order by id")
  demands = open.map(order => order.demand(today))
  assignments = allocation.assign(demands, supplies)
  Stock { today, waiting, started, supplies, open, demands, assignments }
}
