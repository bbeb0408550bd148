// The route that records what a customer was sent.
import error
import json { Json }
import time { Date }
import server/db { Tx }
import server/http
import server/verbs { Verbs }
import ./access { Login, Operator }
import ./allocation { Boxes, Window }
import ./batches { Batch }
import ./calendar
import ./orders { Order }
import ./ripening { Color, Course }
import ./stock

pub fn add_routes(edit router: http.Router<Login>) {
  router.change("POST /orders/:id/deliver", deliver)
}

// The operator says what was picked, since the assignment may have changed while they picked it.
// `color` is ignored. It's allowed so that an order's `fruit` can be sent back as it is.
data Pick is Json { batch_id: Int, boxes: Boxes, color: Color? = none }
type Picks = List<Pick> where not it.is_empty(), "can't be empty"
data Delivery is Json { fruit: Picks }

fn deliver(operator: Operator, edit tx: Tx, id: Int, delivery: Delivery) {
  order = orders.find_open(edit tx, id)
  today = calendar.today()
  if today < order.terms.delivery_on {
    fail error.conflict("The order's delivery day hasn't come.", code: "not_due")
  }

  if delivery.fruit.sum(pick => Int(pick.boxes)) > order.terms.boxes {
    fail error.conflict("That's more than was ordered.", code: "too_many_boxes")
  }

  window = order.demand(today).window
  for pick in delivery.fruit {
    batch = batches.find(edit tx, pick.batch_id)
    course = check_deliverable(batch, window)
    record(operator, edit tx, order, today, batch, pick.boxes, course.color_on(window.day))
  }

  tx.save(operator.orders(), order, Order { ..copy order, status: :delivered })
}

// The database can't work out a projection, so it has to believe the color that it's given here.
fn record(
  operator: Operator,
  edit tx: Tx,
  order: Order,
  today: Date,
  batch: Batch,
  boxes: Boxes,
  color: Color,
) {
  proved require order.status == :open
  proved require order.terms.delivery_on.day_number() <= today.day_number()
  proved require batch.unloaded_on is not none and stock.suits(batch, order, today, color)

  batches.take_boxes(operator, edit tx, batch, boxes)
  tx.execute("""
    insert into {operator.deliveries()} (order_id, batch_id, delivered_on, boxes, color)
    values ({order.id}, {batch.id}, {today}, {boxes}, {color})
    """)
}

// Returns the batch's course, if it may be delivered in this window.
fn check_deliverable(batch: Batch, window: Window) -> Course {
  claim succeeds
    == (batch.unloaded_on is not none and batch.course() is some(course) and window.accepts(course))

  course = batch.course() else fail not_unloaded()
  if course.unloaded_on is none { fail not_unloaded() }
  if not window.accepts(course) {
    fail error.conflict("A batch isn't within the order's colors today.", code: "wrong_color")
  }

  course
}

fn not_unloaded() -> error.Error {
  error.conflict("A batch is still in its room.", code: "not_unloaded")
}
