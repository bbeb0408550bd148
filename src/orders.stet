// The routes for customers' orders.
import error
import format
import json { Json }
import sql { Row }
import time { Date }
import server/db { Page, Tx }
import server/http { Created, SignedIn }
import server/owned
import server/row
import server/verbs { Verbs }
import ./access { Login, Salesperson }
import ./allocation { Boxes, Demand, RipeStage, Window }
import ./calendar
import ./stock { Line, Share }

// A change replies after it's saved, since the reply depends on every order and batch, and a
// transaction that read them all would conflict with every other.
pub fn add_routes(edit router: http.Router<Login>) {
  router.query("GET /orders", list_orders)
  router.query("GET /orders/:id", show)
  router.change_then("POST /orders", enter, show_entered)
  router.change_then("PATCH /orders/:id", amend, show_amended)
  router.change("POST /orders/:id/cancel", cancel)
}

type Customer = Text where 1 <= it.char_count() <= 200

// What a salesperson enters, and may change.
pub data Terms is Json, Row {
  customer: Customer,
  delivery_on: Date,
  boxes: Boxes,
  min_color: RipeStage,
  max_color: RipeStage,
}

pub type Status = open | delivered | canceled
pub Status is Json
pub Status is Row

pub data Order is Row { id: Int, status: Status, terms: Terms }

// An order that's late needs fruit that's right today, and not on the day that it missed.
pub fn Order.demand(self, today: Date) -> Demand {
  claim result.boxes == @terms.boxes
  claim result.window.min_color == @terms.min_color and result.window.max_color == @terms.max_color
  claim result.window.day == max(@terms.delivery_on.day_number(), today.day_number())

  Terms { delivery_on, boxes, min_color, max_color, .. } = @terms
  day = max(delivery_on.day_number(), today.day_number())
  Demand { boxes, window: Window { day, min_color, max_color } }
}

pub fn find_open(edit tx: Tx, id: Int) -> Order {
  claim if succeeds { result.status == :open }

  order = error.found(tx.find<Order>(access.orders(), id))
  if order.status != :open {
    fail error.conflict("The order isn't open.", code: "order_closed")
  }

  order
}

// ## Replies

data OrderView is Json {
  id: Int,
  status: Status,
  terms: format.Flat<Terms>,
  fruit: List<Line>,
  short: Int,
}

fn Order.view(self, take fruit: List<Line>) -> OrderView {
  short = if @status == :canceled { 0 } else { @terms.boxes - fruit.sum(line => Int(line.boxes)) }
  OrderView { id: @id, status: @status, terms: format.Flat(@terms), fruit, short }
}

fn views_with(orders: [Order], shares: [Share]) -> List<OrderView> {
  // Each order shows its own shares, all of them, and what they leave it short of.
  claim result.size == orders.size
  claim every at, order in orders {
    result[at].id == order.id and result[at].fruit == stock.lines_for(shares, order.id)
  }

  claim every at, order in orders {
    if order.status != :canceled {
      result[at].short == order.terms.boxes - stock.boxes_for(shares, order.id)
    }
  }

  fruit = stock.lines_by_order(shares)
  orders.map(order => order.view(fruit.get(order.id) else []))
}

// An open order shows what's assigned to it, and a delivered one what it was sent.
fn views(edit tx: Tx, orders: [Order]) -> List<OrderView> {
  assigned = stock.load(edit tx).shares()
  ids = orders.map(order => order.id)
  sent =
    tx.all<Share>("select * from {access.deliveries()} where order_id = any({ids}) order by id")
  views_with(orders, assigned + sent)
}

fn view_of(edit tx: Tx, id: Int) -> OrderView {
  views(edit tx, [error.found(tx.find<Order>(access.orders(), id))])[0]
}

fn show(_: SignedIn<Login>, edit tx: Tx, id: Int) -> OrderView { view_of(edit tx, id) }

fn show_entered(_: Salesperson, edit tx: Tx, id: Int) -> Created<OrderView>? {
  Created(view_of(edit tx, id))
}

fn show_amended(_: Salesperson, edit tx: Tx, id: Int) -> OrderView? { view_of(edit tx, id) }

data Filter is http.Query { status: Status = :open, delivery_on: Date? = none }

fn list_orders(
  _: SignedIn<Login>,
  edit tx: Tx,
  filter: Filter,
  paging: owned.Wanted<100>,
) -> Page<OrderView> {
  var rows = access.orders().where("status = {filter.status}")
  if filter.delivery_on is some(date) { rows = rows.where("delivery_on = {date}") }
  page = tx.page<Order>(rows, "delivery_on, id", paging.page())
  Page { items: views(edit tx, page.items), next: page.next }
}

// ## Changes

type SavedId = http.Noted<db.NoNote, Int>

fn check_colors(terms: Terms) {
  if terms.min_color > terms.max_color {
    fail error.bad_request("min_color is above max_color.", code: "empty_color_range")
  }
}

fn check_day(delivery_on: Date) {
  if delivery_on < calendar.today() {
    fail error.bad_request("The delivery day has passed.", code: "day_has_passed")
  }
}

// An order is taken even if there's no fruit for it yet, since that's what the planner works from.
fn enter(salesperson: Salesperson, edit tx: Tx, terms: Terms) -> SavedId {
  check_colors(terms)
  check_day(terms.delivery_on)
  id = row.required(tx.execute_one<Int>("""
    insert into {salesperson.orders()} (customer, delivery_on, boxes, min_color, max_color)
    values ({terms.customer}, {terms.delivery_on}, {terms.boxes}, {terms.min_color}, {terms.max_color})
    returning id
    """))
  SavedId { note: (), reply: id }
}

fn amend(salesperson: Salesperson, edit tx: Tx, id: Int, patch: http.Patch<Terms>) -> SavedId {
  order = find_open(edit tx, id)
  terms = patch.applied_to(order.terms)
  check_colors(terms)
  if terms.delivery_on != order.terms.delivery_on { check_day(terms.delivery_on) }
  tx.save(salesperson.orders(), order, Order { ..copy order, terms })
  SavedId { note: (), reply: id }
}

fn cancel(salesperson: Salesperson, edit tx: Tx, id: Int) {
  order = find_open(edit tx, id)
  tx.save(salesperson.orders(), order, Order { ..copy order, status: :canceled })
}
