// The routes for color checks, which correct a batch's projection.
import error
import json { Json }
import sql { Row }
import time { Date }
import server/db { Page, Tx }
import server/http { Created, SignedIn }
import server/owned
import server/row
import server/verbs { Verbs }
import ./access { Login, Operator }
import ./batches { Batch }
import ./calendar
import ./ripening { Check, Color }
import ./stock { Move, Share, Stock }

pub fn add_routes(edit router: http.Router<Login>) {
  router.query("GET /batches/:id/checks", list_checks)
  router.change_then("POST /batches/:id/checks", add_check, show_reassigned)
  router.change("DELETE /checks/:id", withdraw_check)
}

data NewCheck { color: Color, checked_on: Date? = none }
NewCheck is Json { null_is_none = false }

data SavedCheck is Json, Row { id: Int, checked_on: Date, color: Color }
data Checked is Json { id: Int, reassigned: List<Move> }

// A new check, and the one that stood before it.
data Added { id: Int, batch_id: Int, previous: Check? }
Added is Json { is_saved = true }

// How that's kept under an idempotency key. One build may repeat a key that another saved, so these
// fields can't change.
data KeptAdded { id: Int, batch_id: Int, previous_on: Date?, previous_color: Color? }

fn KeptAdded.previous(self) -> Check? {
  Check { day: (try @previous_on).day_number(), color: try @previous_color }
}

Added is StandIn {
  fn stand_in(self) -> KeptAdded {
    previous_on = @previous.map(seen => Date.from_day_number(seen.day))
    KeptAdded { id: @id, batch_id: @batch_id, previous_on, previous_color: @previous?.color }
  }

  fn from_stand_in(take kept: KeptAdded) -> Added? {
    Added { id: kept.id, batch_id: kept.batch_id, previous: kept.previous() }
  }
}

// Returns the day of a new check. It's today unless `wanted` says otherwise.
fn day_of_check(batch: Batch, today: Date, wanted: Date?) -> Date {
  claim succeeds == (batch.started_on is some(start) and start <= (wanted else today) <= today)
  claim if succeeds { result == (wanted else today) }

  day = wanted else today
  if day > today {
    fail error.bad_request("The check's day is after today.", code: "after_today")
  }

  started_on = batch.started_on else fail batches.not_started()
  if day < started_on {
    fail error.conflict("The batch's room hadn't been started by that day.", code: "before_start")
  }

  day
}

// Refuses a new check if the batch's others would then show it getting greener.
fn refuse_greener(edit tx: Tx, batch_id: Int, checked_on: Date, color: Color) {
  other_on = tx.one<Date>("""
    select checked_on from {access.checks()}
    where batch_id = {batch_id} and (
      (checked_on <= {checked_on} and color > {color})
      or (checked_on > {checked_on} and color < {color}))
    limit 1
    """)
    else return

  if other_on <= checked_on {
    fail error.conflict(
      "An earlier check found this batch riper. If that one was wrong, withdraw it.",
      code: "greener_than_before",
    )
  }

  fail error.conflict(
    "A check on a later day found this batch greener. If that one was wrong, withdraw it.",
    code: "greener_than_before",
  )
}

fn add_check(
  operator: Operator,
  edit tx: Tx,
  id: Int,
  new: NewCheck,
) -> http.Noted<db.NoNote, Added> {
  batch = batches.find(edit tx, id)
  checked_on = day_of_check(batch, calendar.today(), new.checked_on)
  refuse_greener(edit tx, id, checked_on, new.color)

  check_id = row.required(tx.execute_one<Int>("""
    insert into {operator.checks()} (batch_id, checked_on, color)
    values ({id}, {checked_on}, {new.color})
    returning id
    """))
  added = Added { id: check_id, batch_id: id, previous: batch.last_check() }
  http.Noted { note: (), reply: added }
}

// Compares the assignments under this check with those under the one before it. That's done once
// it's saved, since a transaction that read every order and batch would conflict with every other.
// By then it may have been withdrawn, or no longer be the batch's last.
fn show_reassigned(_: Operator, edit tx: Tx, added: Added) -> Created<Checked>? {
  saved = try tx.find<SavedCheck>(access.checks(), added.id)
  seen = Check { day: saved.checked_on.day_number(), color: saved.color }

  // If there was already a check for a later day, the batch still went on from that one.
  if added.previous is some(previous) and seen.day < previous.day {
    return Created(Checked { id: added.id, reassigned: [] })
  }

  now = stock.load(edit tx)
  before = shares_if_checked(now, added.batch_id, added.previous)
  after = shares_if_checked(now, added.batch_id, seen)
  Created(Checked { id: added.id, reassigned: stock.moves(before, after) })
}

// What would be assigned if this were the batch's last check.
fn shares_if_checked(now: Stock, id: Int, seen: Check?) -> List<Share> {
  started = now.started.map(batch => {
    if batch.id == id { batch.with_last_check(seen) } else { batch }
  })

  if started == now.started { return now.shares() }
  Stock.of(now.today, started, now.open).shares()
}

fn list_checks(
  _: SignedIn<Login>,
  edit tx: Tx,
  id: Int,
  paging: owned.Wanted<100>,
) -> Page<SavedCheck> {
  batch = batches.find(edit tx, id)
  tx.page<SavedCheck>(access.checks().where("batch_id = {batch.id}"), "id", paging.page())
}

// Without this, a 7 that was typed for a 4 would write off the batch for good.
fn withdraw_check(operator: Operator, edit tx: Tx, id: Int) {
  tx.must_change("delete from {operator.checks()} where id = {id}")
}
