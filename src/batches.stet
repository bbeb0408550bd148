// The routes for batches, and the course that each batch's rows put it on.
import error
import json { Json }
import sql { Row }
import time { Date, DayNumber }
import server/db { Page, Tx }
import server/http { SignedIn }
import server/owned
import server/verbs { Verbs }
import ./access { Login, Operator }
import ./allocation { Boxes }
import ./ripening { Check, Color, Course, PaceChange, Program, ProgramDays, Target }
import ./stock

pub fn add_routes(edit router: http.Router<Login>) {
  router.query("GET /batches", list_in_stock)
  router.query("GET /batches/:id", show)
  router.change("POST /batches/:id/discard", discard)
}

pub type BoxesLeft = Int where 0 <= it <= 1_000_000

// A batch, with its run, its changes of pace and its last check.
pub data Batch is Row {
  id: Int,
  lot_id: Int,
  room_id: Int,
  boxes_left: BoxesLeft,
  green_until: Date,
  started_on: Date?,
  days: ProgramDays?,
  target_color: Target?,
  changes: json.AsText<List<PaceChange>>,
  unloaded_on: Date?,
  checked_on: Date?,
  checked_color: Color?,
}

// Fruit never gets greener, so its last check is its ripest, and of those the one for the latest
// day. Going by color first also suits old checks whose dates went back with TIME_ZONE.
fn with_courses() -> sql.Rows<Batch> {
  """
    select batch.id, batch.lot_id, run.room_id, batch.boxes_left, lot.green_until,
      run.started_on, run.days, run.target_color, run.unloaded_on,
      last_check.checked_on, last_check.color as checked_color,
      coalesce((
        select json_agg(
          json_build_object(
            'day', pace_change.changed_on - run.started_on,
            'pace', pace_change.pace,
            'days', pace_change.days)
          order by pace_change.changed_on)
        from {access.pace_changes()} where pace_change.run_id = run.id
      ), '[]') as changes
    from {access.batches()}
    join {access.runs()} on run.id = batch.run_id
    join {access.lots()} on lot.id = batch.lot_id
    left join lateral (
      select checked_on, color from {access.checks()}
      where color_check.batch_id = batch.id
      order by color_check.color desc, color_check.checked_on desc limit 1
    ) last_check on true
    """
}

pub fn in_stock() -> sql.Rows<Batch> { with_courses().where("boxes_left > 0") }

pub fn find(edit tx: Tx, id: Int) -> Batch { error.found(tx.find<Batch>(with_courses(), id)) }

pub fn Batch.last_check(self) -> Check? {
  Check { day: (try @checked_on).day_number(), color: try @checked_color }
}

pub fn Batch.with_last_check(self, seen: Check?) -> Batch {
  checked_on = seen.map(each => Date.from_day_number(each.day))
  Batch { ..copy self, checked_on, checked_color: seen?.color }
}

spec fn is_same_day(day: DayNumber?, saved: Date?) -> Bool {
  if saved is some(date) { day == date.day_number() } else { day is none }
}

// Returns none while the batch is waiting for its room to be started.
pub fn Batch.course(self) -> Course? {
  claim (result is none) == (@started_on is none or @days is none or @target_color is none)

  // The course has the batch's saved start, program, changes, unloading and last check.
  claim if result is some(course) {
    is_same_day(course.started_on, @started_on)
      and @days == course.program.days
      and @target_color == course.program.target_color
      and course.changes == @changes.value
      and is_same_day(course.unloaded_on, @unloaded_on)
  }

  claim if result is some(course) {
    match course.last_check {
      some(seen) => is_same_day(seen.day, @checked_on) and @checked_color == seen.color
      none => @checked_on is none or @checked_color is none
    }
  }

  Course {
    started_on: (try @started_on).day_number(),
    program: Program { days: try @days, target_color: try @target_color },
    changes: @changes.value,
    unloaded_on: @unloaded_on.map(date => date.day_number()),
    last_check: @last_check(),
  }
}

// ## Replies

data BatchView is Json {
  id: Int,
  lot_id: Int,
  room_id: Int,
  boxes_left: BoxesLeft,
  assigned: Int,
  color: Color,  // as projected for today
  ready_on: Date?,
  unloaded_on: Date?,
  unsellable_on: Date?,
}

fn Batch.view(self, today: Date, assigned: Map<Int, Int>) -> BatchView {
  claim result.id == @id and result.boxes_left == @boxes_left
  claim result.assigned == (assigned.get(@id) else 0)
  claim result.color
    == if @course() is some(course) { course.color_on(today.day_number()) } else { ripening.green }

  course = @course()
  BatchView {
    id: @id,
    lot_id: @lot_id,
    room_id: @room_id,
    boxes_left: @boxes_left,
    assigned: assigned.get(@id) else 0,
    color: course.map(started => started.color_on(today.day_number())) else ripening.green,
    ready_on: course.map(started => Date.from_day_number(started.ready_on())),
    unloaded_on: @unloaded_on,
    unsellable_on: course.map(started => Date.from_day_number(started.unsellable_on())),
  }
}

fn list_in_stock(_: SignedIn<Login>, edit tx: Tx, paging: owned.Wanted<100>) -> Page<BatchView> {
  now = stock.load(edit tx)
  assigned = stock.boxes_by_batch(now.shares())
  page = tx.page<Batch>(in_stock(), "id", paging.page())
  Page { items: page.items.map(batch => batch.view(now.today, assigned)), next: page.next }
}

fn show(_: SignedIn<Login>, edit tx: Tx, id: Int) -> BatchView {
  batch = find(edit tx, id)
  now = stock.load(edit tx)
  batch.view(now.today, stock.boxes_by_batch(now.shares()))
}

// ## Taking boxes out

pub fn not_started() -> error.Error {
  error.conflict("The batch's room hasn't been started.", code: "not_started")
}

// The database refuses the change unless the caller also records where the boxes went.
pub fn take_boxes(operator: Operator, edit tx: Tx, batch: Batch, boxes: Boxes) {
  if boxes > batch.boxes_left {
    fail error.conflict("The batch doesn't have that many boxes left.", code: "too_few_boxes")
  }

  tx.must_change(
    "update {operator.batches()} set boxes_left = boxes_left - {boxes} where id = {batch.id}"
  )
}

data Discard is Json { boxes: Boxes }
data Remaining is Json { boxes_left: BoxesLeft }

// A batch that's waiting has to stay whole, since its pallets may go back to their lot.
fn discard(operator: Operator, edit tx: Tx, id: Int, body: Discard) -> Remaining {
  batch = find(edit tx, id)
  if batch.started_on is none { fail not_started() }
  take_boxes(operator, edit tx, batch, body.boxes)
  tx.must_change("""
    update {operator.batches()} set boxes_discarded = boxes_discarded + {body.boxes} where id = {id}
    """)
  Remaining { boxes_left: batch.boxes_left - body.boxes }
}
