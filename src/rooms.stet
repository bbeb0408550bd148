// The routes for ripening rooms. A run is one use of a room: it's loaded, its program is started,
// and it's unloaded. A batch is the pallets of one lot that were loaded together.
import error
import json { Json }
import sql { Row }
import time { Date }
import server/db { Page, Tx }
import server/http { Created, SignedIn }
import server/owned
import server/row
import server/row_ids { Id }
import server/verbs { Verbs }
import ./access { Login, Operator, Planner, Rooms }
import ./calendar
import ./lots { Pallets }
import ./ripening { Pace, PaceChange, Program, ProgramDay, ProgramDays, Target }

pub fn add_routes(edit router: http.Router<Login>) {
  router.change("POST /rooms", add_room)
  router.read("GET /rooms", list_rooms)
  router.change("POST /rooms/:id/load", load)
  router.change("POST /rooms/:id/start", start_program)
  router.change("POST /rooms/:id/pace", change_pace)
  router.change("POST /rooms/:id/unload", unload)
}

// A room, and the run that's in it, if there's one. `ends_on`, `days` and `pace` follow the run's
// last change of pace.
pub data Room is Row {
  id: Id<Rooms>,
  name: Text,
  capacity: Pallets,
  pallets: Size,
  run_id: Int?,
  started_on: Date?,
  ends_on: Date?,
  days: ProgramDays?,
  target_color: Target?,
  pace: Pace?,
}

fn with_runs() -> sql.Rows<Room> {
  """
    select room.id, room.name, room.capacity, run.id as run_id, run.started_on, run.target_color,
      last_change.pace, coalesce(last_change.days, run.days) as days,
      run.started_on + coalesce(last_change.days, run.days) as ends_on,
      (select coalesce(sum(pallets), 0) from {access.batches()} where batch.run_id = run.id) as pallets
    from {access.rooms()}
    left join {access.runs()} on run.room_id = room.id and run.unloaded_on is null
    left join lateral (
      select pace, days from {access.pace_changes()}
      where pace_change.run_id = run.id order by pace_change.changed_on desc limit 1
    ) last_change on true
    """
}

fn find(edit tx: Tx, id: Int) -> Room { error.found(tx.find<Room>(with_runs(), id)) }

pub fn all_rooms(edit tx: Tx) -> List<Room> {
  tx.all<Room>("select * from {with_runs()} order by id")
}

// ## Replies

type State = empty | loading | ripening | finished

fn Room.state(self, today: Date) -> State {
  if @run_id is none { return :empty }
  end = @ends_on else return :loading
  if today < end { :ripening } else { :finished }
}

// How the room's program stands today, if it's ripening.
pub fn Room.running(self, today: Date) -> PaceChange? {
  if @state(today) != :ripening { return none }
  day = try ProgramDay.of(today.day_number() - (try @started_on).day_number())
  program = Program { days: try @days, target_color: try @target_color }
  PaceChange { day, pace: @pace else program.average_pace(), days: program.days }
}

data RoomView is Json {
  id: Id<Rooms>,
  name: Text,
  capacity: Pallets,
  pallets: Size,
  state: State,
  started_on: Date?,
  ends_on: Date?,
  days: ProgramDays?,
  target_color: Target?,
  pace: Pace?,
}

fn Room.view(self) -> RoomView {
  Room { id, name, capacity, pallets, started_on, ends_on, days, target_color, pace, .. } = self
  state = @state(calendar.today())
  RoomView { id, name, capacity, pallets, state, started_on, ends_on, days, target_color, pace }
}

fn list_rooms(_: SignedIn<Login>, paging: owned.Wanted<100>) -> Page<RoomView> {
  page = db.page<Room>(with_runs(), "id", paging.page())
  Page { items: page.items.map(room => room.view()), next: page.next }
}

// ## Changes

type RoomName = Text where 1 <= it.char_count() <= 100
data NewRoom is Json { name: RoomName, capacity: Pallets }

fn add_room(planner: Planner, edit tx: Tx, new: NewRoom) -> Created<RoomView> {
  id = tx.execute_one<Int>("""
    insert into {planner.rooms()} (name, capacity) values ({new.name}, {new.capacity})
    on conflict (name) do nothing returning id
    """)
    else fail error.conflict("Another room has that name.", code: "name_taken")
  Created(find(edit tx, id).view())
}

fn sealed() -> error.Error {
  error.conflict("The room is sealed until it's unloaded.", code: "room_sealed")
}

fn nothing_inside() -> error.Error { error.conflict("The room is empty.", code: "room_empty") }

fn Room.check_takes(self, pallets: Pallets) {
  claim succeeds == (@started_on is none and @pallets + pallets <= @capacity)

  if @started_on is not none { fail sealed() }
  if pallets > @capacity - @pallets {
    fail error.conflict("The room has no space for that many pallets.", code: "room_full")
  }
}

pub data Load is Json { lot_id: Int, pallets: Pallets }
data Loaded is Json, Row { batch_id: Int, boxes: Int }

fn load(operator: Operator, edit tx: Tx, id: Int, body: Load) -> Created<Loaded> {
  room = find(edit tx, id)
  room.check_takes(body.pallets)
  lot = lots.take_pallets(operator, edit tx, body.lot_id, body.pallets)
  run_id = room.run_id else row.required(
    tx.execute_one<Int>("insert into {operator.runs()} (room_id) values ({id}) returning id")
  )

  boxes = body.pallets * lot.boxes_per_pallet
  Created(row.required(tx.execute_one<Loaded>("""
    insert into {operator.batches()} (run_id, lot_id, pallets, boxes, boxes_left)
    values ({run_id}, {lot.id}, {body.pallets}, {boxes}, {boxes})
    returning id as batch_id, boxes
    """)))
}

fn start_program(operator: Operator, edit tx: Tx, id: Int, program: Program) -> RoomView {
  room = find(edit tx, id)
  run_id = room.run_id else fail nothing_inside()
  if room.started_on is not none { fail sealed() }

  tx.must_change("""
    update {operator.runs()}
    set started_on = {calendar.today()}, days = {program.days}, target_color = {program.target_color}
    where id = {run_id}
    """)
  find(edit tx, id).view()
}

fn not_ripening() -> error.Error {
  error.conflict("The room isn't in the middle of a program.", code: "not_ripening")
}

// Whether the room is in the middle of its program, and would still be after the change.
pub spec fn Room.accepts_change(self, today: Date, wanted: ProgramDays?) -> Bool {
  @run_id is not none
    and @ends_on is some(end)
    and today < end
    and @started_on is some(start)
    and (wanted else @days) is some(days)
    and today.day_number() < start.day_number() + days
}

// Returns how long the program will take. It stays as it is unless `wanted` says otherwise.
pub fn Room.check_change(self, today: Date, wanted: ProgramDays?) -> ProgramDays {
  claim succeeds == @accepts_change(today, wanted)
  claim if succeeds { result == (wanted else @days) }

  if @state(today) != :ripening { fail not_ripening() }
  started_on = @started_on else fail not_ripening()
  days = wanted else @days else fail not_ripening()
  if started_on.day_number() + days <= today.day_number() {
    fail error.conflict("The program would end today or earlier.", code: "ends_too_soon")
  }

  days
}

data NewPace is Json { pace: Pace, days: ProgramDays? = none }

// A second change on one day replaces the first.
fn change_pace(operator: Operator, edit tx: Tx, id: Int, new: NewPace) -> RoomView {
  room = find(edit tx, id)
  run_id = room.run_id else fail not_ripening()
  today = calendar.today()
  days = room.check_change(today, new.days)
  tx.execute("""
    insert into {operator.pace_changes()} (run_id, changed_on, pace, days)
    values ({run_id}, {today}, {new.pace}, {days})
    on conflict (run_id, changed_on) do update set pace = excluded.pace, days = excluded.days
    """)
  find(edit tx, id).view()
}

// Unloading a room in the middle of its program ends the program. On the day of the start it takes
// the start back instead, unless something has been recorded about the fruit.
fn unload(operator: Operator, edit tx: Tx, id: Int) -> RoomView {
  room = find(edit tx, id)
  run_id = room.run_id else fail nothing_inside()
  today = calendar.today()
  if room.started_on is none {
    return_to_stock(operator, edit tx, run_id)
  } else if room.started_on == today and not has_check_or_discard(edit tx, run_id) {
    // The database only lets a started run be deleted if it's told the day.
    tx.must_change("update {operator.runs()} set taken_back_on = {today} where id = {run_id}")
    return_to_stock(operator, edit tx, run_id)
  } else {
    tx.must_change("update {operator.runs()} set unloaded_on = {today} where id = {run_id}")
  }

  find(edit tx, id).view()
}

fn has_check_or_discard(edit tx: Tx, run_id: Int) -> Bool {
  tx.one<Int>("""
    select id from {access.batches()}
    where run_id = {run_id} and (
      boxes_discarded > 0
      or exists (select 1 from {access.checks()} where color_check.batch_id = batch.id))
    limit 1
    """)
    is not none
}

data Returned is Row { lot_id: Int, pallets: Pallets }

// Puts a run's pallets back in their lots, as if they had never been loaded.
fn return_to_stock(operator: Operator, edit tx: Tx, run_id: Int) {
  batches = tx.execute_all<Returned>(
    "delete from {operator.batches()} where run_id = {run_id} returning lot_id, pallets"
  )
  for batch in batches {
    tx.must_change("""
      update {operator.lots()} set pallets_left = pallets_left + {batch.pallets}
      where id = {batch.lot_id}
      """)
  }

  tx.must_change("delete from {operator.runs()} where id = {run_id}")
}
