// The tables. `stet test` checks every statement in the program against them.
import server/db
import server/db_rules
import server/idempotency_sql

pub type Migrations {}

// At startup the server runs any of these that it hasn't run before. To change a table, add a step
// at the end, and never edit one that has run. For a rule that spans rows, such as a total, add a
// step from server/db_rules (`stet doc SQL-RULES.checked`).
pub Migrations is db.Schema {
  steps = [
    // Another app has another id, so neither starts on the other's database. Only change it if you
    // copy this project to begin a new app.
    db.app_id("c2c762e8f2c966be"),
    idempotency_sql.create_table,
    db.step(
      "create_account",
      """
        create table account (
          id bigserial primary key,
          name text not null,
          role text not null,
          token_hash bytea unique);
        insert into account (name, role) values ('admin', 'admin')
        """,
    ),
    db.step(
      "create_room",
      """
        create table room (
          id bigserial primary key,
          name text not null unique,
          capacity integer not null check (capacity > 0))
        """,
    ),
    db.step(
      "create_lot",
      """
        create table lot (
          id bigserial primary key,
          reference text not null,
          received_on date not null,
          green_until date not null,
          boxes_per_pallet integer not null check (boxes_per_pallet > 0),
          pallets integer not null,
          pallets_left integer not null check (pallets_left between 0 and pallets));
        create index lot_in_stock on lot (id) where pallets_left > 0
        """,
    ),
    db.step(
      "create_run_and_batch",
      """
        create table run (
          id bigserial primary key,
          room_id bigint not null references room,
          started_on date,
          days integer,
          target_color integer,
          unloaded_on date,
          check (num_nulls(started_on, days, target_color) in (0, 3)),
          check (unloaded_on is null or started_on is not null));
        create index run_by_room on run (room_id);
        create unique index one_run_in_a_room on run (room_id) where unloaded_on is null;

        create table batch (
          id bigserial primary key,
          run_id bigint not null references run,
          lot_id bigint not null references lot,
          pallets integer not null check (pallets > 0),
          boxes integer not null,
          boxes_left integer not null check (boxes_left between 0 and boxes));
        create index batch_by_run on batch (run_id);
        create index batch_in_stock on batch (id) where boxes_left > 0
        """,
    ),
    db_rules.on_insert(
      "loaded_before_the_start",
      "batch",
      """
        exists (
          select 1 from run join room on room.id = run.room_id
          where run.id = new.run_id and run.started_on is null
            and room.capacity >= (select sum(pallets) from batch where run_id = new.run_id))
        """,
    ),
    db_rules.on_update(
      "batch_never_moves_or_grows",
      "batch",
      "new.run_id = old.run_id and new.pallets = old.pallets and new.boxes_left <= old.boxes_left",
    ),
    db_rules.on_update(
      "program_is_final",
      "run",
      """
        old.started_on is null or (new.room_id, new.started_on, new.days, new.target_color)
          = (old.room_id, old.started_on, old.days, old.target_color)
        """,
    ),
    db.step(
      "create_color_check",
      """
        create table color_check (
          id bigserial primary key,
          batch_id bigint not null references batch,
          checked_on date not null,
          color numeric(2, 1) not null check (color between 1 and 8));
        create index check_by_batch on color_check (batch_id, id)
        """,
    ),
    db_rules.on_insert(
      "never_greener",
      "color_check",
      "new.color >= (select max(color) from color_check where batch_id = new.batch_id)",
    ),
    db.step(
      "create_sales_order",
      """
        create table sales_order (
          id bigserial primary key,
          status text not null default 'open' check (status in ('open', 'delivered', 'canceled')),
          customer text not null,
          delivery_on date not null,
          boxes integer not null check (boxes > 0),
          min_color integer not null,
          max_color integer not null check (max_color >= min_color));
        create index order_by_status on sales_order (status, delivery_on, id)
        """,
    ),
    db.step(
      "create_delivery",
      """
        create table delivery (
          id bigserial primary key,
          order_id bigint not null references sales_order,
          batch_id bigint not null references batch,
          delivered_on date not null,
          boxes integer not null check (boxes > 0),
          color numeric(2, 1) not null);
        create index delivery_by_order on delivery (order_id);
        create index delivery_by_batch on delivery (batch_id)
        """,
    ),
    db_rules.on_insert(
      "delivered_as_ordered",
      "delivery",
      """
        exists (
          select 1 from sales_order
          where sales_order.id = new.order_id and floor(new.color) between min_color and max_color
            and sales_order.boxes >= (select sum(boxes) from delivery where order_id = new.order_id))
        """,
    ),

    // Every box of a batch is here, delivered or discarded. Without a count of the discards, a
    // delivery could claim boxes that had been thrown away. An older build doesn't keep that count.
    db.step(
      "count_discarded_boxes",
      """
        alter table batch
          add column boxes_discarded integer not null default 0 check (boxes_discarded >= 0);
        update batch set boxes_discarded = boxes - boxes_left
          - (select coalesce(sum(boxes), 0) from delivery where batch_id = batch.id)
        """,
    ).block_rollback(),
    db_rules.always(
      "every_box_is_accounted_for",
      "batch",
      """
        boxes = boxes_left + boxes_discarded
          + (select coalesce(sum(boxes), 0) from delivery where batch_id = batch.id)
        """,
    ),
    db_rules.on_update(
      "batch_keeps_its_record",
      "batch",
      """
        (new.lot_id, new.boxes) = (old.lot_id, old.boxes)
          and new.boxes_discarded >= old.boxes_discarded
        """,
    ),
    db_rules.on_insert(
      "delivered_after_unloading",
      "delivery",
      """
        exists (
          select 1 from batch join run on run.id = batch.run_id
          where batch.id = new.batch_id and run.unloaded_on is not null)
        """,
    ),

    // In the same way, every pallet of a lot is here, in a batch or discarded.
    db.step("index_batch_by_lot", "create index batch_by_lot on batch (lot_id)"),
    db.step(
      "count_discarded_pallets",
      """
        alter table lot
          add column pallets_discarded integer not null default 0 check (pallets_discarded >= 0);
        update lot set pallets_discarded = pallets - pallets_left
          - (select coalesce(sum(pallets), 0) from batch where lot_id = lot.id)
        """,
    ).block_rollback(),
    db_rules.always(
      "every_pallet_is_accounted_for",
      "lot",
      """
        pallets = pallets_left + pallets_discarded
          + (select coalesce(sum(pallets), 0) from batch where lot_id = lot.id)
        """,
    ),
    db_rules.on_update(
      "lot_keeps_its_record",
      "lot",
      """
        (new.pallets, new.boxes_per_pallet) = (old.pallets, old.boxes_per_pallet)
          and new.pallets_discarded >= old.pallets_discarded
        """,
    ),
    db_rules.on_insert(
      "boxes_come_from_pallets",
      "batch",
      "new.boxes = new.pallets * (select boxes_per_pallet from lot where id = new.lot_id)",
    ),

    // Only whole, green pallets go back to their lot.
    db_rules.on_delete(
      "returned_before_the_start",
      "batch",
      """
        old.boxes_left = old.boxes
          and not exists (select 1 from run where id = old.run_id and started_on is not null)
        """,
    ),
    db_rules.on_delete("started_run_is_kept", "run", "old.started_on is null"),

    // The rules on new rows only hold for good if what they looked at can't change afterward.
    db_rules.on_update(
      "unloading_is_final",
      "run",
      "old.unloaded_on is null or new.unloaded_on = old.unloaded_on",
    ),
    db_rules.on_update("run_stays_in_its_room", "run", "new.room_id = old.room_id"),
    db_rules.on_update(
      "room_holds_its_load",
      "room",
      """
        new.capacity >= (
          select coalesce(sum(batch.pallets), 0) from batch join run on run.id = batch.run_id
          where run.room_id = new.id and run.unloaded_on is null)
        """,
    ),
    db_rules.on_update("check_is_never_edited", "color_check", "false"),
    db_rules.on_update("closed_order_is_final", "sales_order", "old.status = 'open'"),
    db_rules.on_insert(
      "delivery_closes_a_due_order",
      "delivery",
      """
        exists (
          select 1 from sales_order
          where id = new.order_id and status = 'delivered' and delivery_on <= new.delivered_on)
        """,
    ),
    db_rules.on_update("delivery_is_never_edited", "delivery", "false"),
    db_rules.on_delete("delivery_is_kept", "delivery", "false"),

    // A start is taken back by deleting its run. The database doesn't know the warehouse's date, so
    // that's written in the row first. A run can't go before all of its batches, and a batch can't
    // go if it has a check or has lost boxes.
    db.step("date_a_start_taken_back", "alter table run add column taken_back_on date"),
    db_rules.on_delete(
      "start_is_taken_back_on_its_day",
      "run",
      "old.started_on is null or (old.taken_back_on = old.started_on and old.unloaded_on is null)",
    ),
    db_rules.drop("started_run_is_kept"),

    // A run keeps the program that it was started with, since that still gives the colors up to its
    // first change. An older build would ignore the changes, and promise fruit that's sealed in.
    db.step(
      "create_pace_change",
      """
        create table pace_change (
          run_id bigint not null references run on delete cascade,
          changed_on date not null,
          pace numeric(2, 1) not null check (pace between 0.1 and 1),
          days integer not null check (days between 4 and 8),
          primary key (run_id, changed_on))
        """,
    ).block_rollback(),
    db_rules.always(
      "pace_is_changed_before_the_end",
      "pace_change",
      """
        exists (
          select 1 from run
          where run.id = pace_change.run_id
            and pace_change.changed_on < run.started_on + least(pace_change.days, coalesce(
              (select earlier.days from pace_change earlier
                where earlier.run_id = pace_change.run_id
                  and earlier.changed_on < pace_change.changed_on
                order by earlier.changed_on desc limit 1),
              run.days)))
        """,
    ),

    // A route only breaks this if the date has gone back, as it can when TIME_ZONE is changed.
    db_rules.on_insert(
      "pace_is_changed_in_order",
      "pace_change",
      """
        exists (
          select 1 from run
          where id = new.run_id and started_on <= new.changed_on and unloaded_on is null)
          and new.changed_on = (select max(changed_on) from pace_change where run_id = new.run_id)
        """,
      message: "The room has a record from a later day.",
    ),
    db_rules.on_update(
      "earlier_pace_change_is_final",
      "pace_change",
      """
        (new.run_id, new.changed_on) = (old.run_id, old.changed_on)
          and exists (select 1 from run where id = new.run_id and unloaded_on is null)
          and new.changed_on = (select max(changed_on) from pace_change where run_id = new.run_id)
        """,
      message: "The room has a record from a later day.",
    ),
    db_rules.on_delete(
      "pace_change_only_goes_with_its_run",
      "pace_change",
      "not exists (select 1 from run where id = old.run_id)",
    ),

    // Checks go by their days, in whatever order they're entered. An older build would go on from
    // the one that was entered last, and could show fruit greener than another check found it.
    db.step(
      "order_checks_by_day",
      "create index check_by_ripeness on color_check (batch_id, color, checked_on)",
    ).block_rollback(),
    db_rules.on_insert(
      "never_greener_by_day",
      "color_check",
      """
        not exists (
          select 1 from color_check
          where batch_id = new.batch_id and (
            (checked_on <= new.checked_on and color > new.color)
            or (checked_on > new.checked_on and color < new.color)))
        """,
    ),
    db_rules.drop("never_greener"),
    db_rules.on_insert(
      "checked_since_the_start",
      "color_check",
      """
        exists (
          select 1 from batch join run on run.id = batch.run_id
          where batch.id = new.batch_id and run.started_on <= new.checked_on)
        """,
    ),
  ]
}
