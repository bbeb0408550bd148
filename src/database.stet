// The tables. `stet test` checks every statement in the program against them.
import server/db
import server/idempotency_sql

pub type Migrations {}

// At startup the server runs any of these that it hasn't run before. To change a table, add a step
// at the end, and never edit one that has run. For a rule that spans rows, such as a total, add a
// step from server/db_rules (`stet doc SQL-RULES.checked`).
pub Migrations is db.Schema {
  steps = [
    // Another app has another id, so neither starts on the other's database. Only change it if you
    // copy this project to begin a new app.
    db.app_id("c2c762e8f2c966be"),
    idempotency_sql.create_table,
    db.step(
      "create_account",
      """
        create table account (
          id bigserial primary key,
          name text not null,
          role text not null,
          token_hash bytea unique);
        insert into account (name, role) values ('admin', 'admin')
        """,
    ),
    db.step(
      "create_room",
      """
        create table room (
          id bigserial primary key,
          name text not null unique,
          capacity integer not null check (capacity > 0))
        """,
    ),
    db.step(
      "create_lot",
      """
        create table lot (
          id bigserial primary key,
          reference text not null,
          received_on date not null,
          green_until date not null,
          boxes_per_pallet integer not null check (boxes_per_pallet > 0),
          pallets integer not null,
          pallets_left integer not null check (pallets_left between 0 and pallets));
        create index lot_in_stock on lot (id) where pallets_left > 0
        """,
    ),
  ]
}
