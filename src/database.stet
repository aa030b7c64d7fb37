// The tables. Every statement in the program is checked against them when it's tested.
import server/db
import server/idempotency_sql

pub type Migrations {}

// At startup the server runs any of these that it hasn't run before. To change a table, add a step
// at the end, and never edit one that has run.
pub Migrations is db.Schema {
  steps = [
    // Another app has another id, so neither starts on the other's database.
    db.app_id("23f219400510a3dd"),
    idempotency_sql.create_table,
    db.step(
      "create_plant",
      "create table plant (id bigserial primary key, name text not null unique)",
    ),
    db.step(
      "create_account",
      """
        create table account (
          id bigserial primary key,
          name text not null,
          role text not null check (role in ('line_staff', 'engineer', 'admin')),
          plant_id bigint references plant,
          token_hash bytea unique,
          constraint only_line_staff_have_a_plant
            check ((role = 'line_staff') = (plant_id is not null)))
        """,
    ),
    db.step(
      "create_line",
      """
        create table line (
          id bigserial primary key,
          plant_id bigint not null references plant,
          name text not null,
          unique (plant_id, name))
        """,
    ),
  ]
}
