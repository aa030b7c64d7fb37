// The tables. Every statement in the program is checked against them when it's tested.
import server/cached
import server/db
import server/idempotency_sql

pub type Migrations {}

// At startup the server runs any of these that it hasn't run before. To change a table, add a step
// at the end, and never edit one that has run.
pub Migrations is db.Schema {
  steps = [
    // Another app has another id, so neither starts on the other's database.
    db.app_id("23f219400510a3dd"),
    idempotency_sql.create_table,
    db.step(
      "create_plant",
      "create table plant (id bigserial primary key, name text not null unique)",
    ),
    db.step(
      "create_account",
      """
        create table account (
          id bigserial primary key,
          name text not null,
          role text not null check (role in ('line_staff', 'engineer', 'admin')),
          plant_id bigint references plant,
          token_hash bytea unique,
          constraint only_line_staff_have_a_plant
            check ((role = 'line_staff') = (plant_id is not null)))
        """,
    ),
    db.step(
      "create_line",
      """
        create table line (
          id bigserial primary key,
          plant_id bigint not null references plant,
          name text not null,
          unique (plant_id, name))
        """,
    ),
    db.step(
      "create_master_list",
      """
        create table master (revision bigint not null);
        create unique index master_has_one_row on master ((true));
        insert into master values (0);
        create table master_option (name text primary key, sequence bigint not null);
        create table master_point (
          name text primary key,
          sequence bigint not null,
          is_splice boolean not null,
          x_mm bigint not null,
          y_mm bigint not null);
        create table master_wire (
          name text primary key,
          sequence bigint not null,
          from_point text not null references master_point,
          to_point text not null references master_point,
          colour text not null,
          gauge numeric(6, 2) not null check (gauge > 0),
          length_mm bigint not null check (length_mm > 0),
          all_of text[] not null,
          any_of text[] not null,
          none_of text[] not null,
          only_lines bigint[] not null,
          except_lines bigint[] not null);
        create index wire_by_from_point on master_wire (from_point);
        create index wire_by_to_point on master_wire (to_point)
        """,
    ),
    db.step(
      "create_variant",
      """
        create table variant (
          id bigserial primary key,
          plant_id bigint not null references plant,
          name text not null,
          options text[] not null,
          unique (plant_id, name))
        """,
    ),
    cached.create_table,
  ]
}
