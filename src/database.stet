// The tables. Every statement in the program is checked against them when it's tested.
import server/cached
import server/db
import server/db_rules
import server/idempotency_sql
import ./access

pub type Migrations {}

// At startup the server runs any of these that it hasn't run before. To change a table, add a step
// at the end, and never edit one that has run.
pub Migrations is db.Schema {
  plain = access.catalogs
  steps = [
    // Another app has another id, so neither starts on the other's database.
    db.app_id("23f219400510a3dd"),
    idempotency_sql.create_table,
    db.step(
      "create_plant",
      "create table plant (id bigserial primary key, name text not null unique)",
    ),
    db.step(
      "create_account",
      """
        create table account (
          id bigserial primary key,
          name text not null,
          role text not null check (role in ('line_staff', 'engineer', 'admin')),
          plant_id bigint references plant,
          token_hash bytea unique,
          constraint only_line_staff_have_a_plant
            check ((role = 'line_staff') = (plant_id is not null)))
        """,
    ),
    db.step(
      "create_line",
      """
        create table line (
          id bigserial primary key,
          plant_id bigint not null references plant,
          name text not null,
          unique (plant_id, name))
        """,
    ),
    db.step(
      "create_master_list",
      """
        create table master (revision bigint not null);
        create unique index master_has_one_row on master ((true));
        insert into master values (0);
        create table master_option (name text primary key, sequence bigint not null);
        create table master_point (
          name text primary key,
          sequence bigint not null,
          is_splice boolean not null,
          x_mm bigint not null,
          y_mm bigint not null);
        create table master_wire (
          name text primary key,
          sequence bigint not null,
          from_point text not null references master_point,
          to_point text not null references master_point,
          colour text not null,
          gauge numeric(6, 2) not null check (gauge > 0),
          length_mm bigint not null check (length_mm > 0),
          all_of text[] not null,
          any_of text[] not null,
          none_of text[] not null,
          only_lines bigint[] not null,
          except_lines bigint[] not null);
        create index wire_by_from_point on master_wire (from_point);
        create index wire_by_to_point on master_wire (to_point)
        """,
    ),
    db.step(
      "create_variant",
      """
        create table variant (
          id bigserial primary key,
          plant_id bigint not null references plant,
          name text not null,
          options text[] not null,
          unique (plant_id, name))
        """,
    ),
    cached.create_table,
    // A sheet names its list by the revision's number alone, so that must never go back.
    db_rules.on_update("revision_rises_by_one", "master", "new.revision = old.revision + 1")
      .ignorable(),
    db_rules.on_delete("revision_is_kept", "master", "false").ignorable(),
    // A transaction has to raise the revision before it changes the list. This is checked once for
    // each statement, where db_rules would check each of a save's 80,000 rows.
    db.step(
      "changes_need_a_new_revision",
      """
        create function note_new_revision() returns trigger language plpgsql as $$
          begin
            perform set_config('splices.has_new_revision', 'yes', true);
            return null;
          end $$;
        create function require_new_revision() returns trigger language plpgsql as $$
          begin
            if current_setting('splices.has_new_revision', true) is distinct from 'yes' then
              raise check_violation using message = 'raise master.revision first';
            end if;
            return null;
          end $$;
        create trigger note_new_revision after update on master
          for each row execute function note_new_revision();
        create trigger require_new_revision
          before insert or update or delete or truncate on master_option
          execute function require_new_revision();
        create trigger require_new_revision
          before insert or update or delete or truncate on master_point
          execute function require_new_revision();
        create trigger require_new_revision
          before insert or update or delete or truncate on master_wire
          execute function require_new_revision()
        """,
    ).ignorable(),
    // Restoring a backup does take the number back, so each revision also gets a random stamp.
    db.step(
      "stamp_each_revision",
      """
        alter table master
          add column stamp uuid not null default '00000000-0000-0000-0000-000000000000';
        create function stamp_revision() returns trigger language plpgsql as $$
          begin
            new.stamp = gen_random_uuid();
            return new;
          end $$;
        create trigger stamp_revision before update on master
          for each row execute function stamp_revision()
        """,
    ).ignorable(),
    // `base` is the master list that its changes are counted from, and `list` is as it has been
    // edited. Both are JSON, since they're only read whole.
    db.step(
      "create_draft",
      """
        create table draft (
          id bigserial primary key,
          name text not null unique,
          base_revision bigint not null,
          base text not null,
          revision bigint not null default 1,
          stamp uuid not null default gen_random_uuid(),
          list text not null);
        create trigger stamp_revision before update on draft
          for each row execute function stamp_revision()
        """,
    ).ignorable(),
  ]
}
