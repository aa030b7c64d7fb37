// Refuses a request that could find rows missing from a table, because of a restore or an edit by
// hand. `begin_request` checks for that, and `hold_master_list` again once the list is locked.
part of access

// Each of these has an index.
const table_names: List<Text> = [
  "account",
  "draft",
  "line",
  "master",
  "master_option",
  "master_point",
  "master_wire",
  "plant",
  "variant",
]

const stamped_tables: List<Text> = ["draft", "master"]

// Fails with 503 if `tx` could find rows missing from a table. That only stays true of the tables
// that it has locked, as any read does. There are two ways for them to be missing:
// - The table was truncated, rewritten or replaced after the snapshot was taken, which then sees
//   none of its rows. pg_class has its file as of the snapshot, and the functions as of now.
// - A restore creates every table empty, and fills each in a transaction of its own. Only then does
//   it give that table its indexes, and the trigger without which a save would get no new stamp.
fn check_whole(edit tx: Tx) {
  whole = tx.one<Int>("""
    select count(*)
    from unnest({table_names}::text[]) as wanted (name), to_regclass(wanted.name) as named (id)
    where pg_relation_filenode(named.id)
        = (select relfilenode from pg_class where oid = named.id and relname = wanted.name)
      and exists (select from pg_index where indrelid = named.id)
      and (wanted.name <> all({stamped_tables}::text[]) or exists (
        select from pg_trigger where tgrelid = named.id and tgname = 'stamp_revision'))
    """)

  if whole != table_names.size {
    fail error.unavailable("a table is being restored or reloaded", code: "being_loaded")
  }
}

// Shows that a transaction sees all of the master list's rows, and will until it ends. They can't
// be read without one.
pub check WholeList {}

// Waits for any edit that has locked the list's tables, and fails with 503 if that emptied one.
pub fn hold_master_list(edit tx: Tx) -> WholeList {
  // This locks them. A restore locks the wires before the points too, so it isn't deadlocked.
  _ = tx.one<Int>(
    "select 1 from {Options.readable()}, {Wires.readable()}, {Points.readable()} where false"
  )
  check_whole(edit tx)
  WholeList {}
}

// ## Postgres's catalogs

// `check_whole` reads these. They say what tables there are, and have none of their rows.
pub const catalogs =
  tables.views_and_functions(["pg_class", "pg_index", "pg_trigger", "pg_relation_filenode"])

// A statement may only name the `catalogs` if main reaches this opt-out, since nothing checks whose
// rows they have. It does nothing at run time.
pub fn allow_catalogs() { tables.any_views_and_functions() }
