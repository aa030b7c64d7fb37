// Works on the server's database directly, as another program would.
import sql
import tasks
import server/db
import server/scenarios { Reply }
import server/test_db

// An edit of the master list has to begin with this.
pub fn raise_revision() -> sql.Statement { "update master set revision = revision + 1" }

// Runs them in one transaction.
pub fn by_hand(statements: [sql.Statement]) {
  with db.Pool = db.new_pool(), db.Db = test_db.of_scene() {
    db.transaction(tx => for statement in statements { tx.execute(statement) })
  }
}

// Copies the master list's tables, as a backup does.
pub fn back_up() {
  by_hand([
    "drop table if exists kept_master, kept_option, kept_point, kept_wire",
    "create table kept_master as table master",
    "create table kept_option as table master_option",
    "create table kept_point as table master_point",
    "create table kept_wire as table master_wire",
  ])
}

// Puts the last backup's rows back, under a server that's still running. A restore runs no
// triggers.
pub fn restore() {
  by_hand([
    "alter table master disable trigger user",
    "select set_config('splices.has_new_revision', 'yes', true)",
    "truncate master, master_option, master_point, master_wire",
    "insert into master table kept_master",
    "insert into master_option table kept_option",
    "insert into master_point table kept_point",
    "insert into master_wire table kept_wire",
    "alter table master enable trigger user",
  ])
}

// Runs `first` and `last` in one transaction, and holds it open between them. In that pause, each
// of `callers` is started, and half a second later `meanwhile` is called. Returns the callers'
// replies.
pub fn during_transaction(
  first: [sql.Statement],
  last: [sql.Statement],
  callers: Size,
  call: concurrent fn(Int) -> Reply,
  meanwhile: concurrent fn(),
) -> List<Reply> {
  replies = tasks.map_index(callers + 1, i => {
    if i < callers {
      _ = tasks.sleep(500ms)
      return some(call(i))
    }

    with db.Pool = db.new_pool(), db.Db = test_db.of_scene() {
      db.transaction_no_retry(tx => {
        for statement in first { _ = tx.execute_and_count(statement) }
        _ = tasks.sleep(1s)
        meanwhile()
        for statement in last { tx.execute(statement) }
      })
    }

    none
  })

  replies.filter_map(reply => copy reply)
}
