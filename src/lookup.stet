// Finds the splice table of a variant on a line, for a caller who may see both.
import error
import json { Json }
import server/cached
import server/db { Tx }
import ./access { User }
import ./harness { Build, Name }
import ./master
import ./merging { Fault }
import ./plants { Line }
import ./splice_table { Row }
import ./variants { Variant }

pub data Table { variant: Variant, line: Line, revision: Int, rows: List<Row> }

// Another plant's variant or line gets 404, as if it didn't exist.
pub fn find(user: User, edit tx: Tx, variant_id: Int, line_id: Int) -> Table {
  variant = error.found(tx.find<Variant>(access.visible_variants(user), variant_id))
  line = error.found(tx.find<Line>(access.visible_lines(user), line_id))
  if line.plant_id != variant.plant_id { fail error.not_found() }

  revision = master.revision(edit tx)
  inputs = TableInputs { revision, options: variant.options, line_id }
  rows = cached.get<TableInputs, Text>(edit tx, "{line.plant_id}", inputs)
  Table { variant, line, revision, rows }
}

// This is the cache's key. It has all that a table depends on, and `answer` reads the same snapshot
// that the revision came from. So an entry can't go stale, and no write has to end one.
data TableInputs is Json { revision: Int, options: List<Name>, line_id: Int }

TableInputs is cached.Question<Text> {
  name = "splice_tables"
  ttl = 1h
  ends_at_changes = false

  fn answer(self, _plant_id: Text, edit tx: Tx) -> List<Row> {
    // It was validated when it was saved, but no proof can follow it through the database.
    list = master.load(edit tx)
    list.check_wiring() catch _ { fail error.other("the stored master list has a mistake") }

    build = Build { options: Set.of(@options), line_id: @line_id }
    splice_table.derive(list, build) catch fault { fail refusal(fault) }
  }
}

fn refusal(fault: Fault) -> error.Error {
  match fault {
    :loose_end(splice) => error.with_sentence(
      error.conflict(code: "loose_end"),
      `Splice {splice} is left with a single wire. An engineer has to mend the master list.`,
      [("splice", splice)],
    )
    :closed_loop(splice) => error.with_sentence(
      error.conflict(code: "closed_loop"),
      `The wires at splice {splice} merge into a loop. An engineer has to mend the master list.`,
      [("splice", splice)],
    )
  }
}
