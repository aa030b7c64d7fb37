// Finds the splice table of a variant on a line, for a caller who may see both.
import error
import json { Json }
import server/cached
import server/db { Tx }
import ./access { Revision, User }
import ./harness { Build, Name }
import ./master
import ./merging { Fault }
import ./plants { Line }
import ./splice_table { Row }
import ./variants { Variant }

// Only this module can make one.
pub type Table {
  pub readonly variant: Variant,
  pub readonly line: Line,
  pub readonly revision: Revision,
  pub readonly rows: List<Row>,
}
  claim @variant.plant_id == @line.plant_id

pub fn find(user: User, edit tx: Tx, variant_id: Int, line_id: Int) -> Table {
  // Nobody gets a table of another plant's variant or line.
  claim if succeeds {
    not user.is_outsider_at(result.variant.plant_id)
      and not user.is_outsider_at(result.line.plant_id)
  }

  // The cache isn't asked before that's settled, so not even a refusal comes from their table.
  claim before cached_rows(_, _, asked) {
    any choose(_, _, _) returned chosen {
      chosen is some((variant, line))
        and not user.is_outsider_at(line.plant_id)
        and asked.options == variant.options
        and asked.line_id == line.id
    }
  }

  // The rows are those for this variant's options, this line, and the revision that was just read.
  claim if succeeds {
    last master.revision returned read_now and read_now == result.revision
  }

  claim if succeeds {
    any cached_rows(_, _, asked) returned rows {
      rows == result.rows
        and asked.revision == result.revision
        and asked.options == result.variant.options
        and asked.line_id == result.line.id
    }
  }

  (variant, line) = choose(
    user,
    tx.find<Variant>(access.visible_variants(user), variant_id),
    tx.find<Line>(access.visible_lines(user), line_id),
  ) else fail error.not_found()

  revision = master.revision(edit tx)
  inputs = TableInputs { revision, options: variant.options, line_id: line.id }
  rows = cached_rows(edit tx, line.plant_id, inputs)
  Table { variant, line, revision, rows }
}

// Returns the variant and the line that were found, if the user may have their table.
fn choose(user: User, variant: Variant?, line: Line?) -> (Variant, Line)? {
  // Another plant's variant or line gets the same answer as one that doesn't exist.
  claim if variant is some(found) and user.is_outsider_at(found.plant_id) { result is none }
  claim if line is some(found) and user.is_outsider_at(found.plant_id) { result is none }
  claim if variant is none or line is none { result is none }

  // A variant and a line of the user's own plant are never turned down.
  claim if variant is some(own) and line is some(at) and own.plant_id == at.plant_id {
    user.is_outsider_at(own.plant_id) or result == some((own, at))
  }

  pair = (try variant, try line)
  if pair.0.is_built_on(pair.1) and user.may_see(pair.1.plant_id) { pair } else { none }
}

// This is the cache's key. It has all that a table depends on, and `answer` reads the same snapshot
// that the revision came from. So an entry can't go stale, and no write has to end one.
data TableInputs is Json { revision: Revision, options: List<Name>, line_id: Int }

fn cached_rows(edit tx: Tx, plant_id: Int, inputs: TableInputs) -> List<Row> {
  cached.get<TableInputs, Text>(edit tx, "{plant_id}", inputs)
}

TableInputs is cached.Question<Text> {
  name = "splice_tables"
  ttl = 1h
  ends_at_changes = false

  fn answer(self, _plant_id: Text, edit tx: Tx) -> List<Row> {
    // The answer is the table of the stored list, for the options and the line in the key.
    claim if succeeds {
      any master.load(_) returned stored {
        any splice_table.derive(list, build) returned rows {
          rows == result
            and identical(list, stored)
            and build.line_id == @line_id
            and every option: Name { build.options.has(option) == @options.has(option) }
        }
      }
    }

    list = master.load(edit tx)
    master.check_stored(list)

    build = Build { options: Set.of(@options), line_id: @line_id }
    splice_table.derive(list, build) catch fault { fail fault_error(fault) }
  }
}

fn fault_error(fault: Fault) -> error.Error {
  match fault.code {
    :loose_end => error.with_sentence(
      error.conflict(code: "loose_end"),
      `Splice {splice} is left with a single wire. An engineer has to mend the master list.`,
      [("splice", fault.splice)],
    )
    :closed_loop => error.with_sentence(
      error.conflict(code: "closed_loop"),
      `The wires at splice {splice} merge into a loop. An engineer has to mend the master list.`,
      [("splice", fault.splice)],
    )
  }
}
