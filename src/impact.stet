// Works out what a new master list would do to each table.
import error
import json { Json }
import ./harness { Build, MasterList, Name }
import ./merging { Fault }
import ./plants { Line }
import ./splice_table { Row }
import ./variants { Variant }

// The list as it is, and as it would be.
pub type Proposal { pub readonly current: MasterList, pub readonly next: MasterList }
  claim @current.is_well_wired() and @next.is_well_wired()

pub fn Proposal.new(take current: MasterList, take next: MasterList) -> Proposal {
  proved require current.is_well_wired() and next.is_well_wired()

  Proposal { current, next }
}

// ## One table

// What a lookup finds. A table that's refused has no rows.
pub data Outcome { fault: Fault?, rows: List<Row> }

pub fn outcome(list: MasterList, variant: Variant, line: Line) -> Outcome {
  proved require list.is_well_wired()

  // It's derived as a lookup's table is, for this variant's options and this line.
  claim before splice_table.derive(from, asked) {
    identical(from, list)
      and asked.line_id == line.id
      and every option: Name { asked.options.has(option) == variant.options.has(option) }
  }

  claim if result.fault is none {
    any splice_table.derive(_, _) returned rows { rows == result.rows }
  } else {
    result.rows.is_empty() and splice_table.derive failed
  }

  build = Build { options: Set.of(variant.options), line_id: line.id }
  rows = splice_table.derive(list, build) catch fault { return Outcome { fault, rows: [] } }

  Outcome { fault: none, rows }
}

// The rows that `other` doesn't have.
fn Outcome.without(self, other: Outcome) -> List<Row> {
  claim result == @rows.filter(row => not other.rows.has(row))

  others = Set.of(other.rows)
  @rows.filter(row => not others.has(row))
}

pub data Changes is Json { removed: List<Row>, added: List<Row> }

pub fn Proposal.changes(self, variant: Variant, line: Line) -> Changes {
  // A row is listed just if one table has it and the other doesn't.
  claim every row: Row {
    was_there = outcome(@current, variant, line).rows.has(row)
    is_there = outcome(@next, variant, line).rows.has(row)
    result.removed.has(row) == (was_there and not is_there)
      and result.added.has(row) == (is_there and not was_there)
  }

  (before, after) = (outcome(@current, variant, line), outcome(@next, variant, line))
  Changes { removed: in_order(before.without(after)), added: in_order(after.without(before)) }
}

// The order that search.stet has the database give a table by default.
fn in_order(take rows: List<Row>) -> List<Row> {
  rows.sort_by(row => (row.x_mm, row.y_mm, row.from[..], row.wire[..]))
  rows
}

// ## Every table

// A table that would differ. `removed` and `added` count rows.
pub data Item {
  variant_id: Int,
  line_id: Int,
  before: Fault?,
  after: Fault?,
  removed: Int,
  added: Int,
}

pub Item is Json { writes_null = true }

pub spec fn Proposal.alters(self, variant: Variant, line: Line) -> Bool {
  (before, after) = (outcome(@current, variant, line), outcome(@next, variant, line))
  before.fault != after.fault
    or (any row in before.rows { not after.rows.has(row) })
    or (any row in after.rows { not before.rows.has(row) })
}

// Whether all that `item` says is true of this variant's table on this line.
pub spec fn Proposal.is_told_by(self, item: Item, variant: Variant, line: Line) -> Bool {
  (before, after) = (outcome(@current, variant, line), outcome(@next, variant, line))
  (item.variant_id, item.line_id) == (variant.id, line.id)
    and item.before == before.fault
    and item.after == after.fault
    and item.removed == before.rows.count(row => not after.rows.has(row))
    and item.added == after.rows.count(row => not before.rows.has(row))
}

// Returns none if the table would stay as it is.
fn Proposal.item(self, variant: Variant, line: Line) -> Item? {
  claim (result is not none) == @alters(variant, line)
  claim if result is some(item) { @is_told_by(item, variant, line) }

  (before, after) = (outcome(@current, variant, line), outcome(@next, variant, line))
  (removed, added) = (before.without(after).size, after.without(before).size)
  if before.fault == after.fault and removed == 0 and added == 0 { return none }

  Item {
    variant_id: variant.id,
    line_id: line.id,
    before: before.fault,
    after: after.fault,
    removed,
    added,
  }
}

pub fn count_tables(variants: [Variant], lines: [Line]) -> Int {
  variants.sum(variant => lines.count(line => variant.is_built_on(line)))
}

// NOTES.md gives these limits. The most that they allow takes 20 s or more.
const max_tables = 20_000
const max_wires_tried = 2_000_000

// What it costs to derive one table, in hundredths of what a wire costs. Wires that are left out
// count too, so that this is known before any table is tried.
fn cost_of_table(list: MasterList) -> Int {
  entries = list.wires.sum(wire => {
    when = wire.when
    when.all_of.size
      + when.any_of.size
      + when.none_of.size
      + when.only_lines.size
      + when.except_lines.size
  })

  100 * list.wires.size
    + 10 * (list.connectors.size + list.splices.size)
    + list.options.size
    + entries
}

pub fn can_try(list: MasterList, tables: Int) -> Bool {
  tables <= max_tables and tables * cost_of_table(list) <= 100 * max_wires_tried
}

pub fn Proposal.can_try(self, tables: Int) -> Bool {
  can_try(@current, tables) and can_try(@next, tables)
}

// Tries every variant on every line of its plant, in the order that they're given.
pub fn Proposal.items(self, variants: [Variant], lines: [Line]) -> List<Item> {
  // Each table that would differ is listed, as it would differ.
  claim every variant in variants, line in lines {
    if line.plant_id == variant.plant_id and @alters(variant, line) {
      any item in result { @is_told_by(item, variant, line) }
    }
  }

  // Nothing else is.
  claim every item in result {
    any variant in variants, line in lines {
      line.plant_id == variant.plant_id
        and @alters(variant, line)
        and @is_told_by(item, variant, line)
    }
  }

  var items = List<Item>()
  for variant in variants {
    for line in lines {
      if variant.is_built_on(line) and @item(variant, line) is some(item) { items.push(item) }
    }
  }

  items
}

// ## Why a release or a change of options is refused

pub fn too_much_to_check() -> error.Error {
  error.new(
    422,
    "There are too many tables, or they're too large, to check.",
    code: "too_much_to_check",
  )
}

pub fn breaks_tables(variant_id: Int, line_id: Int) -> error.Error {
  error.with_sentence(
    error.conflict(code: "breaks_tables"),
    `Variant {variant} would be left with no table on line {line}.`,
    [("variant", "{variant_id}"), ("line", "{line_id}")],
  )
}
