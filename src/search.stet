// Reads what line staff type, and has the database filter and sort a splice table's rows by it.
import filters { Filter, Operand, Sort, Value }
import json
import sql
import unicode
import server/db_query { Query }
import server/http
import ./access { User }
import ./lookup { Table }
import ./splice_table { Row }

// As in ?filter=connector = "X1" and gauge >= 0.5&sort=-position
pub data Search is http.Query { filter: Text = "", sort: Text = "" }

pub fn Search.query(self, user: User, table: Table) -> Query {
  filter = if @filter.is_blank() { filters.everything() } else { filters.parse(@filter) }
  sort = filters.parse_sort(if @sort.is_blank() { "position" } else { @sort })
  db_query.build(
    "rows",
    expand(filter),
    sort.flat_map(key => expand_position(key)),
    _ => describe(user, table),
  )
}

// ## Names that stand for other fields

// Positions are ordered along the board, and then across it.
fn expand_position(key: Sort) -> List<Sort> {
  if key.path != ["position"] { return [key] }
  [Sort { ..key, path: ["x_mm"] }, Sort { ..key, path: ["y_mm"] }]
}

const connector_fields: List<Text> = ["from_connector", "to_connector"]

// A test of `connector` passes if either end of the wire is in a connector that passes it.
fn expand(filter: Filter) -> Filter {
  match filter {
    :all_of(parts) => :all_of(parts.map(part => expand(part)))
    :any_of(parts) => :any_of(parts.map(part => expand(part)))
    :none_of(parts) => :none_of(parts.map(part => expand(part)))
    :compare(left, how, right) if is_connector(left) or is_connector(right) =>
      :any_of(connector_fields.map(end => compare(at_end(left, end), how, at_end(right, end))))
    :compare(left, how, right) => compare(left, how, right)
    :one_of(operand, values) if is_connector(operand) =>
      :any_of(connector_fields.map(end => Filter.one_of(at_end(operand, end), values)))
    :is_null(operand) if is_connector(operand) =>
      :all_of(connector_fields.map(end => Filter.is_null(at_end(operand, end))))
    else => filter
  }
}

fn is_connector(operand: Operand) -> Bool { operand == :field(filters.Name { text: "connector" }) }

fn at_end(operand: Operand, field: Str) -> Operand {
  if is_connector(operand) { :field(filters.Name { text: field }) } else { operand }
}

const colour: Operand = :field(filters.Name { text: "colour" })
const colour_key: Operand = :field(filters.Name { text: "colour_key" })

// Beside another field, `colour` stands for its key, or db_query would compare it as it was saved.
fn compare(left: Operand, how: filters.Comparison, right: Operand) -> Filter {
  are_fields = left is :field(_) and right is :field(_)
  if not are_fields or (left != colour and right != colour) { return :compare(left, how, right) }

  one = if left == colour { colour_key } else { left }
  other = if right == colour { colour_key } else { right }
  if how is not :equal { return :compare(one, how, other) }

  // A name may have capitals that the key lacks. `starts_with` ignores those, and `=` doesn't.
  :all_of([:compare(one, :starts_with, other), :compare(other, :starts_with, one)])
}

// ## The rows, as the database sees them

data Searchable is sql.Row {
  row: Row,
  from_connector: Text?,
  to_connector: Text?,
  colour_key: Text,
  first_part: Text,
}

fn describe(user: User, table: Table) -> db_query.Table {
  // Postgres can't fold a colour as `fold_colour` does, so it's sent each colour's key.
  var keys = Map<Text, Text>()
  for row in table.rows {
    if not keys.has(row.colour) { keys[row.colour] = unicode.name_key(row.colour) }
  }

  // The rows come from the cache, so they're sent with the statement. The database gives none back
  // unless the caller may see their line.
  rows: sql.Rows<Searchable> = """
    select *,
      case when splice is null then "from" end as from_connector,
      case when to_kind = 'connector' then "to" end as to_connector,
      (select {json.encode(keys)}::jsonb) ->> colour as colour_key,
      split_part(wire, '+', 1) as first_part
    from jsonb_to_recordset({json.encode(table.rows)}::jsonb) as derived (
      splice text, x_mm bigint, y_mm bigint, wire text, colour text, gauge numeric,
      length_mm bigint, "from" text, "to" text, to_kind text)
    where {table.line.id} in (select id from {access.visible_lines(user)})
    """

  db_query.table(
    rows,
    fields: [
      db_query.column("splice", :text),
      db_query.column("x_mm", :int),
      db_query.column("y_mm", :int),
      db_query.column("wire", :text),
      db_query.column<Searchable>("colour", :text)
        .compared_by(db_query.column("colour_key", :text), fold_colour),
      db_query.column<Searchable>("colour_key", :text)
        .compared_by(db_query.column("colour_key", :text), fold_colour),
      db_query.column("gauge", :decimal),
      db_query.column("length_mm", :int),
      db_query.column("from", :text),
      db_query.column("to", :text),
      db_query.column("to_kind", :text),
      db_query.column("from_connector", :text),
      db_query.column("to_connector", :text),
      db_query.column("first_part", :text),
    ],
    rule: filters.everything(),
    // Ties are ordered by these, which keeps the rows of a splice together. A page's cursor holds
    // them whole, and a merged wire's full name can be too long for that.
    key: ["from", "first_part"],
  )
}

// Ignores case, white space at either end, and whether an accent is a character of its own.
fn fold_colour(value: Value) -> Value {
  if value is :text(text) { :text(unicode.name_key(text)) } else { value }
}
