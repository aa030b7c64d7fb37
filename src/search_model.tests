// A plain model of filtering and sorting, from the words of README.md and NOTES.md. It shares
// nothing with search.stet, and uses neither the filter library nor the database.
import random { Rng }
import ./drawn { colour_spellings, colours, connectors, gauges, pick, splices }
import ./harness { Gauge }
import ./splice_table { Row }

// ## Colours

pub fn plain(colour: Str) -> Text {
  found = colour_spellings.first_where(spellings => spellings.any(each => each == colour))
  (found else panic("every colour that's drawn is listed"))[0]
}

pub type ColourTest = equal | listed | before | from | after | has | within | begins | like

// ## Filters

pub type Filter =
  | connector_is(Text)
  | connector_in(Text, Text)
  | colour_is(ColourTest, Text)
  | gauge_is(Gauge)
  | gauge_under(Gauge)
  | splice_is(Text)
  | has_no_splice
  | wire_contains(Text)
  | longer_than(Int)
  | opposite(Filter)
  | both(Filter, Filter)
  | either(Filter, Filter)

fn quoted(text: Str) -> Text { `"` + text.replace(`\`, `\\`).replace(`"`, `\"`) + `"` }

// What line staff would type.
pub fn Filter.typed(self) -> Text {
  match self {
    :connector_is(name) => "connector = {quoted(name)}"
    :connector_in(one, other) => "connector in ({quoted(one)}, {quoted(other)})"
    :colour_is(how, colour) => match how {
      :equal => "colour = {quoted(colour)}"
      :listed => "colour in ({quoted("none")}, {quoted(colour)})"
      :before => "colour < {quoted(colour)}"
      :from => "colour >= {quoted(colour)}"
      :after => "{quoted(colour)} < colour"
      :has => "colour contains {quoted(colour)}"
      :within => "{quoted(colour)} contains colour"
      :begins => "colour starts_with {quoted(colour)}"
      :like => "colour like {quoted(colour)}"
    }
    :gauge_is(gauge) => "gauge = {gauge}"
    :gauge_under(gauge) => "gauge < {gauge}"
    :splice_is(name) => "splice = {quoted(name)}"
    :has_no_splice => "splice = null"
    :wire_contains(text) => "wire contains {quoted(text)}"
    :longer_than(length) => "length_mm > {length}"
    :opposite(:connector_is(name)) => "connector != {quoted(name)}"
    :opposite(:colour_is(:equal, colour)) => "colour != {quoted(colour)}"
    :opposite(inner) => "not ({inner.typed()})"
    :both(one, other) => "({one.typed()}) and ({other.typed()})"
    :either(one, other) => "({one.typed()}) or ({other.typed()})"
  }
}

fn ends_in_connector(row: Row, name: Str) -> Bool {
  connectors.has(name) and (row.from == name or row.to == name)
}

pub fn Filter.passes(self, row: Row) -> Bool {
  match self {
    :connector_is(name) => ends_in_connector(row, name)
    :connector_in(one, other) => ends_in_connector(row, one) or ends_in_connector(row, other)
    :colour_is(how, colour) => {
      (own, typed) = (plain(row.colour), plain(colour))
      match how {
        :equal | :listed | :like => own == typed
        :before => own < typed
        :from => own >= typed
        :after => own > typed
        :has => own.contains(typed)
        :within => typed.contains(own)
        :begins => own.starts_with(typed)
      }
    }
    :gauge_is(gauge) => row.gauge == gauge
    :gauge_under(gauge) => row.gauge < gauge
    :splice_is(name) => row.splice is some(splice) and splice == name
    :has_no_splice => row.splice is none
    :wire_contains(text) => row.wire.lower_ascii().contains(text.lower_ascii())
    :longer_than(length) => row.length_mm > length
    :opposite(inner) => not inner.passes(row)
    :both(one, other) => one.passes(row) and other.passes(row)
    :either(one, other) => one.passes(row) or other.passes(row)
  }
}

// Either kind of point is tried as a connector and as a splice.
pub fn draw_filter(edit rng: Rng, depth: Int = 2) -> Filter {
  points = connectors + splices
  match rng.below(if depth == 0 { 9 } else { 16 }) {
    0 => :connector_is(pick(edit rng, points))
    1 => :connector_in(pick(edit rng, points), pick(edit rng, connectors))
    2 => :colour_is(pick(edit rng, ColourTest.all), pick(edit rng, colours))
    3 => :gauge_is(pick(edit rng, gauges))
    4 => :gauge_under(pick(edit rng, gauges))
    5 => :splice_is(pick(edit rng, points))
    6 => :has_no_splice
    7 => :wire_contains(copy pick(edit rng, ["+", "W1", "_"]))
    8 => :longer_than(pick(edit rng, [9, 10, 100]))
    9..=11 => :opposite(draw_filter(edit rng, depth - 1))
    12 => :both(draw_filter(edit rng, depth - 1), draw_filter(edit rng, depth - 1))
    else => :either(draw_filter(edit rng, depth - 1), draw_filter(edit rng, depth - 1))
  }
}

// ## Sorting

pub type Field =
  | position
  | splice
  | x_mm
  | y_mm
  | wire
  | colour
  | gauge
  | length_mm
  | from
  | to
  | to_kind

pub data SortKey { field: Field, is_reversed: Bool }

pub fn typed_sort(sort: [SortKey]) -> Text {
  sort.map(key => "{if key.is_reversed { "-" } else { "" }}{key.field.name}").join(",")
}

// A row with no splice comes after those that have one.
fn value_of(row: Row, field: Field) -> (Int, Int, Text) {
  match field {
    :position => (row.x_mm, row.y_mm, "")
    :splice => (Int(row.splice is none), 0, row.splice else "")
    :x_mm => (row.x_mm, 0, "")
    :y_mm => (row.y_mm, 0, "")
    :wire => (0, 0, row.wire)
    :colour => (0, 0, plain(row.colour))
    :gauge => (row.gauge.units, 0, "")
    :length_mm => (row.length_mm, 0, "")
    :from => (0, 0, row.from)
    :to => (0, 0, row.to)
    :to_kind => (0, 0, row.to_kind.name)
  }
}

pub fn in_order(rows: [Row], sort: [SortKey]) -> List<Row> {
  last = sort.last() else return in_order(rows, [SortKey { field: :position, is_reversed: false }])
  keys = sort + [SortKey { ..last, field: :from }, SortKey { ..last, field: :wire }]

  var ordered = copy rows
  ordered.sort_with((a, b) => {
    key = keys.first_where(key => value_of(a, key.field) != value_of(b, key.field))
      else return false
    (value_of(a, key.field) < value_of(b, key.field)) != key.is_reversed
  })

  ordered
}

pub fn draw_sort(edit rng: Rng) -> List<SortKey> {
  List.filled_by(rng.below(4), _ => {
    SortKey { field: pick(edit rng, Field.all), is_reversed: rng.below(2) == 0 }
  })
}
