// Engineers read and save the master list. It's saved whole, so no table shows half of an edit.
import error
import format
import json { Json }
import server/db { Tx }
import server/http
import server/row
import server/verbs { Verbs }
import ./access { Caller, Engineer, NewRevision, Revision, WholeList }
import ./harness { Condition, Gauge, Length, MasterList, Mistake, Name, Point, Wire }

// Twice this much, in short option names, would need more than a request's memory.
pub const max_body = 8 << 20

pub fn add_routes(edit router: http.Router<Caller>) {
  router.with(http.Options { max_body, cpu: 5s }, group => {
    group.query("GET /master", show)
    group.change("PUT /master", save)
  })
}

// Revision 0 is the empty list. The migrations give it this stamp, so a first save needn't send it.
const first_stamp: Str = "00000000-0000-0000-0000-000000000000"

pub fn revision(edit tx: Tx) -> Revision {
  row.required(tx.one<Revision>("select revision, stamp from {access.master_revision()}"))
}

pub fn load(edit tx: Tx) -> MasterList {
  whole = access.hold_master_list(edit tx)
  MasterList {
    options: tx.all<Name>("select name from {access.master_options(whole)} order by sequence"),
    connectors: load_points(whole, edit tx, are_splices: false),
    splices: load_points(whole, edit tx, are_splices: true),
    wires: tx.all<Wire>("select * from {access.master_wires(whole)} order by sequence"),
  }
}

// It was validated when it was saved, but no proof can follow it through the database.
pub fn check_stored(list: MasterList) {
  list.check_wiring() catch _ { fail error.other("the stored master list has a mistake") }
}

fn load_points(whole: WholeList, edit tx: Tx, are_splices: Bool) -> List<Point> {
  tx.all<Point>(
    "select * from {access.master_points(whole)} where is_splice = {are_splices} order by sequence"
  )
}

// A save sends the revision that was edited, so it has the same form as what `show` returns.
pub data Revised is Json { revision: Int, stamp: Text?, list: format.Flat<MasterList> }

// The revision and the stamp that have to be current for this to be saved.
pub fn Revised.was_read(self) -> Revision {
  if @stamp is none and @revision != 0 {
    fail error.bad_request("Send the stamp that was read with the revision.", code: "no_stamp")
  }

  Revision { number: @revision, stamp: @stamp else first_stamp }
}

fn show(_: Engineer, edit tx: Tx) -> http.Response {
  http.json(200, written(revision(edit tx), load(edit tx)))
}

// Returns the JSON of a `Revised` list, as it's read.
pub fn written(current: Revision, list: MasterList) -> Text {
  var out = json.Encoder.new()
  out.open_object()
  add_member(edit out, "revision", current.number)
  add_member(edit out, "stamp", current.stamp)
  add_member(edit out, "options", list.options)
  add_member(edit out, "connectors", list.connectors)
  add_member(edit out, "splices", list.splices)
  out.add_name("wires")
  out.open_list()
  for wire in list.wires { out.add_value(wire, write_wire) }
  out.close_list()
  out.close_object()
  out.finish()
}

fn add_member<T: Json>(edit out: json.Encoder, name: Str, value: T) {
  out.add_name(name)
  out.add_value(value, json.encode_to<T>)
}

// A Wire with no `when`. `omits_defaults` can't leave an empty one out, since it's a record.
data BareWire is Json {
  name: Str,
  from: Str,
  to: Str,
  colour: Str,
  gauge: Gauge,
  length_mm: Length,
}

fn write_wire(wire: Wire, edit text: Text) {
  Wire { name, from, to, colour, gauge, length_mm, when } = wire
  if when == Condition {} {
    json.encode_to(BareWire { name, from, to, colour, gauge, length_mm }, edit text)
  } else {
    json.encode_to(wire, edit text)
  }
}

// Fails as a save of `list` would, except that it doesn't know the variants' options.
pub fn check_list(list: MasterList, line_ids: [Int]) {
  list.validate(Set.of(line_ids)) catch mistake { fail mistake_error(mistake) }
  check_fits_a_request(list)
}

// A list can read back larger than it was sent, as when a gauge of 1 becomes 1.00. It's measured
// with the longest revision, so that it still fits however often it's saved again.
fn check_fits_a_request(list: MasterList) {
  if written(Revision { number: Int.max_value(), stamp: first_stamp }, list).size > max_body {
    fail error.new(413, "The list would be too large to read and save again.", code: "too_large")
  }
}

pub fn save(engineer: Engineer, edit tx: Tx, edited: Revised) -> Revision {
  // What's stored is the list that was sent, and only once it has passed every check.
  claim before replace_rows(_, _, stored) {
    identical(stored, edited.list.value)
      and any MasterList.validate(checked, _) returned _ { identical(checked, stored) }
      and any check_fits_a_request(measured) returned _ { identical(measured, stored) }
  }

  // The revision that has to be current is the one that the engineer edited.
  claim before access.raise_revision(_, _, expected) {
    expected.number == edited.revision
      and if edited.stamp is some(sent) { expected.stamp == sent } else { edited.revision == 0 }
  }

  raised = access.raise_revision(engineer, edit tx, edited.was_read())
    else fail error.conflict("The master list is at another revision.", code: "stale_revision")

  list = edited.list.value
  check_list(list, tx.all<Int>("select id from {access.editable_lines(engineer)}"))
  check_keeps_options(
    list,
    tx.all<Name>("select distinct unnest(options) from {access.editable_variants(engineer)}"),
  )
  replace_rows(raised, edit tx, list)
  raised.revision
}

// Otherwise renaming an option would silently take its wires out of the variants that have it.
pub fn check_keeps_options(list: MasterList, used: [Name]) {
  kept = Set.of(list.options)
  if used.first_where(option => not kept.has(option)) is some(dropped) {
    fail error.with_sentence(
      error.conflict(code: "option_in_use"),
      `A variant still has the option {option}.`,
      [("option", dropped)],
    )
  }
}

fn replace_rows(raised: NewRevision, edit tx: Tx, list: MasterList) {
  proved require list.is_well_wired()

  options = access.editable_options(raised)
  points = access.editable_points(raised)
  wires = access.editable_wires(raised)
  tx.execute("delete from {wires}")
  tx.execute("delete from {points}")
  tx.execute("delete from {options}")

  _ = tx.insert_all(options, List.filled_by(list.options.size, sequence => {
    access.OptionRow { sequence, name: list.options[sequence] }
  }))

  _ = tx.insert_all(points, point_rows(list.connectors, are_splices: false))
  _ = tx.insert_all(points, point_rows(list.splices, are_splices: true))
  _ = tx.insert_all(wires, List.filled_by(list.wires.size, sequence => {
    access.WireRow { sequence, wire: list.wires[sequence] }
  }))
}

fn point_rows(points: [Point], are_splices: Bool) -> List<access.PointRow> {
  List.filled_by(points.size, sequence => {
    access.PointRow { sequence, is_splice: are_splices, point: points[sequence] }
  })
}

fn mistake_error(mistake: Mistake) -> error.Error {
  match mistake {
    :repeated_name(name) => error.with_sentence(
      error.bad_request(code: "repeated_name"),
      `The name {name} is used twice.`,
      [("name", name)],
    )
    :unknown_point(wire, point) => error.with_sentence(
      error.bad_request(code: "unknown_point"),
      `Wire {wire} ends in {point}, which isn't a connector or a splice.`,
      [("wire", wire), ("point", point)],
    )
    :same_splice_twice(wire) => error.with_sentence(
      error.bad_request(code: "same_splice_twice"),
      `Wire {wire} has both ends in one splice.`,
      [("wire", wire)],
    )
    :long_condition(wire) => error.with_sentence(
      error.bad_request(code: "long_condition"),
      `Wire {wire} has more than 10,000 entries in one list of its condition.`,
      [("wire", wire)],
    )
    :unknown_option(wire, option) => error.with_sentence(
      error.bad_request(code: "unknown_option"),
      `Wire {wire} depends on {option}, which isn't one of the options.`,
      [("wire", wire), ("option", option)],
    )
    :unknown_line(wire, line) => error.with_sentence(
      error.bad_request(code: "unknown_line"),
      `Wire {wire} depends on line {line}, which doesn't exist.`,
      [("wire", wire), ("line", "{line}")],
    )
  }
}
