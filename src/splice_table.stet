// Lays the built wires out as a table. Each splice has a row for each of its wires, and a wire that
// runs from connector to connector has one row, with no splice.
import json { Json }
import sql
import ./harness { Build, Colour, Gauge, MasterList, Name, Point }
import ./merging { BuiltWire }

pub type PointKind = splice | connector
pub PointKind is Json, sql.Row

// `from` is the row's splice if it has one, and the position is that of `from`.
pub data Row {
  splice: Name?,
  x_mm: Int,
  y_mm: Int,
  wire: Text,  // A merged wire goes by the names of its parts, as in W1+W3.
  colour: Colour,
  gauge: Gauge,
  length_mm: Int,
  from: Name,
  to: Name,
  to_kind: PointKind,
}

pub Row is Json { writes_null = true }
pub Row is sql.Row

// The master list has to have been validated.
pub fn derive(master: MasterList, build: Build) -> List<Row> {
  splices = master.splice_names()
  board = Map.of(master.connectors + master.splices, point => (point.name, point))
  var rows = List<Row>()
  for wire in merging.built_wires(master, build) {
    if splices.has(wire.from) or not splices.has(wire.to) {
      rows.push(row(wire, wire.from, wire.to, splices, board))
    }

    if splices.has(wire.to) { rows.push(row(wire, wire.to, wire.from, splices, board)) }
  }

  rows
}

fn row(wire: BuiltWire, from: Name, to: Name, splices: Set<Name>, board: Map<Name, Point>) -> Row {
  position = board.get(from) else panic("a valid master list has each wire's ends on the board")
  thickest = wire.thickest_part()
  Row {
    splice: if splices.has(from) { from } else { none },
    x_mm: position.x_mm,
    y_mm: position.y_mm,
    wire: wire.parts.map(part => part.name).join("+"),
    colour: thickest.colour,
    gauge: thickest.gauge,
    length_mm: wire.length_mm(),
    from,
    to,
    to_kind: if splices.has(to) { :splice } else { :connector },
  }
}
