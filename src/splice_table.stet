// Lays the built wires out as a table. Each splice has a row for each of its wires, and a wire that
// runs from connector to connector has one row, with no splice.
import json { Json }
import sql
import ./harness { Build, Colour, Gauge, MasterList, Name, Point, is_excluded }
import ./merging { BuiltWire }

pub type PointKind = splice | connector
pub PointKind is Json, sql.Row

// `from` is the row's splice if it has one, and the position is that of `from`.
pub data Row {
  splice: Name?,
  x_mm: Int,
  y_mm: Int,
  wire: Text,
  colour: Colour,
  gauge: Gauge,
  length_mm: Int,
  from: Name,
  to: Name,
  to_kind: PointKind,
}

pub Row is Json { writes_null = true }
pub Row is sql.Row

// Whether `row` is of `wire`, seen from either end.
pub spec fn shows(row: Row, wire: BuiltWire) -> Bool {
  row.wire == wire.name()
    and row.length_mm == wire.parts.sum(part => part.length_mm)
    and (every part in wire.parts { part.gauge <= row.gauge })
    and (any part in wire.parts { part.gauge == row.gauge and part.colour == row.colour })
    and ((row.from == wire.from and row.to == wire.to)
      or (row.from == wire.to and row.to == wire.from))
}

pub spec fn rows_at(rows: [Row], splice: Name) -> Int {
  rows.count(each => each.splice == some(splice))
}

pub fn derive(master: MasterList, build: Build) -> List<Row> {
  proved require master.is_well_wired()

  // No splice in the table has fewer than three rows.
  claim if succeeds {
    every splice in master.splices {
      rows_at(result, splice.name) == 0 or rows_at(result, splice.name) >= 3
    }
  }

  // Each row has the whole length and the largest gauge of its parts, of which none is excluded.
  claim if succeeds {
    every each in result {
      any wire: BuiltWire {
        shows(each, wire)
          and every part in wire.parts { master.wires.has(part) and not is_excluded(part, build) }
      }
    }
  }

  // Each wire that isn't excluded is in a row.
  claim if succeeds {
    every part in master.wires {
      is_excluded(part, build) or any wire: BuiltWire {
        wire.parts.has(part) and any each in result { shows(each, wire) }
      }
    }
  }

  board = Map.of(master.connectors + master.splices, point => (point.name, point))
  lay_out(merging.built_wires(master, build), master.splice_names(), board)
}

fn lay_out(built: [BuiltWire], splices: Set<Name>, board: Map<Name, Point>) -> List<Row> {
  claim every each in result {
    any wire in built { shows(each, wire) }
  }

  claim every wire in built {
    any each in result { shows(each, wire) }
  }

  claim every splice in splices { rows_at(result, splice) == merging.built_ends(built, splice) }

  var rows = List<Row>()
  for index, wire in built {
    invariant every each in rows {
      any done in built { shows(each, done) }
    }

    invariant every done in built[..index] {
      any each in rows { shows(each, done) }
    }

    invariant every splice in splices {
      rows_at(rows, splice) == merging.built_ends(built[..index], splice)
    }

    if splices.has(wire.from) or not splices.has(wire.to) {
      rows.push(row(wire, wire.from, wire.to, splices, board))
    }

    if splices.has(wire.to) { rows.push(row(wire, wire.to, wire.from, splices, board)) }
  }

  rows
}

fn row(wire: BuiltWire, from: Name, to: Name, splices: Set<Name>, board: Map<Name, Point>) -> Row {
  proved require (from == wire.from and to == wire.to) or (from == wire.to and to == wire.from)
  claim shows(result, wire)
  claim result.splice == if splices.has(from) { some(from) } else { none }

  position = board.get(from) else panic("a valid master list has each wire's ends on the board")
  thickest = wire.thickest_part()
  Row {
    splice: if splices.has(from) { from } else { none },
    x_mm: position.x_mm,
    y_mm: position.y_mm,
    wire: wire.name(),
    colour: thickest.colour,
    gauge: thickest.gauge,
    length_mm: wire.length_mm(),
    from,
    to,
    to_kind: if splices.has(to) { :splice } else { :connector },
  }
}
