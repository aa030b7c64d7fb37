// Lays the built wires out as a table. Each splice has a row for each of its wires, and a wire that
// runs from connector to connector has one row, with no splice.
part proofs/splice_table

import json { Json }
import sql
import ./harness { Build, Colour, Gauge, MasterList, Name, Point, Wire, is_excluded, times_named }
import ./merging { BuiltWire, has_fault, times_in }

pub type PointKind = splice | connector
pub PointKind is Json, sql.Row

// `from` is the row's splice if it has one, and the position is that of `from`.
pub data Row {
  splice: Name?,
  x_mm: Int,
  y_mm: Int,
  wire: Text,
  colour: Colour,
  gauge: Gauge,
  length_mm: Int,
  from: Name,
  to: Name,
  to_kind: PointKind,
}

pub Row is Json { writes_null = true }
pub Row is sql.Row

// Whether `row` is of `wire`, seen from either end.
pub spec fn shows(row: Row, wire: BuiltWire) -> Bool {
  row.wire == wire.name()
    and row.length_mm == wire.parts.sum(part => part.length_mm)
    and (every part in wire.parts { part.gauge <= row.gauge })
    and (any part in wire.parts {
      part.gauge == row.gauge
        and part.colour == row.colour
        and every other in wire.parts { other.gauge < part.gauge or part.name <= other.name }
    })
    and ((row.from == wire.from and row.to == wire.to)
      or (row.from == wire.to and row.to == wire.from))
}

pub spec fn rows_at(rows: [Row], splice: Name) -> Int {
  rows.count(each => each.splice == some(splice))
}

// How many wire ends the table has in `point`. A row's far end in a splice has a row of its own.
pub spec fn table_ends(rows: [Row], point: Name) -> Int {
  rows.sum(each => Int(each.from == point) + Int(each.to == point and each.to_kind is :connector))
}

// The rows whose `wire` has `name` in it, alone or as a part.
pub spec fn rows_with(rows: [Row], name: Name) -> [Row] {
  rows.filter(each => times_in(each.wire, name) > 0)
}

// Whether `rows` have one wire cut. A wire between two splices has a row at each, and any other has
// just one.
pub spec fn is_one_wire(rows: [Row]) -> Bool {
  match rows {
    [only] => only.to_kind is :connector
    [there, back] => there.to_kind is :splice
      and there.from != there.to
      and (back.wire, back.from, back.to) == (there.wire, there.to, there.from)
    else => false
  }
}

// Whether the kinds of the row's two ends, and its position, are as the master list has them.
pub spec fn is_placed(row: Row, master: MasterList) -> Bool {
  opaque
  from_points = if row.splice is none { master.connectors } else { master.splices }
  to_points = if row.to_kind is :connector { master.connectors } else { master.splices }
  (row.splice == some(row.from) or (row.splice is none and row.to_kind is :connector))
    and (any point in from_points {
      point.name == row.from and point.x_mm == row.x_mm and point.y_mm == row.y_mm
    })
    and (any point in to_points { point.name == row.to })
    and master.points_named(row.from) == 1
    and master.points_named(row.to) == 1
}

pub fn derive(master: MasterList, build: Build) -> List<Row> {
  proved require master.is_well_wired()

  // No splice in the table has fewer than three rows.
  claim if succeeds {
    every splice in master.splices {
      rows_at(result, splice.name) == 0 or rows_at(result, splice.name) >= 3
    }
  }

  // Each row has the whole length and the largest gauge of its parts, of which none is excluded.
  claim if succeeds {
    every each in result {
      any wire: BuiltWire {
        shows(each, wire)
          and every part in wire.parts { master.wires.has(part) and not is_excluded(part, build) }
      }
    }
  }

  // Each wire that isn't excluded is in a row.
  claim if succeeds {
    every part in master.wires {
      is_excluded(part, build) or any wire: BuiltWire {
        wire.parts.has(part) and any each in result { shows(each, wire) }
      }
    }
  }

  // Going by the names that line staff read, an excluded wire is never cut, and any other is cut
  // once.
  claim if succeeds {
    every part in master.wires {
      if is_excluded(part, build) {
        rows_with(result, part.name).is_empty()
      } else {
        is_one_wire(rows_with(result, part.name))
          and every each in result { times_in(each.wire, part.name) <= 1 }
      }
    }
  }

  // Both ends of each row are in exactly one splice or connector, and it says which kind, and
  // where.
  claim if succeeds {
    every each in result { is_placed(each, master) }
  }

  // A splice with two ends disappears. Every other splice and connector keeps all of its ends.
  spec included = master.wires.filter(wire => build.includes(wire))
  claim if succeeds {
    every point: Name {
      table_ends(result, point) == merging.ends_kept(included, master.splice_names(), point)
    }
  }

  // There's a table unless the wires that are left have a loose end or a loop.
  claim if fails fault { has_fault(included, master.splice_names(), fault) }

  claim never panics
  claim terminates

  built = merging.built_wires(master, build)
  (splices, board) = (master.splice_names(), board_of(master))

  // A built wire ends where its first and last parts do, so `row` can find both ends.
  prove every wire in built { board.has(wire.from) and board.has(wire.to) } by {
    ends_exist(wire, master)
  }

  rows = lay_out(built, splices, board)
  prove every each in rows { is_placed(each, master) } by { placed(each, master, splices, board) }

  prove every part in master.wires {
    parts_named(built, part.name) == Int(not is_excluded(part, build))
  } by {
    named_once(built, master, build, part)
  }

  rows
}

fn board_of(master: MasterList) -> Map<Name, Point> {
  claim is_board_of(result, master)

  Map.of(master.connectors + master.splices, point => (point.name, point))
}

fn lay_out(built: [BuiltWire], splices: Set<Name>, board: Map<Name, Point>) -> List<Row> {
  proved require every wire in built { board.has(wire.from) and board.has(wire.to) }
  proved require every wire in built { wire.from != wire.to or not splices.has(wire.from) }
  claim every name: Name { has_rows_for(result, built, name) }
  claim every point: Name {
    table_ends(result, point) == merging.built_ends(built, point)
  }

  claim every each in result { is_on_board(each, splices, board) }
  claim every each in result {
    any wire in built { shows(each, wire) }
  }

  claim every wire in built {
    any each in result { shows(each, wire) }
  }

  claim every splice in splices { rows_at(result, splice) == merging.built_ends(built, splice) }

  var rows = List<Row>()
  for index, wire in built {
    invariant every name: Name { has_rows_for(rows, built[..index], name) }
    invariant every point: Name {
      table_ends(rows, point) == merging.built_ends(built[..index], point)
    }

    invariant every each in rows { is_on_board(each, splices, board) }
    invariant every each in rows {
      any done in built { shows(each, done) }
    }

    invariant every done in built[..index] {
      any each in rows { shows(each, done) }
    }

    invariant every splice in splices {
      rows_at(rows, splice) == merging.built_ends(built[..index], splice)
    }

    if splices.has(wire.from) or not splices.has(wire.to) {
      rows.push(row(wire, wire.from, wire.to, splices, board))
    }

    if splices.has(wire.to) { rows.push(row(wire, wire.to, wire.from, splices, board)) }
  }

  rows
}

fn row(wire: BuiltWire, from: Name, to: Name, splices: Set<Name>, board: Map<Name, Point>) -> Row {
  proved require (from == wire.from and to == wire.to) or (from == wire.to and to == wire.from)
  proved require board.has(from) and board.has(to) and (splices.has(from) or not splices.has(to))
  claim shows(result, wire) and result.from == from and result.to == to
  claim is_on_board(result, splices, board)
  claim every name: Name {
    times_in(result.wire, name) == wire.parts.count(part => part.name == name)
  }

  position = board.get(from) else panic("a valid master list has each wire's ends on the board")
  thickest = wire.thickest_part()
  Row {
    splice: if splices.has(from) { from } else { none },
    x_mm: position.x_mm,
    y_mm: position.y_mm,
    wire: wire.name(),
    colour: thickest.colour,
    gauge: thickest.gauge,
    length_mm: wire.length_mm(),
    from,
    to,
    to_kind: if splices.has(to) { :splice } else { :connector },
  }
}
