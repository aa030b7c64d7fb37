// The terms and lemmas that only the proofs in splice_table.stet use.
part of splice_table

spec fn parts_named(built: [BuiltWire], name: Name) -> Int {
  built.sum(whole => whole.parts.count(part => part.name == name))
}

spec fn has_rows_for(rows: [Row], built: [BuiltWire], name: Name) -> Bool {
  (parts_named(built, name) != 0 or rows_with(rows, name).is_empty())
    and (parts_named(built, name) != 1 or is_one_wire(rows_with(rows, name)))
    and every each in rows { times_in(each.wire, name) <= parts_named(built, name) }
}

// No two wires have the same name, so to count a name is to count its wire.
proof fn named_once(built: [BuiltWire], master: MasterList, build: Build, wire: Wire) {
  require master.is_well_wired(), master.wires.has(wire)
  require every whole in built {
    every part in whole.parts { master.wires.has(part) and not is_excluded(part, build) }
  }

  require is_excluded(wire, build)
    or merging.times_built(built, wire) == master.wires.count(each => each == wire)
  claim parts_named(built, wire.name) == Int(not is_excluded(wire, build))

  prove master.wires.count(each => each.name == wire.name) == 1
  prove master.wires.count(each => each == wire) == 1
  prove every other in master.wires { (other.name == wire.name) == (other == wire) }
  prove every whole in built {
    whole.parts.count(part => part.name == wire.name) == whole.parts.count(part => part == wire)
  }
}

proof fn ends_exist(wire: BuiltWire, master: MasterList) {
  require master.is_well_wired(), every part in wire.parts { master.wires.has(part) }
  claim master.points_named(wire.from) == 1 and master.points_named(wire.to) == 1
}

spec fn is_board_of(board: Map<Name, Point>, master: MasterList) -> Bool {
  (every name: Name { board.has(name) == (master.points_named(name) > 0) })
    and every name, point in board {
      point.name == name and (master.connectors.has(point) or master.splices.has(point))
    }
}

spec fn is_on_board(row: Row, splices: Set<Name>, board: Map<Name, Point>) -> Bool {
  opaque
  row.splice == (if splices.has(row.from) { some(row.from) } else { none })
    and (row.to_kind is :splice) == splices.has(row.to)
    and (splices.has(row.from) or not splices.has(row.to))
    and board.has(row.to)
    and board.get(row.from) is some(point)
    and point.x_mm == row.x_mm
    and point.y_mm == row.y_mm
}

proof fn placed(row: Row, master: MasterList, splices: Set<Name>, board: Map<Name, Point>) {
  require master.is_well_wired(), is_board_of(board, master), is_on_board(row, splices, board)
  require every name: Name { splices.has(name) == (times_named(master.splices, name) > 0) }
  claim is_placed(row, master)
}
