// The terms and lemmas that only the proofs in merging.stet use.
part of merging

proof fn splits_back(names: [Name]) {
  require names.size > 0
  claim every name: Name {
    names.join("+").parts('+').count(part => part == name) == names.count(each => each == name)
  }

  last = names[names.size - 1]
  prove not last.bytes.has('+')
  parts_join(names[..names.size - 1].join("+"), '+', last)
  if names.size > 1 { splits_back(names[..names.size - 1]) }
}

spec fn ends_noted(ends: Ends, point: Name) -> Int {
  if ends.get(point) is some(indexes) { indexes.size } else { 0 }
}

spec fn points_at_wires(ends: Ends, wires: [Wire]) -> Bool {
  every point, indexes in ends {
    every index in indexes {
      0 <= index < wires.size and (wires[index].from == point or wires[index].to == point)
    }
  }
}

spec fn is_noted(ends: Ends, point: Name, index: Int) -> Bool {
  ends.get(point) is some(indexes) and indexes.has(index)
}

// No wire is missing from a splice that it ends in.
spec fn notes_wires(ends: Ends, wires: [Wire]) -> Bool {
  every index, wire in wires {
    (ends_noted(ends, wire.from) == 0 or is_noted(ends, wire.from, index))
      and (ends_noted(ends, wire.to) == 0 or is_noted(ends, wire.to, index))
  }
}

spec fn times_unused(unused: [Wire?], wire: Wire) -> Int {
  unused.count(each => each == some(wire))
}

spec fn unused_ends(unused: [Wire?], point: Name) -> Int {
  unused.sum(each => if each is some(wire) { ends_in(point, wire.from, wire.to) } else { 0 })
}

spec fn left_over(unused: [Wire?]) -> [Wire] {
  claim result.size <= unused.size
  claim every wire: Wire {
    result.count(each => each == wire) == times_unused(unused, wire)
  }

  claim every point: Name { listed_ends(result, point) == unused_ends(unused, point) }

  if unused.size == 0 { return [] }
  before = left_over(unused[..unused.size - 1])
  if unused[unused.size - 1] is some(wire) { before + [wire] } else { before }
}

spec fn is_left_of(unused: [Wire?], wires: [Wire]) -> Bool {
  unused.size == wires.size
    and every i in 0..wires.size { unused[i] is none or unused[i] == some(wires[i]) }
}

// The two wires of a splice that disappears are used together.
spec fn is_paired(unused: [Wire?], ends: Ends, point: Name) -> Bool {
  ends_noted(ends, point) != 2 or unused_ends(unused, point) == 0 or unused_ends(unused, point) == 2
}

// An end that's still unused belongs to one of the wires that are noted at its splice.
proof fn end_is_noted(wires: [Wire], ends: Ends, unused: [Wire?], splice: Name) {
  require is_left_of(unused, wires), notes_wires(ends, wires)
  require ends_noted(ends, splice) > 0, unused_ends(unused, splice) > 0
  claim any index in 0..wires.size { unused[index] is not none and is_noted(ends, splice, index) }
}
