// Works out the wires that are really built. A splice that's left with two wires disappears, and
// those two become one.
import ./harness { Build, MasterList, Name, Wire, is_excluded }

// One continuous wire. Its parts are the master list's wires, in order from `from` to `to`.
pub type BuiltWire {
  pub readonly from: Name,
  pub readonly to: Name,
  pub readonly parts: List<Wire>,
} where not parts.is_empty()

pub fn BuiltWire.length_mm(self) -> Int { @parts.sum(part => part.length_mm) }

// The part whose gauge and colour the whole wire has. Names break a tie, so that the order of the
// master list doesn't matter.
pub fn BuiltWire.thickest_part(self) -> read Wire {
  claim @parts.has(result)
  claim every part in @parts { part.gauge <= result.gauge }

  var best = 0
  for index, part in @parts {
    leader = @parts[best]
    if part.gauge > leader.gauge or (part.gauge == leader.gauge and part.name < leader.name) {
      best = index
    }
  }

  @parts[best]
}

// Why no harness can be built from the wires that are left. Each case names a splice.
pub type Fault =
  | loose_end(Text)    // It has one wire, so there's nothing to join that to.
  | closed_loop(Text)  // Merging would give a ring through it, or a wire with both ends in it.

// How many times `wire` is a part of one of `built`.
pub spec fn times_built(built: [BuiltWire], wire: Wire) -> Int {
  built.sum(whole => whole.parts.count(part => part == wire))
}

pub fn built_wires(master: MasterList, build: Build) -> List<BuiltWire> {
  // An excluded wire never appears, alone or as a part, and nor does one from nowhere.
  claim if succeeds {
    every whole in result {
      every part in whole.parts { master.wires.has(part) and not is_excluded(part, build) }
    }
  }

  // No other wire is lost, or built twice.
  claim if succeeds {
    every wire in master.wires {
      is_excluded(wire, build)
        or times_built(result, wire) == master.wires.count(each => each == wire)
    }
  }

  merge(master.wires.filter(wire => build.includes(wire)), master.splice_names())
}

// For each splice that has any, the indexes of the wires that end in it.
type Ends = Map<Name, List<Int>>

fn ends_in_splices(wires: [Wire], splices: Set<Name>) -> Ends {
  var ends = Ends()
  for index, wire in wires {
    if splices.has(wire.from) { ends.get_or_insert(wire.from, []).push(index) }
    if splices.has(wire.to) { ends.get_or_insert(wire.to, []).push(index) }
  }

  ends
}

fn disappears(ends: Ends, point: Name) -> Bool {
  ends.get(point) is some(indexes) and indexes.size == 2
}

spec fn times_unused(unused: [Wire?], wire: Wire) -> Int {
  unused.count(each => each == some(wire))
}

spec fn is_left_of(unused: [Wire?], wires: [Wire]) -> Bool {
  unused.size == wires.size
    and every i in 0..wires.size { unused[i] is none or unused[i] == some(wires[i]) }
}

fn merge(wires: [Wire], splices: Set<Name>) -> List<BuiltWire> {
  claim if succeeds {
    every whole in result {
      every part in whole.parts { wires.has(part) }
    }
  }

  claim if succeeds {
    every wire: Wire {
      times_built(result, wire) == wires.count(each => each == wire)
    }
  }

  ends = ends_in_splices(wires, splices)
  for splice, indexes in ends {
    if indexes.size == 1 { fail Fault.loose_end(splice) }
  }

  // A wire is taken out of `unused` when it becomes a part.
  var unused: List<Wire?> = wires.map(wire => some(wire)), built = List<BuiltWire>()
  for index, wire in wires {
    invariant is_left_of(unused, wires)
    invariant every whole in built {
      every part in whole.parts { wires.has(part) }
    }

    invariant every one: Wire {
      times_built(built, one) + times_unused(unused, one) == wires.count(each => each == one)
    }

    if unused[index] is none { continue }

    // A wire in the middle of a merged one is reached from an end of that.
    start = if disappears(ends, wire.from) { wire.to } else { wire.from }
    if disappears(ends, start) { continue }

    whole = follow(wires, ends, index, start, edit unused)
    if whole.from == whole.to and splices.has(whole.from) { fail Fault.closed_loop(whole.from) }
    built.push(whole)
  }

  // Only a ring has no end to be reached from.
  for left in unused {
    if left is some(wire) { fail Fault.closed_loop(wire.from) }
  }

  built
}

// Goes along the wire `first` from its end in `start`, and on through each splice that disappears.
fn follow(
  wires: [Wire],
  ends: Ends,
  first: Int,
  start: Name,
  edit unused: List<Wire?>,
) -> BuiltWire {
  proved require is_left_of(unused, wires)
  claim is_left_of(unused, wires)
  claim every part in result.parts { wires.has(part) }
  claim every wire: Wire {
    result.parts.count(part => part == wire) + times_unused(unused, wire)
      == times_unused(old unused, wire)
  }

  var parts = List<Wire>(), reached = copy start, next = first
  loop {
    invariant is_left_of(unused, wires)
    invariant every part in parts { wires.has(part) }
    invariant every wire: Wire {
      parts.count(part => part == wire) + times_unused(unused, wire)
        == times_unused(old unused, wire)
    }

    part = unused[next].take() else panic("a wire is only reached once")
    reached = far_end(part, reached)
    parts.push(part)

    some([one, other]) = ends.get(reached) else break
    next = if one == next { other } else { one }
  }

  BuiltWire { from: start, to: reached, parts }
}

fn far_end(wire: Wire, near_end: Name) -> Name {
  if wire.from == near_end { wire.to } else { wire.from }
}
