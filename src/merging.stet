// Works out the wires that are really built. A splice that's left with two wires disappears, and
// those two become one.
import ./harness { Build, Length, MasterList, Name, Wire }

// One continuous wire. Its parts are the master list's wires, in order from `from` to `to`.
pub type BuiltWire {
  pub readonly from: Name,
  pub readonly to: Name,
  pub readonly parts: List<Wire>,
} where not parts.is_empty()

pub fn BuiltWire.length_mm(self) -> Int { @parts.sum(part => part.length_mm) }

// The part whose gauge and colour the whole wire has. Names break a tie, so that the order of the
// master list doesn't matter.
pub fn BuiltWire.thickest_part(self) -> read Wire {
  var best = 0
  for index, part in @parts {
    leader = @parts[best]
    if part.gauge > leader.gauge or (part.gauge == leader.gauge and part.name < leader.name) {
      best = index
    }
  }

  @parts[best]
}

// Why no harness can be built from the wires that are left. Each case names a splice.
pub type Fault =
  | loose_end(Text)    // It has one wire, so there's nothing to join that to.
  | closed_loop(Text)  // Merging would give a ring through it, or a wire with both ends in it.

pub fn built_wires(master: MasterList, build: Build) -> List<BuiltWire> {
  merge(master.wires.filter(wire => build.includes(wire)), master.splice_names())
}

// For each splice that has any, the indexes of the wires that end in it.
type Ends = Map<Name, List<Int>>

fn ends_in_splices(wires: [Wire], splices: Set<Name>) -> Ends {
  var ends = Ends()
  for index, wire in wires {
    if splices.has(wire.from) { ends.get_or_insert(wire.from, []).push(index) }
    if splices.has(wire.to) { ends.get_or_insert(wire.to, []).push(index) }
  }

  ends
}

fn disappears(ends: Ends, point: Name) -> Bool {
  ends.get(point) is some(indexes) and indexes.size == 2
}

fn merge(wires: [Wire], splices: Set<Name>) -> List<BuiltWire> {
  ends = ends_in_splices(wires, splices)
  for splice, indexes in ends {
    if indexes.size == 1 { fail Fault.loose_end(splice) }
  }

  var is_used = List.filled(wires.size, false), built = List<BuiltWire>()
  for index, wire in wires {
    if is_used[index] { continue }

    // A wire in the middle of a merged one is reached from an end of that.
    start = if disappears(ends, wire.from) { wire.to } else { wire.from }
    if disappears(ends, start) { continue }

    whole = follow(wires, ends, index, start, edit is_used)
    if whole.from == whole.to and splices.has(whole.from) { fail Fault.closed_loop(whole.from) }
    built.push(whole)
  }

  // Only a ring has no end to be reached from.
  if is_used.find(false) is some(index) { fail Fault.closed_loop(wires[index].from) }
  built
}

// Goes along the wire `first` from its end in `start`, and on through each splice that disappears.
fn follow(
  wires: [Wire],
  ends: Ends,
  first: Int,
  start: Name,
  edit is_used: List<Bool>,
) -> BuiltWire {
  var parts: List<Wire> = [wires[first]], reached = far_end(wires[first], start)
  is_used[first] = true
  while ends.get(reached) is some([one, other]) {
    next = if is_used[one] { other } else { one }
    if is_used[next] { panic("a splice that disappears is only passed once") }
    is_used[next] = true
    parts.push(wires[next])
    reached = far_end(wires[next], reached)
  }

  BuiltWire { from: start, to: reached, parts }
}

fn far_end(wire: Wire, near_end: Name) -> Name {
  if wire.from == near_end { wire.to } else { wire.from }
}
