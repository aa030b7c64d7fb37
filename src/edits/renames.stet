// Nothing marks a renamed wire, so it counts as one that's removed and one that's added. If the
// master list has lost that wire too, the added one would bring it back, so that's a conflict.
part of edits

// Whether both have removed this wire of `base`, but the draft has added one in its place, under a
// name that the master list doesn't have.
spec fn is_rename_conflict(
  wire: Wire,
  base: MasterList,
  draft: MasterList,
  current: MasterList,
) -> Bool {
  not has_wire(draft, wire.name) and not has_wire(current, wire.name) and any added in draft.wires {
    not has_wire(base, added.name)
      and not has_wire(current, added.name)
      and join_same_points(added, wire)
  }
}

spec fn has_wire(list: MasterList, name: Name) -> Bool {
  any wire in list.wires { wire.name == name }
}

spec fn join_same_points(one: Wire, other: Wire) -> Bool {
  (one.from == other.from and one.to == other.to) or (one.from == other.to and one.to == other.from)
}

// Returns the name that the wire had in `base`.
fn first_rename_conflict(base: MasterList, draft: MasterList, current: MasterList) -> Name? {
  claim if result is some(name) {
    any wire in base.wires {
      wire.name == name and is_rename_conflict(wire, base, draft, current)
    }
  } else {
    every wire in base.wires { not is_rename_conflict(wire, base, draft, current) }
  }

  (copied, drafted, now) = (wire_names(base), wire_names(draft), wire_names(current))
  var newly_joined = Set<(Name, Name)>()
  for at, wire in draft.wires {
    invariant every added in draft.wires[..at] {
      copied.has(added.name) or now.has(added.name) or newly_joined.has((added.from, added.to))
    }

    invariant every ends: (Name, Name) {
      not newly_joined.has(ends) or any added in draft.wires {
        not copied.has(added.name) and not now.has(added.name) and ends == (added.from, added.to)
      }
    }

    if not copied.has(wire.name) and not now.has(wire.name) {
      newly_joined.add((wire.from, wire.to))
    }
  }

  for at, wire in base.wires {
    invariant every earlier in base.wires[..at] {
      not is_rename_conflict(earlier, base, draft, current)
    }

    if drafted.has(wire.name) or now.has(wire.name) { continue }
    if newly_joined.has((wire.from, wire.to)) or newly_joined.has((wire.to, wire.from)) {
      return wire.name
    }
  }

  none
}

fn wire_names(list: MasterList) -> Set<Name> {
  claim every name: Name { result.has(name) == has_wire(list, name) }

  Set.of(list.wires.map(wire => wire.name))
}
