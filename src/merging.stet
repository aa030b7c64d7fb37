// Works out the wires that are really built. A splice that's left with two wires disappears, and
// those two become one.
part proofs/merging

import json { Json }
import ./harness { Build, MasterList, Name, Wire, is_excluded, max_items }

// One continuous wire. Its parts are the master list's wires, in order from `from` to `to`.
pub type BuiltWire {
  pub readonly from: Name,
  pub readonly to: Name,
  pub readonly parts: List<Wire>,
} where not parts.is_empty()
  // Each part begins where the one before it ends, so merging connects nothing new.
  claim leads_to(@from, @parts) == some(@to)
  claim @parts.size <= max_items

// Where `parts` lead from `start`, or none if there's a gap between two of them.
pub spec fn leads_to(start: Name, parts: [Wire]) -> Name? {
  claim if result is some(end) and parts.size > 0 {
    ends_in(start, parts[0].from, parts[0].to) > 0
      and ends_in(end, parts[parts.size - 1].from, parts[parts.size - 1].to) > 0
  }

  last = parts.last() else return start
  near = try leads_to(start, parts[..parts.size - 1])
  if near == last.from { last.to } else if near == last.to { last.from } else { none }
}

// A merged wire goes by the names of its parts, as in W1+W3.
pub fn BuiltWire.name(self) -> Text {
  claim every name: Name {
    times_in(result, name) == @parts.count(part => part.name == name)
  }

  names = @parts.map(part => part.name)
  proof splits_back(names)
  names.join("+")
}

// How many times a wire that's called `whole` has the part `name`.
pub spec fn times_in(whole: Str, name: Name) -> Int { whole.parts('+').count(part => part == name) }

pub fn BuiltWire.length_mm(self) -> Int {
  claim never panics

  @parts.sum(part => part.length_mm)
}

// The part whose gauge and colour the whole wire has. Names break a tie, so that the order of the
// master list doesn't matter.
pub fn BuiltWire.thickest_part(self) -> read Wire {
  claim @parts.has(result)
  claim every part in @parts { part.gauge <= result.gauge }
  claim every part in @parts { part.gauge < result.gauge or result.name <= part.name }

  var best = 0
  for index, part in @parts {
    leader = @parts[best]
    if part.gauge > leader.gauge or (part.gauge == leader.gauge and part.name < leader.name) {
      best = index
    }
  }

  @parts[best]
}

// Why no harness can be built from the wires that are left.
pub data Fault is Json { code: FaultCode, splice: Name }

pub type FaultCode =
  | loose_end    // The splice has one wire, so there's nothing to join that to.
  | closed_loop  // Merging would give a ring through it, or a wire with both ends in it.

// How many times `wire` is a part of one of `built`.
pub spec fn times_built(built: [BuiltWire], wire: Wire) -> Int {
  built.sum(whole => whole.parts.count(part => part == wire))
}

// How many of a wire's two ends are in `point`.
pub spec fn ends_in(point: Name, from: Name, to: Name) -> Int {
  Int(from == point) + Int(to == point)
}

pub spec fn listed_ends(wires: [Wire], point: Name) -> Int {
  wires.sum(wire => ends_in(point, wire.from, wire.to))
}

pub spec fn built_ends(built: [BuiltWire], point: Name) -> Int {
  built.sum(whole => ends_in(point, whole.from, whole.to))
}

pub spec fn ends_kept(wires: [Wire], splices: Set<Name>, point: Name) -> Int {
  if splices.has(point) and listed_ends(wires, point) == 2 { 0 } else { listed_ends(wires, point) }
}

pub spec fn wires_joined(built: [BuiltWire], point: Name) -> Int {
  built.count(whole => whole.from == point or whole.to == point)
}

// Whether `cycle` is some of `wires` that leave `splice` and come back to it, with nothing on the
// way but splices that disappear.
pub spec fn is_loop(cycle: [Wire], wires: [Wire], splices: Set<Name>, splice: Name) -> Bool {
  splices.has(splice)
    and listed_ends(cycle, splice) == 2
    and (every wire: Wire {
      cycle.count(each => each == wire) <= wires.count(each => each == wire)
    })
    and every point: Name {
      point == splice
        or listed_ends(cycle, point) == 0
        or (splices.has(point)
          and listed_ends(cycle, point) == 2
          and listed_ends(wires, point) == 2)
    }
}

// Whether `wires` really have this fault.
pub spec fn has_fault(wires: [Wire], splices: Set<Name>, fault: Fault) -> Bool {
  opaque
  match fault.code {
    :loose_end => splices.has(fault.splice) and listed_ends(wires, fault.splice) == 1
    :closed_loop => any cycle: List<Wire> { is_loop(cycle, wires, splices, fault.splice) }
  }
}

pub fn built_wires(master: MasterList, build: Build) -> List<BuiltWire> {
  // An excluded wire never appears, alone or as a part, and nor does one from nowhere.
  claim if succeeds {
    every whole in result {
      every part in whole.parts { master.wires.has(part) and not is_excluded(part, build) }
    }
  }

  // No other wire is lost, or built twice.
  claim if succeeds {
    every wire in master.wires {
      is_excluded(wire, build)
        or times_built(result, wire) == master.wires.count(each => each == wire)
    }
  }

  // No splice joins fewer than three wires, and each of those has just one end in it.
  claim if succeeds {
    every splice in master.splices {
      (wires_joined(result, splice.name) == 0 or wires_joined(result, splice.name) >= 3)
        and built_ends(result, splice.name) == wires_joined(result, splice.name)
    }
  }

  // A splice with two ends disappears. Every other splice and connector keeps all of its ends.
  spec included = master.wires.filter(wire => build.includes(wire))
  claim if succeeds {
    every point: Name {
      built_ends(result, point) == ends_kept(included, master.splice_names(), point)
    }
  }

  // No wire is built from a splice back to the same one.
  claim if succeeds {
    every whole in result {
      whole.from != whole.to or not master.splice_names().has(whole.from)
    }
  }

  // It's only refused for a loose end or a loop that's really there, at the splice that it names.
  claim if fails fault { has_fault(included, master.splice_names(), fault) }

  merge(master.wires.filter(wire => build.includes(wire)), master.splice_names())
}

// For each splice that has any, the indexes of the wires that end in it.
type Ends = Map<Name, List<Int>>

fn ends_in_splices(wires: [Wire], splices: Set<Name>) -> Ends {
  claim points_at_wires(result, wires) and notes_wires(result, wires)
  claim every point: Name {
    ends_noted(result, point) == if splices.has(point) { listed_ends(wires, point) } else { 0 }
  }

  var ends = Ends()
  for index, wire in wires {
    invariant points_at_wires(ends, wires)
    invariant every i in 0..index {
      not splices.has(wires[i].from) or is_noted(ends, wires[i].from, i)
    }

    invariant every i in 0..index {
      not splices.has(wires[i].to) or is_noted(ends, wires[i].to, i)
    }

    invariant every point: Name {
      ends_noted(ends, point)
        == if splices.has(point) { listed_ends(wires[..index], point) } else { 0 }
    }

    if splices.has(wire.from) { ends.get_or_insert(wire.from, []).push(index) }
    if splices.has(wire.to) { ends.get_or_insert(wire.to, []).push(index) }
  }

  ends
}

fn disappears(ends: Ends, point: Name) -> Bool {
  ends.get(point) is some(indexes) and indexes.size == 2
}

fn merge(wires: [Wire], splices: Set<Name>) -> List<BuiltWire> {
  proved require wires.size <= max_items

  claim if succeeds {
    every whole in result {
      every part in whole.parts { wires.has(part) }
    }
  }

  claim if succeeds {
    every wire: Wire {
      times_built(result, wire) == wires.count(each => each == wire)
    }
  }

  claim if succeeds {
    every point: Name {
      built_ends(result, point) == ends_kept(wires, splices, point)
    }
  }

  claim if succeeds {
    every splice in splices {
      (wires_joined(result, splice) == 0 or wires_joined(result, splice) >= 3)
        and built_ends(result, splice) == wires_joined(result, splice)
    }
  }

  claim if succeeds {
    every whole in result { whole.from != whole.to or not splices.has(whole.from) }
  }

  claim if fails fault { has_fault(wires, splices, fault) }

  ends = ends_in_splices(wires, splices)
  for splice, indexes in ends {
    if indexes.size == 1 { fail Fault { code: :loose_end, splice } }
  }

  // A wire is taken out of `unused` when it becomes a part.
  var unused: List<Wire?> = wires.map(wire => some(wire)), built = List<BuiltWire>()
  for index, wire in wires {
    invariant is_left_of(unused, wires)
    invariant every point: Name { is_paired(unused, ends, point) }
    invariant every whole in built {
      every part in whole.parts { wires.has(part) }
    }

    invariant every one: Wire {
      times_built(built, one) + times_unused(unused, one) == wires.count(each => each == one)
    }

    invariant every point: Name {
      if ends_noted(ends, point) == 2 {
        built_ends(built, point) == 0
      } else {
        built_ends(built, point) + unused_ends(unused, point) == listed_ends(wires, point)
      }
    }

    invariant every splice in splices { wires_joined(built, splice) == built_ends(built, splice) }
    invariant every whole in built { whole.from != whole.to or not splices.has(whole.from) }
    invariant every i in 0..index {
      unused[i] is none or (disappears(ends, wires[i].from) and disappears(ends, wires[i].to))
    }

    if unused[index] is none { continue }

    // A wire in the middle of a merged one is reached from an end of that.
    start = if disappears(ends, wire.from) { wire.to } else { wire.from }
    if disappears(ends, start) { continue }

    whole = follow(wires, ends, index, start, edit unused)
    if whole.from == whole.to and splices.has(whole.from) {
      prove is_loop(whole.parts, wires, splices, whole.from)
      fail Fault { code: :closed_loop, splice: whole.from }
    }

    built.push(whole)
  }

  // Only a ring has no end to be reached from.
  for left in unused {
    if left is some(wire) {
      prove every point: Name {
        ends_noted(ends, point) == 2 or unused_ends(unused, point) == 0
      }

      prove unused_ends(unused, wire.from) == 2
      prove is_loop(left_over(unused), wires, splices, wire.from)
      fail Fault { code: :closed_loop, splice: wire.from }
    }
  }

  // Nothing is left, no splice had one end, and those with two have gone.
  prove every point: Name { unused_ends(unused, point) == 0 }
  prove every splice in splices { listed_ends(wires, splice) != 1 }
  built
}

// Goes along the wire `first` from its end in `start`, and on through each splice that disappears.
fn follow(
  wires: [Wire],
  ends: Ends,
  first: Int,
  start: Name,
  edit unused: List<Wire?>,
) -> BuiltWire {
  proved require is_left_of(unused, wires) and points_at_wires(ends, wires)
  proved require notes_wires(ends, wires) and wires.size <= max_items
  proved require 0 <= first < wires.size
    and (wires[first].from == start or wires[first].to == start)
  proved require unused[first] is not none and ends_noted(ends, start) != 2
  proved require every point: Name { is_paired(unused, ends, point) }
  claim never panics
  claim terminates
  claim every point: Name { is_paired(unused, ends, point) }
  claim result.from == start and ends_noted(ends, result.to) != 2
  claim every point: Name {
    ends_noted(ends, point) == 2
      or ends_in(point, result.from, result.to) + unused_ends(unused, point)
        == unused_ends(old unused, point)
  }

  claim every point: Name {
    listed_ends(result.parts, point) + unused_ends(unused, point) == unused_ends(old unused, point)
  }

  claim unused[first] is none
  claim every i in 0..wires.size { unused[i] is none or (old unused)[i] is not none }
  claim is_left_of(unused, wires)
  claim every part in result.parts { wires.has(part) }
  claim every wire: Wire {
    result.parts.count(part => part == wire) + times_unused(unused, wire)
      == times_unused(old unused, wire)
  }

  var parts = List<Wire>(), reached = copy start, next = first
  loop {
    decreases unused.count(each => each is not none)
    invariant is_left_of(unused, wires)
    invariant every part in parts { wires.has(part) }
    invariant every wire: Wire {
      parts.count(part => part == wire) + times_unused(unused, wire)
        == times_unused(old unused, wire)
    }

    invariant 0 <= next < wires.size and (wires[next].from == reached or wires[next].to == reached)
    invariant leads_to(start, parts) == some(reached)
    invariant if parts.is_empty() { reached == start } else { ends_noted(ends, reached) == 2 }
    invariant every point: Name {
      ends_noted(ends, point) == 2
        or Int(start == point) - Int(reached == point) + unused_ends(unused, point)
          == unused_ends(old unused, point)
    }

    invariant every point: Name {
      listed_ends(parts, point) + unused_ends(unused, point) == unused_ends(old unused, point)
    }

    invariant next == first or unused[first] is none
    invariant every i in 0..wires.size { unused[i] is none or (old unused)[i] is not none }
    invariant unused[next] is not none
    invariant parts.size + unused.count(each => each is not none) <= wires.size
    invariant every point: Name { point == reached or is_paired(unused, ends, point) }
    invariant parts.is_empty() or unused_ends(unused, reached) == 1

    part = unused[next].take() else panic("a wire is only reached once")
    reached = far_end(part, reached)
    parts.push(part)

    some([one, other]) = ends.get(reached) else break
    prove is_noted(ends, reached, next)
    prove one == next or other == next
    prove unused_ends(unused, reached) == 1
    proof end_is_noted(wires, ends, unused, reached)
    next = if one == next { other } else { one }
  }

  BuiltWire { from: start, to: reached, parts }
}

fn far_end(wire: Wire, near_end: Name) -> Name {
  if wire.from == near_end { wire.to } else { wire.from }
}
