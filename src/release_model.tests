// A plain model of what a draft would release, and edits to try it on.
import random { Rng }
import ./drawn { pick }
import ./harness { Condition, MasterList, Name, Point, Wire }
import ./samples { wire }

// Returns none if there's a conflict.
pub fn released(base: MasterList, draft: MasterList, current: MasterList) -> MasterList? {
  options = try with_changes(base.options, draft.options, current.options, name => copy name)
  connectors =
    try with_changes(base.connectors, draft.connectors, current.connectors, each => each.name)
  splices = try with_changes(base.splices, draft.splices, current.splices, each => each.name)
  wires = try with_changes(base.wires, draft.wires, current.wires, each => each.name)
  if has_rename_conflict(base, draft, current) { return none }
  MasterList { options, connectors, splices, wires }
}

fn names_of(list: MasterList) -> List<Name> { list.wires.map(each => each.name) }

pub fn has_rename_conflict(base: MasterList, draft: MasterList, current: MasterList) -> Bool {
  removed = base.wires.filter(each => not (names_of(draft) + names_of(current)).has(each.name))
  added = draft.wires.filter(each => not (names_of(base) + names_of(current)).has(each.name))
  removed.any(
    gone => added.any(new => [gone.from, gone.to].sorted() == [new.from, new.to].sorted())
  )
}

// A copy is a new draft of the current list, unless its original is missing some of that list's
// edits, or has a conflict.
pub fn base_of_copy(base: MasterList, original: MasterList, current: MasterList) -> MasterList {
  if released(base, original, current) is none { return base }
  with_others_edits = released(base, current, original)
  if with_others_edits == some(original) { current } else { base }
}

// Goes by whole items: a list has lost some and gained others, and an altered item is one of each.
fn with_changes<T: Equal + Copy + Owned>(
  base: [T],
  draft: [T],
  current: [T],
  name_of: fn(T) -> Name,
) -> List<T>? {
  var items = copy current
  for changed in draft.filter(item => not base.has(item))
      + base.filter(item => not draft.has(item)) {
    name = name_of(changed)
    wanted = draft.filter(item => name_of(item) == name)
    now = current.filter(item => name_of(item) == name)
    if now != wanted and now != base.filter(item => name_of(item) == name) { return none }

    if wanted.is_empty() {
      items.retain(item => name_of(item) != name)
    } else if items.find_where(item => name_of(item) == name) is some(at) {
      items[at] = wanted[0]
    } else {
      items.push(wanted[0])
    }
  }

  items
}

fn last_by_name(list: MasterList) -> Size {
  list.wires.find_max_by(each => each.name[..]) else panic("it has a wire")
}

// Edits a drawn list in a few places, and leaves it valid. Two engineers often pick the same item.
pub fn draw_edits(edit rng: Rng, edit list: MasterList) {
  for _ in 0..=rng.below(3) {
    at = rng.below(list.wires.size)
    added: Name = "New{rng.below(3)}"
    match rng.below(11) {
      0 => list.wires[at].length_mm = pick(edit rng, [5, 6])
      1 => list.wires[at].colour = pick(edit rng, ["red", "RED"])
      2 => list.wires[at].when = Condition { all_of: drawn.some_of(edit rng, drawn.options, 3) }
      3 => if list.wires.size > 1 { _ = list.wires.remove(at) }
      4 => if not list.wires.any(each => each.name == added) {
        list.wires.insert(at, wire(added, pick(edit rng, drawn.splices), "X1"))
      }
      5 => list.splices[rng.below(list.splices.size)].y_mm += 1
      6 => if not list.connectors.any(each => each.name == added) {
        list.connectors.insert(0, Point { name: added, x_mm: 0, y_mm: rng.below(2) })
      }
      7 => if list.options.find(added) is some(index) {
        _ = list.options.remove(index)
      } else {
        list.options.insert(0, added)
      }
      // These both go for the wire whose name sorts last, so that they often meet.
      8 => if not names_of(list).has(added) {
        edit renamed = list.wires[last_by_name(list)]
        renamed.name = added
        if rng.below(2) == 0 { swap(edit renamed.from, edit renamed.to) }
      }
      9 => if list.wires.size > 1 { _ = list.wires.remove(last_by_name(list)) }
      else => rng.shuffle(edit list.wires)
    }
  }
}
