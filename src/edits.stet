// Makes a draft's changes to the master list as it is now, which others may have changed too.
part edits/renames

import ./harness { Items, MasterList, Name, Point, Wire }

pub type Kind = option | connector | splice | wire

// Why the changes give no list.
pub type Obstacle =
  | conflict(Kind, Name)  // Both have changed this item, with different results, or may have.
  | too_many(Kind)

pub type Item = option(Name?) | point(Point?) | wire(Wire?)

// What `list` has of this kind and name, which may be nothing.
pub spec fn item_in(list: MasterList, kind: Kind, name: Name) -> Item {
  match kind {
    :option => :option(list.options.last_where(option => option == name))
    :connector => :point(list.connectors.last_where(point => point.name == name))
    :splice => :point(list.splices.last_where(point => point.name == name))
    :wire => :wire(list.wires.last_where(wire => wire.name == name))
  }
}

// A draft's changes are the differences between `base`, which it copied, and `draft`.
pub fn apply(take base: MasterList, take draft: MasterList, current: MasterList) -> MasterList {
  // Each item that the draft has changed is as the draft has it, and any other is left alone.
  claim if succeeds {
    every kind: Kind, name: Name {
      drafted = item_in(old draft, kind, name)
      item_in(result, kind, name)
        == if drafted == item_in(old base, kind, name) {
          item_in(current, kind, name)
        } else {
          drafted
        }
    }
  }

  // Nothing that others have added, altered or removed since the copy is undone.
  claim if succeeds {
    every kind: Kind, name: Name {
      now = item_in(current, kind, name)
      now == item_in(old base, kind, name) or now == item_in(result, kind, name)
    }
  }

  // A wire that others have removed or renamed doesn't come back under a name of the draft's.
  claim if succeeds {
    every wire in (old base).wires { not is_rename_conflict(wire, old base, old draft, current) }
  }

  // An item that's named in a conflict really has three different versions, or is a rename's wire.
  claim if fails obstacle {
    if obstacle is :conflict(kind, name) {
      all_differ(
        item_in(old base, kind, name),
        item_in(old draft, kind, name),
        item_in(current, kind, name),
      )
        or (kind is :wire and any wire in (old base).wires {
          wire.name == name and is_rename_conflict(wire, old base, old draft, current)
        })
    }
  }

  // This is found first, since the next steps use the lists up. It's reported after their
  // conflicts, which are certain, where a rename is only a guess.
  renamed = first_rename_conflict(base, draft, current)
  options =
    combine(:option, take base.options, take draft.options, current.options, name => copy name)
  connectors = combine(
    :connector,
    take base.connectors,
    take draft.connectors,
    current.connectors,
    point => point.name,
  )
  splices =
    combine(:splice, take base.splices, take draft.splices, current.splices, point => point.name)
  wires = combine(:wire, take base.wires, take draft.wires, current.wires, wire => wire.name)
  if renamed is some(name) { fail Obstacle.conflict(:wire, name) }

  MasterList {
    options: Items<Name>.of(options) else fail Obstacle.too_many(:option),
    connectors: Items<Point>.of(connectors) else fail Obstacle.too_many(:connector),
    splices: Items<Point>.of(splices) else fail Obstacle.too_many(:splice),
    wires: Items<Wire>.of(wires) else fail Obstacle.too_many(:wire),
  }
}

spec fn all_differ<T: Exact>(a: T, b: T, c: T) -> Bool { a != b and b != c and a != c }

fn combine<T: Equal + Copy + Owned>(
  kind: Kind,
  take base: List<T>,
  take draft: List<T>,
  take current: List<T>,
  name_of: fn(T) -> Name,
) -> List<T> {
  claim if succeeds {
    every name: Name {
      copied = (old base).last_where(item => name_of(item) == name)
      drafted = (old draft).last_where(item => name_of(item) == name)
      now = (old current).last_where(item => name_of(item) == name)
      not all_differ(copied, drafted, now)
        and result.last_where(item => name_of(item) == name)
          == if drafted == copied { now } else { drafted }
    }
  }

  claim if fails obstacle {
    obstacle is :conflict(named_kind, name)
      and named_kind == kind
      and all_differ(
        (old base).last_where(item => name_of(item) == name),
        (old draft).last_where(item => name_of(item) == name),
        (old current).last_where(item => name_of(item) == name),
      )
  }

  combine_named(kind, by_name(base, name_of), by_name(draft, name_of), by_name(current, name_of))
    .values()
}

// The map keeps the list's order.
fn by_name<T: Equal + Copy + Owned>(take items: List<T>, name_of: fn(T) -> Name) -> Map<Name, T> {
  claim every name: Name {
    result.get(name) == (old items).last_where(item => name_of(item) == name)
  }

  var named = Map<Name, T>()
  for item in take items {
    name = name_of(item)
    named[name] = item
  }

  named
}

// An altered item keeps its place in `current`, and new ones follow in the order of `draft`.
fn combine_named<T: Equal + Copy + Owned>(
  kind: Kind,
  base: Map<Name, T>,
  draft: Map<Name, T>,
  take current: Map<Name, T>,
) -> Map<Name, T> {
  claim if succeeds {
    every name: Name {
      (copied, drafted, now) = (base.get(name), draft.get(name), (old current).get(name))
      not all_differ(copied, drafted, now)
        and result.get(name) == if drafted == copied { now } else { drafted }
    }
  }

  claim if fails obstacle {
    obstacle is :conflict(named_kind, name)
      and named_kind == kind
      and all_differ(base.get(name), draft.get(name), (old current).get(name))
  }

  names = base.keys() + draft.keys()
  for name in names {
    (copied, drafted, now) = (base.get(name), draft.get(name), current.get(name))
    if drafted != copied and now != copied and now != drafted { fail Obstacle.conflict(kind, name) }
  }

  prove every name: Name { names.has(name) or draft.get(name) == base.get(name) }
  prove every name: Name {
    not all_differ(base.get(name), draft.get(name), current.get(name))
  }

  for name, item in draft {
    invariant every one: Name {
      is_made = draft.has(one) and not _rest.has(one) and draft.get(one) != base.get(one)
      current.get(one) == if is_made { draft.get(one) } else { (old current).get(one) }
    }

    if base.get(name) != item { current[name] = item }
  }

  current.retain((name, _) => draft.has(name) or not base.has(name))
  current
}

// Whether `draft` already has each edit that the master list has had since `base`. It lacks a
// wire's removal if it may only have renamed that wire.
pub fn is_up_to_date(
  take base: MasterList,
  take draft: MasterList,
  take current: MasterList,
) -> Bool {
  claim result
    == ((every kind: Kind, name: Name {
      now = item_in(old current, kind, name)
      now == item_in(old base, kind, name) or now == item_in(old draft, kind, name)
    })
      and every wire in (old base).wires {
        not is_rename_conflict(wire, old base, old draft, old current)
      })

  first_rename_conflict(base, draft, current) is none
    and has_each_edit(
      take base.options,
      take draft.options,
      take current.options,
      name => copy name,
    )
    and has_each_edit(
      take base.connectors,
      take draft.connectors,
      take current.connectors,
      point => point.name,
    )
    and has_each_edit(
      take base.splices,
      take draft.splices,
      take current.splices,
      point => point.name,
    )
    and has_each_edit(take base.wires, take draft.wires, take current.wires, wire => wire.name)
}

fn has_each_edit<T: Equal + Copy + Owned>(
  take base: List<T>,
  take draft: List<T>,
  take current: List<T>,
  name_of: fn(T) -> Name,
) -> Bool {
  claim result == every name: Name {
    now = (old current).last_where(item => name_of(item) == name)
    now == (old base).last_where(item => name_of(item) == name)
      or now == (old draft).last_where(item => name_of(item) == name)
  }

  (copied, drafted, now) =
    (by_name(base, name_of), by_name(draft, name_of), by_name(current, name_of))
  (copied.keys() + now.keys()).all(
    name => now.get(name) == copied.get(name) or now.get(name) == drafted.get(name)
  )
}
