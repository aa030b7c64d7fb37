// Makes a draft's changes to the master list as it is now, which others may have changed too.
part edits/items, edits/renames

import ./harness { Items, MasterList, Name, Point, Wire }

// Why the changes give no list.
pub type Obstacle =
  | conflict(Kind, Name)  // Both have changed this item, with different results, or may have.
  | too_many(Kind)

// What `list` has of this kind and name, which may be nothing.
pub spec fn item_in(list: MasterList, kind: Kind, name: Name) -> Item? {
  item_among(list.options, list.connectors, list.splices, list.wires, kind, name)
}

spec fn item_among(
  options: [Name],
  connectors: [Point],
  splices: [Point],
  wires: [Wire],
  kind: Kind,
  name: Name,
) -> Item? {
  match kind {
    :option => some(:option(try options.last_where(option => option == name)))
    :connector => some(:connector(try connectors.last_where(point => point.name == name)))
    :splice => some(:splice(try splices.last_where(point => point.name == name)))
    :wire => some(:wire(try wires.last_where(wire => wire.name == name)))
  }
}

spec fn all_differ<T: Exact>(a: T, b: T, c: T) -> Bool { a != b and b != c and a != c }

// A draft's changes are the differences between `base`, which it copied, and `draft`.
pub fn apply(base: MasterList, draft: MasterList, current: MasterList) -> MasterList {
  // Each item that the draft has changed is as the draft has it, and any other is left alone.
  claim if succeeds {
    every kind: Kind, name: Name {
      drafted = item_in(draft, kind, name)
      item_in(result, kind, name)
        == if drafted == item_in(base, kind, name) { item_in(current, kind, name) } else { drafted }
    }
  }

  // Nothing that others have added, altered or removed since the copy is undone.
  claim if succeeds {
    every kind: Kind, name: Name {
      now = item_in(current, kind, name)
      now == item_in(base, kind, name) or now == item_in(result, kind, name)
    }
  }

  // A wire that others have removed or renamed doesn't come back under a name of the draft's.
  claim if succeeds {
    every wire in base.wires { not is_rename_conflict(wire, base, draft, current) }
  }

  // An item that's named in a conflict really has three different versions, or is a rename's wire.
  claim if fails obstacle {
    if obstacle is :conflict(kind, name) {
      all_differ(
        item_in(base, kind, name),
        item_in(draft, kind, name),
        item_in(current, kind, name),
      )
        or (kind is :wire and any wire in base.wires {
          wire.name == name and is_rename_conflict(wire, base, draft, current)
        })
    }
  }

  // These conflicts are certain, so they're reported before a rename's, which is only a guess.
  combined = combine(by_key(base), by_key(draft), by_key(current))
  if first_rename_conflict(base, draft, current) is some(name) {
    fail Obstacle.conflict(:wire, name)
  }

  as_list(combined)
}

// An altered item keeps its place in `current`, and new ones follow in the order of `draft`.
fn combine(base: ByKey, draft: ByKey, take current: ByKey) -> ByKey {
  claim if succeeds {
    every key: ItemKey {
      (copied, drafted, now) = (base.get(key), draft.get(key), (old current).get(key))
      not all_differ(copied, drafted, now)
        and result.get(key) == if drafted == copied { now } else { drafted }
    }
  }

  claim if fails obstacle {
    obstacle is :conflict(kind, name)
      and all_differ(
        base.get((kind, name)),
        draft.get((kind, name)),
        (old current).get((kind, name)),
      )
  }

  // The conflict that's named is of the earliest kind.
  firsts = [first_conflict(base, base, draft, current), first_conflict(draft, base, draft, current)]
  if firsts.filter_map(key => copy key).min_by(key => Int(key.0)) is some((kind, name)) {
    fail Obstacle.conflict(kind, name)
  }

  for key, item in draft {
    invariant every one: ItemKey {
      is_made = draft.has(one) and not _rest.has(one) and draft.get(one) != base.get(one)
      current.get(one) == if is_made { draft.get(one) } else { (old current).get(one) }
    }

    if base.get(key) != item { current[key] = item }
  }

  current.retain((key, _) => draft.has(key) or not base.has(key))
  current
}

// Returns the first of `among`'s keys that has three different versions.
fn first_conflict(among: ByKey, base: ByKey, draft: ByKey, current: ByKey) -> ItemKey? {
  claim if result is some(key) {
    all_differ(base.get(key), draft.get(key), current.get(key))
  } else {
    every key: ItemKey {
      not among.has(key) or not all_differ(base.get(key), draft.get(key), current.get(key))
    }
  }

  for key, _ in among {
    (copied, drafted, now) = (base.get(key), draft.get(key), current.get(key))
    if drafted != copied and now != copied and now != drafted { return key }
  }

  none
}

// Whether `draft` already has each edit that the master list has had since `base`. It lacks a
// wire's removal if it may only have renamed that wire.
pub fn is_up_to_date(base: MasterList, draft: MasterList, current: MasterList) -> Bool {
  claim result
    == ((every kind: Kind, name: Name {
      now = item_in(current, kind, name)
      now == item_in(base, kind, name) or now == item_in(draft, kind, name)
    }) and every wire in base.wires { not is_rename_conflict(wire, base, draft, current) })

  if first_rename_conflict(base, draft, current) is not none { return false }

  (copied, drafted, now) = (by_key(base), by_key(draft), by_key(current))
  copied.all((key, _) => now.has(key) or not drafted.has(key))
    and now.all((key, item) => copied.get(key) == item or drafted.get(key) == item)
}
