import random
import ./drawn
import ./harness { Condition }
import ./release_model
import ./samples { door, wire }

fn door_with(change: fn(edit MasterList)) -> MasterList {
  var list = door()
  change(edit list)
  list
}

fn point(name: Name) -> Point { Point { name, x_mm: 0, y_mm: 0 } }

test "the master list keeps its order, and new items follow in the draft's" {
  draft = door_with(list => {
    list.wires[1].length_mm = 7
    _ = list.wires.remove(2)
    list.wires.insert(0, wire("D1", "X1", "X2"))
    list.wires.push(wire("Both", "X1", "X2"))
    list.wires.push(wire("D2", "X1", "X2"))
    list.wires.reverse()
  })

  current = door_with(list => {
    list.wires.swap(0, 4)
    list.wires.insert(1, wire("Both", "X1", "X2"))
    list.wires.push(wire("M1", "X1", "X2"))
  })

  result = apply(door(), draft, current)
  expect result.wires.map(each => each.name) == ["W5", "Both", "W2", "W4", "W1", "M1", "D2", "D1"]
  expect result.wires[2].length_mm == 7
}

// The wire's length, or none if the list doesn't have it.
fn door_with_w9(length_mm: Int?) -> MasterList {
  door_with(list => if length_mm is some(mm) { list.wires.push(wire("W9", "X1", "X2", mm)) })
}

test "an item conflicts just if both have changed it, with different results" {
  versions: List<Int?> = [none, 1, 2, 3]
  (copied, drafted, now) = (each(versions), each(versions), each(versions))
  (base, draft, current) = (door_with_w9(copied), door_with_w9(drafted), door_with_w9(now))
  if drafted == copied or drafted == now {
    expect apply(base, draft, current) == current
  } else if now == copied {
    expect apply(base, draft, current) == draft
  } else {
    expect apply(base, draft, current) fails :conflict(:wire, "W9")
  }
}

test "a draft is up to date unless the master list has an edit that it lacks" {
  versions: List<Int?> = [none, 1, 2, 3]
  (copied, drafted, now) = (each(versions), each(versions), each(versions))
  expect is_up_to_date(door_with_w9(copied), door_with_w9(drafted), door_with_w9(now))
    == (now == copied or now == drafted)
}

test "an edit to any kind of item leaves a draft behind, and a new order doesn't" {
  current = each(
    door_with(list => list.options.push("P")),
    door_with(list => list.connectors.truncate(1)),
    door_with(list => list.splices[0].y_mm += 1),
    door_with(list => list.wires[1].colour = "BLUE"),
  )

  expect not is_up_to_date(door(), door(), current) and is_up_to_date(door(), current, current)
  expect is_up_to_date(door(), current, door_with(list => list.wires.reverse()))
}

test "items are compared whole, so changes to different fields conflict" {
  longer = door_with(list => list.wires[1].length_mm += 1)
  other = each(
    door_with(list => list.wires[1].colour = "BLUE"),
    door_with(list => list.wires[1].when = Condition { all_of: ["central_lock", "central_lock"] }),
  )

  expect apply(door(), other, longer) fails :conflict(:wire, "W2")
  expect apply(
    door(),
    door_with(list => list.splices[0].x_mm = 1),
    door_with(list => list.splices[0].y_mm = 1),
  ) fails :conflict(:splice, "S1")
}

test "items of different kinds don't conflict, even under one name" {
  draft = door_with(list => list.connectors.push(point("P")))
  current = door_with(list => {
    list.options.push("P")
    list.splices.push(point("P"))
  })

  expect apply(door(), draft, current) == MasterList { ..current, connectors: draft.connectors }
}

test "a wire that both have removed conflicts just if the draft has a new one in its place" {
  without_w4 = door_with(list => list.wires.retain(each => each.name != "W4"))
  ends: (Name, Name) = each(("S2", "X3"), ("X3", "S2"), ("S2", "X4"), ("X3", "X3"))
  (is_kept, is_in_master) = (each(true, false), each(true, false))

  var draft = if is_kept { door() } else { copy without_w4 }, current = copy without_w4
  draft.wires.push(wire("New", ends.0, ends.1))
  if is_in_master { current.wires.push(wire("New", ends.0, ends.1)) }

  if (ends == ("S2", "X3") or ends == ("X3", "S2")) and not is_kept and not is_in_master {
    expect apply(door(), draft, current) fails :conflict(:wire, "W4")
    expect not is_up_to_date(door(), draft, current)
  } else {
    expect apply(door(), draft, current).wires == without_w4.wires + [wire("New", ends.0, ends.1)]
    expect is_up_to_date(door(), draft, current) == not is_kept
  }

  // The draft may rename a wire that the master list still has.
  expect apply(door(), draft, door()) == draft
}

fn door_with_options(prefix: Str, count: Size) -> MasterList {
  door_with(list => list.options.append(List.filled_by(count, i => "{prefix}{i}")))
}

test "two lists' additions may together be too many" {
  current = door_with_options("a", 5000)
  expect apply(door(), door_with_options("b", 4998), current).options.size == 10_000
  expect apply(door(), door_with_options("b", 4999), current) fails :too_many(:option)
}

test "a conflict is named by kind, then in the order of the base and the draft, and a rename last" {
  var base = door(), draft = door_with_options("b", 4999), current = door_with_options("a", 5000)
  expect apply(base, draft, current) fails :too_many(:option)

  draft.wires[0].name = "Renamed"
  current.wires.remove_range(0, 1)
  expect apply(base, draft, current) fails :conflict(:wire, "W1")

  draft.wires.insert(0, wire("New", "X1", "X2", 1))
  current.wires.insert(0, wire("New", "X1", "X2", 2))
  expect apply(base, draft, current) fails :conflict(:wire, "New")

  base.wires[4].length_mm = 1
  draft.wires[5].length_mm = 2
  expect apply(base, draft, current) fails :conflict(:wire, "W5")

  draft.splices.push(point("P"))
  current.splices.push(Point { ..point("P"), x_mm: 1 })
  expect apply(base, draft, current) fails :conflict(:splice, "P")
}

test "drawn edits give the list that a plain model does, in its order, and some conflict" {
  var rng = random.new(1), conflicts = 0, renames = 0
  for _ in 0..1000 {
    base = drawn.draw_list(edit rng, [1])
    var draft = copy base, current = copy base
    for _ in 0..2 {
      release_model.draw_edits(edit rng, edit draft)
      release_model.draw_edits(edit rng, edit current)
    }

    if release_model.released(base, draft, current) is some(expected) {
      expect apply(base, draft, current) == expected
    } else {
      expect apply(base, draft, current) fails :conflict(_, _)
      expect not is_up_to_date(base, draft, current)
      conflicts += 1
      if release_model.has_rename_conflict(base, draft, current) { renames += 1 }
    }
  }

  expect 100 < conflicts < 500 and 50 < renames < conflicts - 100
}
