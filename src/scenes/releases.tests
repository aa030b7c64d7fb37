// Releasing a draft.
import json
import tasks
import server/scenarios { Reply, becomes_true }
import ../harness { Condition, MasterList, Point }
import ../main { with_server }
import ../samples { example_list, needing, wire }
import ./helpers/by_hand { back_up, during_transaction, restore }
import ./helpers/calls {
  add_draft, add_engineer, add_line, add_plant, add_variant, admin, draft_with, edit_list,
  impact_items, lengths_in, list_of, post_line, post_variant, put_options, refusal, release,
  release_with, rows_in, save_master, seal_of,
}
import ./helpers/sites {
  all_changed, base_table, give_base, loose_s1, set_up_example, set_up_ghent, with_mirror_changed,
}

with main

test "two drafts are released in turn, and the second keeps the first's changes" {
  with_server(() => {
    _ = set_up_example()
    a = draft_with("A", list => list.wires[2].length_mm = 300)
    seal_of_a = seal_of(a)
    c = draft_with("C", list => {
      list.wires[0].length_mm = 410
      list.options.push("heater")
      list.wires.push(wire("W4", "S1", "X3", 250, 0.5, "black", needing("heater")))
    })

    expect impact_items(c) == all_changed
    expect release(c).body
      == `{"revision":2,"stamp":` + admin().get("/master").json_at("stamp") + "}"
    expect admin().get("{c}/master").status() == 404 and release_with(c, "").status() == 404
    expect base_table().int_at("items.0.length_mm") == 910
    expect refusal(release_with(a, seal_of_a)) == "409 stale_impact"

    give_base(["heater"])
    expect list_of(a).options == ["mirror"]
    expect admin().put("{a}/master", admin().get("{a}/master").body).status() == 200
    expect impact_items(a) == with_mirror_changed and release(a).int_at("revision") == 3
    expect list_of("").options == ["mirror", "heater"]
    expect lengths_in(list_of("")) == "W1=410 W2=500 W3=300 W4=250"
  })
}

test "a draft that breaks a table isn't released, even with a seal from when it didn't" {
  with_server(() => {
    _ = set_up_example()
    seal_of_a = seal_of(draft_with("A", list => list.wires[2].length_mm = 300))
    b = draft_with("B", list => list.wires[1].when = needing("mirror"))
    expect impact_items(b) == ["1 1 1 0 after {loose_s1}"]
    expect refusal(release(b)) == "409 breaks_tables"

    give_base(["mirror"])
    expect impact_items(b) == []
    last = seal_of(b)
    give_base([])
    expect refusal(release_with(b, last)) == "409 stale_impact"
    expect refusal(release_with(b, seal_of_a)) == "409 stale_impact"
    expect admin().get("/master").int_at("revision") == 1
    expect admin().get("/drafts").text_at("items.1.name") == "B"
  })
}

test "a loop stops a release and a change of options, but not a save" {
  with_server(() => {
    _ = set_up_ghent()
    draft = draft_with("A", list => {
      list.splices.push(Point { name: "S2", x_mm: 0, y_mm: 0 })
      list.wires.append([wire("W4", "S1", "S2"), wire("W5", "S2", "S1")])
      list.wires.push(wire("W6", "S2", "X3", when: needing("mirror")))
    })

    loop_at_s1 = `{"code":"closed_loop","splice":"S1"}`
    expect impact_items(draft) == ["1 1 1 0 after {loop_at_s1}", "2 1 0 5"]
    expect refusal(release(draft)) == "409 breaks_tables"

    expect save_master(list_of(draft)).status() == 200
    expect refusal(base_table()) == "409 closed_loop"
    expect refusal(put_options(2, [])) == "409 breaks_tables"
  })
}

test "a table that's refused already doesn't stop a release, and one can mend it" {
  with_server(() => {
    _ = set_up_example()
    expect edit_list("", list => list.wires[1].when = needing("mirror")).int_at("revision") == 2
    expect refusal(base_table()) == "409 loose_end"
    j = draft_with("J", list => list.wires[2].length_mm = 320)
    expect impact_items(j) == with_mirror_changed and release(j).int_at("revision") == 3

    k = draft_with("K", list => list.wires[1].when = Condition {})
    expect impact_items(k) == ["1 1 0 1 before {loose_s1}"] and release(k).status() == 200
    expect rows_in(base_table()) == "X1:W1+W2" and base_table().int_at("items.0.length_mm") == 900
  })
}

test "a seal ends with any save, a restore, or a change to the variants or the lines" {
  set_time_limit(120s)
  with_server(() => {
    _ = set_up_example()
    (draft, twin) = (add_draft("A"), add_draft("B"))
    expect refusal(release_with(draft, seal_of(twin))) == "409 stale_impact"
    expect refusal(release_with(draft, "")) == "409 stale_impact"

    back_up()
    for step in 0..6 {
      seal = seal_of(draft)
      changed = match step {
        0 => edit_list(draft, _ => {})
        1 => edit_list("", _ => {})
        2 => {
          restore()
          edit_list("", _ => {})
        }
        3 => post_line("East", add_plant("Turin"))
        4 => post_variant("Sport", 1, [])
        else => admin().delete("/variants/4")
      }

      expect changed.status() < 300 and refusal(release_with(draft, seal)) == "409 stale_impact"
    }

    // Other drafts, plants and accounts don't matter, and nor does a change that's been undone.
    seal = seal_of(draft)
    _ = (edit_list(twin, list => list.wires.clear()), add_plant("Linz"), add_engineer("eve"))
    give_base(["mirror"])
    give_base([])
    expect release_with(draft, seal).status() == 200
  })
}

test "a seal outlasts a change of options that only repeats one" {
  with_server(() => {
    _ = set_up_ghent()
    draft = add_draft("A")
    seal = seal_of(draft)
    expect put_options(2, ["mirror", "mirror"]).status() == 204
    expect release_with(draft, seal).status() == 200
  })
}

test "a repeated release gets its first reply" {
  with_server(() => {
    _ = set_up_example()
    draft = add_draft("A")
    body = json.object().put("seal", seal_of(draft)).finish()
    client = admin().with_header("idempotency-key", "the-first-release")
    released = client.post("{draft}/release", body)
    expect released.int_at("revision") == 2
    expect client.post("{draft}/release", body).body == released.body
  })
}

// ## Races and faults

test "of two releases at the same time, one is told, and can then be made" {
  with_server(() => {
    _ = set_up_example()
    both = [
      draft_with("L", list => list.wires[0].length_mm = 420),
      draft_with("M", list => list.wires[2].length_mm = 330),
    ]

    seals = both.map(draft => seal_of(draft))
    replies = tasks.map_index(2, i => release_with(both[i], seals[i]))
    winner = replies.find_where(reply => reply.status() == 200) else panic("neither was released")
    expect replies[winner].int_at("revision") == 2
    expect refusal(replies[1 - winner]) == "409 stale_impact"
    expect release(both[1 - winner]).int_at("revision") == 3
    expect lengths_in(list_of("")) == "W1=420 W2=500 W3=330"
  })
}

// Holds the release up at its first write to the wires, by when it has checked its seal for the
// last time, and calls `meanwhile`.
fn release_around(draft: Str, meanwhile: concurrent fn() -> Reply) -> Reply {
  seal = seal_of(draft)
  during_transaction(
    ["lock table master_wire in share mode"],
    [],
    callers: 1,
    _ => release_with(draft, seal),
    meanwhile: () => { expect meanwhile().status() < 300 },
  )[0]
}

// With no options at all, a variant's write and the release have no row of the list in common.
test "a release doesn't break a table that appears while it's being saved" {
  is_new_line = each(true, false)
  with_server(() => {
    ghent = add_plant("Ghent")
    _ = if is_new_line { add_variant("Base", ghent, []) } else { add_line("North", ghent) }
    var list = example_list(400)
    list.options = []
    list.wires.truncate(2)
    _ = save_master(list)

    draft = draft_with("A", drafted => drafted.wires.truncate(1))
    reply = release_around(draft, () => {
      if is_new_line { post_line("North", ghent) } else { post_variant("Base", ghent, []) }
    })

    expect base_table().status() == 200 and refusal(reply) == "409 stale_impact"
  })
}

test "a release doesn't break a table whose options change while it's being saved" {
  with_server(() => {
    _ = set_up_example()
    give_base(["mirror"])
    draft = draft_with("A", list => list.wires[1].when = needing("mirror"))
    reply = release_around(draft, () => put_options(1, []))
    expect base_table().status() == 200 and refusal(reply) == "409 stale_impact"
  })
}

test "of a release and a save at the same time, one is told, and the other's edit is kept" {
  set_time_limit(120s)
  is_of_draft = each(true, false)
  with_server(() => {
    _ = set_up_example()
    for round in 1..=12 {
      draft = draft_with("Draft {round}", list => list.wires[0].length_mm = round)
      owner = if is_of_draft { draft } else { "" }
      (seal, read) = (seal_of(draft), admin().get("{owner}/master"))
      body = read.body.replace(`"colour":"grey`, `"colour":"grey!`)
      replies = tasks.map_index(2, i => {
        if i == 0 { return release_with(draft, seal) }
        _ = tasks.sleep(2ms * (round - 1) * (round - 1))
        admin().put("{owner}/master", body)
      })

      if replies[0].status() == 200 {
        expect replies[1].status() == if is_of_draft { 404 } else { 409 }
        expect list_of("").wires[0].length_mm == round
      } else {
        expect refusal(replies[0]) == "409 stale_impact" and replies[1].status() == 200
        expect list_of(owner) == json.decode<MasterList>(body)
      }
    }
  })
}

test "a release saves the list and removes the draft, both or neither, whatever fails" {
  set_time_limit(120s)
  with_server(() => {
    _ = set_up_example()
    draft = draft_with("A", list => list.wires[0].length_mm = 410)
    seal = seal_of(draft)
    reply = simulate(() => release_with(draft, seal))

    expect becomes_true(1m, () => admin().get("/master").end is :status(200))
    is_released = admin().get("{draft}/master").status() == 404
    expect is_released or reply.end is not :status(200)
    expect list_of("") == example_list(if is_released { 410 } else { 400 })
    expect base_table().int_at("revision") == if is_released { 2 } else { 1 }
  })
}
