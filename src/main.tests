// These tests run the real server beside an empty database, on a simulated network and clock.
import json
import random { Rng }
import tasks
import server/db { Schema }
import server/scenarios { Reply, becomes_true, kill, start }
import server/test_db
import ./drawn
import ./harness { Condition, MasterList, Point, Wire }
import ./release_model
import ./samples { door, door_with_lengths, example_list, needing, wire }
import ./splice_table { Row }
import ./scenes/helpers/by_hand { back_up, by_hand, during_transaction, restore }
import ./scenes/helpers/calls {
  add_copy, add_draft, add_engineer, add_line, add_plant, add_variant, admin, change_from,
  changes_in, draft_with, drafts_listed, edit_list, id_of, impact_items, impact_of, items_in,
  lengths_in, list_of, named, named_from, options_of, post_copy, post_line, post_variant,
  put_options, refusal, release, release_with, revised, revision_of, rows_in, rows_of, save_master,
  seal_of, stamped,
}
import ./scenes/helpers/sites {
  add_heater, all_changed, base_table, comfort_w3, full_table, give_base, line_ids, loose_s1,
  plant_of_line, set_up_door, set_up_example, tables_to_try, with_mirror_changed,
}

with main

pub fn with_server(scene: fn()) { test_db.run(main, database.Migrations.steps, scene) }

// ## Drafts

test "drafts have names of their own, and are listed in pages until they're discarded" {
  with_server(() => {
    _ = set_up_example()
    eve = add_engineer("eve")
    made = eve.post("/drafts", named("A"))
    expect made.status() == 201 and made.body == `{"id":1}`
    _ = save_master(example_list(410))
    _ = add_draft("B")
    expect refusal(eve.post("/drafts", named("A"))) == "409 name_taken"
    expect eve.post("/drafts", named(" ")).status() == 400

    first = eve.get("/drafts?limit=1")
    expect first.json_at("items") == `[{"id":1,"name":"A","base_revision":1}]`
    expect eve.get("/drafts?after={first.text_at("next")}").body
      == `{"items":[{"id":2,"name":"B","base_revision":2}]}`

    expect eve.delete("/drafts/1").status() == 204 and eve.delete("/drafts/1").status() == 404
    expect eve.get("/drafts").int_at("items.size") == 1
    expect eve.post("/drafts", named("A")).status() == 201
  })
}

test "a draft starts as the master list, and has revisions and stamps of its own" {
  with_server(() => {
    ann = set_up_example()
    (a, b) = (add_draft("A"), add_draft("B"))
    stamp = admin().get("{a}/master").text_at("stamp")
    expect admin().get("{a}/master").body == stamped(1, stamp, example_list(400))

    body = stamped(1, stamp, example_list(410))
    for other in ["/master", "{b}/master"] {
      expect refusal(admin().put(other, body)) == "409 stale_revision"
    }

    saved = admin().put("{a}/master", body)
    expect saved.int_at("revision") == 2 and saved.text_at("stamp") != stamp
    for stale in [body, stamped(2, stamp, door()), stamped(0, none, door())] {
      expect refusal(admin().put("{a}/master", stale)) == "409 stale_revision"
    }

    expect refusal(admin().put("{a}/master", stamped(2, none, door()))) == "400 no_stamp"
    expect admin().get("/drafts/9/master").status() == 404
    expect admin().put("/drafts/9/master", body).status() == 404

    kill()
    start([])
    expect admin().get("{a}/master").body == stamped(2, saved.text_at("stamp"), example_list(410))
    expect list_of(b) == example_list(400) and list_of("") == example_list(400)
    expect ann.get("/variants/1/lines/1/splices").int_at("items.0.length_mm") == 900
  })
}

test "a draft refuses what the master list does, except for dropping an option that's in use" {
  with_server(() => {
    _ = set_up_example()
    draft = add_draft("A")
    (live, drafted) = (admin().get("/master").body, admin().get("{draft}/master").body)
    for (good, bad) in [
      (`"length_mm":400`, `"length_mm":0`),
      (`"name":"W2"`, `"name":"W1"`),
      (`"to":"X2"`, `"to":"X9"`),
      (`"to":"X2"`, `"to":"S1"`),
      (`"colour":"red"`, `"colour":"r\u0000d"`),
      (`"all_of":["mirror"]`, `"all_of":["miror"]`),
      (`"all_of":["mirror"]`, `"only_lines":[3]`),
      (`"all_of":[`, `"all_of":[` + `"mirror",`.repeat(10_000)),
    ] {
      refused = admin().put("{draft}/master", drafted.replace(good, bad))
      expect refused.status() == 400
      expect refused.body == admin().put("/master", live.replace(good, bad)).body
    }

    expect admin().get("{draft}/master").body == drafted
    expect refusal(admin().put("/master", live.replace("mirror", "lock"))) == "409 option_in_use"
    expect admin().put("{draft}/master", drafted.replace("mirror", "lock")).status() == 200
  })
}

test "when two engineers save the same revision of a draft at once, one of them is told" {
  with_server(() => {
    _ = set_up_example()
    path = "{add_draft("A")}/master"
    stamp = admin().get(path).text_at("stamp")
    replies = tasks.map_index(2, i => admin().put(path, stamped(1, stamp, example_list(410 + i))))
    winner = replies.find_where(reply => reply.status() == 200) else panic("nobody could save")
    expect refusal(replies[1 - winner]) == "409 stale_revision"
    expect admin().get(path).int_at("wires.0.length_mm") == 410 + winner
  })
}

// ## Impact

test "an impact lists the tables whose rows or refusal would differ" {
  with_server(() => {
    _ = set_up_example()
    _ = add_line("East", 1)
    expect impact_of(add_draft("Same")).int_at("tables") == 5
    expect impact_items("/drafts/1") == []
    expect impact_of("/drafts/9").status() == 404

    moved = draft_with("Moved", list => list.splices[0].y_mm = 1)
    expect impact_items(moved) == ["2 1 3 3", "2 3 3 3", "3 2 3 3"]

    broken = draft_with("Broken", list => list.wires[1].when.except_lines = [3])
    expect impact_items(broken) == ["1 3 1 0 after {loose_s1}", "2 3 3 1"]

    // A table that's refused either way is only listed if its refusal changes.
    _ = edit_list("", list => list.wires[1].when.except_lines = [3])
    expect impact_items(broken) == []
    renamed = draft_with("Renamed", list => {
      list.splices[0].name = "S2"
      (list.wires[0].to, list.wires[1].from, list.wires[2].from) = ("S2", "S2", "S2")
    })

    expect impact_items(renamed)[0]
      == "1 3 0 0 before {loose_s1} after {loose_s1.replace("S1", "S2")}"
  })
}

test "an impact is refused as a save of its list would be" {
  with_server(() => {
    _ = set_up_example()
    added = Point { name: "P", x_mm: 0, y_mm: 0 }
    clashing = draft_with("Clashing", list => list.connectors.push(added))
    crowded = draft_with("Crowded", list => list.options.append(List.filled_by(9999, i => "o{i}")))
    _ = edit_list("", list => {
      list.splices.push(added)
      list.options.push("heater")
    })

    expect refusal(impact_of(clashing)) == "400 repeated_name"
    too_many = revised(2, door()).replace(`"options":[`, `"options":[` + `"a",`.repeat(10_000))
    expect impact_of(crowded).status() == 400
    expect impact_of(crowded).body == admin().put("/master", too_many).body
  })
}

test "a table's changes are its rows as they're shown, in order of position" {
  with_server(() => {
    ann = set_up_door()
    draft = draft_with("A", list => for edit each in list.wires { each.length_mm = 7 })
    (changes, before) = (changes_in(draft, 1, 1), ann.get(full_table))
    expect changes.json_at("removed") == before.json_at("items")
    _ = save_master(door_with_lengths(7))
    expect changes.json_at("added") == ann.get(full_table).json_at("items")
    expect changes_in(draft, 1, 1).body == `{"removed":[],"added":[]}`

    // A table that's missing gets 404 even if the draft conflicts.
    _ = (save_master(door_with_lengths(8)), add_line("South", add_plant("Graz")))
    expect refusal(changes_in(draft, 1, 1)) == "409 edit_conflict"
    for (variant, line) in [(9, 1), (1, 9), (1, 2)] {
      expect changes_in(draft, variant, line).status() == 404
    }

    expect changes_in("/drafts/9", 1, 1).status() == 404
  })
}

// ## Release

test "a saved draft outlasts a restart, and isn't yet in any table" {
  with_server(() => {
    ann = set_up_example()
    a = add_draft("A")
    expect admin().get("/drafts").json_at("items") == `[{"id":1,"name":"A","base_revision":1}]`
    expect refusal(admin().post("/drafts", named("A"))) == "409 name_taken"
    stamp = admin().get("{a}/master").text_at("stamp")
    expect admin().get("{a}/master").body == stamped(1, stamp, list_of(""))
    expect stamp != admin().get("/master").text_at("stamp")
    expect impact_of(a).int_at("tables") == 3 and impact_items(a) == []

    var list = example_list(400)
    list.wires[2].length_mm = 300
    body = stamped(1, stamp, list)
    expect admin().put("{a}/master", body).int_at("revision") == 2
    expect refusal(admin().put("{a}/master", body)) == "409 stale_revision"
    expect refusal(admin().put("/master", admin().get("{a}/master").body)) == "409 stale_revision"

    kill()
    start([])
    expect list_of(a) == list
    comfort = comfort_w3(ann)
    expect comfort.int_at("revision") == 1 and comfort.int_at("items.0.length_mm") == 250
  })
}

test "line staff may use none of a draft's routes" {
  with_server(() => {
    ann = set_up_example()
    a = draft_with("A", list => list.wires[2].length_mm = 300)
    for refused in [
      ann.post("/drafts", named("Mine")),
      ann.get("/drafts"),
      ann.delete(a),
      ann.get("{a}/master"),
      ann.put("{a}/master", admin().get("{a}/master").body),
      ann.get("{a}/impact"),
      ann.get("{a}/variants/2/lines/1/changes"),
      ann.post("{a}/release", json.object().put("seal", seal_of(a)).finish()),
    ] {
      expect refused.status() == 403
    }
  })
}

test "a longer wire is one row removed and one added, in each table that has it" {
  with_server(() => {
    _ = set_up_example()
    a = draft_with("A", list => list.wires[2].length_mm = 300)
    expect impact_of(a).int_at("tables") == 3 and impact_items(a) == with_mirror_changed
    w3 = admin().get("/variants/2/lines/1/splices").json_at("items.2")
    expect w3.contains(`"wire":"W3"`) and w3.contains(`"length_mm":250`)
    expect changes_in(a, 2, 1).body
      == `{"removed":[` + w3 + `],"added":[` + w3.replace("250", "300") + "]}"
    expect changes_in(a, 1, 1).body == `{"removed":[],"added":[]}`
    expect changes_in(a, 3, 1).status() == 404
  })
}

test "a draft that breaks a table isn't released, even with a seal from when it didn't" {
  with_server(() => {
    _ = set_up_example()
    seal_of_a = seal_of(draft_with("A", list => list.wires[2].length_mm = 300))
    b = draft_with("B", list => list.wires[1].when = needing("mirror"))
    expect impact_items(b) == ["1 1 1 0 after {loose_s1}"]
    expect refusal(release(b)) == "409 breaks_tables"

    give_base(["mirror"])
    expect impact_items(b) == []
    last = seal_of(b)
    give_base([])
    expect refusal(release_with(b, last)) == "409 stale_impact"
    expect refusal(release_with(b, seal_of_a)) == "409 stale_impact"
    expect admin().get("/master").int_at("revision") == 1
    expect admin().get("/drafts").text_at("items.1.name") == "B"
  })
}

test "two drafts are released in turn, and the second keeps the first's changes" {
  with_server(() => {
    _ = set_up_example()
    a = draft_with("A", list => list.wires[2].length_mm = 300)
    seal_of_a = seal_of(a)
    c = draft_with("C", list => {
      list.wires[0].length_mm = 410
      list.options.push("heater")
      list.wires.push(wire("W4", "S1", "X3", 250, 0.5, "black", needing("heater")))
    })

    expect impact_items(c) == all_changed
    expect release(c).body
      == `{"revision":2,"stamp":` + admin().get("/master").json_at("stamp") + "}"
    expect admin().get("{c}/master").status() == 404 and release_with(c, "").status() == 404
    expect base_table().int_at("items.0.length_mm") == 910
    expect refusal(release_with(a, seal_of_a)) == "409 stale_impact"

    give_base(["heater"])
    expect list_of(a).options == ["mirror"]
    expect admin().put("{a}/master", admin().get("{a}/master").body).status() == 200
    expect impact_items(a) == with_mirror_changed and release(a).int_at("revision") == 3
    expect list_of("").options == ["mirror", "heater"]
    expect lengths_in(list_of("")) == "W1=410 W2=500 W3=300 W4=250"
  })
}

test "a release leaves a conflict in each draft that changed its wire another way" {
  with_server(() => {
    _ = set_up_example()
    b = draft_with("B", list => list.wires[1].when = needing("mirror"))
    add_heater()
    give_base(["heater"])
    d = draft_with("D", list => list.wires[1].length_mm = 510)
    e = draft_with("E", list => list.wires[1].colour = "BLUE")
    f = draft_with("F", list => {
      list.wires[1].length_mm = 510
      list.wires.reverse()
    })

    expect impact_items(e) == all_changed and release(d).int_at("revision") == 3
    for refused in [impact_of(e), impact_of(b)] {
      expect refusal(refused) == "409 edit_conflict"
      expect refused.text_at("error")
        == "The draft and the master list have both changed the wire W2."
    }

    expect impact_items(f) == [] and release(f).int_at("revision") == 4
    expect lengths_in(list_of("")) == "W1=400 W2=510 W3=250 W4=250"
    expect admin().delete(b).status() == 204 and admin().delete(e).status() == 204
    expect admin().get("/drafts").int_at("items.size") == 0
  })
}

test "an impact is refused if its list lacks a wire's end, or an option that's in use" {
  with_server(() => {
    _ = set_up_example()
    add_heater()
    give_base(["heater"])
    _ = edit_list("", list => list.connectors.push(Point { name: "X4", x_mm: 0, y_mm: 0 }))
    g = draft_with("G", list => list.wires.push(wire("W5", "X1", "X4")))
    expect edit_list("", list => list.connectors.truncate(3)).int_at("revision") == 4
    expect refusal(impact_of(g)) == "400 unknown_point"

    h = draft_with("H", list => {
      list.options = ["mirror"]
      list.wires.truncate(3)
    })

    expect refusal(impact_of(h)) == "409 option_in_use"
    expect drafts_listed() == "G@3 H@4"
  })
}

test "a table that's refused already doesn't stop a release, and one can mend it" {
  with_server(() => {
    _ = set_up_example()
    expect edit_list("", list => list.wires[1].when = needing("mirror")).int_at("revision") == 2
    expect refusal(base_table()) == "409 loose_end"
    j = draft_with("J", list => list.wires[2].length_mm = 320)
    expect impact_items(j) == with_mirror_changed and release(j).int_at("revision") == 3

    k = draft_with("K", list => list.wires[1].when = Condition {})
    expect impact_items(k) == ["1 1 0 1 before {loose_s1}"] and release(k).status() == 200
    expect rows_in(base_table()) == "X1:W1+W2" and base_table().int_at("items.0.length_mm") == 900
  })
}

test "of two releases at the same time, one is told, and can then be made" {
  with_server(() => {
    _ = set_up_example()
    both = [
      draft_with("L", list => list.wires[0].length_mm = 420),
      draft_with("M", list => list.wires[2].length_mm = 330),
    ]

    seals = both.map(draft => seal_of(draft))
    replies = tasks.map_index(2, i => release_with(both[i], seals[i]))
    winner = replies.find_where(reply => reply.status() == 200) else panic("neither was released")
    expect replies[winner].int_at("revision") == 2
    expect refusal(replies[1 - winner]) == "409 stale_impact"
    expect release(both[1 - winner]).int_at("revision") == 3
    expect lengths_in(list_of("")) == "W1=420 W2=500 W3=330"
  })
}

// Holds the release up at its first write to the wires, by when it has checked its seal for the
// last time, and calls `meanwhile`.
fn release_around(draft: Str, meanwhile: concurrent fn() -> Reply) -> Reply {
  seal = seal_of(draft)
  during_transaction(
    ["lock table master_wire in share mode"],
    [],
    callers: 1,
    _ => release_with(draft, seal),
    meanwhile: () => { expect meanwhile().status() < 300 },
  )[0]
}

// With no options at all, a variant's write and the release have no row of the list in common.
test "a release doesn't break a table that appears while it's being saved" {
  is_new_line = each(true, false)
  with_server(() => {
    ghent = add_plant("Ghent")
    _ = if is_new_line { add_variant("Base", ghent, []) } else { add_line("North", ghent) }
    var list = example_list(400)
    list.options = []
    list.wires.truncate(2)
    _ = save_master(list)

    draft = draft_with("A", drafted => drafted.wires.truncate(1))
    reply = release_around(draft, () => {
      if is_new_line { post_line("North", ghent) } else { post_variant("Base", ghent, []) }
    })

    expect base_table().status() == 200 and refusal(reply) == "409 stale_impact"
  })
}

test "a release doesn't break a table whose options change while it's being saved" {
  with_server(() => {
    _ = set_up_example()
    give_base(["mirror"])
    draft = draft_with("A", list => list.wires[1].when = needing("mirror"))
    reply = release_around(draft, () => put_options(1, []))
    expect base_table().status() == 200 and refusal(reply) == "409 stale_impact"
  })
}

test "of a release and a save at the same time, one is told, and the other's edit is kept" {
  set_time_limit(120s)
  is_of_draft = each(true, false)
  with_server(() => {
    _ = set_up_example()
    for round in 1..=12 {
      draft = draft_with("Draft {round}", list => list.wires[0].length_mm = round)
      owner = if is_of_draft { draft } else { "" }
      (seal, read) = (seal_of(draft), admin().get("{owner}/master"))
      body = read.body.replace(`"colour":"grey`, `"colour":"grey!`)
      replies = tasks.map_index(2, i => {
        if i == 0 { return release_with(draft, seal) }
        _ = tasks.sleep(2ms * (round - 1) * (round - 1))
        admin().put("{owner}/master", body)
      })

      if replies[0].status() == 200 {
        expect replies[1].status() == if is_of_draft { 404 } else { 409 }
        expect list_of("").wires[0].length_mm == round
      } else {
        expect refusal(replies[0]) == "409 stale_impact" and replies[1].status() == 200
        expect list_of(owner) == json.decode<MasterList>(body)
      }
    }
  })
}

test "engineers can make, save and try many drafts at the same time" {
  with_server(() => {
    _ = set_up_example()
    found = tasks.map_index(12, i => {
      impact_items(draft_with("Draft {i}", list => list.wires[2].length_mm = i + 1))
    })

    expect found.all(items => items == with_mirror_changed)
  })
}

test "a repeated release gets its first reply" {
  with_server(() => {
    _ = set_up_example()
    draft = add_draft("A")
    body = json.object().put("seal", seal_of(draft)).finish()
    client = admin().with_header("idempotency-key", "the-first-release")
    released = client.post("{draft}/release", body)
    expect released.int_at("revision") == 2
    expect client.post("{draft}/release", body).body == released.body
  })
}

test "a seal ends with any save, a restore, or a change to the variants or the lines" {
  set_time_limit(120s)
  with_server(() => {
    _ = set_up_example()
    (draft, twin) = (add_draft("A"), add_draft("B"))
    expect refusal(release_with(draft, seal_of(twin))) == "409 stale_impact"
    expect refusal(release_with(draft, "")) == "409 stale_impact"

    back_up()
    for step in 0..6 {
      seal = seal_of(draft)
      changed = match step {
        0 => edit_list(draft, _ => {})
        1 => edit_list("", _ => {})
        2 => {
          restore()
          edit_list("", _ => {})
        }
        3 => post_line("East", add_plant("Turin"))
        4 => post_variant("Sport", 1, [])
        else => admin().delete("/variants/4")
      }

      expect changed.status() < 300 and refusal(release_with(draft, seal)) == "409 stale_impact"
    }

    // Other drafts, plants and accounts don't matter, and nor does a change that's been undone.
    seal = seal_of(draft)
    _ = (edit_list(twin, list => list.wires.clear()), add_plant("Linz"), add_engineer("eve"))
    give_base(["mirror"])
    give_base([])
    expect release_with(draft, seal).status() == 200
  })
}

test "a release saves the list and removes the draft, both or neither, whatever fails" {
  set_time_limit(120s)
  with_server(() => {
    _ = set_up_example()
    draft = draft_with("A", list => list.wires[0].length_mm = 410)
    seal = seal_of(draft)
    reply = simulate(() => release_with(draft, seal))

    expect becomes_true(1m, () => admin().get("/master").end is :status(200))
    is_released = admin().get("{draft}/master").status() == 404
    expect is_released or reply.end is not :status(200)
    expect list_of("") == example_list(if is_released { 410 } else { 400 })
    expect base_table().int_at("revision") == if is_released { 2 } else { 1 }
  })
}

test "line staff are sent the same bytes after a draft is made, saved, tried and refused" {
  with_server(() => {
    ann = set_up_door()
    paths = ["/plants", "/lines", "/variants"] + tables_to_try()
    before = paths.map(path => ann.get(path).body)
    draft = draft_with("A", list => list.wires.truncate(3))
    expect changes_in(draft, 1, 1).int_at("removed.size") > 0
    expect refusal(release(draft)) == "409 breaks_tables"
    _ = add_copy("B", draft)
    expect paths.map(path => ann.get(path).body) == before

    kill()  // This empties the cache.
    start([])
    expect paths.map(path => ann.get(path).body) == before
  })
}

// ## Copies of drafts

const w1_and_w3_changed: List<Text> = ["1 1 1 1", "2 1 2 2", "3 2 2 2"]

// Takes the master list to revision 2, and adds a draft N in which W3 is longer. Returns its path.
fn add_original() -> Text {
  add_heater()
  n = draft_with("N", list => list.wires[2].length_mm = 335)
  expect edit_list(n, list => list.wires[2].length_mm = 340).int_at("revision") == 3
  n
}

test "a copy starts with its original's list, and changes nothing else" {
  with_server(() => {
    ann = set_up_example()
    n = add_original()
    (original, seal) = (admin().get("{n}/master"), seal_of(n))

    p = add_copy("P", n)
    expect drafts_listed() == "N@2 P@2"
    stamp = admin().get("{p}/master").text_at("stamp")
    expect admin().get("{p}/master").body == stamped(1, stamp, list_of(n))
    expect list_of(p).wires[2].length_mm == 340 and stamp != original.text_at("stamp")
    expect impact_items(p) == with_mirror_changed

    expect admin().get("{n}/master").body == original.body and seal_of(n) == seal
    comfort = comfort_w3(ann)
    expect comfort.int_at("revision") == 2 and comfort.int_at("items.0.length_mm") == 250
  })
}

test "a copy has saves and seals of its own" {
  with_server(() => {
    _ = set_up_example()
    n = add_original()
    p = add_copy("P", n)
    expect edit_list(p, list => list.wires[0].length_mm = 430).int_at("revision") == 2
    expect list_of(n).wires[0].length_mm == 400
    expect impact_items(p) == w1_and_w3_changed
    expect refusal(admin().put("{p}/master", admin().get("{n}/master").body))
      == "409 stale_revision"
    expect refusal(release_with(p, seal_of(n))) == "409 stale_impact"
  })
}

test "a copy of a copy outlasts its original, and its release leaves other drafts alone" {
  with_server(() => {
    ann = set_up_example()
    n = add_original()
    p = add_copy("P", n)
    _ = edit_list(p, list => list.wires[0].length_mm = 430)
    q = add_copy("Q", p)
    expect admin().delete(p).status() == 204
    kill()
    start([])
    expect revision_of(q) == 1 and lengths_in(list_of(q)) == "W1=430 W2=500 W3=340 W4=250"
    expect impact_items(q) == w1_and_w3_changed

    expect release(q).int_at("revision") == 3
    expect rows_in(base_table()) == "X1:W1+W2" and base_table().int_at("items.0.length_mm") == 930
    expect comfort_w3(ann).int_at("items.0.length_mm") == 340
    expect drafts_listed() == "N@2" and list_of(n).wires[0].length_mm == 400
    expect impact_items(n) == []
  })
}

test "a copy needs a draft that exists, a name of its own and an engineer" {
  with_server(() => {
    ann = set_up_example()
    discarded = add_copy("P", add_original())
    q = add_copy("Q", discarded)
    expect admin().delete(discarded).status() == 204
    for name in ["R", "N"] {
      expect refusal(post_copy(name, discarded)) == "400 unknown_draft"
    }

    expect refusal(post_copy("N", q)) == "409 name_taken"
    for from in [`"Q"`, json.quote(id_of(q)), "{id_of(q)}.5", "true", "[]", "1e30"] {
      expect admin().post("/drafts", named_from("R", from)).status() == 400
    }

    for from in ["0", "-1", "{Int.max_value()}"] {
      expect refusal(admin().post("/drafts", named_from("R", from))) == "400 unknown_draft"
    }

    expect ann.post("/drafts", named_from("R", id_of(q))).status() == 403
    expect drafts_listed() == "N@2 Q@2"
  })
}

test "a null `from` copies the master list, and a draft that drops an option in use can be copied" {
  with_server(() => {
    _ = set_up_example()
    _ = add_original()
    made = admin().post("/drafts", named_from("R", "null"))
    r = "/drafts/{made.int_at("id")}"
    expect made.status() == 201 and list_of(r).wires[2].length_mm == 250
    saved = edit_list(r, list => {
      list.options = ["heater"]
      _ = list.wires.remove(2)
      list.wires.reverse()
    })

    expect saved.status() == 200
    s = add_copy("S", r)
    expect lengths_in(list_of(s)) == "W4=250 W2=500 W1=400"
    expect refusal(impact_of(s)) == "409 option_in_use"
    expect admin().delete(r).status() == 204 and admin().delete(s).status() == 204
  })
}

test "a draft that would break a table can be copied, and neither can be released" {
  with_server(() => {
    _ = set_up_example()
    original = draft_with("A", list => list.wires[1].when = needing("mirror"))
    for draft in [add_copy("B", original), original] {
      expect refusal(release(draft)) == "409 breaks_tables"
    }
  })
}

test "releasing a copy doesn't undo the edits that its original lacks" {
  with_server(() => {
    _ = set_up_example()
    _ = edit_list("", list => list.options.push("lock"))
    original = draft_with("A", list => list.wires[2].length_mm = 300)
    _ = release(draft_with("Other", list => list.wires[0].length_mm = 410))
    _ = edit_list("", list => {
      list.options = ["mirror"]
      list.wires.push(wire("W4", "X1", "X2", 900))
    })

    first = add_copy("B", original)
    second = add_copy("C", first)
    expect drafts_listed() == "A@2 B@4 C@4" and list_of(second) == list_of(original)
    expect impact_items(first) == with_mirror_changed and release(second).status() == 200
    expect lengths_in(list_of("")) == "W1=410 W2=500 W3=300 W4=900"
    expect list_of("").options == ["mirror"]
  })
}

test "copying a draft doesn't get past its conflict" {
  with_server(() => {
    _ = set_up_example()
    original = draft_with("A", list => list.wires[2].length_mm = 300)
    _ = edit_list("", list => list.wires[2].length_mm = 260)
    expect refusal(impact_of(add_copy("B", original))) == "409 edit_conflict"
  })
}

test "a copy of a draft that has all of the master list's edits starts from them" {
  with_server(() => {
    _ = set_up_example()
    original = draft_with("A", list => list.wires[2].length_mm = 300)
    expect release(add_copy("B", original)).int_at("revision") == 2

    // The original would conflict if it took its own change further, but a new draft doesn't.
    further = add_copy("C", original)
    for draft in [original, further] { _ = edit_list(draft, list => list.wires[2].length_mm = 310) }
    expect drafts_listed() == "A@1 C@2" and refusal(impact_of(original)) == "409 edit_conflict"
    expect release(further).status() == 200 and lengths_in(list_of("")) == "W1=400 W2=500 W3=310"
  })
}

test "a copy that races with a change to its original is of one saved list, or isn't made" {
  set_time_limit(120s)
  rival = each("save", "discard", "release")
  with_server(() => {
    _ = set_up_example()
    for round in 1..=8 {
      original = draft_with("A{round}", list => list.wires[0].length_mm = round)
      (seal, read) = (seal_of(original), admin().get("{original}/master"))
      edited = read.body.replace(`"colour":"grey`, `"colour":"grey!`)
      replies = tasks.map_index(2, i => {
        if i == 0 {
          _ = tasks.sleep(1ms * (round - 1) * (round - 1))
          return post_copy("B{round}", original)
        }

        match rival {
          "save" => admin().put("{original}/master", edited)
          "discard" => admin().delete(original)
          else => release_with(original, seal)
        }
      })

      expect replies[1].status() < 300
      if replies[0].status() == 201 {
        copied = list_of("/drafts/{replies[0].int_at("id")}")
        expect copied == json.decode<MasterList>(read.body)
          or (rival == "save" and copied == json.decode<MasterList>(edited))
      } else {
        expect rival != "save" and refusal(replies[0]) == "400 unknown_draft"
        expect not drafts_listed().contains("B{round}")
      }
    }
  })
}

test "copies that race with a save of the master list don't undo it, and only one gets a name" {
  with_server(() => {
    _ = set_up_example()
    original = draft_with("A", list => list.wires[2].length_mm = 300)
    replies = tasks.map_index(9, i => {
      if i == 8 { return edit_list("", list => list.wires[0].length_mm = 410) }
      _ = tasks.sleep(5ms * (i / 2) * (i / 2))
      post_copy("B{i / 2}", original)
    })

    expect replies[8].status() == 200
    for pair in replies[..8].chunks(2) {
      winner = pair.find_where(reply => reply.status() == 201) else panic("neither was made")
      expect refusal(pair[1 - winner]) == "409 name_taken"
      expect impact_items("/drafts/{pair[winner].int_at("id")}") == with_mirror_changed
    }
  })
}

// What the model knows of a draft. `body` is the last that it sent of its list.
data Modelled { path: Text, base: MasterList, body: Text }

fn modelled(path: Str, base: MasterList) -> Modelled {
  Modelled { path, base, body: admin().get("{path}/master").body }
}

fn check_copy(name: Str, original: Modelled) -> Modelled {
  (before, current) = (impact_of(original.path), admin().get("/master").body)
  made = add_copy(name, original.path)
  list = list_of(original.path)
  expect list_of(made) == list and revision_of(made) == 1
  expect drafts_listed().ends_with("{name}@{revision_of("")}")
  expect impact_of(original.path).body == before.body and admin().get("/master").body == current
  modelled(made, release_model.base_of_copy(original.base, list, list_of("")))
}

// With no variants, only a conflict can stop a release. Returns whether it was made.
fn check_released_list(draft: Modelled) -> Bool {
  expected = release_model.released(draft.base, list_of(draft.path), list_of("")) else {
    expect refusal(impact_of(draft.path)) == "409 edit_conflict"
    return false
  }

  expect release(draft.path).status() == 200 and list_of("") == expected
  true
}

fn edit_at_random(edit rng: Rng, owner: Str) {
  saved = edit_list(owner, list => {
    // Two drafts may have removed every wire between them.
    if list.wires.is_empty() { list.wires.push(wire("Only", "X1", "X1")) }
    release_model.draw_edits(edit rng, edit list)
  })

  expect saved.status() == 200
}

test "drafts and their copies are edited, discarded and released apart, as in a plain model" (
  seed: u64,
) {
  set_time_limit(5m)
  with_server(() => {
    var rng = random.new(seed)
    _ = add_line("North", add_plant("Ghent"))
    _ = save_master(drawn.draw_list(edit rng, [1]))
    var known = List<Modelled>()
    for step in 0..20 {
      if known.is_empty() { known.push(modelled(add_draft("New {step}"), list_of(""))) }
      at = rng.below(known.size)
      match rng.below(9) {
        0..=2 => known.push(check_copy("Copy {step}", known[at]))
        3..=4 => {
          edit_at_random(edit rng, known[at].path)
          known[at] = modelled(known[at].path, known[at].base)
        }
        5 => edit_at_random(edit rng, "")
        6 => expect admin().delete(known.remove(at).path).status() == 204
        else => if check_released_list(known[at]) { _ = known.remove(at) }
      }

      for draft in known { expect admin().get("{draft.path}/master").body == draft.body }
    }

    for draft in known { _ = check_released_list(draft) }
  })
}

// ## Renamed wires

// The sentence of an `edit_conflict`.
fn conflict_in(reply: Reply) -> Text {
  expect refusal(reply) == "409 edit_conflict"
  reply.text_at("error").trim_prefix("The draft and the master list have both changed the ")
}

test "a wire that two drafts rename differently isn't built twice" {
  with_server(() => {
    _ = set_up_example()
    first = draft_with("A", list => list.wires[2].name = "W3A")
    second = draft_with("B", list => list.wires[2].name = "W3B")
    expect release(first).status() == 200
    expect conflict_in(impact_of(second)) == "wire W3."
  })
}

test "a rename doesn't bring back a wire that a save has removed, even in a copy of its draft" {
  with_server(() => {
    _ = set_up_example()
    original = draft_with("A", list => list.wires[2].name = "W3A")
    _ = edit_list("", list => list.wires.truncate(2))
    copied = add_copy("B", original)
    for draft in [original, copied, add_copy("C", copied)] {
      expect conflict_in(impact_of(draft)) == "wire W3."
    }
  })
}

test "a second rename of a wire conflicts unless it's the same, or the old wire is put back" {
  with_server(() => {
    _ = set_up_example()
    w3 = list_of("").wires[2]
    t = draft_with("T", list => list.wires[2].name = "W3A")
    u = draft_with("U", list => list.wires[2] = Wire { ..w3, name: "W3B", from: "X3", to: "S1" })
    v = draft_with("V", list => list.wires[2].name = "W3A")
    expect release(t).int_at("revision") == 2

    for refused in [impact_of(u), changes_in(u, 2, 1), impact_of(add_copy("Copy", u))] {
      expect conflict_in(refused) == "wire W3."
    }

    expect impact_items(v) == [] and rows_of(2) == "S1:W1 S1:W2 S1:W3A"
    _ = edit_list(u, list => list.wires.push(w3))
    expect impact_items(u) == ["2 1 0 1", "3 2 0 1"]
  })
}

test "a rename's conflict goes with the new wire, and a wire between other points has none" {
  with_server(() => {
    _ = set_up_example()
    y = draft_with("Y", list => list.wires[2].name = "W3A")
    z = draft_with("Z", list => list.wires[2] = wire("W5", "X1", "X2"))
    expect edit_list("", list => list.wires.truncate(2)).int_at("revision") == 2
    expect conflict_in(impact_of(y)) == "wire W3."

    _ = edit_list(y, list => list.wires.truncate(2))
    expect impact_items(y) == [] and impact_items(z) == ["1 1 0 1", "2 1 0 1", "3 2 0 1"]
  })
}

// ## Releases, against a plain model

// What a lookup showed. `refusal` is JSON, as an impact has it.
data Seen { variant: Int, line: Int, refusal: Text, rows: List<Row> }

// Variants 1 and 2 are plant 1's, and variant 3 is plant 2's.
fn look_up_all() -> List<Seen> {
  [(1, 1), (1, 2), (2, 1), (2, 2), (3, 3)].map(((variant, line)) => {
    page = admin().get("/variants/{variant}/lines/{line}/splices")
    if page.status() == 200 {
      return Seen { variant, line, refusal: "null", rows: items_in(page) }
    }

    words = page.text_at("error").words().list()
    splice = words[1 + (words.find_where(word => word.ends_with("plice")) else panic("no splice"))]
    refused = json.object().put("code", page.text_at("code")).put("splice", splice).finish()
    Seen { variant, line, refusal: refused, rows: [] }
  })
}

// Releases the draft, or saves `expected` if that would break a table. Either way, the lookups then
// have to differ from the earlier ones just as the impact and the changes said.
fn check_release(draft: Str, expected: MasterList) {
  (before, said) = (look_up_all(), impact_of(draft))
  changes = before.map(seen => changes_in(draft, seen.variant, seen.line))
  reply = release_with(draft, said.text_at("seal"))
  if reply.status() != 200 {
    expect refusal(reply) == "409 breaks_tables" and look_up_all() == before
    expect edit_list("", list => list = expected).status() == 200
  }

  expect list_of("") == expected
  var items = List<Text>(), is_any_broken = false
  for index, now in look_up_all() {
    was = before[index]
    removed = was.rows.filter(row => not now.rows.has(row))
    added = now.rows.filter(row => not was.rows.has(row))
    expect changes[index].body == json.object().put("removed", removed).put("added", added).finish()
    if was == now { continue }

    if was.refusal == "null" and now.refusal != "null" { is_any_broken = true }
    items.push(
      `"variant_id":`
        + "{now.variant}"
        + `,"line_id":`
        + "{now.line}"
        + `,"before":`
        + was.refusal
        + `,"after":`
        + now.refusal
        + `,"removed":`
        + "{removed.size}"
        + `,"added":`
        + "{added.size}"
    )
  }

  expect said.int_at("tables") == 5
  expect said.json_at("items") == "[{items.map(item => "\{{item}}").join(",")}]"
  expect is_any_broken == (reply.status() != 200)
}

test "a release changes the list as a plain model does, and the tables as its impact said" (
  seed: u64,
) {
  set_time_limit(5m)
  with_server(() => {
    var rng = random.new(seed)
    _ = (add_plant("Ghent"), add_plant("Turin"))
    for line in line_ids { _ = add_line("Line {line}", plant_of_line(line)) }
    base = drawn.draw_list(edit rng, line_ids)
    _ = save_master(base)
    for index in 0..3 {
      _ = add_variant("Variant {index}", 1 + index / 2, drawn.some_of(edit rng, drawn.options, 2))
    }

    drafts = ["A", "B", "C", "D"].map(
      name => draft_with(name, list => release_model.draw_edits(edit rng, edit list))
    )
    for draft in drafts {
      if rng.below(3) == 0 {
        expect edit_list("", list => release_model.draw_edits(edit rng, edit list)).status() == 200
      }

      match release_model.released(base, list_of(draft), list_of("")) {
        some(expected) => check_release(draft, expected)
        none => expect refusal(impact_of(draft)) == "409 edit_conflict"
      }
    }
  })
}

test "variants with too many options to hold are refused, before any is read" {
  with_server(() => {
    _ = set_up_example()
    draft = add_draft("A")
    by_hand(["update variant set options = array_fill('mirror'::text, array[666667])"])
    expect refusal(impact_of(draft)) == "422 too_much_to_check"
  })
}

// ## Changes of options

// README.md's example, with two more options.
fn set_up_options() {
  _ = set_up_example()
  expect edit_list("", list => list.options.append(["heater", "tow"])).status() == 200
}

const comfort_options: Str = "/variants/2/options"

test "a change of options doesn't undo one that its engineer hasn't seen" {
  with_server(() => {
    set_up_options()
    expect put_options(2, ["mirror", "heater"]).status() == 204
    eve = add_engineer("eve")
    for body in [`{"options":["mirror","tow"]}`, `{"was":null,"options":["mirror","tow"]}`] {
      expect eve.put(comfort_options, body).status() == 400
    }

    stale = change_from(["mirror"], ["mirror", "tow"])
    expect refusal(eve.put(comfort_options, stale)) == "409 stale_options"
    expect eve.put("/variants/9/options", stale).status() == 404
    expect options_of(2) == ["heater", "mirror"]
  })
}

test "a repeated change of options gets its first reply" {
  with_server(() => {
    set_up_options()
    client = admin().with_header("idempotency-key", "the-first-change")
    for _ in 0..2 {
      expect client.put(comfort_options, change_from(["mirror"], ["tow"])).status() == 204
    }
  })
}

test "a variant with the most options that can be sent can be given as many others" {
  with_server(() => {
    _ = set_up_example()
    names = List.filled_by(1525, i => i.zero_pad(40))
    _ = edit_list("", list => for name in names { list.options.push(name) })
    expect put_options(1, names[..1523]).status() == 204
    expect put_options(1, names[2..]).status() == 204
    expect put_options(1, names[1..]).status() == 413 and options_of(1) == names[2..]
  })
}

// `seen` has what each engineer last read or saved.
test "a change of options is accepted just if it was made from those that it replaces" (seed: u64) {
  set_time_limit(120s)
  with_server(() => {
    var rng = random.new(seed)
    set_up_options()
    var current: List<Text> = ["mirror"]
    var seen = List.filled(3, current)
    for _ in 0..20 {
      who = rng.below(seen.size)
      if rng.below(3) == 0 { seen[who] = current }
      wanted = drawn.some_of<Text>(edit rng, ["heater", "mirror", "tow"], 2)
      var was = seen[who] + drawn.some_of(edit rng, seen[who], 3)
      rng.shuffle(edit was)

      reply = admin().put(comfort_options, change_from(was, wanted))
      if seen[who] == current {
        expect reply.status() == 204
        (seen[who], current) = (wanted, wanted)
      } else {
        expect refusal(reply) == "409 stale_options"
      }

      expect options_of(2) == current
    }
  })
}

test "engineers who each add an option at the same time, and try again if told, lose none" {
  with_server(() => {
    _ = set_up_example()
    added = List.filled_by(6, i => "extra{i}")
    _ = edit_list("", list => for option in added { list.options.push(option) })
    tries = tasks.map_index(added.size, i => {
      for count in 1..=added.size {
        was = options_of(2)
        reply = admin().put(comfort_options, change_from(was, was + [added[i]]))
        if reply.status() == 204 { return count }
        expect refusal(reply) == "409 stale_options"
      }

      panic("it was refused more often than the others saved")
    })

    expect options_of(2) == added + ["mirror"] and tries.sum() > added.size
  })
}

test "a variant keeps an option without which its table would be refused" {
  with_server(() => {
    set_up_options()
    give_base(["mirror"])
    expect release(draft_with("A", list => list.wires[1].when = needing("mirror"))).status() == 200

    refused = put_options(1, [])
    expect refused.status() == 409 and refused.text_at("code") == "breaks_tables"
    expect refused.text_at("error") == "Variant 1 would be left with no table on line 1."
    expect options_of(1) == ["mirror"] and rows_in(base_table()) == "S1:W1 S1:W2 S1:W3"
  })
}

// For each of plant 1's lines, whether the variant's lookup gets a table.
fn has_tables(variant: Int) -> List<Bool> {
  [1, 2].map(line => admin().get("/variants/{variant}/lines/{line}/splices").status() == 200)
}

// A new variant with the same options shows what the change would do.
test "a change of options is refused just if it would take a working table from a line" (
  seed: u64,
) {
  set_time_limit(5m)
  with_server(() => {
    var rng = random.new(seed)
    _ = (add_plant("Ghent"), add_plant("Turin"))
    for line in line_ids { _ = add_line("Line {line}", plant_of_line(line)) }

    // A splice whose wires have conditions of their own often has a loose end on some line.
    var list = drawn.draw_list(edit rng, line_ids)
    list.splices.push(Point { name: "Frail", x_mm: 0, y_mm: 0 })
    for name in ["F1", "F2"] {
      list.wires.push(wire(name, "Frail", "X1", when: Condition {
        any_of: [drawn.pick(edit rng, drawn.options)],
        except_lines: drawn.some_of(edit rng, line_ids, 4),
      }))
    }

    _ = (save_master(list), add_variant("Changing", 1, []))
    for step in 0..8 {
      wanted = drawn.some_of(edit rng, drawn.options, 2)
      (was, before) = (options_of(1), has_tables(1))
      after = has_tables(add_variant("Twin {step}", 1, wanted))
      reply = put_options(1, wanted)
      if (before[0] and not after[0]) or (before[1] and not after[1]) {
        expect reply.status() == 409 and reply.text_at("code") == "breaks_tables"
        expect options_of(1) == was and has_tables(1) == before
      } else {
        expect reply.status() == 204 and options_of(1) == wanted and has_tables(1) == after
      }
    }
  })
}

test "an impact's limits apply to the variant's own tables, after the other refusals" {
  set_time_limit(120s)
  with_server(() => {
    set_up_options()
    by_hand(["insert into line (plant_id, name) select 2, n from generate_series(1, 20000) as n"])
    expect refusal(put_options(3, ["tow"])) == "422 too_much_to_check"
      and options_of(3) == ["mirror"]
    expect refusal(admin().put("/variants/3/options", change_from([], []))) == "409 stale_options"
    give_base(["tow"])
  })
}

type Rival = harmless_save | save | release | new_line

fn Rival.call(self, draft: Str) -> Reply {
  match self {
    :harmless_save => edit_list("", list => list.wires[1].length_mm = 510)
    :save => edit_list("", list => list.wires[1].when = needing("heater"))
    :release => release(draft)
    :new_line => post_line("East", 1)
  }
}

// Each rival but the first gives Base a table that needs `heater`. It comes when the change has
// been tried, and is waiting to be written.
test "a change of options doesn't take a table that comes to need them while it's being saved" {
  rival = each(Rival.all)
  with_server(() => {
    set_up_options()
    give_base(["heater"])
    _ = edit_list("", list => {
      list.splices.push(Point { name: "S2", x_mm: 0, y_mm: 0 })
      list.wires.push(wire("W4", "S2", "X1", when: Condition { except_lines: [1] }))
      list.wires.push(wire("W5", "S2", "X2", when: Condition {
        except_lines: [1],
        all_of: ["heater"],
      }))
    })

    draft = draft_with("A", list => list.wires[1].when = needing("heater"))
    reply = during_transaction(
      ["lock table variant in share mode"],
      [],
      callers: 1,
      _ => put_options(1, []),
      meanwhile: () => { expect rival.call(draft).status() < 300 },
    )[0]

    if rival is :harmless_save {
      expect reply.status() == 204 and options_of(1) == []
    } else {
      expect reply.status() == 409 and reply.text_at("code") == "breaks_tables"
      expect options_of(1) == ["heater"]
    }

    expect base_table().status() == 200
  })
}

// README.md's example, with the heater's W4 in place of W3.
fn set_up_heater_alone() {
  _ = set_up_example()
  add_heater()
  expect edit_list("", list => { _ = list.wires.remove(2) }).int_at("revision") == 3
}

const with_heater: Str = "S1:W1 S1:W2 S1:W4"

test "`was` may have any order and repeats, and of two changes at the same time one is told" {
  with_server(() => {
    set_up_heater_alone()
    both: List<Text> = ["heater", "mirror"]
    expect admin().put(comfort_options, change_from(["mirror"], both.reversed())).status() == 204
    expect rows_of(2) == with_heater
    expect refusal(admin().put(comfort_options, change_from(["mirror"], []))) == "409 stale_options"
    expect admin().put(comfort_options, `{"options":[]}`).status() == 400
    expect refusal(admin().put(comfort_options, change_from([], ["sunroof"])))
      == "400 unknown_option"
    expect options_of(2) == both
    expect admin().put(comfort_options, change_from(["mirror"] + both, ["heater"])).status() == 204

    wanted: List<List<Text>> = [["heater"], both]
    replies = tasks.map_index(
      2,
      i => admin().put("/variants/3/options", change_from(["mirror"], wanted[i])),
    )
    winner = replies.find_where(reply => reply.status() == 204) else panic("neither was saved")
    expect refusal(replies[1 - winner]) == "409 stale_options" and options_of(3) == wanted[winner]
  })
}

test "a change of options is stopped by a table that works, and not by one that's refused already" {
  with_server(() => {
    set_up_heater_alone()
    for variant in 1..=3 { expect put_options(variant, ["heater"]).status() == 204 }
    draft = draft_with("Heated", list => list.wires[1].when = needing("heater"))
    expect release(draft).int_at("revision") == 4
    expect refusal(put_options(1, [])) == "409 breaks_tables"
    expect refusal(admin().put("/variants/1/options", change_from([], []))) == "409 stale_options"
    expect options_of(1) == ["heater"] and rows_of(1) == with_heater

    bare = add_variant("Bare", 1, [])
    table = "/variants/{bare}/lines/1/splices"
    expect refusal(admin().get(table)) == "409 loose_end"
    expect put_options(bare, ["mirror"]).status() == 204
    expect refusal(admin().get(table)) == "409 loose_end"
    expect put_options(bare, ["mirror", "heater"]).status() == 204 and rows_of(bare) == with_heater
  })
}

// ## Faults, and keeping plants apart

// In each of these, Ann of Ghent has to be sent the same bytes whichever way things are in Turin.
