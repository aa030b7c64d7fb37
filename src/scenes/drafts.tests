// Making, saving and discarding drafts.
import json
import tasks
import server/scenarios { kill, start }
import ../main { with_server }
import ../samples { door, example_list }
import ./helpers/calls {
  add_copy, add_draft, add_engineer, admin, changes_in, draft_with, impact_items, impact_of,
  list_of, named, refusal, release, save_master, seal_of, stamped,
}
import ./helpers/sites {
  comfort_w3, set_up_door, set_up_example, set_up_ghent, tables_to_try, with_mirror_changed,
}

with main

test "drafts have names of their own, and are listed in pages until they're discarded" {
  with_server(() => {
    _ = set_up_example()
    eve = add_engineer("eve")
    made = eve.post("/drafts", named("A"))
    expect made.status() == 201 and made.body == `{"id":1}`
    _ = save_master(example_list(410))
    _ = add_draft("B")
    expect refusal(eve.post("/drafts", named("A"))) == "409 name_taken"
    expect eve.post("/drafts", named(" ")).status() == 400

    first = eve.get("/drafts?limit=1")
    expect first.json_at("items") == `[{"id":1,"name":"A","base_revision":1}]`
    expect eve.get("/drafts?after={first.text_at("next")}").body
      == `{"items":[{"id":2,"name":"B","base_revision":2}]}`

    expect eve.delete("/drafts/1").status() == 204 and eve.delete("/drafts/1").status() == 404
    expect eve.get("/drafts").int_at("items.size") == 1
    expect eve.post("/drafts", named("A")).status() == 201
  })
}

test "a draft starts as the master list, and has revisions and stamps of its own" {
  with_server(() => {
    ann = set_up_example()
    (a, b) = (add_draft("A"), add_draft("B"))
    stamp = admin().get("{a}/master").text_at("stamp")
    expect admin().get("{a}/master").body == stamped(1, stamp, example_list(400))

    body = stamped(1, stamp, example_list(410))
    for other in ["/master", "{b}/master"] {
      expect refusal(admin().put(other, body)) == "409 stale_revision"
    }

    saved = admin().put("{a}/master", body)
    expect saved.int_at("revision") == 2 and saved.text_at("stamp") != stamp
    for stale in [body, stamped(2, stamp, door()), stamped(0, none, door())] {
      expect refusal(admin().put("{a}/master", stale)) == "409 stale_revision"
    }

    expect refusal(admin().put("{a}/master", stamped(2, none, door()))) == "400 no_stamp"
    expect admin().get("/drafts/9/master").status() == 404
    expect admin().put("/drafts/9/master", body).status() == 404

    kill()
    start([])
    expect admin().get("{a}/master").body == stamped(2, saved.text_at("stamp"), example_list(410))
    expect list_of(b) == example_list(400) and list_of("") == example_list(400)
    expect ann.get("/variants/1/lines/1/splices").int_at("items.0.length_mm") == 900
  })
}

test "a saved draft outlasts a restart, and isn't yet in any table" {
  with_server(() => {
    ann = set_up_example()
    a = add_draft("A")
    expect admin().get("/drafts").json_at("items") == `[{"id":1,"name":"A","base_revision":1}]`
    expect refusal(admin().post("/drafts", named("A"))) == "409 name_taken"
    stamp = admin().get("{a}/master").text_at("stamp")
    expect admin().get("{a}/master").body == stamped(1, stamp, list_of(""))
    expect stamp != admin().get("/master").text_at("stamp")
    expect impact_of(a).int_at("tables") == 3 and impact_items(a) == []

    var list = example_list(400)
    list.wires[2].length_mm = 300
    body = stamped(1, stamp, list)
    expect admin().put("{a}/master", body).int_at("revision") == 2
    expect refusal(admin().put("{a}/master", body)) == "409 stale_revision"
    expect refusal(admin().put("/master", admin().get("{a}/master").body)) == "409 stale_revision"

    kill()
    start([])
    expect list_of(a) == list
    comfort = comfort_w3(ann)
    expect comfort.int_at("revision") == 1 and comfort.int_at("items.0.length_mm") == 250
  })
}

test "a save to a draft that doesn't exist is told so, even if it has no stamp" {
  with_server(() => {
    _ = set_up_ghent()
    expect admin().put("/drafts/9/master", stamped(1, none, example_list(400))).status() == 404
  })
}

test "a draft refuses what the master list does, except for dropping an option that's in use" {
  with_server(() => {
    _ = set_up_example()
    draft = add_draft("A")
    (live, drafted) = (admin().get("/master").body, admin().get("{draft}/master").body)
    for (good, bad) in [
      (`"length_mm":400`, `"length_mm":0`),
      (`"name":"W2"`, `"name":"W1"`),
      (`"to":"X2"`, `"to":"X9"`),
      (`"to":"X2"`, `"to":"S1"`),
      (`"colour":"red"`, `"colour":"r\u0000d"`),
      (`"all_of":["mirror"]`, `"all_of":["miror"]`),
      (`"all_of":["mirror"]`, `"only_lines":[3]`),
      (`"all_of":[`, `"all_of":[` + `"mirror",`.repeat(10_000)),
    ] {
      refused = admin().put("{draft}/master", drafted.replace(good, bad))
      expect refused.status() == 400
      expect refused.body == admin().put("/master", live.replace(good, bad)).body
    }

    expect admin().get("{draft}/master").body == drafted
    expect refusal(admin().put("/master", live.replace("mirror", "lock"))) == "409 option_in_use"
    expect admin().put("{draft}/master", drafted.replace("mirror", "lock")).status() == 200
  })
}

test "when two engineers save the same revision of a draft at once, one of them is told" {
  with_server(() => {
    _ = set_up_example()
    path = "{add_draft("A")}/master"
    stamp = admin().get(path).text_at("stamp")
    replies = tasks.map_index(2, i => admin().put(path, stamped(1, stamp, example_list(410 + i))))
    winner = replies.find_where(reply => reply.status() == 200) else panic("nobody could save")
    expect refusal(replies[1 - winner]) == "409 stale_revision"
    expect admin().get(path).int_at("wires.0.length_mm") == 410 + winner
  })
}

test "engineers can make, save and try many drafts at the same time" {
  with_server(() => {
    _ = set_up_example()
    found = tasks.map_index(12, i => {
      impact_items(draft_with("Draft {i}", list => list.wires[2].length_mm = i + 1))
    })

    expect found.all(items => items == with_mirror_changed)
  })
}

// ## What line staff see

test "line staff may use none of a draft's routes" {
  with_server(() => {
    ann = set_up_example()
    a = draft_with("A", list => list.wires[2].length_mm = 300)
    for refused in [
      ann.post("/drafts", named("Mine")),
      ann.get("/drafts"),
      ann.delete(a),
      ann.get("{a}/master"),
      ann.put("{a}/master", admin().get("{a}/master").body),
      ann.get("{a}/impact"),
      ann.get("{a}/variants/2/lines/1/changes"),
      ann.post("{a}/release", json.object().put("seal", seal_of(a)).finish()),
    ] {
      expect refused.status() == 403
    }
  })
}

test "line staff are sent the same bytes after a draft is made, saved, tried and refused" {
  with_server(() => {
    ann = set_up_door()
    paths = ["/plants", "/lines", "/variants"] + tables_to_try()
    before = paths.map(path => ann.get(path).body)
    draft = draft_with("A", list => list.wires.truncate(3))
    expect changes_in(draft, 1, 1).int_at("removed.size") > 0
    expect refusal(release(draft)) == "409 breaks_tables"
    _ = add_copy("B", draft)
    expect paths.map(path => ann.get(path).body) == before

    kill()  // This empties the cache.
    start([])
    expect paths.map(path => ann.get(path).body) == before
  })
}
