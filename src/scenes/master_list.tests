// Reading and saving the master list.
import tasks
import server/scenarios { becomes_true }
import ../harness { Condition }
import ../main { with_server }
import ../samples { door, wire }
import ./helpers/calls {
  add_draft, add_engineer, add_line, add_line_staff, add_plant, admin, draft_with, refusal, release,
  revised, save_master, stamped,
}
import ./helpers/sites { set_up_door, set_up_ghent }

with main

test "the master list reads back as it was saved, for engineers only" {
  with_server(() => {
    plant = add_plant("Ghent")
    (north, south) = (add_line("North", plant), add_line("South", plant))
    var list = door()
    list.wires.push(wire("A0", "X2", "X1", colour: "grün/weiß", when: Condition {
      any_of: ["mirror", "central_lock"],
      none_of: ["mirror"],
      only_lines: [south, north],
      except_lines: [north],
    }))

    (eve, ann) = (add_engineer("eve"), add_line_staff("ann", plant))
    expect eve.get("/master").int_at("revision") == 0
    expect eve.put("/master", revised(0, list)).int_at("revision") == 1
    expect eve.get("/master").body == revised(1, list)
    expect ann.get("/master").status() == 403
    expect ann.put("/master", revised(1, door())).status() == 403
  })
}

test "empty conditions may be written out in a save, and are left out when it's read" {
  with_server(() => {
    empty = `"all_of":[],"any_of":[],"none_of":[],"only_lines":[]`
    body = revised(0, door())
      .replace(`"length_mm":1000`, `"length_mm":1000,"when":{` + empty + "}")
      .replace(`"all_of":["mirror"]`, `"all_of":["mirror"],"except_lines":[]`)
    expect admin().put("/master", body).status() == 200

    read = admin().get("/master")
    expect not read.json_at("wires.0").contains("when")
    expect read.json_at("wires.4.when") == `{"all_of":["mirror"]}`
  })
}

test "a colour that looks like an empty condition reads back, from a draft and once it's released" {
  with_server(() => {
    _ = set_up_ghent()
    draft = draft_with("A", list => list.wires[0].colour = `,"when":{}`)
    w1 = `{"name":"W1","from":"X1","to":"S1","colour":",\"when\":{}","gauge":1.50,"length_mm":400}`
    expect admin().get("{draft}/master").json_at("wires.0") == w1
    expect release(draft).status() == 200 and admin().get("/master").json_at("wires.0") == w1
  })
}

test "a master list with a mistake is refused, and changes nothing" {
  with_server(() => {
    stamp = save_master(door()).text_at("stamp")
    var list = door()
    list.wires.push(wire("W6", "S1", "X9"))
    refused = save_master(list)
    expect refused.status() == 400 and refused.text_at("code") == "unknown_point"
    expect refused.text_at("error") == "Wire W6 ends in X9, which isn't a connector or a splice."

    for (good, bad) in [
      (`"length_mm":200`, `"length_mm":0`),
      (`"length_mm":200`, `"length_mm":200.5`),
      (`"gauge":0.35`, `"gauge":0`),
      (`"gauge":0.35`, `"gauge":0.355`),
      (`"name":"W2"`, `"name":"W1"`),
      (`"name":"W2"`, `"name":"W2+"`),
      (`"to":"X2"`, `"to":"S1"`),
      (`"all_of":["mirror"]`, `"allof":["mirror"]`),
      (`"all_of":["mirror"]`, `"all_of":["miror"]`),
      (`"all_of":["mirror"]`, `"only_lines":[1]`),
    ] {
      expect admin().put("/master", revised(1, door()).replace(good, bad)).status() == 400
    }

    expect admin().get("/master").body == stamped(1, stamp, door())
  })
}

test "a stale save is told so before its mistake, in a draft as in the master list" {
  is_of_draft = each(true, false)
  with_server(() => {
    _ = set_up_ghent()
    path = if is_of_draft { "{add_draft("A")}/master" } else { "/master" }
    first = admin().get(path).body
    expect admin().put(path, first).status() == 200
    current = admin().get(path).body

    for colour in [`"r\u0000d"`, `"\u0000"`, `"\\\u0000"`] {
      refused = admin().put(path, current.replace(`"red"`, colour))
      expect refused.status() == 400 and refused.text_at("error") == "a value is invalid"
    }

    (good, bad) = (`"from":"X1"`, `"from":"X9"`)
    expect refusal(admin().put(path, current.replace(good, bad))) == "400 unknown_point"
    expect refusal(admin().put(path, first.replace(good, bad))) == "409 stale_revision"
    expect admin().get(path).body == current

    // This only spells a NUL.
    expect admin().put(path, current.replace(`"red"`, `"\\u0000"`)).status() == 200
  })
}

test "the empty list can be saved as it's read, and a repeated save gets its first stamp" {
  with_server(() => {
    empty = admin().get("/master").body
    client = admin().with_header("idempotency-key", "the-first-save")
    saved = client.put("/master", empty)
    expect saved.status() == 200 and client.put("/master", empty).body == saved.body
  })
}

test "when two engineers save the same revision at once, one of them is told" {
  with_server(() => {
    _ = save_master(door())
    var lists = [door(), door()]
    lists[0].wires.push(wire("W6", "X1", "X2"))
    lists[1].wires.push(wire("W7", "X3", "X4"))
    bodies = lists.map(list => revised(1, list))
    replies = tasks.map_index(2, i => admin().put("/master", bodies[i]))
    winner = replies.find_where(reply => reply.status() == 200) else panic("nobody could save")
    expect replies[1 - winner].text_at("code") == "stale_revision"
    expect admin().get("/master").body == revised(2, lists[winner])
  })
}

test "a save is whole or not made at all, whatever fails" {
  set_time_limit(120s)
  with_server(() => {
    ann = set_up_door()
    var list = door()
    for edit each in list.wires { each.length_mm = 7 }
    (unchanged, body) = (revised(1, door()), revised(1, list))
    reply = simulate(() => admin().put("/master", body))

    expect becomes_true(1m, () => admin().get("/master").end is :status(200))
    kept = admin().get("/master").body
    is_saved = kept == revised(2, list)
    expect is_saved or (kept == unchanged and reply.end is not :status(200))
    expect ann.get("/variants/2/lines/1/splices").int_at("items.0.length_mm")
      == if is_saved { 21 } else { 2451 }
  })
}
