// Copying a draft.
import json
import tasks
import server/scenarios { kill, start }
import ../harness { MasterList }
import ../main { with_server }
import ../samples { needing, wire }
import ./helpers/calls {
  add_copy, admin, draft_with, drafts_listed, edit_list, id_of, impact_items, impact_of, lengths_in,
  list_of, named_from, post_copy, refusal, release, release_with, revision_of, rows_in, seal_of,
  stamped,
}
import ./helpers/sites { add_heater, base_table, comfort_w3, set_up_example, with_mirror_changed }

with main

const w1_and_w3_changed: List<Text> = ["1 1 1 1", "2 1 2 2", "3 2 2 2"]

// Takes the master list to revision 2, and adds a draft N in which W3 is longer. Returns its path.
fn add_original() -> Text {
  add_heater()
  n = draft_with("N", list => list.wires[2].length_mm = 335)
  expect edit_list(n, list => list.wires[2].length_mm = 340).int_at("revision") == 3
  n
}

test "a copy starts with its original's list, and changes nothing else" {
  with_server(() => {
    ann = set_up_example()
    n = add_original()
    (original, seal) = (admin().get("{n}/master"), seal_of(n))

    p = add_copy("P", n)
    expect drafts_listed() == "N@2 P@2"
    stamp = admin().get("{p}/master").text_at("stamp")
    expect admin().get("{p}/master").body == stamped(1, stamp, list_of(n))
    expect list_of(p).wires[2].length_mm == 340 and stamp != original.text_at("stamp")
    expect impact_items(p) == with_mirror_changed

    expect admin().get("{n}/master").body == original.body and seal_of(n) == seal
    comfort = comfort_w3(ann)
    expect comfort.int_at("revision") == 2 and comfort.int_at("items.0.length_mm") == 250
  })
}

test "a copy has saves and seals of its own" {
  with_server(() => {
    _ = set_up_example()
    n = add_original()
    p = add_copy("P", n)
    expect edit_list(p, list => list.wires[0].length_mm = 430).int_at("revision") == 2
    expect list_of(n).wires[0].length_mm == 400
    expect impact_items(p) == w1_and_w3_changed
    expect refusal(admin().put("{p}/master", admin().get("{n}/master").body))
      == "409 stale_revision"
    expect refusal(release_with(p, seal_of(n))) == "409 stale_impact"
  })
}

test "a copy of a copy outlasts its original, and its release leaves other drafts alone" {
  with_server(() => {
    ann = set_up_example()
    n = add_original()
    p = add_copy("P", n)
    _ = edit_list(p, list => list.wires[0].length_mm = 430)
    q = add_copy("Q", p)
    expect admin().delete(p).status() == 204
    kill()
    start([])
    expect revision_of(q) == 1 and lengths_in(list_of(q)) == "W1=430 W2=500 W3=340 W4=250"
    expect impact_items(q) == w1_and_w3_changed

    expect release(q).int_at("revision") == 3
    expect rows_in(base_table()) == "X1:W1+W2" and base_table().int_at("items.0.length_mm") == 930
    expect comfort_w3(ann).int_at("items.0.length_mm") == 340
    expect drafts_listed() == "N@2" and list_of(n).wires[0].length_mm == 400
    expect impact_items(n) == []
  })
}

test "a copy needs a draft that exists, a name of its own and an engineer" {
  with_server(() => {
    ann = set_up_example()
    discarded = add_copy("P", add_original())
    q = add_copy("Q", discarded)
    expect admin().delete(discarded).status() == 204
    for name in ["R", "N"] {
      expect refusal(post_copy(name, discarded)) == "400 unknown_draft"
    }

    expect refusal(post_copy("N", q)) == "409 name_taken"
    for from in [`"Q"`, json.quote(id_of(q)), "{id_of(q)}.5", "true", "[]", "1e30"] {
      expect admin().post("/drafts", named_from("R", from)).status() == 400
    }

    for from in ["0", "-1", "{Int.max_value()}"] {
      expect refusal(admin().post("/drafts", named_from("R", from))) == "400 unknown_draft"
    }

    expect ann.post("/drafts", named_from("R", id_of(q))).status() == 403
    expect drafts_listed() == "N@2 Q@2"
  })
}

test "a null `from` copies the master list, and a draft that drops an option in use can be copied" {
  with_server(() => {
    _ = set_up_example()
    _ = add_original()
    made = admin().post("/drafts", named_from("R", "null"))
    r = "/drafts/{made.int_at("id")}"
    expect made.status() == 201 and list_of(r).wires[2].length_mm == 250
    saved = edit_list(r, list => {
      list.options = ["heater"]
      _ = list.wires.remove(2)
      list.wires.reverse()
    })

    expect saved.status() == 200
    s = add_copy("S", r)
    expect lengths_in(list_of(s)) == "W4=250 W2=500 W1=400"
    expect refusal(impact_of(s)) == "409 option_in_use"
    expect admin().delete(r).status() == 204 and admin().delete(s).status() == 204
  })
}

test "a draft that would break a table can be copied, and neither can be released" {
  with_server(() => {
    _ = set_up_example()
    original = draft_with("A", list => list.wires[1].when = needing("mirror"))
    for draft in [add_copy("B", original), original] {
      expect refusal(release(draft)) == "409 breaks_tables"
    }
  })
}

// ## Which list a copy's changes are counted from

test "releasing a copy doesn't undo the edits that its original lacks" {
  with_server(() => {
    _ = set_up_example()
    _ = edit_list("", list => list.options.push("lock"))
    original = draft_with("A", list => list.wires[2].length_mm = 300)
    _ = release(draft_with("Other", list => list.wires[0].length_mm = 410))
    _ = edit_list("", list => {
      list.options = ["mirror"]
      list.wires.push(wire("W4", "X1", "X2", 900))
    })

    first = add_copy("B", original)
    second = add_copy("C", first)
    expect drafts_listed() == "A@2 B@4 C@4" and list_of(second) == list_of(original)
    expect impact_items(first) == with_mirror_changed and release(second).status() == 200
    expect lengths_in(list_of("")) == "W1=410 W2=500 W3=300 W4=900"
    expect list_of("").options == ["mirror"]
  })
}

test "copying a draft doesn't get past its conflict" {
  with_server(() => {
    _ = set_up_example()
    original = draft_with("A", list => list.wires[2].length_mm = 300)
    _ = edit_list("", list => list.wires[2].length_mm = 260)
    expect refusal(impact_of(add_copy("B", original))) == "409 edit_conflict"
  })
}

test "a copy of a draft that has all of the master list's edits starts from them" {
  with_server(() => {
    _ = set_up_example()
    original = draft_with("A", list => list.wires[2].length_mm = 300)
    expect release(add_copy("B", original)).int_at("revision") == 2

    // The original would conflict if it took its own change further, but a new draft doesn't.
    further = add_copy("C", original)
    for draft in [original, further] { _ = edit_list(draft, list => list.wires[2].length_mm = 310) }
    expect drafts_listed() == "A@1 C@2" and refusal(impact_of(original)) == "409 edit_conflict"
    expect release(further).status() == 200 and lengths_in(list_of("")) == "W1=400 W2=500 W3=310"
  })
}

// ## Races

test "a copy that races with a change to its original is of one saved list, or isn't made" {
  set_time_limit(120s)
  rival = each("save", "discard", "release")
  with_server(() => {
    _ = set_up_example()
    for round in 1..=8 {
      original = draft_with("A{round}", list => list.wires[0].length_mm = round)
      (seal, read) = (seal_of(original), admin().get("{original}/master"))
      edited = read.body.replace(`"colour":"grey`, `"colour":"grey!`)
      replies = tasks.map_index(2, i => {
        if i == 0 {
          _ = tasks.sleep(1ms * (round - 1) * (round - 1))
          return post_copy("B{round}", original)
        }

        match rival {
          "save" => admin().put("{original}/master", edited)
          "discard" => admin().delete(original)
          else => release_with(original, seal)
        }
      })

      expect replies[1].status() < 300
      if replies[0].status() == 201 {
        copied = list_of("/drafts/{replies[0].int_at("id")}")
        expect copied == json.decode<MasterList>(read.body)
          or (rival == "save" and copied == json.decode<MasterList>(edited))
      } else {
        expect rival != "save" and refusal(replies[0]) == "400 unknown_draft"
        expect not drafts_listed().contains("B{round}")
      }
    }
  })
}

test "copies that race with a save of the master list don't undo it, and only one gets a name" {
  with_server(() => {
    _ = set_up_example()
    original = draft_with("A", list => list.wires[2].length_mm = 300)
    replies = tasks.map_index(9, i => {
      if i == 8 { return edit_list("", list => list.wires[0].length_mm = 410) }
      _ = tasks.sleep(5ms * (i / 2) * (i / 2))
      post_copy("B{i / 2}", original)
    })

    expect replies[8].status() == 200
    for pair in replies[..8].chunks(2) {
      winner = pair.find_where(reply => reply.status() == 201) else panic("neither was made")
      expect refusal(pair[1 - winner]) == "409 name_taken"
      expect impact_items("/drafts/{pair[winner].int_at("id")}") == with_mirror_changed
    }
  })
}
