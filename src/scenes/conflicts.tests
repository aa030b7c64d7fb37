// Conflicts between a draft and the master list.
import server/scenarios { Reply }
import ../harness { Wire }
import ../main { with_server }
import ../samples { example_list, needing, wire }
import ./helpers/calls {
  add_copy, admin, changes_in, draft_with, edit_list, impact_items, impact_of, lengths_in, list_of,
  refusal, release, rows_of, save_master,
}
import ./helpers/sites { add_heater, all_changed, give_base, set_up_example, set_up_ghent }

with main

// The sentence of an `edit_conflict`.
fn conflict_in(reply: Reply) -> Text {
  expect refusal(reply) == "409 edit_conflict"
  reply.text_at("error").trim_prefix("The draft and the master list have both changed the ")
}

test "a release leaves a conflict in each draft that changed its wire another way" {
  with_server(() => {
    _ = set_up_example()
    b = draft_with("B", list => list.wires[1].when = needing("mirror"))
    add_heater()
    give_base(["heater"])
    d = draft_with("D", list => list.wires[1].length_mm = 510)
    e = draft_with("E", list => list.wires[1].colour = "BLUE")
    f = draft_with("F", list => {
      list.wires[1].length_mm = 510
      list.wires.reverse()
    })

    expect impact_items(e) == all_changed and release(d).int_at("revision") == 3
    for refused in [impact_of(e), impact_of(b)] {
      expect refusal(refused) == "409 edit_conflict"
      expect refused.text_at("error")
        == "The draft and the master list have both changed the wire W2."
    }

    expect impact_items(f) == [] and release(f).int_at("revision") == 4
    expect lengths_in(list_of("")) == "W1=400 W2=510 W3=250 W4=250"
    expect admin().delete(b).status() == 204 and admin().delete(e).status() == 204
    expect admin().get("/drafts").int_at("items.size") == 0
  })
}

test "getting past a conflict can bring back a value that a later save took out" {
  with_server(() => {
    _ = set_up_ghent()
    draft = draft_with("A", list => list.wires[0].length_mm = 410)
    _ = save_master(example_list(999))
    expect conflict_in(impact_of(draft)) == "wire W1."

    _ = (edit_list(draft, list => list.wires[0].length_mm = 999), save_master(example_list(400)))
    expect release(draft).status() == 200 and list_of("") == example_list(999)
  })
}

// ## Renamed wires

test "a wire that two drafts rename differently isn't built twice" {
  with_server(() => {
    _ = set_up_example()
    first = draft_with("A", list => list.wires[2].name = "W3A")
    second = draft_with("B", list => list.wires[2].name = "W3B")
    expect release(first).status() == 200
    expect conflict_in(impact_of(second)) == "wire W3."
  })
}

test "a rename doesn't bring back a wire that a save has removed, even in a copy of its draft" {
  with_server(() => {
    _ = set_up_example()
    original = draft_with("A", list => list.wires[2].name = "W3A")
    _ = edit_list("", list => list.wires.truncate(2))
    copied = add_copy("B", original)
    for draft in [original, copied, add_copy("C", copied)] {
      expect conflict_in(impact_of(draft)) == "wire W3."
    }
  })
}

test "a second rename of a wire conflicts unless it's the same, or the old wire is put back" {
  with_server(() => {
    _ = set_up_example()
    w3 = list_of("").wires[2]
    t = draft_with("T", list => list.wires[2].name = "W3A")
    u = draft_with("U", list => list.wires[2] = Wire { ..w3, name: "W3B", from: "X3", to: "S1" })
    v = draft_with("V", list => list.wires[2].name = "W3A")
    expect release(t).int_at("revision") == 2

    for refused in [impact_of(u), changes_in(u, 2, 1), impact_of(add_copy("Copy", u))] {
      expect conflict_in(refused) == "wire W3."
    }

    expect impact_items(v) == [] and rows_of(2) == "S1:W1 S1:W2 S1:W3A"
    _ = edit_list(u, list => list.wires.push(w3))
    expect impact_items(u) == ["2 1 0 1", "3 2 0 1"]
  })
}

test "a rename's conflict goes with the new wire, and a wire between other points has none" {
  with_server(() => {
    _ = set_up_example()
    y = draft_with("Y", list => list.wires[2].name = "W3A")
    z = draft_with("Z", list => list.wires[2] = wire("W5", "X1", "X2"))
    expect edit_list("", list => list.wires.truncate(2)).int_at("revision") == 2
    expect conflict_in(impact_of(y)) == "wire W3."

    _ = edit_list(y, list => list.wires.truncate(2))
    expect impact_items(y) == [] and impact_items(z) == ["1 1 0 1", "2 1 0 1", "3 2 0 1"]
  })
}

test "a rename's conflict is named after any other, and one that moves an end is missed" {
  with_server(() => {
    _ = set_up_ghent()
    a = draft_with("A", list => (list.wires[2].name, list.wires[0].length_mm) = ("W3A", 410))
    b = draft_with("B", list => (list.wires[2].name, list.wires[2].to) = ("W3B", "X2"))
    _ = edit_list("", list => {
      list.wires.truncate(2)
      list.wires[0].length_mm = 420
    })

    expect conflict_in(impact_of(a)) == "wire W1."
    _ = edit_list(a, list => list.wires[0].length_mm = 420)
    expect conflict_in(impact_of(a)) == "wire W3."
    expect release(b).status() == 200 and rows_of(2) == "S1:W1 S1:W2 S1:W3B"
  })
}
