// What a draft would do to the tables.
import ../harness { Point }
import ../main { with_server }
import ../samples { door, door_with_lengths, wire }
import ./helpers/by_hand { by_hand }
import ./helpers/calls {
  add_draft, add_line, add_plant, admin, changes_in, draft_with, drafts_listed, edit_list,
  impact_items, impact_of, refusal, revised, save_master,
}
import ./helpers/sites {
  add_heater, full_table, give_base, loose_s1, set_up_door, set_up_example, with_mirror_changed,
}

with main

test "a longer wire is one row removed and one added, in each table that has it" {
  with_server(() => {
    _ = set_up_example()
    a = draft_with("A", list => list.wires[2].length_mm = 300)
    expect impact_of(a).int_at("tables") == 3 and impact_items(a) == with_mirror_changed
    w3 = admin().get("/variants/2/lines/1/splices").json_at("items.2")
    expect w3.contains(`"wire":"W3"`) and w3.contains(`"length_mm":250`)
    expect changes_in(a, 2, 1).body
      == `{"removed":[` + w3 + `],"added":[` + w3.replace("250", "300") + "]}"
    expect changes_in(a, 1, 1).body == `{"removed":[],"added":[]}`
    expect changes_in(a, 3, 1).status() == 404
  })
}

test "an impact lists the tables whose rows or refusal would differ" {
  with_server(() => {
    _ = set_up_example()
    _ = add_line("East", 1)
    expect impact_of(add_draft("Same")).int_at("tables") == 5
    expect impact_items("/drafts/1") == []
    expect impact_of("/drafts/9").status() == 404

    moved = draft_with("Moved", list => list.splices[0].y_mm = 1)
    expect impact_items(moved) == ["2 1 3 3", "2 3 3 3", "3 2 3 3"]

    broken = draft_with("Broken", list => list.wires[1].when.except_lines = [3])
    expect impact_items(broken) == ["1 3 1 0 after {loose_s1}", "2 3 3 1"]

    // A table that's refused either way is only listed if its refusal changes.
    _ = edit_list("", list => list.wires[1].when.except_lines = [3])
    expect impact_items(broken) == []
    renamed = draft_with("Renamed", list => {
      list.splices[0].name = "S2"
      (list.wires[0].to, list.wires[1].from, list.wires[2].from) = ("S2", "S2", "S2")
    })

    expect impact_items(renamed)[0]
      == "1 3 0 0 before {loose_s1} after {loose_s1.replace("S1", "S2")}"
  })
}

test "a table's changes are its rows as they're shown, in order of position" {
  with_server(() => {
    ann = set_up_door()
    draft = draft_with("A", list => for edit each in list.wires { each.length_mm = 7 })
    (changes, before) = (changes_in(draft, 1, 1), ann.get(full_table))
    expect changes.json_at("removed") == before.json_at("items")
    _ = save_master(door_with_lengths(7))
    expect changes.json_at("added") == ann.get(full_table).json_at("items")
    expect changes_in(draft, 1, 1).body == `{"removed":[],"added":[]}`

    // A table that's missing gets 404 even if the draft conflicts.
    _ = (save_master(door_with_lengths(8)), add_line("South", add_plant("Graz")))
    expect refusal(changes_in(draft, 1, 1)) == "409 edit_conflict"
    for (variant, line) in [(9, 1), (1, 9), (1, 2)] {
      expect changes_in(draft, variant, line).status() == 404
    }

    expect changes_in("/drafts/9", 1, 1).status() == 404
  })
}

// ## Impacts that are refused

test "an impact is refused as a save of its list would be" {
  with_server(() => {
    _ = set_up_example()
    added = Point { name: "P", x_mm: 0, y_mm: 0 }
    clashing = draft_with("Clashing", list => list.connectors.push(added))
    crowded = draft_with("Crowded", list => list.options.append(List.filled_by(9999, i => "o{i}")))
    _ = edit_list("", list => {
      list.splices.push(added)
      list.options.push("heater")
    })

    expect refusal(impact_of(clashing)) == "400 repeated_name"
    too_many = revised(2, door()).replace(`"options":[`, `"options":[` + `"a",`.repeat(10_000))
    expect impact_of(crowded).status() == 400
    expect impact_of(crowded).body == admin().put("/master", too_many).body
  })
}

test "an impact is refused if its list lacks a wire's end, or an option that's in use" {
  with_server(() => {
    _ = set_up_example()
    add_heater()
    give_base(["heater"])
    _ = edit_list("", list => list.connectors.push(Point { name: "X4", x_mm: 0, y_mm: 0 }))
    g = draft_with("G", list => list.wires.push(wire("W5", "X1", "X4")))
    expect edit_list("", list => list.connectors.truncate(3)).int_at("revision") == 4
    expect refusal(impact_of(g)) == "400 unknown_point"

    h = draft_with("H", list => {
      list.options = ["mirror"]
      list.wires.truncate(3)
    })

    expect refusal(impact_of(h)) == "409 option_in_use"
    expect drafts_listed() == "G@3 H@4"
  })
}

test "variants with too many options to hold are refused, before any is read" {
  with_server(() => {
    _ = set_up_example()
    draft = add_draft("A")
    by_hand(["update variant set options = array_fill('mirror'::text, array[666667])"])
    expect refusal(impact_of(draft)) == "422 too_much_to_check"
  })
}
