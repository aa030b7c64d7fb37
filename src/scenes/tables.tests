// Looking up a variant's table on a line.
import tasks
import server/scenarios { kill, start }
import ../main { with_server }
import ../samples { door, wire }
import ./helpers/by_hand { by_hand }
import ./helpers/calls {
  add_line, admin, draft_with, edit_list, impact_items, items_in, put_options, revised, rows_in,
  save_master,
}
import ./helpers/sites { base_table, full_table, set_up_door, set_up_ghent }

with main

test "a table has the variant's wires, in order of position" {
  with_server(() => {
    ann = set_up_door()
    expect rows_in(ann.get(full_table)) == "S2:W3 S2:W4 S2:W5 S1:W1 S1:W2 S1:W3"
    expect ann.get("/variants/2/lines/1/splices").body
      == `{"revision":1,"count":1,"items":[`
        + `{"splice":null,"x_mm":0,"y_mm":0,"wire":"W1+W3+W4","colour":"black","gauge":2.50,`
        + `"length_mm":2451,"from":"X1","to":"X3","to_kind":"connector"}]}`
  })
}

test "a table follows the line, and each change to the master list or the options" {
  with_server(() => {
    ann = set_up_door()
    south = add_line("South", 1)
    on_south = "/variants/1/lines/{south}/splices"
    expect ann.get(on_south).int_at("count") == 6

    var list = door()
    list.wires[1].when.except_lines = [south]
    _ = save_master(list)
    expect rows_in(ann.get(on_south)) == "S2:W1+W3 S2:W4 S2:W5"
    expect ann.get(full_table).int_at("count") == 6

    _ = put_options(1, ["central_lock"])
    expect rows_in(ann.get(full_table)) == "S1:W1 S1:W2 S1:W3+W4"
  })
}

// Base's only row, as its wire, its ends, its x_mm and its length.
fn base_row() -> Text {
  [row] = items_in(base_table()) else panic("Base has one row")
  "{row.wire} {row.from} {row.to} {row.x_mm} {row.length_mm}"
}

test "a merged wire follows the order of the master list, which a draft can't change" {
  with_server(() => {
    _ = set_up_ghent()
    expect impact_items(draft_with("A", list => list.wires.reverse())) == []
    expect base_row() == "W1+W2 X1 X2 0 900"
    _ = edit_list("", list => list.wires.reverse())
    expect base_row() == "W2+W1 X2 X1 900 900"
  })
}

test "two wires on the same side of a splice merge" {
  with_server(() => {
    _ = set_up_ghent()
    _ = edit_list("", list => list.wires[1].to = "X1")
    expect base_row() == "W1+W2 X1 X1 0 900"
  })
}

test "a variant that can't be built gets no table, and is told which splice is at fault" {
  with_server(() => {
    ann = set_up_door()
    var list = door()
    list.wires[3].when.all_of = ["mirror"]
    _ = save_master(list)
    refused = ann.get("/variants/2/lines/1/splices")
    expect refused.status() == 409 and refused.text_at("code") == "loose_end"
    expect refused.text_at("error").starts_with("Splice S2 ")
    expect ann.get(full_table).status() == 200

    list.wires[3] = wire("W4", "S2", "S1")
    _ = save_master(list)
    expect ann.get("/variants/2/lines/1/splices").text_at("code") == "closed_loop"
  })
}

test "a table is worked out once, and then kept" {
  with_server(() => {
    ann = set_up_door()
    first = ann.get(full_table).body

    // Nothing can change a wire at the same revision, unless it takes the database's rule away.
    by_hand([
      "drop trigger require_new_revision on master_wire",
      "update master_wire set length_mm = 1",
    ])

    expect ann.get(full_table).body == first
    kill()
    start([])
    expect ann.get(full_table).int_at("items.0.length_mm") == 1
  })
}

test "a table that's read during a save is wholly of one revision" {
  with_server(() => {
    ann = set_up_door()
    for revision in 1..=5 {
      var list = door()
      for edit each in list.wires { each.length_mm = revision + 1 }
      body = revised(revision, list)
      _ = tasks.map_index(4, i => {
        if i == 0 { return admin().put("/master", body).status() }
        _ = tasks.sleep(1ms * (i * revision - 1))
        page = ann.get("/variants/2/lines/1/splices")
        shown = page.int_at("revision")
        expect page.int_at("items.0.length_mm") == if shown == 1 { 2451 } else { 3 * shown }
        page.status()
      })
    }

    expect ann.get("/variants/2/lines/1/splices").int_at("items.0.length_mm") == 18
  })
}

test "stations that share an account all get their turn" {
  with_server(() => {
    ann = set_up_door()
    expect tasks.map_index(40, _ => ann.get(full_table).int_at("count")).all(count => count == 6)
  })
}
