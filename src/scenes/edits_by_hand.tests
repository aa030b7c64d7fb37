// Editing the master list in SQL, under a running server.
import json
import sql
import server/scenarios { Reply }
import ../harness { MasterList }
import ../main { with_server }
import ../samples { door }
import ./helpers/by_hand { back_up, by_hand, during_transaction, raise_revision }
import ./helpers/calls {
  add_plant, admin, changes_in, draft_with, edit_list, impact_of, list_of, named, options_of,
  post_variant, put_options, revised, revision_of, rows_of, save_master,
}
import ./helpers/sites {
  add_heater, base_table, full_table, give_base, set_up_door, set_up_example,
}

with main

test "the database refuses a change to the master list, unless its revision is raised" {
  with_server(() => {
    ann = set_up_door()
    changes: List<sql.Statement> = [
      "insert into master_option values ('heater', 2)",
      "update master_point set x_mm = 1",
      "update master_wire set length_mm = 1",
      "delete from master_wire where name = 'W2'",
      "truncate master_wire",
    ]

    for change in changes {
      before = ann.get(full_table).body
      expect by_hand([change]) fails _
      expect ann.get(full_table).body == before
      by_hand([raise_revision(), change])
      expect ann.get(full_table).body != before
    }

    expect ann.get(full_table).body == `{"revision":6,"count":0,"items":[]}`
  })
}

test "the database never gives a revision's number to a second list" {
  with_server(() => {
    _ = save_master(door())
    expect by_hand(["update master set revision = revision", "delete from master_wire"]) fails _
    expect by_hand(["update master set revision = 0"]) fails _
    expect by_hand(["delete from master"]) fails _
    expect admin().get("/master").body == revised(1, door())
  })
}

// ## Lists that a save would have refused

test "a stored list that's badly wired gives no table, and an engineer can still mend it" {
  with_server(() => {
    ann = set_up_door()
    by_hand([raise_revision(), "update master_wire set to_point = 'S1' where name = 'W2'"])

    expect ann.get(full_table).status() == 500
    expect admin().get("/master").text_at("wires.1.to") == "S1"
    expect save_master(door()).int_at("revision") == 3
    expect ann.get(full_table).int_at("count") == 6
  })
}

test "a stored list whose condition is too long to save still opens" {
  with_server(() => {
    ann = set_up_door()
    by_hand([
      raise_revision(),
      "update master_wire set any_of = array_fill('mirror'::text, array[10001]) where name = 'W2'",
    ])

    expect ann.get(full_table).int_at("count") == 6
    read = admin().get("/master")
    expect read.int_at("wires.1.when.any_of.size") == 10_001
    refused = admin().put("/master", read.body)
    expect refused.status() == 400 and refused.text_at("code") == "long_condition"
    expect refused.text_at("error").starts_with("Wire W2 ")
    expect save_master(door()).int_at("revision") == 3
  })
}

fn spoil_by_hand(statement: sql.Statement) {
  by_hand([raise_revision(), statement])
  expect base_table().status() == 500
}

test "a badly wired list doesn't stop a change of options, but one that can't be read does" {
  with_server(() => {
    _ = set_up_example()
    add_heater()
    spoil_by_hand("update master_wire set to_point = 'S1' where name = 'W2'")
    give_base(["heater"])
    spoil_by_hand("update master_wire set length_mm = 2000000")
    expect put_options(1, []).status() == 500 and options_of(1) == ["heater"]
  })
}

// ## Reading the list halfway through an edit

fn is_refused(reply: Reply) -> Bool { reply.status() == 503 }

// Which of Comfort's tables the cache has. Only the current one can be sent without the list.
type Cached = nothing | older_table | current_table

test "nobody is sent the empty half of an edit that truncates the wires and puts them back" {
  cached = each(Cached.all)
  with_server(() => {
    _ = set_up_example()
    if cached is not :nothing { expect rows_of(2) == "S1:W1 S1:W2 S1:W3" }
    if cached is :older_table {
      expect edit_list("", _ => {}).int_at("revision") == 2
    }

    (before, revision) = (list_of(""), revision_of(""))
    var after = copy before
    after.wires[0].length_mm = 440
    list_at = Map.of_pairs([(revision, before), (revision + 1, after)])

    replies = during_transaction(
      [
        raise_revision(),
        "create temp table w on commit drop as select * from master_wire",
        "update w set length_mm = 440 where name = 'W1'",
        "truncate master_wire",
      ],
      ["insert into master_wire select * from w"],
      callers: 4,
      i => match i {
        0 => admin().get("/variants/2/lines/1/splices")
        1 => admin().get("/variants/1/lines/1/splices.csv")
        2 => admin().get("/master")
        else => admin().post("/drafts", named("Meanwhile"))
      },
      meanwhile: () => {},
    )

    [comfort, sheet, master, draft] = replies else panic("there are four")
    if not is_refused(comfort) {
      expect comfort.int_at("count") == 3
      expect comfort.int_at("items.0.length_mm")
        == list_at[comfort.int_at("revision")].wires[0].length_mm
    }

    expect is_refused(master)
      or json.decode<MasterList>(master.body) == list_at[master.int_at("revision")]
    expect is_refused(draft) or [before, after].has(list_of("/drafts/{draft.int_at("id")}"))

    // This line of a sheet counts its rows.
    later_sheet = admin().get("/variants/1/lines/1/splices.csv")
    expect is_refused(sheet) or sheet.body.lines()[5] == later_sheet.body.lines()[5]

    later = admin().get("/variants/2/lines/1/splices")
    expect later.int_at("revision") == revision + 1 and later.int_at("count") == 3
    expect later.int_at("items.0.length_mm") == 440
  })
}

// Each way to read the master list, or to write something that depends on it.
type ListReader =
  | page
  | sheet
  | whole_list
  | new_draft
  | impact
  | changes
  | new_variant
  | new_options

fn ListReader.call(self, name: Str) -> Reply {
  match self {
    :page => admin().get("/variants/2/lines/1/splices")
    :sheet => admin().get("/variants/3/lines/2/splices.csv")
    :whole_list => admin().get("/master")
    :new_draft => admin().post("/drafts", named(name))
    :impact => impact_of("/drafts/1")
    :changes => changes_in("/drafts/1", 2, 1)
    :new_variant => post_variant(name, 3, ["mirror"])
    :new_options => put_options(2, ["mirror"])
  }
}

// What `reply` says, apart from revisions, stamps and ids.
fn ListReader.gist(self, reply: Reply) -> Text {
  match self {
    :page | :impact => reply.json_at("items")
    :sheet => reply.body.lines()[5..].join("\n")
    :whole_list => json.encode(json.decode<MasterList>(reply.body))
    :new_draft => json.encode(list_of("/drafts/{reply.int_at("id")}"))
    :changes => reply.body
    :new_variant | :new_options => "{reply.status()}"
  }
}

// Each of these edits puts back what was there, so there's only one right answer.
test "whatever reads the master list during an edit by hand gets all of it, or is refused" {
  set_time_limit(120s)
  (options, points, wires): (sql.Statement, sql.Statement, sql.Statement) = (
    "insert into master_option table kept_option",
    "insert into master_point table kept_point",
    "insert into master_wire table kept_wire",
  )

  (first_half, second_half): (List<sql.Statement>, List<sql.Statement>) = each(
    (["truncate master_option"], [options]),
    (["truncate master_point cascade"], [points, wires]),
    (["truncate master_wire"], [wires]),
    (["truncate master_option"], ["truncate master_wire", options, wires]),
    (["delete from master_wire", "delete from master_point"], [points, wires]),
    (["alter table master_point alter x_mm type bigint using x_mm + 0"], []),
    (
      ["drop table master_wire", "create table master_wire (like kept_wire, primary key (name))"],
      [wires],
    ),
  )

  with_server(() => {
    _ = (set_up_example(), add_plant("Without lines"))
    _ = draft_with("A", list => list.wires[2].length_mm = 300)
    back_up()
    readers = ListReader.all
    replies = during_transaction(
      [raise_revision()] + first_half,
      second_half,
      callers: readers.size,
      i => readers[i].call("During"),
      meanwhile: () => {},
    )

    for i, reader in readers {
      later = reader.call("After")
      expect later.status() < 300
      expect is_refused(replies[i]) or reader.gist(replies[i]) == reader.gist(later)
    }
  })
}
