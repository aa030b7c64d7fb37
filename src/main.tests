// These tests run the real server beside an empty database, on a simulated network and clock.
import json
import random { Rng }
import tasks
import server/db { Schema }
import server/scenarios { Reply, kill, start }
import server/test_db
import ./drawn
import ./harness { Condition, MasterList, Point, Wire }
import ./release_model
import ./samples { needing, wire }
import ./scenes/helpers/by_hand { by_hand, during_transaction }
import ./scenes/helpers/calls {
  add_copy, add_draft, add_engineer, add_line, add_plant, add_variant, admin, change_from,
  changes_in, draft_with, drafts_listed, edit_list, id_of, impact_items, impact_of, lengths_in,
  list_of, named_from, options_of, post_copy, post_line, put_options, refusal, release,
  release_with, revision_of, rows_in, rows_of, save_master, seal_of, stamped,
}
import ./scenes/helpers/sites {
  add_heater, base_table, comfort_w3, give_base, line_ids, plant_of_line, set_up_example,
  with_mirror_changed,
}

with main

pub fn with_server(scene: fn()) { test_db.run(main, database.Migrations.steps, scene) }

// ## Copies of drafts

const w1_and_w3_changed: List<Text> = ["1 1 1 1", "2 1 2 2", "3 2 2 2"]

// Takes the master list to revision 2, and adds a draft N in which W3 is longer. Returns its path.
fn add_original() -> Text {
  add_heater()
  n = draft_with("N", list => list.wires[2].length_mm = 335)
  expect edit_list(n, list => list.wires[2].length_mm = 340).int_at("revision") == 3
  n
}

test "a copy starts with its original's list, and changes nothing else" {
  with_server(() => {
    ann = set_up_example()
    n = add_original()
    (original, seal) = (admin().get("{n}/master"), seal_of(n))

    p = add_copy("P", n)
    expect drafts_listed() == "N@2 P@2"
    stamp = admin().get("{p}/master").text_at("stamp")
    expect admin().get("{p}/master").body == stamped(1, stamp, list_of(n))
    expect list_of(p).wires[2].length_mm == 340 and stamp != original.text_at("stamp")
    expect impact_items(p) == with_mirror_changed

    expect admin().get("{n}/master").body == original.body and seal_of(n) == seal
    comfort = comfort_w3(ann)
    expect comfort.int_at("revision") == 2 and comfort.int_at("items.0.length_mm") == 250
  })
}

test "a copy has saves and seals of its own" {
  with_server(() => {
    _ = set_up_example()
    n = add_original()
    p = add_copy("P", n)
    expect edit_list(p, list => list.wires[0].length_mm = 430).int_at("revision") == 2
    expect list_of(n).wires[0].length_mm == 400
    expect impact_items(p) == w1_and_w3_changed
    expect refusal(admin().put("{p}/master", admin().get("{n}/master").body))
      == "409 stale_revision"
    expect refusal(release_with(p, seal_of(n))) == "409 stale_impact"
  })
}

test "a copy of a copy outlasts its original, and its release leaves other drafts alone" {
  with_server(() => {
    ann = set_up_example()
    n = add_original()
    p = add_copy("P", n)
    _ = edit_list(p, list => list.wires[0].length_mm = 430)
    q = add_copy("Q", p)
    expect admin().delete(p).status() == 204
    kill()
    start([])
    expect revision_of(q) == 1 and lengths_in(list_of(q)) == "W1=430 W2=500 W3=340 W4=250"
    expect impact_items(q) == w1_and_w3_changed

    expect release(q).int_at("revision") == 3
    expect rows_in(base_table()) == "X1:W1+W2" and base_table().int_at("items.0.length_mm") == 930
    expect comfort_w3(ann).int_at("items.0.length_mm") == 340
    expect drafts_listed() == "N@2" and list_of(n).wires[0].length_mm == 400
    expect impact_items(n) == []
  })
}

test "a copy needs a draft that exists, a name of its own and an engineer" {
  with_server(() => {
    ann = set_up_example()
    discarded = add_copy("P", add_original())
    q = add_copy("Q", discarded)
    expect admin().delete(discarded).status() == 204
    for name in ["R", "N"] {
      expect refusal(post_copy(name, discarded)) == "400 unknown_draft"
    }

    expect refusal(post_copy("N", q)) == "409 name_taken"
    for from in [`"Q"`, json.quote(id_of(q)), "{id_of(q)}.5", "true", "[]", "1e30"] {
      expect admin().post("/drafts", named_from("R", from)).status() == 400
    }

    for from in ["0", "-1", "{Int.max_value()}"] {
      expect refusal(admin().post("/drafts", named_from("R", from))) == "400 unknown_draft"
    }

    expect ann.post("/drafts", named_from("R", id_of(q))).status() == 403
    expect drafts_listed() == "N@2 Q@2"
  })
}

test "a null `from` copies the master list, and a draft that drops an option in use can be copied" {
  with_server(() => {
    _ = set_up_example()
    _ = add_original()
    made = admin().post("/drafts", named_from("R", "null"))
    r = "/drafts/{made.int_at("id")}"
    expect made.status() == 201 and list_of(r).wires[2].length_mm == 250
    saved = edit_list(r, list => {
      list.options = ["heater"]
      _ = list.wires.remove(2)
      list.wires.reverse()
    })

    expect saved.status() == 200
    s = add_copy("S", r)
    expect lengths_in(list_of(s)) == "W4=250 W2=500 W1=400"
    expect refusal(impact_of(s)) == "409 option_in_use"
    expect admin().delete(r).status() == 204 and admin().delete(s).status() == 204
  })
}

test "a draft that would break a table can be copied, and neither can be released" {
  with_server(() => {
    _ = set_up_example()
    original = draft_with("A", list => list.wires[1].when = needing("mirror"))
    for draft in [add_copy("B", original), original] {
      expect refusal(release(draft)) == "409 breaks_tables"
    }
  })
}

test "releasing a copy doesn't undo the edits that its original lacks" {
  with_server(() => {
    _ = set_up_example()
    _ = edit_list("", list => list.options.push("lock"))
    original = draft_with("A", list => list.wires[2].length_mm = 300)
    _ = release(draft_with("Other", list => list.wires[0].length_mm = 410))
    _ = edit_list("", list => {
      list.options = ["mirror"]
      list.wires.push(wire("W4", "X1", "X2", 900))
    })

    first = add_copy("B", original)
    second = add_copy("C", first)
    expect drafts_listed() == "A@2 B@4 C@4" and list_of(second) == list_of(original)
    expect impact_items(first) == with_mirror_changed and release(second).status() == 200
    expect lengths_in(list_of("")) == "W1=410 W2=500 W3=300 W4=900"
    expect list_of("").options == ["mirror"]
  })
}

test "copying a draft doesn't get past its conflict" {
  with_server(() => {
    _ = set_up_example()
    original = draft_with("A", list => list.wires[2].length_mm = 300)
    _ = edit_list("", list => list.wires[2].length_mm = 260)
    expect refusal(impact_of(add_copy("B", original))) == "409 edit_conflict"
  })
}

test "a copy of a draft that has all of the master list's edits starts from them" {
  with_server(() => {
    _ = set_up_example()
    original = draft_with("A", list => list.wires[2].length_mm = 300)
    expect release(add_copy("B", original)).int_at("revision") == 2

    // The original would conflict if it took its own change further, but a new draft doesn't.
    further = add_copy("C", original)
    for draft in [original, further] { _ = edit_list(draft, list => list.wires[2].length_mm = 310) }
    expect drafts_listed() == "A@1 C@2" and refusal(impact_of(original)) == "409 edit_conflict"
    expect release(further).status() == 200 and lengths_in(list_of("")) == "W1=400 W2=500 W3=310"
  })
}

test "a copy that races with a change to its original is of one saved list, or isn't made" {
  set_time_limit(120s)
  rival = each("save", "discard", "release")
  with_server(() => {
    _ = set_up_example()
    for round in 1..=8 {
      original = draft_with("A{round}", list => list.wires[0].length_mm = round)
      (seal, read) = (seal_of(original), admin().get("{original}/master"))
      edited = read.body.replace(`"colour":"grey`, `"colour":"grey!`)
      replies = tasks.map_index(2, i => {
        if i == 0 {
          _ = tasks.sleep(1ms * (round - 1) * (round - 1))
          return post_copy("B{round}", original)
        }

        match rival {
          "save" => admin().put("{original}/master", edited)
          "discard" => admin().delete(original)
          else => release_with(original, seal)
        }
      })

      expect replies[1].status() < 300
      if replies[0].status() == 201 {
        copied = list_of("/drafts/{replies[0].int_at("id")}")
        expect copied == json.decode<MasterList>(read.body)
          or (rival == "save" and copied == json.decode<MasterList>(edited))
      } else {
        expect rival != "save" and refusal(replies[0]) == "400 unknown_draft"
        expect not drafts_listed().contains("B{round}")
      }
    }
  })
}

test "copies that race with a save of the master list don't undo it, and only one gets a name" {
  with_server(() => {
    _ = set_up_example()
    original = draft_with("A", list => list.wires[2].length_mm = 300)
    replies = tasks.map_index(9, i => {
      if i == 8 { return edit_list("", list => list.wires[0].length_mm = 410) }
      _ = tasks.sleep(5ms * (i / 2) * (i / 2))
      post_copy("B{i / 2}", original)
    })

    expect replies[8].status() == 200
    for pair in replies[..8].chunks(2) {
      winner = pair.find_where(reply => reply.status() == 201) else panic("neither was made")
      expect refusal(pair[1 - winner]) == "409 name_taken"
      expect impact_items("/drafts/{pair[winner].int_at("id")}") == with_mirror_changed
    }
  })
}

// What the model knows of a draft. `body` is the last that it sent of its list.
data Modelled { path: Text, base: MasterList, body: Text }

fn modelled(path: Str, base: MasterList) -> Modelled {
  Modelled { path, base, body: admin().get("{path}/master").body }
}

fn check_copy(name: Str, original: Modelled) -> Modelled {
  (before, current) = (impact_of(original.path), admin().get("/master").body)
  made = add_copy(name, original.path)
  list = list_of(original.path)
  expect list_of(made) == list and revision_of(made) == 1
  expect drafts_listed().ends_with("{name}@{revision_of("")}")
  expect impact_of(original.path).body == before.body and admin().get("/master").body == current
  modelled(made, release_model.base_of_copy(original.base, list, list_of("")))
}

// With no variants, only a conflict can stop a release. Returns whether it was made.
fn check_released_list(draft: Modelled) -> Bool {
  expected = release_model.released(draft.base, list_of(draft.path), list_of("")) else {
    expect refusal(impact_of(draft.path)) == "409 edit_conflict"
    return false
  }

  expect release(draft.path).status() == 200 and list_of("") == expected
  true
}

fn edit_at_random(edit rng: Rng, owner: Str) {
  saved = edit_list(owner, list => {
    // Two drafts may have removed every wire between them.
    if list.wires.is_empty() { list.wires.push(wire("Only", "X1", "X1")) }
    release_model.draw_edits(edit rng, edit list)
  })

  expect saved.status() == 200
}

test "drafts and their copies are edited, discarded and released apart, as in a plain model" (
  seed: u64,
) {
  set_time_limit(5m)
  with_server(() => {
    var rng = random.new(seed)
    _ = add_line("North", add_plant("Ghent"))
    _ = save_master(drawn.draw_list(edit rng, [1]))
    var known = List<Modelled>()
    for step in 0..20 {
      if known.is_empty() { known.push(modelled(add_draft("New {step}"), list_of(""))) }
      at = rng.below(known.size)
      match rng.below(9) {
        0..=2 => known.push(check_copy("Copy {step}", known[at]))
        3..=4 => {
          edit_at_random(edit rng, known[at].path)
          known[at] = modelled(known[at].path, known[at].base)
        }
        5 => edit_at_random(edit rng, "")
        6 => expect admin().delete(known.remove(at).path).status() == 204
        else => if check_released_list(known[at]) { _ = known.remove(at) }
      }

      for draft in known { expect admin().get("{draft.path}/master").body == draft.body }
    }

    for draft in known { _ = check_released_list(draft) }
  })
}

// ## Renamed wires

// The sentence of an `edit_conflict`.
fn conflict_in(reply: Reply) -> Text {
  expect refusal(reply) == "409 edit_conflict"
  reply.text_at("error").trim_prefix("The draft and the master list have both changed the ")
}

test "a wire that two drafts rename differently isn't built twice" {
  with_server(() => {
    _ = set_up_example()
    first = draft_with("A", list => list.wires[2].name = "W3A")
    second = draft_with("B", list => list.wires[2].name = "W3B")
    expect release(first).status() == 200
    expect conflict_in(impact_of(second)) == "wire W3."
  })
}

test "a rename doesn't bring back a wire that a save has removed, even in a copy of its draft" {
  with_server(() => {
    _ = set_up_example()
    original = draft_with("A", list => list.wires[2].name = "W3A")
    _ = edit_list("", list => list.wires.truncate(2))
    copied = add_copy("B", original)
    for draft in [original, copied, add_copy("C", copied)] {
      expect conflict_in(impact_of(draft)) == "wire W3."
    }
  })
}

test "a second rename of a wire conflicts unless it's the same, or the old wire is put back" {
  with_server(() => {
    _ = set_up_example()
    w3 = list_of("").wires[2]
    t = draft_with("T", list => list.wires[2].name = "W3A")
    u = draft_with("U", list => list.wires[2] = Wire { ..w3, name: "W3B", from: "X3", to: "S1" })
    v = draft_with("V", list => list.wires[2].name = "W3A")
    expect release(t).int_at("revision") == 2

    for refused in [impact_of(u), changes_in(u, 2, 1), impact_of(add_copy("Copy", u))] {
      expect conflict_in(refused) == "wire W3."
    }

    expect impact_items(v) == [] and rows_of(2) == "S1:W1 S1:W2 S1:W3A"
    _ = edit_list(u, list => list.wires.push(w3))
    expect impact_items(u) == ["2 1 0 1", "3 2 0 1"]
  })
}

test "a rename's conflict goes with the new wire, and a wire between other points has none" {
  with_server(() => {
    _ = set_up_example()
    y = draft_with("Y", list => list.wires[2].name = "W3A")
    z = draft_with("Z", list => list.wires[2] = wire("W5", "X1", "X2"))
    expect edit_list("", list => list.wires.truncate(2)).int_at("revision") == 2
    expect conflict_in(impact_of(y)) == "wire W3."

    _ = edit_list(y, list => list.wires.truncate(2))
    expect impact_items(y) == [] and impact_items(z) == ["1 1 0 1", "2 1 0 1", "3 2 0 1"]
  })
}

// ## Changes of options

// README.md's example, with two more options.
fn set_up_options() {
  _ = set_up_example()
  expect edit_list("", list => list.options.append(["heater", "tow"])).status() == 200
}

const comfort_options: Str = "/variants/2/options"

test "a change of options doesn't undo one that its engineer hasn't seen" {
  with_server(() => {
    set_up_options()
    expect put_options(2, ["mirror", "heater"]).status() == 204
    eve = add_engineer("eve")
    for body in [`{"options":["mirror","tow"]}`, `{"was":null,"options":["mirror","tow"]}`] {
      expect eve.put(comfort_options, body).status() == 400
    }

    stale = change_from(["mirror"], ["mirror", "tow"])
    expect refusal(eve.put(comfort_options, stale)) == "409 stale_options"
    expect eve.put("/variants/9/options", stale).status() == 404
    expect options_of(2) == ["heater", "mirror"]
  })
}

test "a repeated change of options gets its first reply" {
  with_server(() => {
    set_up_options()
    client = admin().with_header("idempotency-key", "the-first-change")
    for _ in 0..2 {
      expect client.put(comfort_options, change_from(["mirror"], ["tow"])).status() == 204
    }
  })
}

test "a variant with the most options that can be sent can be given as many others" {
  with_server(() => {
    _ = set_up_example()
    names = List.filled_by(1525, i => i.zero_pad(40))
    _ = edit_list("", list => for name in names { list.options.push(name) })
    expect put_options(1, names[..1523]).status() == 204
    expect put_options(1, names[2..]).status() == 204
    expect put_options(1, names[1..]).status() == 413 and options_of(1) == names[2..]
  })
}

// `seen` has what each engineer last read or saved.
test "a change of options is accepted just if it was made from those that it replaces" (seed: u64) {
  set_time_limit(120s)
  with_server(() => {
    var rng = random.new(seed)
    set_up_options()
    var current: List<Text> = ["mirror"]
    var seen = List.filled(3, current)
    for _ in 0..20 {
      who = rng.below(seen.size)
      if rng.below(3) == 0 { seen[who] = current }
      wanted = drawn.some_of<Text>(edit rng, ["heater", "mirror", "tow"], 2)
      var was = seen[who] + drawn.some_of(edit rng, seen[who], 3)
      rng.shuffle(edit was)

      reply = admin().put(comfort_options, change_from(was, wanted))
      if seen[who] == current {
        expect reply.status() == 204
        (seen[who], current) = (wanted, wanted)
      } else {
        expect refusal(reply) == "409 stale_options"
      }

      expect options_of(2) == current
    }
  })
}

test "engineers who each add an option at the same time, and try again if told, lose none" {
  with_server(() => {
    _ = set_up_example()
    added = List.filled_by(6, i => "extra{i}")
    _ = edit_list("", list => for option in added { list.options.push(option) })
    tries = tasks.map_index(added.size, i => {
      for count in 1..=added.size {
        was = options_of(2)
        reply = admin().put(comfort_options, change_from(was, was + [added[i]]))
        if reply.status() == 204 { return count }
        expect refusal(reply) == "409 stale_options"
      }

      panic("it was refused more often than the others saved")
    })

    expect options_of(2) == added + ["mirror"] and tries.sum() > added.size
  })
}

test "a variant keeps an option without which its table would be refused" {
  with_server(() => {
    set_up_options()
    give_base(["mirror"])
    expect release(draft_with("A", list => list.wires[1].when = needing("mirror"))).status() == 200

    refused = put_options(1, [])
    expect refused.status() == 409 and refused.text_at("code") == "breaks_tables"
    expect refused.text_at("error") == "Variant 1 would be left with no table on line 1."
    expect options_of(1) == ["mirror"] and rows_in(base_table()) == "S1:W1 S1:W2 S1:W3"
  })
}

// For each of plant 1's lines, whether the variant's lookup gets a table.
fn has_tables(variant: Int) -> List<Bool> {
  [1, 2].map(line => admin().get("/variants/{variant}/lines/{line}/splices").status() == 200)
}

// A new variant with the same options shows what the change would do.
test "a change of options is refused just if it would take a working table from a line" (
  seed: u64,
) {
  set_time_limit(5m)
  with_server(() => {
    var rng = random.new(seed)
    _ = (add_plant("Ghent"), add_plant("Turin"))
    for line in line_ids { _ = add_line("Line {line}", plant_of_line(line)) }

    // A splice whose wires have conditions of their own often has a loose end on some line.
    var list = drawn.draw_list(edit rng, line_ids)
    list.splices.push(Point { name: "Frail", x_mm: 0, y_mm: 0 })
    for name in ["F1", "F2"] {
      list.wires.push(wire(name, "Frail", "X1", when: Condition {
        any_of: [drawn.pick(edit rng, drawn.options)],
        except_lines: drawn.some_of(edit rng, line_ids, 4),
      }))
    }

    _ = (save_master(list), add_variant("Changing", 1, []))
    for step in 0..8 {
      wanted = drawn.some_of(edit rng, drawn.options, 2)
      (was, before) = (options_of(1), has_tables(1))
      after = has_tables(add_variant("Twin {step}", 1, wanted))
      reply = put_options(1, wanted)
      if (before[0] and not after[0]) or (before[1] and not after[1]) {
        expect reply.status() == 409 and reply.text_at("code") == "breaks_tables"
        expect options_of(1) == was and has_tables(1) == before
      } else {
        expect reply.status() == 204 and options_of(1) == wanted and has_tables(1) == after
      }
    }
  })
}

test "an impact's limits apply to the variant's own tables, after the other refusals" {
  set_time_limit(120s)
  with_server(() => {
    set_up_options()
    by_hand(["insert into line (plant_id, name) select 2, n from generate_series(1, 20000) as n"])
    expect refusal(put_options(3, ["tow"])) == "422 too_much_to_check"
      and options_of(3) == ["mirror"]
    expect refusal(admin().put("/variants/3/options", change_from([], []))) == "409 stale_options"
    give_base(["tow"])
  })
}

type Rival = harmless_save | save | release | new_line

fn Rival.call(self, draft: Str) -> Reply {
  match self {
    :harmless_save => edit_list("", list => list.wires[1].length_mm = 510)
    :save => edit_list("", list => list.wires[1].when = needing("heater"))
    :release => release(draft)
    :new_line => post_line("East", 1)
  }
}

// Each rival but the first gives Base a table that needs `heater`. It comes when the change has
// been tried, and is waiting to be written.
test "a change of options doesn't take a table that comes to need them while it's being saved" {
  rival = each(Rival.all)
  with_server(() => {
    set_up_options()
    give_base(["heater"])
    _ = edit_list("", list => {
      list.splices.push(Point { name: "S2", x_mm: 0, y_mm: 0 })
      list.wires.push(wire("W4", "S2", "X1", when: Condition { except_lines: [1] }))
      list.wires.push(wire("W5", "S2", "X2", when: Condition {
        except_lines: [1],
        all_of: ["heater"],
      }))
    })

    draft = draft_with("A", list => list.wires[1].when = needing("heater"))
    reply = during_transaction(
      ["lock table variant in share mode"],
      [],
      callers: 1,
      _ => put_options(1, []),
      meanwhile: () => { expect rival.call(draft).status() < 300 },
    )[0]

    if rival is :harmless_save {
      expect reply.status() == 204 and options_of(1) == []
    } else {
      expect reply.status() == 409 and reply.text_at("code") == "breaks_tables"
      expect options_of(1) == ["heater"]
    }

    expect base_table().status() == 200
  })
}

// README.md's example, with the heater's W4 in place of W3.
fn set_up_heater_alone() {
  _ = set_up_example()
  add_heater()
  expect edit_list("", list => { _ = list.wires.remove(2) }).int_at("revision") == 3
}

const with_heater: Str = "S1:W1 S1:W2 S1:W4"

test "`was` may have any order and repeats, and of two changes at the same time one is told" {
  with_server(() => {
    set_up_heater_alone()
    both: List<Text> = ["heater", "mirror"]
    expect admin().put(comfort_options, change_from(["mirror"], both.reversed())).status() == 204
    expect rows_of(2) == with_heater
    expect refusal(admin().put(comfort_options, change_from(["mirror"], []))) == "409 stale_options"
    expect admin().put(comfort_options, `{"options":[]}`).status() == 400
    expect refusal(admin().put(comfort_options, change_from([], ["sunroof"])))
      == "400 unknown_option"
    expect options_of(2) == both
    expect admin().put(comfort_options, change_from(["mirror"] + both, ["heater"])).status() == 204

    wanted: List<List<Text>> = [["heater"], both]
    replies = tasks.map_index(
      2,
      i => admin().put("/variants/3/options", change_from(["mirror"], wanted[i])),
    )
    winner = replies.find_where(reply => reply.status() == 204) else panic("neither was saved")
    expect refusal(replies[1 - winner]) == "409 stale_options" and options_of(3) == wanted[winner]
  })
}

test "a change of options is stopped by a table that works, and not by one that's refused already" {
  with_server(() => {
    set_up_heater_alone()
    for variant in 1..=3 { expect put_options(variant, ["heater"]).status() == 204 }
    draft = draft_with("Heated", list => list.wires[1].when = needing("heater"))
    expect release(draft).int_at("revision") == 4
    expect refusal(put_options(1, [])) == "409 breaks_tables"
    expect refusal(admin().put("/variants/1/options", change_from([], []))) == "409 stale_options"
    expect options_of(1) == ["heater"] and rows_of(1) == with_heater

    bare = add_variant("Bare", 1, [])
    table = "/variants/{bare}/lines/1/splices"
    expect refusal(admin().get(table)) == "409 loose_end"
    expect put_options(bare, ["mirror"]).status() == 204
    expect refusal(admin().get(table)) == "409 loose_end"
    expect put_options(bare, ["mirror", "heater"]).status() == 204 and rows_of(bare) == with_heater
  })
}

// ## Faults, and keeping plants apart

// In each of these, Ann of Ghent has to be sent the same bytes whichever way things are in Turin.
