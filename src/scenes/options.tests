// Changing a variant's options.
import random
import tasks
import server/scenarios { Reply }
import ../drawn
import ../harness { Condition, Point }
import ../main { with_server }
import ../samples { needing, wire }
import ./helpers/by_hand { by_hand, during_transaction }
import ./helpers/calls {
  add_engineer, add_line, add_plant, add_variant, admin, change_from, draft_with, edit_list,
  options_of, post_line, put_options, refusal, release, rows_in, rows_of, save_master,
}
import ./helpers/sites {
  add_heater, base_table, give_base, line_ids, plant_of_line, set_up_example, set_up_ghent,
}

with main

// README.md's example, with two more options.
fn set_up_options() {
  _ = set_up_example()
  expect edit_list("", list => list.options.append(["heater", "tow"])).status() == 200
}

// README.md's example, with the heater's W4 in place of W3.
fn set_up_heater_alone() {
  _ = set_up_example()
  add_heater()
  expect edit_list("", list => { _ = list.wires.remove(2) }).int_at("revision") == 3
}

const comfort_options: Str = "/variants/2/options"

const with_heater: Str = "S1:W1 S1:W2 S1:W4"

// ## Changes that were made from a stale read

test "a change of options doesn't undo one that its engineer hasn't seen" {
  with_server(() => {
    set_up_options()
    expect put_options(2, ["mirror", "heater"]).status() == 204
    eve = add_engineer("eve")
    for body in [`{"options":["mirror","tow"]}`, `{"was":null,"options":["mirror","tow"]}`] {
      expect eve.put(comfort_options, body).status() == 400
    }

    stale = change_from(["mirror"], ["mirror", "tow"])
    expect refusal(eve.put(comfort_options, stale)) == "409 stale_options"
    expect eve.put("/variants/9/options", stale).status() == 404
    expect options_of(2) == ["heater", "mirror"]
  })
}

test "`was` may have any order and repeats, and of two changes at the same time one is told" {
  with_server(() => {
    set_up_heater_alone()
    both: List<Text> = ["heater", "mirror"]
    expect admin().put(comfort_options, change_from(["mirror"], both.reversed())).status() == 204
    expect rows_of(2) == with_heater
    expect refusal(admin().put(comfort_options, change_from(["mirror"], []))) == "409 stale_options"
    expect admin().put(comfort_options, `{"options":[]}`).status() == 400
    expect refusal(admin().put(comfort_options, change_from([], ["sunroof"])))
      == "400 unknown_option"
    expect options_of(2) == both
    expect admin().put(comfort_options, change_from(["mirror"] + both, ["heater"])).status() == 204

    wanted: List<List<Text>> = [["heater"], both]
    replies = tasks.map_index(
      2,
      i => admin().put("/variants/3/options", change_from(["mirror"], wanted[i])),
    )
    winner = replies.find_where(reply => reply.status() == 204) else panic("neither was saved")
    expect refusal(replies[1 - winner]) == "409 stale_options" and options_of(3) == wanted[winner]
  })
}

test "an unknown option is told before a missing variant, and `was` isn't checked for one" {
  with_server(() => {
    _ = set_up_ghent()
    missing = "/variants/9/options"
    expect refusal(admin().put(missing, change_from([], ["sunroof"]))) == "400 unknown_option"
    expect admin().put(missing, change_from([], ["mirror"])).status() == 404
    expect refusal(admin().put(comfort_options, change_from(["sunroof"], [])))
      == "409 stale_options"
  })
}

test "a repeated change of options gets its first reply" {
  with_server(() => {
    set_up_options()
    client = admin().with_header("idempotency-key", "the-first-change")
    for _ in 0..2 {
      expect client.put(comfort_options, change_from(["mirror"], ["tow"])).status() == 204
    }
  })
}

test "a variant with the most options that can be sent can be given as many others" {
  with_server(() => {
    _ = set_up_example()
    names = List.filled_by(1525, i => i.zero_pad(40))
    _ = edit_list("", list => for name in names { list.options.push(name) })
    expect put_options(1, names[..1523]).status() == 204
    expect put_options(1, names[2..]).status() == 204
    expect put_options(1, names[1..]).status() == 413 and options_of(1) == names[2..]
  })
}

// `seen` has what each engineer last read or saved.
test "a change of options is accepted just if it was made from those that it replaces" (seed: u64) {
  set_time_limit(120s)
  with_server(() => {
    var rng = random.new(seed)
    set_up_options()
    var current: List<Text> = ["mirror"]
    var seen = List.filled(3, current)
    for _ in 0..20 {
      who = rng.below(seen.size)
      if rng.below(3) == 0 { seen[who] = current }
      wanted = drawn.some_of<Text>(edit rng, ["heater", "mirror", "tow"], 2)
      var was = seen[who] + drawn.some_of(edit rng, seen[who], 3)
      rng.shuffle(edit was)

      reply = admin().put(comfort_options, change_from(was, wanted))
      if seen[who] == current {
        expect reply.status() == 204
        (seen[who], current) = (wanted, wanted)
      } else {
        expect refusal(reply) == "409 stale_options"
      }

      expect options_of(2) == current
    }
  })
}

test "engineers who each add an option at the same time, and try again if told, lose none" {
  with_server(() => {
    _ = set_up_example()
    added = List.filled_by(6, i => "extra{i}")
    _ = edit_list("", list => for option in added { list.options.push(option) })
    tries = tasks.map_index(added.size, i => {
      for count in 1..=added.size {
        was = options_of(2)
        reply = admin().put(comfort_options, change_from(was, was + [added[i]]))
        if reply.status() == 204 { return count }
        expect refusal(reply) == "409 stale_options"
      }

      panic("it was refused more often than the others saved")
    })

    expect options_of(2) == added + ["mirror"] and tries.sum() > added.size
  })
}

// ## Changes that would break a table

test "a variant keeps an option without which its table would be refused" {
  with_server(() => {
    set_up_options()
    give_base(["mirror"])
    expect release(draft_with("A", list => list.wires[1].when = needing("mirror"))).status() == 200

    refused = put_options(1, [])
    expect refused.status() == 409 and refused.text_at("code") == "breaks_tables"
    expect refused.text_at("error") == "Variant 1 would be left with no table on line 1."
    expect options_of(1) == ["mirror"] and rows_in(base_table()) == "S1:W1 S1:W2 S1:W3"
  })
}

test "a change of options is stopped by a table that works, and not by one that's refused already" {
  with_server(() => {
    set_up_heater_alone()
    for variant in 1..=3 { expect put_options(variant, ["heater"]).status() == 204 }
    draft = draft_with("Heated", list => list.wires[1].when = needing("heater"))
    expect release(draft).int_at("revision") == 4
    expect refusal(put_options(1, [])) == "409 breaks_tables"
    expect refusal(admin().put("/variants/1/options", change_from([], []))) == "409 stale_options"
    expect options_of(1) == ["heater"] and rows_of(1) == with_heater

    bare = add_variant("Bare", 1, [])
    table = "/variants/{bare}/lines/1/splices"
    expect refusal(admin().get(table)) == "409 loose_end"
    expect put_options(bare, ["mirror"]).status() == 204
    expect refusal(admin().get(table)) == "409 loose_end"
    expect put_options(bare, ["mirror", "heater"]).status() == 204 and rows_of(bare) == with_heater
  })
}

// For each of plant 1's lines, whether the variant's lookup gets a table.
fn has_tables(variant: Int) -> List<Bool> {
  [1, 2].map(line => admin().get("/variants/{variant}/lines/{line}/splices").status() == 200)
}

// A new variant with the same options shows what the change would do.
test "a change of options is refused just if it would take a working table from a line" (
  seed: u64,
) {
  set_time_limit(5m)
  with_server(() => {
    var rng = random.new(seed)
    _ = (add_plant("Ghent"), add_plant("Turin"))
    for line in line_ids { _ = add_line("Line {line}", plant_of_line(line)) }

    // A splice whose wires have conditions of their own often has a loose end on some line.
    var list = drawn.draw_list(edit rng, line_ids)
    list.splices.push(Point { name: "Frail", x_mm: 0, y_mm: 0 })
    for name in ["F1", "F2"] {
      list.wires.push(wire(name, "Frail", "X1", when: Condition {
        any_of: [drawn.pick(edit rng, drawn.options)],
        except_lines: drawn.some_of(edit rng, line_ids, 4),
      }))
    }

    _ = (save_master(list), add_variant("Changing", 1, []))
    for step in 0..8 {
      wanted = drawn.some_of(edit rng, drawn.options, 2)
      (was, before) = (options_of(1), has_tables(1))
      after = has_tables(add_variant("Twin {step}", 1, wanted))
      reply = put_options(1, wanted)
      if (before[0] and not after[0]) or (before[1] and not after[1]) {
        expect reply.status() == 409 and reply.text_at("code") == "breaks_tables"
        expect options_of(1) == was and has_tables(1) == before
      } else {
        expect reply.status() == 204 and options_of(1) == wanted and has_tables(1) == after
      }
    }
  })
}

test "an impact's limits apply to the variant's own tables, after the other refusals" {
  set_time_limit(120s)
  with_server(() => {
    set_up_options()
    by_hand(["insert into line (plant_id, name) select 2, n from generate_series(1, 20000) as n"])
    expect refusal(put_options(3, ["tow"])) == "422 too_much_to_check"
      and options_of(3) == ["mirror"]
    expect refusal(admin().put("/variants/3/options", change_from([], []))) == "409 stale_options"
    give_base(["tow"])
  })
}

type Rival = harmless_save | save | release | new_line

fn Rival.call(self, draft: Str) -> Reply {
  match self {
    :harmless_save => edit_list("", list => list.wires[1].length_mm = 510)
    :save => edit_list("", list => list.wires[1].when = needing("heater"))
    :release => release(draft)
    :new_line => post_line("East", 1)
  }
}

// Each rival but the first gives Base a table that needs `heater`. It comes when the change has
// been tried, and is waiting to be written.
test "a change of options doesn't take a table that comes to need them while it's being saved" {
  rival = each(Rival.all)
  with_server(() => {
    set_up_options()
    give_base(["heater"])
    _ = edit_list("", list => {
      list.splices.push(Point { name: "S2", x_mm: 0, y_mm: 0 })
      list.wires.push(wire("W4", "S2", "X1", when: Condition { except_lines: [1] }))
      list.wires.push(wire("W5", "S2", "X2", when: Condition {
        except_lines: [1],
        all_of: ["heater"],
      }))
    })

    draft = draft_with("A", list => list.wires[1].when = needing("heater"))
    reply = during_transaction(
      ["lock table variant in share mode"],
      [],
      callers: 1,
      _ => put_options(1, []),
      meanwhile: () => { expect rival.call(draft).status() < 300 },
    )[0]

    if rival is :harmless_save {
      expect reply.status() == 204 and options_of(1) == []
    } else {
      expect reply.status() == 409 and reply.text_at("code") == "breaks_tables"
      expect options_of(1) == ["heater"]
    }

    expect base_table().status() == 200
  })
}
