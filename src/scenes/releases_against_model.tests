// Drawn edits, whose releases are compared with a plain model and with the lookups.
import json
import random
import ../drawn
import ../harness { MasterList }
import ../main { with_server }
import ../release_model
import ../splice_table { Row }
import ./helpers/calls {
  add_line, add_plant, add_variant, admin, changes_in, draft_with, edit_list, impact_of, items_in,
  list_of, refusal, release_with, save_master,
}
import ./helpers/sites { line_ids, plant_of_line }

with main

// What a lookup showed. `refusal` is JSON, as an impact has it.
data Seen { variant: Int, line: Int, refusal: Text, rows: List<Row> }

// Variants 1 and 2 are plant 1's, and variant 3 is plant 2's.
fn look_up_all() -> List<Seen> {
  [(1, 1), (1, 2), (2, 1), (2, 2), (3, 3)].map(((variant, line)) => {
    page = admin().get("/variants/{variant}/lines/{line}/splices")
    if page.status() == 200 {
      return Seen { variant, line, refusal: "null", rows: items_in(page) }
    }

    words = page.text_at("error").words().list()
    splice = words[1 + (words.find_where(word => word.ends_with("plice")) else panic("no splice"))]
    refused = json.object().put("code", page.text_at("code")).put("splice", splice).finish()
    Seen { variant, line, refusal: refused, rows: [] }
  })
}

// Releases the draft, or saves `expected` if that would break a table. Either way, the lookups then
// have to differ from the earlier ones just as the impact and the changes said.
fn check_release(draft: Str, expected: MasterList) {
  (before, said) = (look_up_all(), impact_of(draft))
  changes = before.map(seen => changes_in(draft, seen.variant, seen.line))
  reply = release_with(draft, said.text_at("seal"))
  if reply.status() != 200 {
    expect refusal(reply) == "409 breaks_tables" and look_up_all() == before
    expect edit_list("", list => list = expected).status() == 200
  }

  expect list_of("") == expected
  var items = List<Text>(), is_any_broken = false
  for index, now in look_up_all() {
    was = before[index]
    removed = was.rows.filter(row => not now.rows.has(row))
    added = now.rows.filter(row => not was.rows.has(row))
    expect changes[index].body == json.object().put("removed", removed).put("added", added).finish()
    if was == now { continue }

    if was.refusal == "null" and now.refusal != "null" { is_any_broken = true }
    items.push(
      `"variant_id":`
        + "{now.variant}"
        + `,"line_id":`
        + "{now.line}"
        + `,"before":`
        + was.refusal
        + `,"after":`
        + now.refusal
        + `,"removed":`
        + "{removed.size}"
        + `,"added":`
        + "{added.size}"
    )
  }

  expect said.int_at("tables") == 5
  expect said.json_at("items") == "[{items.map(item => "\{{item}}").join(",")}]"
  expect is_any_broken == (reply.status() != 200)
}

test "a release changes the list as a plain model does, and the tables as its impact said" (
  seed: u64,
) {
  set_time_limit(5m)
  with_server(() => {
    var rng = random.new(seed)
    _ = (add_plant("Ghent"), add_plant("Turin"))
    for line in line_ids { _ = add_line("Line {line}", plant_of_line(line)) }
    base = drawn.draw_list(edit rng, line_ids)
    _ = save_master(base)
    for index in 0..3 {
      _ = add_variant("Variant {index}", 1 + index / 2, drawn.some_of(edit rng, drawn.options, 2))
    }

    drafts = ["A", "B", "C", "D"].map(
      name => draft_with(name, list => release_model.draw_edits(edit rng, edit list))
    )
    for draft in drafts {
      if rng.below(3) == 0 {
        expect edit_list("", list => release_model.draw_edits(edit rng, edit list)).status() == 200
      }

      match release_model.released(base, list_of(draft), list_of("")) {
        some(expected) => check_release(draft, expected)
        none => expect refusal(impact_of(draft)) == "409 edit_conflict"
      }
    }
  })
}
