// Drawn harnesses and searches, whose pages and sheets are compared with a plain model's.
import csv
import random { Rng }
import server/scenarios { TestClient }
import ../drawn
import ../harness { Build, MasterList, Name }
import ../main { with_server }
import ../search_model
import ../splice_table { Row }
import ./helpers/by_hand { back_up, restore }
import ./helpers/calls {
  add_line, add_line_staff, add_plant, add_variant, items_in, put_options, read_pages, refusal,
  save_master,
}
import ./helpers/sites { line_ids, plant_of_line }

with main

data ModelVariant { id: Int, plant: Int, options: List<Name> }
type Change = nothing | new_list | new_list_after_restore | new_options

fn has_table(list: MasterList, options: [Name], line_id: Int) -> Bool {
  _ = splice_table.derive(list, Build { options: Set.of(options), line_id }) catch _ {
    return false
  }

  true
}

fn ModelVariant.would_lose_a_table(self, list: MasterList, wanted: [Name]) -> Bool {
  line_ids.any(line => {
    plant_of_line(line) == @plant
      and has_table(list, @options, line)
      and not has_table(list, wanted, line)
  })
}

fn Row.cells(self) -> List<Text> {
  splice: Text = @splice else "(no splice)"
  [splice, "{@x_mm}", "{@y_mm}", @wire, @colour, "{@gauge}", "{@length_mm}", @from, @to]
}

// Draws a search of the table at `path`, whose rows should be `all`.
fn check_search(edit rng: Rng, client: TestClient, path: Str, revision: Int, all: [Row]) {
  filter = if rng.below(4) == 0 { none } else { some(search_model.draw_filter(edit rng)) }
  sort = search_model.draw_sort(edit rng)
  expected = search_model.in_order(all.filter(row => filter?.passes(row) else true), sort)

  typed = filter?.typed() else ""
  query = "?filter={typed.percent_encode()}&sort={search_model.typed_sort(sort)}"
  limit = drawn.pick(edit rng, [2, 3, 7, 500])
  expect read_pages(client, "{path}{query}", limit, revision, expected.size) == expected

  sheet = csv.rows(client.get("{path}.csv{query}").body, ',')
  expect sheet[3] == ["Master list revision: {revision}"]
  expect sheet[5] == ["Rows: {expected.size} of {all.size}"]
  expect sheet[7..] == expected.map(row => row.cells())
}

// A reader who has had the first row of a table that had `rows`.
data Reader { rows: List<Row>, next: Text }

// Whatever has changed since, they get the rest of that very table, or are told to start again.
fn Reader.check_rest(self, client: TestClient, path: Str, rows_now: [Row]) {
  page = client.get("{path}?after={@next}")
  if rows_now == @rows {
    expect items_in(page) == search_model.in_order(@rows, [])[1..]
  } else {
    expect page.status() == 409 and page.text_at("code") == "table_changed"
  }
}

// The model's rows come straight from `derive`, which is proved. Every table is read after every
// step, so each change meets a full cache, and a reader who is between two pages.
test "counts, pages and sheets agree with a plain model, as the harness and options change" (
  seed: u64,
) {
  set_time_limit(5m)
  with_server(() => {
    var rng = random.new(seed)
    staff = ["Ghent", "Turin"].map(name => add_line_staff(name, add_plant(name)))
    for line in line_ids { expect add_line("Line {line}", plant_of_line(line)) == line }

    back_up()
    var list = drawn.draw_list(edit rng, line_ids)
    var revision = save_master(list).int_at("revision")
    var models = List.filled_by(3, index => {
      (plant, options) = (1 + index / 2, drawn.some_of(edit rng, drawn.options, 2))
      ModelVariant { id: add_variant("Variant {index}", plant, options), plant, options }
    })

    var changes: List<Change> = [:new_list, :new_list_after_restore, :new_options]
    rng.shuffle(edit changes)
    changes.insert(0, :nothing)

    var readers = Map<Text, Reader>()
    for change in changes {
      match change {
        :nothing => {}
        :new_list | :new_list_after_restore => {
          // The backup is from just before the last save, whose revision is then used again.
          if change is :new_list_after_restore {
            restore()
            revision -= 1
          }

          back_up()
          list = drawn.draw_list(edit rng, line_ids)
          revision += 1
          expect save_master(list).int_at("revision") == revision
        }
        :new_options => {
          edit changed = models[rng.below(models.size)]
          wanted = drawn.some_of(edit rng, drawn.options, 2)
          reply = put_options(changed.id, wanted)
          if changed.would_lose_a_table(list, wanted) {
            expect refusal(reply) == "409 breaks_tables"
          } else {
            expect reply.status() == 204
            changed.options = wanted
          }
        }
      }

      for variant in models {
        for line_id in line_ids {
          path = "/variants/{variant.id}/lines/{line_id}/splices"
          (owner, outsider) = (staff[variant.plant - 1], staff[2 - variant.plant])
          expect outsider.get(path).status() == 404
          if plant_of_line(line_id) != variant.plant {
            expect owner.get(path).status() == 404
            continue
          }

          build = Build { options: Set.of(variant.options), line_id }
          rows = splice_table.derive(list, build) catch fault {
            code = match fault.code {
              :loose_end => "loose_end"
              :closed_loop => "closed_loop"
            }

            for refused in [owner.get(path), owner.get("{path}.csv")] {
              expect refused.status() == 409 and refused.text_at("code") == code
              expect refused.text_at("error").contains("plice {fault.splice} ")
            }

            continue
          }

          check_search(edit rng, owner, path, revision, rows)
          if readers.get(path) is some(reader) { reader.check_rest(owner, path, rows) }
          if rows.size > 1 {
            readers[path] = Reader { rows, next: owner.get("{path}?limit=1").text_at("next") }
          }
        }
      }
    }
  })
}
