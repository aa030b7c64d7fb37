// Filters and sorts treat the spellings of a colour alike.
import csv
import server/scenarios { Reply, TestClient }
import ../drawn
import ../harness { Colour, MasterList, Point }
import ../main { with_server }
import ../samples { door, wire }
import ../search_model
import ./helpers/calls {
  add_line, add_line_staff, add_plant, add_variant, admin, items_in, read_pages, rows_in,
  save_master, with_filter,
}
import ./helpers/sites { full_table, set_up_door }

with main

const spellings: List<Colour> = [
  "red",
  " RED ",
  "red\u{a0}",
  "grün",
  "GRÜN",
  "gru\u{308}n",
  "grun",
  "weiß",
  "WEISS",
]

// Variant 1's table then has the wires W1, W2 and so on, with these colours, from X1 to RED.
fn set_up_colours(colours: [Colour]) -> TestClient {
  _ = save_master(MasterList {
    options: ["mirror"],
    connectors: [Point { name: "X1", x_mm: 0, y_mm: 0 }, Point { name: "RED", x_mm: 9, y_mm: 0 }],
    splices: [],
    wires: List.filled_by(colours.size, i => wire("W{i + 1}", "X1", "RED", colour: colours[i])),
  })

  plant = add_plant("Ghent")
  _ = (add_line("North", plant), add_variant("Base", plant, []))
  add_line_staff("ann", plant)
}

fn wires_in(page: Reply) -> Text { rows_in(page).replace("X1:", "") }

test "a filter finds a colour whatever its case, its outer spaces and the form of its accents" {
  with_server(() => {
    ann = set_up_colours(spellings)
    for (filter, expected) in [
      (`colour = "red"`, "W1 W2 W3"),
      (`colour = "Grün "`, "W4 W5 W6"),
      (`colour contains "Ü"`, "W4 W5 W6"),
      (`colour != "grün"`, "W1 W2 W3 W7 W8 W9"),
      (`colour starts_with "gru"`, "W7"),
      (`colour in ("weiss", "GRUN")`, "W7 W8 W9"),
      (`colour like "WEI%"`, "W8 W9"),
      ("colour = connector", "W1 W2 W3"),
      (`connector = "red"`, ""),
    ] {
      page = ann.get(with_filter(full_table, filter))
      expect wires_in(page) == expected and page.int_at("count") == expected.words().count()
    }
  })
}

test "a sheet has every spelling of its colour, each as it was saved" {
  with_server(() => {
    ann = set_up_colours(spellings)
    sheet = csv.rows(ann.get(with_filter("{full_table}.csv", `colour = "GRÜN"`)).body, ',')
    expect sheet[7..].map(cells => "{cells[3]} {cells[4]}")
      == ["W4 grün", "W5 GRÜN", "W6 gru\u{308}n"]
    expect ann.get(full_table).text_at("items.1.colour") == " RED "
    expect admin().get("/master").text_at("wires.1.colour") == " RED "
  })
}

test "a colour only equals a connector that has its whole name" {
  with_server(() => {
    ann = set_up_door()
    var list = door()
    list.connectors.push(Point { name: "X100", x_mm: 0, y_mm: 0 })
    list.wires = [wire("W1", "X1", "X100", colour: "x10"), wire("W2", "X1", "X100", colour: "x100")]
    _ = save_master(list)
    expect wires_in(ann.get(with_filter(full_table, "colour = connector"))) == "W2"
  })
}

test "colours that are all white space are one colour, which sorts first" {
  with_server(() => {
    ann = set_up_colours(["red", " ", "\u{a0}"])
    expect wires_in(ann.get(with_filter(full_table, `colour = ""`))) == "W2 W3"
    expect read_pages(ann, "{full_table}?sort=colour", 1, 1, 3).map(row => row.wire)
      == ["W2", "W3", "W1"]
  })
}

test "a sort by colour keeps its spellings together, from page to page" {
  with_server(() => {
    rows = read_pages(set_up_colours(spellings), "{full_table}?sort=colour", 2, 1, 9)
    expect rows.map(row => row.wire).join(" ") == "W7 W4 W5 W6 W1 W2 W3 W8 W9"
  })
}

test "each test and sort of a colour agrees with a plain model, for every spelling of both sides" {
  set_time_limit(120s)
  with_server(() => {
    ann = set_up_colours(drawn.colours)
    all = items_in(ann.get(full_table))
    expect all.map(row => row.colour).sorted() == drawn.colours.sorted()

    for how in search_model.ColourTest.all {
      for typed in drawn.colours {
        filter = search_model.Filter.colour_is(how, typed)
        expect items_in(ann.get(with_filter(full_table, filter.typed())))
          == all.filter(row => filter.passes(row))
      }
    }

    for is_reversed in [false, true] {
      sort = [search_model.SortKey { field: :colour, is_reversed }]
      expect read_pages(ann, "{full_table}?sort={search_model.typed_sort(sort)}", 2, 1, all.size)
        == search_model.in_order(all, sort)
    }
  })
}

test "comparing the colour with another field never tells two of its spellings apart" {
  with_server(() => {
    ann = set_up_colours(drawn.colours)
    for field in ["to", "connector", "to_kind", "colour"] {
      for how in ["=", "!=", "<", ">=", "contains", "starts_with", "like"] {
        for filter in ["colour {how} `{field}`", "`{field}` {how} colour"] {
          found = items_in(ann.get(with_filter(full_table, filter))).map(row => row.colour)
          for alike in drawn.colour_spellings {
            expect alike.all(colour => found.has(colour) == found.has(alike[0]))
          }
        }
      }
    }
  })
}
