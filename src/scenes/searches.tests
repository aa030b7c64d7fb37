// Filters, sorts, pages and sheets.
import ../harness { Colour, Length, Wire }
import ../main { with_server }
import ../samples { door }
import ./helpers/calls { add_line_staff, add_plant, put_options, rows_in, save_master, with_filter }
import ./helpers/sites { full_table, set_up_door, set_up_ghent }

with main

test "rows are filtered by connector, colour or gauge, and counted" {
  with_server(() => {
    ann = set_up_door()
    for (filter, expected) in [
      (`connector = "X4"`, "S2:W5"),
      (`"X4" = connector`, "S2:W5"),
      (`connector in ("X1", "X3")`, "S2:W4 S1:W1"),
      (`connector != "X4"`, "S2:W3 S2:W4 S1:W1 S1:W2 S1:W3"),
      (`connector = null`, "S2:W3 S1:W3"),
      (`connector = "S1"`, ""),
      (`colour = "BLUE"`, "S2:W5 S1:W2"),
      (`gauge = 0.5`, "S1:W2"),
      (`gauge > 1`, "S2:W3 S1:W1 S1:W3"),
      (`colour = "blue" and gauge < 0.5 or connector = "X1"`, "S2:W5 S1:W1"),
      (`splice = "S1"`, "S1:W1 S1:W2 S1:W3"),
      (`colour = "'; drop table line; --"`, ""),
      (" ", "S2:W3 S2:W4 S2:W5 S1:W1 S1:W2 S1:W3"),
    ] {
      page = ann.get(with_filter(full_table, filter))
      expect rows_in(page) == expected and page.int_at("count") == expected.words().count()
    }
  })
}

test "a merged wire is found by either connector, and by its own colour and gauge" {
  with_server(() => {
    ann = set_up_door()
    for (filter, count) in [
      (`connector = "X1"`, 1),
      (`connector = "X3"`, 1),
      (`connector != "X3"`, 0),
      (`connector = "X2"`, 0),
      (`colour = "black" and gauge = 2.5`, 1),
      (`colour = "red" or gauge = 1.5`, 0),
      (`wire contains "W3"`, 1),
    ] {
      expect ann.get(with_filter("/variants/2/lines/1/splices", filter)).int_at("count") == count
    }
  })
}

test "a search that makes no sense is refused" {
  with_server(() => {
    ann = set_up_door()
    too_deep = "not (".repeat(2000) + "gauge = 1" + ")".repeat(2000)
    for filter in ["colour =", "plant_id = 2", `gauge = "thick"`, "connector = 1", too_deep] {
      expect ann.get(with_filter(full_table, filter)).status() == 400
    }

    for query in ["sort=weight", "sort=-", "limit=0", "after=nonsense"] {
      expect ann.get("{full_table}?{query}").status() == 400
    }
  })
}

test "an unknown query parameter is ignored" {
  with_server(() => {
    ann = set_up_ghent()
    comfort = "/variants/2/lines/1/splices"
    expect rows_in(ann.get("{comfort}?colour=red")) == "S1:W1 S1:W2 S1:W3"
    expect ann.get("{comfort}.csv?colour=red").body.lines()[4..6]
      == ["Filter: none", "Rows: 3 of 3"]
    expect rows_in(ann.get(with_filter(comfort, `colour = "red"`))) == "S1:W1"
  })
}

test "pages follow each other in any order, with each row once" {
  with_server(() => {
    ann = set_up_door()
    for (sort, expected) in [
      ("position", "S2:W3 S2:W4 S2:W5 S1:W1 S1:W2 S1:W3"),
      ("-position", "S1:W3 S1:W2 S1:W1 S2:W5 S2:W4 S2:W3"),
      ("y_mm,-gauge", "S1:W3 S1:W1 S1:W2 S2:W3 S2:W4 S2:W5"),
      ("colour,position", "S2:W3 S1:W3 S2:W5 S1:W2 S2:W4 S1:W1"),
    ] {
      path = "{full_table}?sort={sort}&limit=4"
      first = ann.get(path)
      second = ann.get("{path}&after={first.text_at("next")}")
      expect "{rows_in(first)} {rows_in(second)}" == expected
      expect second.int_at("count") == 6 and not second.contains(`"next"`)
    }
  })
}

test "a page doesn't follow one from before the variant's options changed" {
  with_server(() => {
    ann = set_up_door()
    _ = put_options(1, ["mirror"])
    first = ann.get("{full_table}?limit=2")
    expect rows_in(first) == "S2:W1+W3 S2:W4"

    // This table has the same revision and count, and W1 and W3 are in other rows.
    _ = put_options(1, ["central_lock"])
    second = ann.get("{full_table}?limit=2&after={first.text_at("next")}")
    expect second.status() == 409 and second.text_at("code") == "table_changed"
    expect rows_in(ann.get(full_table)) == "S1:W1 S1:W2 S1:W3+W4"
  })
}

test "splices that are equally far along the board are ordered across it" {
  with_server(() => {
    ann = set_up_door()
    var list = door()
    list.splices[0].x_mm = 200
    list.splices[0].y_mm = 501
    _ = save_master(list)
    expect rows_in(ann.get(full_table)) == "S2:W3 S2:W4 S2:W5 S1:W1 S1:W2 S1:W3"
  })
}

// ## Sheets

test "a sheet has the filtered rows in order, and says what it's for" {
  with_server(() => {
    ann = set_up_door()
    sheet = ann.get(with_filter("{full_table}.csv", "gauge < 1") + "&sort=-position")
    expect sheet.header("content-disposition").contains("splices-variant-1-line-1-revision-1.csv")
    expect sheet.body.starts_with("\u{feff}")  // `lines` leaves this mark out.
    expect sheet.body.lines() == [
      "Variant: Full",
      "Options: central_lock mirror",
      "Line: North",
      "Master list revision: 1",
      "Filter: gauge < 1",
      "Rows: 3 of 6",
      "Splice,X (mm),Y (mm),Wire,Colour,Gauge (mm²),Length (mm),From,To",
      "S1,1000,0,W2,blue,0.50,200,S1,X2",
      "S2,200,500,W5,Blue,0.35,450,S2,X4",
      "S2,200,500,W4,green,0.75,501,S2,X3",
    ]

    // A row that has a + is put in quotes.
    expect ann.get("/variants/2/lines/1/splices.csv").body.lines()[7..]
      == [`"(no splice)","0","0","W1+W3+W4","black","2.50","2451","X1","X3"`]
    expect add_line_staff("bo", add_plant("Turin")).get("{full_table}.csv").status() == 404
  })
}

test "a colour on a sheet can't run as a formula" {
  with_server(() => {
    ann = set_up_door()
    var list = door()
    list.wires[0].colour = "=1+1"
    _ = save_master(list)
    expect ann.get("{full_table}.csv").body.contains("'=1+1")
  })
}
