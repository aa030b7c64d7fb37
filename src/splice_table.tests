import ./samples { door }

fn door_with(options: [Name]) -> List<Row> {
  derive(door(), Build { options: Set.of(options), line_id: 1 })
}

fn Row.summary(self) -> Text {
  "{@splice else "-"} at {@x_mm},{@y_mm}: {@wire} from {@from} to {@to_kind} {@to}"
}

test "each splice has a row for each of its wires, at its own position" {
  expect door_with(["central_lock", "mirror"]).map(each => each.summary()) == [
    "S1 at 1000,0: W1 from S1 to connector X1",
    "S1 at 1000,0: W2 from S1 to connector X2",
    "S2 at 200,500: W3 from S2 to splice S1",
    "S1 at 1000,0: W3 from S1 to splice S2",
    "S2 at 200,500: W4 from S2 to connector X3",
    "S2 at 200,500: W5 from S2 to connector X4",
  ]
}

test "a wire that has lost all of its splices still has a row" {
  expect door_with([]) == [
    Row {
      splice: none,
      x_mm: 0,
      y_mm: 0,
      wire: "W1+W3+W4",
      colour: "black",
      gauge: 2.5,
      length_mm: 2451,
      from: "X1",
      to: "X3",
      to_kind: :connector,
    },
  ]
}
