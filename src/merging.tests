import ./harness { Gauge, Length }
import ./samples { door, wire }

fn BuiltWire.summary(self) -> Text {
  lead = @thickest_part()
  "{@from} {@name()} {@to}: {@length_mm()} mm, {lead.gauge}, {lead.colour}"
}

fn door_with(options: [Name]) -> List<Text> {
  built_wires(door(), Build { options: Set.of(options), line_id: 1 }).map(each => each.summary())
}

test "a splice with three wires stays" {
  expect door_with(["central_lock", "mirror"]) == [
    "X1 W1 S1: 1000 mm, 1.50, red",
    "S1 W2 X2: 200 mm, 0.50, blue",
    "S2 W3 S1: 950 mm, 2.50, black",
    "S2 W4 X3: 501 mm, 0.75, green",
    "X4 W5 S2: 450 mm, 0.35, Blue",
  ]
}

test "a splice with two wires disappears, and they become one" {
  expect door_with(["mirror"]) == [
    "X1 W1+W3 S2: 1950 mm, 2.50, black",
    "S2 W4 X3: 501 mm, 0.75, green",
    "X4 W5 S2: 450 mm, 0.35, Blue",
  ]
}

expect door_with([]) == ["X1 W1+W3+W4 X3: 2451 mm, 2.50, black"]

fn merged(wires: [Wire]) -> List<Text> {
  merge(wires, Set.of(["S1", "S2", "S3"])).map(each => each.summary())
}

expect merged([]) == []

// Two wires in one connector stay two wires.
expect merged([wire("A", "X1", "X2"), wire("B", "X2", "X3")]).size == 2

test "equally thick parts take the colour of the first name, in either order" {
  (a, b) = (wire("A", "X1", "S1", colour: "grey"), wire("B", "S1", "X2", colour: "pink"))
  expect merged([a, b]) == ["X1 A+B X2: 200 mm, 0.50, grey"]
  expect merged([b, a]) == ["X2 B+A X1: 200 mm, 0.50, grey"]
}

test "a loose end or a loop is refused, but a jumper on a connector isn't" {
  expect merged([wire("A", "X1", "S1")]) fails Fault { code: :loose_end, splice: "S1" }

  there_and_back = [wire("A", "S1", "S2"), wire("B", "S2", "S1")]
  expect merged(there_and_back) fails Fault { code: :closed_loop, splice: "S1" }
  expect merged(there_and_back + [wire("C", "X1", "S1")]) fails Fault {
    code: :closed_loop,
    splice: "S1",
  }

  expect merged([wire("A", "X1", "S1"), wire("B", "S1", "X1")]) == ["X1 A+B X1: 200 mm, 0.50, red"]
}

// ## A plain model, from the spec's words

data Plain { ends: List<Text>, names: List<Text>, length_mm: Int, gauge: Gauge }

// Removes one splice at a time. Returns none if a splice is left that can't be built.
fn plain_merge(wires: [Wire], splices: [Name]) -> List<Plain>? {
  var all = wires.map(each => Plain {
    ends: [each.from, each.to].sorted(),
    names: [each.name],
    length_mm: each.length_mm,
    gauge: each.gauge,
  })

  for splice in splices {
    [a, b] = all.filter(each => each.ends.has(splice)) else continue
    all.retain(each => not each.ends.has(splice))
    ends = (a.ends + b.ends).filter(end => end != splice).sorted()
    if ends.size != 2 { return none }
    all.push(Plain {
      ends,
      names: (a.names + b.names).sorted(),
      length_mm: a.length_mm + b.length_mm,
      gauge: if a.gauge > b.gauge { a.gauge } else { b.gauge },
    })
  }

  for splice in splices {
    if all.count(each => each.ends.has(splice)) is 1 | 2 { return none }
    if all.any(each => each.ends.all(end => end == splice)) { return none }
  }

  all.sorted_by(each => each.names[0][..])
}

fn BuiltWire.plain(self) -> Plain {
  Plain {
    ends: [@from, @to].sorted(),
    names: @parts.map(part => part.name).sorted(),
    length_mm: @length_mm(),
    gauge: @thickest_part().gauge,
  }
}

fn agrees_with_model(wires: [Wire], splices: [Name]) -> Bool {
  expected = plain_merge(wires, splices)
  built = merge(wires, Set.of(splices)) catch _ { return expected is none }
  expected == built.map(each => each.plain()).sorted_by(each => each.names[0][..])
}

const points: List<Name> = ["S1", "S2", "S3", "S4", "X1", "X2"]

type PointIndex = Int where 0 <= it < 6
data Drawn { from: PointIndex, to: PointIndex, length_mm: Length, gauge: Gauge }

test "merging agrees with the model" (drawn: List<Drawn>) {
  var wires = List<Wire>()
  for index, each in drawn {
    wires.push(wire("W{index}", points[each.from], points[each.to], each.length_mm, each.gauge))
  }

  expect agrees_with_model(wires, points[..4])
}

test "merging agrees with the model on every harness of four wires, three splices and a connector" {
  set_time_limit(120s)
  for code in 0..16.pow(4) {
    wires = List.filled_by(4, index => {
      pair = code / 16.pow(index) % 16
      wire(
        "W{index}",
        points[1 + pair / 4],
        points[1 + pair % 4],
        1 << index,
        Gauge.units(1 + pair),
      )
    })

    expect agrees_with_model(wires, points[1..4])
  }
}
