// Draws master lists for tests. Each is made from a few values, so that rows often tie, and whose
// order differs by bytes, by letters and by number.
import random { Rng }
import ./harness { Build, Colour, Condition, Gauge, MasterList, Name, Point }
import ./samples { wire }
import ./splice_table

pub const options: List<Name> = ["heater", "lock", "mirror"]
pub const connectors: List<Name> = ["X1", "X10", "X2", "x1", "A/1"]
pub const splices: List<Name> = ["S1", "S10", "S2", "s1", "Z_9"]
pub const gauges: List<Gauge> = [0.01, 0.5, 2.5, 10, 1000]

// Each list has the spellings of one colour, and no two lists are of the same colour. The first
// spelling is the plain one, which is folded, trimmed and composed by hand.
pub const colour_spellings: List<List<Colour>> = [
  ["red", "RED", " Red ", "red\u{a0}", "\u{3000}\tred\u{202f}\n"],
  ["ｒｅｄ", "ＲＥＤ"],
  ["dark red", "Dark Red"],
  ["dark\u{a0}red"],
  ["grün", "GRÜN", "gru\u{308}n", "GRU\u{308}N "],
  ["grun"],
  ["weiss", "weiß", "WEIẞ"],
  ["синий", "СИНИИ\u{306}"],
  ["καφέσ", "καφές", "ΚΑΦΈΣ"],
  ["đậm", "ĐA\u{302}\u{323}M", "đa\u{323}\u{302}m"],
  ["sari", "SARI"],
  ["sarı"],
  [`a "b", c\d`],
]

pub const colours: List<Colour> = colour_spellings.flat_map(spellings => copy spellings)

pub fn pick<T: Copy>(edit rng: Rng, choices: [T]) -> T { choices[rng.below(choices.size)] }

// Each of `choices` has a chance of one in `odds`.
pub fn some_of<T: Copy>(edit rng: Rng, choices: [T], odds: Size) -> List<T> {
  choices.filter(_ => rng.below(odds) == 0)
}

fn draw_point(edit rng: Rng, name: Name) -> Point {
  Point { name, x_mm: pick(edit rng, [-20, -3, 9, 10]), y_mm: pick(edit rng, [-1, 0, 100]) }
}

fn draw_condition(edit rng: Rng, lines: [Int]) -> Condition {
  Condition {
    all_of: some_of(edit rng, options, 6),
    any_of: some_of(edit rng, options, 6),
    none_of: some_of(edit rng, options, 6),
    only_lines: some_of(edit rng, lines, 6),
    except_lines: some_of(edit rng, lines, 6),
  }
}

// Each splice starts with two wires that are nearly always built, so most variants get a table.
pub fn draw_list(edit rng: Rng, lines: [Int]) -> MasterList {
  var ends = List<(Name, Name)>()
  for index, splice in splices {
    ends.push((splice, pick(edit rng, connectors + splices[..index])))
    ends.push((pick(edit rng, connectors + splices[..index]), splice))
  }

  points = connectors + splices
  for _ in 0..rng.below(16) {
    (from, to) = (pick(edit rng, points), pick(edit rng, points))
    if from != to or connectors.has(from) { ends.push((from, to)) }
  }

  var wires = List.filled_by(
    ends.size,
    index => wire(
      "{pick(edit rng, ["W", "w", "W1-", "W1.", "W_"])}{index}",
      ends[index].0,
      ends[index].1,
      pick(edit rng, [1, 9, 10, 1_000_000]),
      pick(edit rng, gauges),
      pick(edit rng, colours),
      if index < 2 * splices.size and rng.below(12) > 0 {
        Condition {}
      } else {
        draw_condition(edit rng, lines)
      },
    ),
  )

  rng.shuffle(edit wires)
  MasterList {
    options,
    connectors: connectors.map(name => draw_point(edit rng, name)),
    splices: splices.map(name => draw_point(edit rng, name)),
    wires,
  }
}

// Otherwise the tests that use them could pass without trying much.
test "drawn lists are valid, and give every kind of row and of refusal" {
  var rng = random.new(1), seen = Set<Text>(), tables = 0
  for _ in 0..200 {
    list = draw_list(edit rng, [1, 2])
    list.validate(Set.of([1, 2]))
    build = Build { options: Set.of(some_of(edit rng, options, 2)), line_id: 1 }
    rows = splice_table.derive(list, build) catch fault {
      seen.add(if fault.code is :loose_end { "loose end" } else { "loop" })
      continue
    }

    tables += 1
    for row in rows {
      seen.add("{row.splice is none} {row.to_kind} {row.wire.has('+')}")
    }
  }

  expect tables >= 120 and seen.size == 8
}
