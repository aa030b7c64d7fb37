// Short ways to write a master list in a test.
import ./harness { Colour, Condition, Gauge, Length, MasterList, Name, Point, Wire }

pub fn wire(
  name: Name,
  from: Name,
  to: Name,
  length_mm: Length = 100,
  gauge: Gauge = 0.5,
  colour: Colour = "red",
  when: Condition = Condition {},
) -> Wire {
  Wire { name, from, to, colour, gauge, length_mm, when }
}

// A door's harness. S1 feeds the lock, and S2 the window and the mirror.
//
//   X1 --W1-- S1 --W2-- X2      W2 needs central_lock
//             |
//             W3
//             |
//             S2 --W4-- X3
//             |
//             W5------- X4      W5 needs mirror
pub fn door() -> MasterList {
  MasterList {
    options: ["central_lock", "mirror"],
    connectors: [
      Point { name: "X1", x_mm: 0, y_mm: 0 },
      Point { name: "X2", x_mm: 1200, y_mm: 0 },
      Point { name: "X3", x_mm: 700, y_mm: 500 },
      Point { name: "X4", x_mm: 0, y_mm: 900 },
    ],
    splices: [
      Point { name: "S1", x_mm: 1000, y_mm: 0 },
      Point { name: "S2", x_mm: 200, y_mm: 500 },
    ],
    wires: [
      wire("W1", "X1", "S1", 1000, 1.5, "red"),
      wire("W2", "S1", "X2", 200, 0.5, "blue", Condition { all_of: ["central_lock"] }),
      wire("W3", "S2", "S1", 950, 2.5, "black"),
      wire("W4", "S2", "X3", 501, 0.75, "green"),
      wire("W5", "X4", "S2", 450, 0.35, "Blue", Condition { all_of: ["mirror"] }),
    ],
  }
}

pub fn door_with_lengths(length_mm: Length) -> MasterList {
  var list = door()
  for edit each in list.wires { each.length_mm = length_mm }
  list
}

// The list of README.md's example, with this length for W1.
pub fn example_list(length_mm: Length) -> MasterList {
  MasterList {
    options: ["mirror"],
    connectors: [
      Point { name: "X1", x_mm: 0, y_mm: 0 },
      Point { name: "X2", x_mm: 900, y_mm: 0 },
      Point { name: "X3", x_mm: 400, y_mm: 250 },
    ],
    splices: [Point { name: "S1", x_mm: 400, y_mm: 0 }],
    wires: [
      wire("W1", "X1", "S1", length_mm, 1.5, "red"),
      wire("W2", "S1", "X2", 500, 0.75, "blue"),
      wire("W3", "S1", "X3", 250, 0.35, "grey", Condition { all_of: ["mirror"] }),
    ],
  }
}

pub fn needing(option: Name) -> Condition { Condition { all_of: [option] } }
