// The plants, lines and variants that scenes start from, and short ways to refer to them.
import server/scenarios { Reply, TestClient }
import ../../samples { door, example_list, needing, wire }
import ./calls {
  add_line, add_line_staff, add_plant, add_variant, admin, edit_list, put_options, save_master,
  with_filter,
}

// ## The door's harness

// Saves the door's harness, and adds plant 1 with line 1. Its variant 1 has every option, and its
// variant 2 has none. Returns one of its line staff.
pub fn set_up_door() -> TestClient {
  _ = save_master(door())
  plant = add_plant("Ghent")
  _ = add_line("North", plant)
  _ = add_variant("Full", plant, ["central_lock", "mirror"])
  _ = add_variant("Base", plant, [])
  add_line_staff("ann", plant)
}

pub const full_table: Str = "/variants/1/lines/1/splices"

// Each pair of a variant and a line, where variant 3 and line 2 are another plant's, or don't
// exist.
pub fn tables_to_try() -> List<Text> {
  var paths = List<Text>()
  for variant in 1..=3 {
    for line in 1..=2 {
      for ending in ["", ".csv", "?limit=1&filter=gauge%3E0", "?filter=nonsense"] {
        paths.push("/variants/{variant}/lines/{line}/splices{ending}")
      }
    }
  }

  paths
}

// ## README.md's example

// Saves README.md's list, and adds Ghent with line 1. Its variant 1 is Base, and 2 is Comfort.
// Returns Ann, of its line staff.
pub fn set_up_ghent() -> TestClient {
  ghent = add_plant("Ghent")
  _ = (add_line("North", ghent), save_master(example_list(400)))
  _ = (add_variant("Base", ghent, []), add_variant("Comfort", ghent, ["mirror"]))
  add_line_staff("ann", ghent)
}

// The same, and then the plant Graz with line 2 and variant 3.
pub fn set_up_example() -> TestClient {
  ann = set_up_ghent()
  graz = add_plant("Graz")
  _ = (add_line("South", graz), add_variant("Export", graz, ["mirror"]))
  ann
}

// Saves another option, `heater`, and a wire W4 from S1 to X3 that needs it.
pub fn add_heater() {
  saved = edit_list("", list => {
    list.options.push("heater")
    list.wires.push(wire("W4", "S1", "X3", 250, 0.5, "black", needing("heater")))
  })

  expect saved.status() == 200
}

pub fn base_table() -> Reply { admin().get("/variants/1/lines/1/splices") }

pub fn comfort_w3(ann: TestClient) -> Reply {
  ann.get(with_filter("/variants/2/lines/1/splices", `wire = "W3"`))
}

pub fn give_base(options: [Text]) { expect put_options(1, options).status() == 204 }

// The items of an impact that alters W3, and of one that alters W1 or W2.
pub const with_mirror_changed: List<Text> = ["2 1 1 1", "3 2 1 1"]
pub const all_changed: List<Text> = ["1 1 1 1", "2 1 1 1", "3 2 1 1"]

pub const loose_s1: Str = `{"code":"loose_end","splice":"S1"}`

// ## Two plants, for a drawn list

// Lines 1 and 2 are plant 1's, and line 3 is plant 2's.
pub const line_ids: List<Int> = [1, 2, 3]

pub fn plant_of_line(line: Int) -> Int {
  if line == 3 { 2 } else { 1 }
}
