import ./samples { door, wire }

fn validate_with(extra: Wire) {
  var master = door()
  master.wires.push(extra)
  master.validate(Set.of([1, 2]))
}

test "a wire has to join points that exist" {
  validate_with(wire("W6", "S1", "X4"))
  validate_with(wire("W6", "X1", "X1"))
  expect validate_with(wire("W6", "S9", "X4")) fails :unknown_point("W6", "S9")
  expect validate_with(wire("W6", "S1", "X9")) fails :unknown_point("W6", "X9")
  expect validate_with(wire("W6", "S1", "S1")) fails :same_splice_twice("W6")
}

test "a condition can only name options and lines that exist" {
  misspelled = each(
    Condition { all_of: ["miror"] },
    Condition { any_of: ["mirror", "miror"] },
    Condition { none_of: ["miror"] },
  )
  expect validate_with(wire("W6", "X1", "X2", when: misspelled)) fails :unknown_option(
    "W6",
    "miror",
  )

  on_line_3 = each(Condition { only_lines: [1, 3] }, Condition { except_lines: [3] })
  expect validate_with(wire("W6", "X1", "X2", when: on_line_3)) fails :unknown_line("W6", 3)
}

test "a name is used once, and a splice can't have a connector's" {
  expect validate_with(wire("W1", "X1", "X2")) fails :repeated_name("W1")

  var master = door()
  master.splices.push(Point { name: "X1", x_mm: 0, y_mm: 0 })
  expect master.validate(Set()) fails :repeated_name("X1")
  master.options.push("mirror")
  expect master.validate(Set()) fails :repeated_name("mirror")
}

expect Name.of("X1/a-2_b.c") is not none
expect ["", "W1+W2", "W 1", "é"].all(text => Name.of(text) is none)

fn is_built(when: Condition) -> Bool {
  Build { options: Set.of(["a", "b"]), line_id: 1 }.includes(wire("W", "X1", "X2", when: when))
}

test "a wire is built only if every part of its condition holds" {
  expect is_built(Condition {})
  expect is_built(Condition { all_of: ["a", "b"] })
    and not is_built(Condition { all_of: ["a", "c"] })
  expect is_built(Condition { any_of: ["c", "b"] })
    and not is_built(Condition { any_of: ["c", "d"] })
  expect is_built(Condition { none_of: ["c"] }) and not is_built(Condition { none_of: ["c", "b"] })
  expect is_built(Condition { only_lines: [2, 1] }) and not is_built(Condition { only_lines: [2] })
  expect is_built(Condition { except_lines: [2] })
    and not is_built(Condition { except_lines: [2, 1] })
  expect not is_built(Condition { all_of: ["a"], none_of: ["a"] })
  expect not is_built(Condition { only_lines: [1], except_lines: [1] })
}
