// The master list, and which of its wires a variant gets on a line.
import json { Json }
import sql { Row }

// ## The master list

fn is_name(text: Str) -> Bool {
  1 <= text.size <= 40
    and text.bytes.all(byte => byte.is_letter() or byte.is_digit() or byte is '-' | '_' | '.' | '/')
}

// Of an option, a connector, a splice or a wire. It has no +, which joins a merged wire's parts.
pub type Name = Text where is_name(it), "must be 1 to 40 ASCII letters, digits, or any of - _ . /"

pub type Colour = Text where 1 <= it.char_count() <= 40, "must have 1 to 40 characters"
pub type SquareMm = Decimal(2)

// A cross-section, so a larger gauge is a thicker wire.
pub type Gauge = SquareMm where 0 < it <= 1000

pub type Length = Int where 1 <= it <= 1_000_000
pub type Coordinate = Int where -1_000_000 <= it <= 1_000_000

// A connector or a splice, and where it lies on the board.
pub data Point is Json, Row { name: Name, x_mm: Coordinate, y_mm: Coordinate }

// When a wire is built. An empty list asks for nothing.
pub data Condition is Row {
  all_of: List<Name> = [],
  any_of: List<Name> = [],
  none_of: List<Name> = [],
  only_lines: List<Int> = [],
  except_lines: List<Int> = [],
}

pub Condition is Json { omits_defaults = true }

pub data Wire is Json {
  name: Name,
  from: Name,
  to: Name,
  colour: Colour,
  gauge: Gauge,
  length_mm: Length,
  when: Condition = Condition {},
}

pub Wire is Row {
  from as "from_point"
  to as "to_point"
}

pub const max_items = 10_000

pub type Items<T> = List<T> where it.size <= max_items, "can't have more than 10,000 items"

pub data MasterList is Json {
  options: Items<Name>,
  connectors: Items<Point>,
  splices: Items<Point>,
  wires: Items<Wire>,
}

// ## Mistakes in a master list

pub type Mistake =
  | repeated_name(Text)
  | unknown_point(wire: Text, point: Text)
  | same_splice_twice(wire: Text)
  | long_condition(wire: Text)
  | unknown_option(wire: Text, option: Text)
  | unknown_line(wire: Text, line: Int)

pub spec fn are_distinct(names: [Name]) -> Bool {
  every name: Name { names.count(each => each == name) <= 1 }
}

// How many of `points` have this name.
pub spec fn times_named(points: [Point], name: Name) -> Int {
  points.count(point => point.name == name)
}

// How many connectors and splices have this name.
pub spec fn MasterList.points_named(self, name: Name) -> Int {
  times_named(@connectors, name) + times_named(@splices, name)
}

// No name stands for two things, and each end of each wire is in exactly one connector or splice.
pub spec fn MasterList.is_well_wired(self) -> Bool {
  (every name: Name { @points_named(name) <= 1 })
    and (every name: Name { @wires.count(wire => wire.name == name) <= 1 })
    and every wire in @wires {
      @points_named(wire.from) == 1
        and @points_named(wire.to) == 1
        and (wire.from != wire.to or times_named(@splices, wire.from) == 0)
    }
}

pub spec fn Condition.only_names(self, options: [Name], lines: Set<Int>) -> Bool {
  (every option in @all_of + @any_of + @none_of { options.has(option) })
    and every line in @only_lines + @except_lines { lines.has(line) }
}

pub spec fn Condition.longest_list(self) -> Int {
  max(
    max(@all_of.size, max(@any_of.size, @none_of.size)),
    max(@only_lines.size, @except_lines.size),
  )
}

pub spec fn MasterList.is_valid(self, lines: Set<Int>) -> Bool {
  @is_well_wired() and are_distinct(@options) and every wire in @wires {
    wire.when.only_names(@options, lines) and wire.when.longest_list() <= 10_000
  }
}

// Fails with the first mistake that it finds. `lines` has the id of every production line.
pub fn MasterList.validate(self, lines: Set<Int>) {
  // A list with a mistake is refused, and no other is.
  claim succeeds == @is_valid(lines)

  options = distinct_names(@options)
  @check_wiring()

  for wire in @wires {
    if wire.when.is_too_long() { fail Mistake.long_condition(wire.name) }

    for option in wire.when.all_of + wire.when.any_of + wire.when.none_of {
      if not options.has(option) { fail Mistake.unknown_option(wire.name, option) }
    }

    for line in wire.when.only_lines + wire.when.except_lines {
      if not lines.has(line) { fail Mistake.unknown_line(wire.name, line) }
    }
  }
}

// This isn't in the type of a condition's lists, since a stored one may be from before the limit.
fn Condition.is_too_long(self) -> Bool {
  [@all_of.size, @any_of.size, @none_of.size, @only_lines.size, @except_lines.size].any(
    size => size > max_items
  )
}

// The part of `validate` that a table depends on.
pub fn MasterList.check_wiring(self) {
  claim succeeds == @is_well_wired()

  points = distinct_names((@connectors + @splices).map(point => point.name))
  splices = @splice_names()
  _ = distinct_names(@wires.map(wire => wire.name))

  for wire in @wires {
    if not points.has(wire.from) { fail Mistake.unknown_point(wire.name, wire.from) }
    if not points.has(wire.to) { fail Mistake.unknown_point(wire.name, wire.to) }

    // A jumper between two pins of one connector is fine.
    if wire.from == wire.to and splices.has(wire.from) { fail Mistake.same_splice_twice(wire.name) }
  }
}

fn distinct_names(names: [Name]) -> Set<Name> {
  claim succeeds == are_distinct(names)
  claim if succeeds {
    every name: Name { result.has(name) == names.has(name) }
  }

  var seen = Set<Name>()
  for index, name in names {
    invariant every one: Name {
      names[..index].count(each => each == one) == Int(seen.has(one))
    }

    if seen.has(name) { fail Mistake.repeated_name(name) }
    seen.add(name)
  }

  seen
}

pub fn MasterList.splice_names(self) -> Set<Name> {
  claim every name: Name { result.has(name) == (times_named(@splices, name) > 0) }

  Set.of(@splices.map(splice => splice.name))
}

// ## Which wires are built

// A variant's options, and the line that builds it.
pub data Build { options: Set<Name>, line_id: Int }

// Each of the reasons to leave a wire out.
pub spec fn is_excluded(wire: Wire, build: Build) -> Bool {
  lacks_option = any option in wire.when.all_of { not build.options.has(option) }
  lacks_every_choice = wire.when.any_of.size > 0
    and every option in wire.when.any_of { not build.options.has(option) }
  has_barred_option = any option in wire.when.none_of { build.options.has(option) }
  is_for_other_lines = wire.when.only_lines.size > 0
    and every line in wire.when.only_lines { line != build.line_id }
  is_barred_from_line = any line in wire.when.except_lines { line == build.line_id }
  lacks_option
    or lacks_every_choice
    or has_barred_option
    or is_for_other_lines
    or is_barred_from_line
}

pub fn Build.includes(self, wire: Wire) -> Bool {
  claim result == not is_excluded(wire, self)

  when = wire.when
  when.all_of.all(option => @options.has(option))
    and (when.any_of.is_empty() or when.any_of.any(option => @options.has(option)))
    and not when.none_of.any(option => @options.has(option))
    and (when.only_lines.is_empty() or when.only_lines.has(@line_id))
    and not when.except_lines.has(@line_id)
}
