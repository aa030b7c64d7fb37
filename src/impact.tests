import ./harness { Condition }
import ./samples { door, wire }

test "the limit goes by the larger of the two lists, whichever that is" {
  // With 6 points, 2 options and 2 + 36 entries, this counts as 200 wires.
  var large = door()
  for i in 6..=199 { large.wires.push(wire("W{i}", "X1", "X2")) }
  large.wires[0].when = Condition {
    all_of: ["mirror"],
    any_of: ["mirror"],
    none_of: ["mirror"],
    only_lines: [1],
    except_lines: List.filled(32, 2),
  }

  for proposal in [Proposal(door(), large), Proposal(large, door())] {
    expect proposal.can_try(10_000) and not proposal.can_try(10_001)
  }

  small = Proposal(door(), door())
  expect small.can_try(20_000) and not small.can_try(20_001)
}
