import ./fixtures { arrangement_of, gear, sprocket }

fn gears_then_chain() -> Arrangement {
  arrangement_of([gear(12, "keyed"), gear(60), sprocket(16), sprocket(48, "round")])
}

// Gearboxes isn't here, since it's the Catalog that goes by it.
test "an arrangement has to meet every need" {
  strict = Needs {
    motor_hole: Hole("keyed"),
    output_hole: Hole("round"),
    turns: :opposite,
    allows_tight_parts: false,
    most_stages: 2,
  }

  expect Needs {}.are_met_by(gears_then_chain()) and strict.are_met_by(gears_then_chain())

  unmet = each(
    Needs { ..strict, motor_hole: Hole("hex") },
    Needs { ..strict, output_hole: Hole("hex") },
    Needs { ..strict, turns: :same },
    Needs { ..strict, most_stages: 1 },
  )
  expect not unmet.are_met_by(gears_then_chain())
}

test "a tight part counts wherever it is, and exactly 0.3 in isn't tight" {
  (at, teeth) = (each(1..=4), each(46, 47))
  var used = List.filled(6, gear(30))
  used[at] = gear(teeth)
  expect Needs { allows_tight_parts: false }.are_met_by(arrangement_of(used)) == (teeth == 46)
  expect Needs {}.are_met_by(arrangement_of(used))
}

test "the bare motor isn't a gearbox" { expect not Needs {}.are_met_by(arrangement_of([])) }
