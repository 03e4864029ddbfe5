import ./fixtures { arrangement_of, gear, inventory_of, sprocket, stage_of }

fn can_build(lines: [Str], stages: [Stage]) -> Bool {
  var built = Arrangement.bare_motor(Frozen.of(inventory_of(lines)))
  for stage in stages { built = built.followed_by(stage) else return false }
  true
}

test "a stage needs one tooth size, but its holes may differ" {
  driver = Frozen.of(gear(12))
  expect Stage.between(driver, Frozen.of(gear(60, "round"))) is not none

  other = each(
    sprocket(60),
    Part { ..gear(60), tooth_size: :diametral_pitch(32) },
    Part { ..gear(60), tooth_size: :metric_module(20) },
  )
  expect Stage.between(driver, Frozen.of(other)) is none
}

test "a part can be used as many times as it's owned" {
  stage = stage_of(gear(12), gear(60))
  expect can_build(["gear,12,20DP,hex,2", "gear,60,20DP,hex,2"], [stage, stage])
  expect not can_build(["gear,12,20DP,hex,2", "gear,60,20DP,hex,1"], [stage, stage])
  expect not can_build(["gear,12,20DP,hex,1", "gear,60,20DP,hex,2"], [stage, stage])
  expect not can_build(["gear,12,20DP,hex,1"], [stage])
}

test "one gear can't mesh with itself, or be both parts on a shaft" {
  lines: List<Str> = ["gear,12,20DP,hex,1", "gear,30,20DP,hex,1", "gear,60,20DP,hex,1"]
  expect not can_build(lines, [stage_of(gear(30), gear(30))])
  expect not can_build(lines, [stage_of(gear(12), gear(30)), stage_of(gear(30), gear(60))])
}

test "parts on one shaft need the same hole" {
  lines: List<Str> = ["gear,12,20DP,hex,9", "gear,12,20DP,round,9", "gear,60,20DP,hex,9"]
  from_hex = stage_of(gear(12), gear(60))
  from_round = stage_of(gear(12, "round"), gear(60))
  expect can_build(lines, [from_round, from_hex])
  expect not can_build(lines, [from_hex, from_round])
}

test "there's no fourth stage" {
  lines: List<Str> = ["gear,12,20DP,hex,9", "gear,60,20DP,hex,9"]
  stage = stage_of(gear(12), gear(60))
  expect can_build(lines, List.filled(3, stage)) and not can_build(lines, List.filled(4, stage))
}

test "ratios multiply exactly" {
  built = arrangement_of([gear(14), gear(50), gear(18), gear(64), sprocket(15), sprocket(48)])
  expect "{built.ratio()}" == "2560:63"
}

test "each pair of gears reverses the direction, and a chain doesn't" {
  expect arrangement_of([gear(12), gear(60)]).direction() == :opposite
  expect arrangement_of([sprocket(12), sprocket(60)]).direction() == :same
  expect arrangement_of([gear(12), gear(60), gear(12), gear(60)]).direction() == :same
  expect arrangement_of([gear(12), gear(60), sprocket(12), sprocket(60)]).direction() == :opposite
  expect arrangement_of(List.filled(6, gear(12))).direction() == :opposite
}
