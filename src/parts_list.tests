import ./fixtures { arrangement_of, gear, sprocket }

test "one gearbox has no parts list" {
  expect lines(arrangement_of([gear(12), gear(60)]), 1).is_empty()
}

test "parts that differ only in size are different kinds" {
  metric_gear = Part { ..gear(20), tooth_size: :metric_module(0.8) }
  metric_sprocket = Part { ..sprocket(20), tooth_size: :metric_chain(8) }
  used = [metric_sprocket, metric_sprocket, gear(20), gear(20), metric_gear, metric_gear]
  expect lines(arrangement_of(used), 3) == [
    "",
    "Parts for 3 gearboxes",
    "6 x 20T 8mm sprocket (hex)",
    "6 x 20T 20DP gear (hex)",
    "6 x 20T M0.8 gear (hex)",
  ]
}

test "a kind is counted wherever it's used, and its hole's name is whole" {
  hole = "1/2 in thunderhex with set screw, ".repeat(3) + "軸"
  expect lines(arrangement_of(List.filled(6, gear(10_000, hole))), 4)[2..]
    == ["24 x 10000T 20DP gear ({hole})"]
}
