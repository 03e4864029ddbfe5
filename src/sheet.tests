import ./fixtures { arrangement_of, gear, sprocket }

test "a sheet has the ratio, the direction and each stage's parts and spacing" {
  built =
    arrangement_of([gear(12, "8 mm"), gear(60), gear(18), gear(72), sprocket(16), sprocket(48)])
  expect lines(built, ratio.parse("60")).join("\n") == """
    Ratio      60:1, exactly the target
    Direction  the output turns the same way as the motor
    Stage 1    20DP gears: 12T (8 mm) drives 60T (hex), 5:1
               shafts 1.800 in (45.72 mm) apart
    Stage 2    20DP gears: 18T (hex) drives 72T (hex), 4:1
               shafts 2.250 in (57.15 mm) apart
    Stage 3    #25 chain: 16T (hex) drives 48T (hex), 3:1
               shafts 2.973 in (75.51 mm) apart, with a loop of 58 links
    """
}

test "a miss gives its exact fraction, and how far off it is" {
  sheet = lines(arrangement_of([gear(14), gear(50)]), ratio.parse("4"))
  expect sheet[0] == "Ratio      25:7 (3.571:1), -10.714% from the target of 4:1"
  expect sheet[1] == "Direction  the output turns the opposite way to the motor"
}

fn warnings_for(used: [parts.Part]) -> List<Text> {
  lines(arrangement_of(used), ratio.parse("1"))[2 + used.size..]
}

test "a sheet ends with a line for a part that has under 0.3 in of room" {
  expect warnings_for([gear(12), gear(64), gear(18), gear(60)]).is_empty()
  expect warnings_for([gear(12), gear(65), gear(18), gear(60)])
    == ["Tight      stage 1's 65T is 0.275 in from the center of stage 2's far shaft"]
  expect warnings_for([gear(12), gear(72), gear(18), gear(60)])
    == ["Tight      stage 1's 72T is 0.100 in from the center of stage 2's far shaft"]
  expect warnings_for([gear(12), gear(76), gear(18), gear(60)])
    == ["Tight      stage 1's 76T covers the center of stage 2's far shaft"]
}

test "a sprocket can be tight too, toward the motor or the output" {
  expect warnings_for([gear(12), gear(36), sprocket(22), sprocket(48)])
    == ["Tight      stage 2's 22T is 0.256 in from the center of stage 1's far shaft"]
  expect warnings_for([sprocket(16), sprocket(48), gear(18), gear(36)])
    == ["Tight      stage 1's 48T covers the center of stage 2's far shaft"]
}
