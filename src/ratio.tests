test "a target is a number, a fraction or two speeds" {
  expect parse(each("60", " 60 : 1 ", "60.00", "120/2", "6000:100", "1.5:.025"))
    == Ratio { motor: 60, output: 1 }
  expect parse("62.5") == Ratio { motor: 125, output: 2 }
  expect parse("0.1") == Ratio { motor: 1, output: 10 }
  expect parse("1000000000000") == Ratio { motor: max_term, output: 1 }
}

test "anything else is refused, with its reason" {
  expect parse(
    each("", ".", "sixty", "-60", "+60", "60:", ":1", "1:2:3", "1.2.3", "6e1", "1,5")
  ) fails :not_a_ratio
  expect parse(each("0", "0.0", "60:0")) fails :zero
  expect parse(each("1000000000001", "0.0000000000001", "99999999999999999999")) fails :too_long
  expect parse(each("0.00000000000000000001", "9999999999:0.0000000001")) fails :too_long
}

test "a ratio's text reads back as the same fraction" (ratio: Ratio) {
  expect parse("{ratio}") == ratio.in_lowest_terms()
}

test "distance is the plain difference, on either side" {
  expect parse("59").closeness(parse("61"), parse("60")) == :tied
  expect parse("60.5").closeness(parse("59"), parse("60")) == :closer
  expect parse("100").closeness(parse("30"), parse("60")) == :farther
}

test "ratios that a float couldn't tell apart are still ranked" {
  nearer = Ratio { motor: max_term, output: max_term - 1 }
  farther = Ratio { motor: max_term - 1, output: max_term - 2 }
  expect nearer.closeness(farther, parse("1")) == :closer and nearer.is_below(farther)
}

test "a ratio is rounded only to be shown" {
  expect parse("200:3").rounded_text() == "66.667:1"
  expect parse("60").rounded_text() == "60:1"
  expect parse("0.4").rounded_text() == "1:2.5"
}

test "a near miss is never shown as a match" {
  expect Ratio { motor: 120, output: 2 }.percent_off(parse("60")) is none
  expect parse("60.75").percent_off(parse("60")) == "+1.25%"
  expect parse("30").percent_off(parse("60")) == "-50%"
  expect parse("60.0000001").percent_off(parse("60")) == "<0.001%"
}

test "any ratio can be shown against any target" (ratio: Ratio, target: Ratio) {
  expect ratio.rounded_text().contains(":")
  expect (ratio.percent_off(target) is none) == ("{ratio}" == "{target}")
}
