import random
import unicode

test "a tooth size is the same however it's written" {
  expect parse_tooth_size(:gear, each("20DP", " 20 dp ", "DP20", "20.0DP")) == :diametral_pitch(20)
  expect parse_tooth_size(:gear, each("M0.8", "0.8 mod", "Module 0.80")) == :metric_module(0.8)
  expect parse_tooth_size(:sprocket, each("#25", "25")) == :numbered_chain(:number_25)
  expect parse_tooth_size(:sprocket, each("8mm", "8 MM")) == :metric_chain(8)
}

test "a tooth size that's unclear, or is for the other kind of part, is refused" {
  expect parse_tooth_size(:gear, each("", "20", "0DP", "-20DP", "M0.8001", "#25", "8mm")) is none
  expect parse_tooth_size(:sprocket, each("", "#26", "0mm", "20DP", "M1")) is none
}

test "a tooth size's text reads back the same" (size: ToothSize) {
  expect parse_tooth_size(size.kind(), "{size}") == size
}

test "capitals, spaces and inch marks don't make a different hole" {
  expect parse_hole(each("1/2 hex", `1/2" Hex`, "1/2” hex", " 1/2HEX ")) == Hole("1/2 hex")
  expect parse_hole("8mm") == parse_hole("8  mm")
}

test "that goes for an inch mark before punctuation, and for capitals beyond A to Z" {
  expect parse_hole(`hex (1/2")`) == parse_hole("hex (1/2)")
  expect parse_hole(each(`1/2"-hex`, "1/2''-hex", "1/2“-hex")) == parse_hole("1/2-hex")
  expect parse_hole(`½"hex`) == parse_hole("½hex")
  expect parse_hole("Ø8") == parse_hole("ø8")
}

test "a ditto mark isn't the name of a hole" { expect parse_hole(each("''", "“")) is none }

test "different holes stay different" {
  expect parse_hole(each("1 1/16", `1"1/16`)) != parse_hole("11/16")
  expect parse_hole("1/2 hex") != parse_hole("1/2 round")
}

test "a hole can't be blank, or hold a terminal's control codes" {
  expect parse_hole(each("", ` " `, "hex\x1b[2J")) is none
}

// In each, N stands for a size.
const hole_names: [Str] = [
  "N", "N hex", "N-hex", "hex (N)", "N (keyed)", "N, keyed", "øN", "N carré",
]

const hole_sizes: [Str] = ["8", "1/2", "0.375", "1 1/8", "11/8", "1-1/8", "½"]
const inch_marks: [Str] = ["", `"`, "”", "“", "\u{2033}", "''", "’’"]
const spaces: [Str] = [" ", "  ", "\t", "\u{a0}", " \u{200b}"]

test "any spelling of a hole reads as its plain name" (seed: u64) {
  var rng = random.new(seed)
  for name in hole_names {
    for size in hole_sizes {
      marked = size + inch_marks[rng.below(inch_marks.size)]
      var spelled = ""
      for char in " {name} ".replace("N ", ["N ", "N"][rng.below(2)]).replace("N", marked).chars {
        spelled.add(
          if char == ' ' {
            spaces[rng.below(spaces.size)]
          } else {
            ["{char}", unicode.upper("{char}"), unicode.nfd("{char}")][rng.below(3)]
          }
        )
      }

      expect parse_hole(spelled) == Hole(name.replace("N", size))
    }
  }
}
