// Gears and sprockets, and how their tooth sizes and holes are written.
import unicode

// Fewer teeth don't make a wheel. The upper limit lets three stages multiply out within a Ratio.
pub type Teeth = Int where 3 <= it <= 10_000

pub type Thousandths = Decimal(3)
pub type Measure = Thousandths where it > 0

pub type Kind = gear | sprocket

// The standard roller chains, with their pitches in eighths of an inch. #40 and #41 have one pitch,
// but their widths differ.
pub table Chain | number: Int | pitch_eighths: Int {
  number_25     | 25          | 2
  number_35     | 35          | 3
  number_40     | 40          | 4
  number_41     | 41          | 4
  number_50     | 50          | 5
  number_60     | 60          | 6
  number_80     | 80          | 8
}

pub fn Chain.pitch_inches(self) -> F64 { F64(@pitch_eighths) / 8.0 }

// Gears and sprockets have no case in common, so two parts with one tooth size are of one kind.
pub type ToothSize =
  | diametral_pitch(Measure)  // teeth for each inch of diameter
  | metric_module(Measure)    // millimeters of diameter for each tooth
  | numbered_chain(Chain)
  | metric_chain(Measure)  // millimeters from pin to pin

// The name of a shaft hole, in the spelling that `parse_hole` gives it.
pub type Hole = distinct Text

pub data Part { teeth: Teeth, tooth_size: ToothSize, hole: Hole }

pub fn ToothSize.kind(self) -> Kind {
  match self {
    :diametral_pitch(_) | :metric_module(_) => :gear
    :numbered_chain(_) | :metric_chain(_) => :sprocket
  }
}

pub ToothSize is Shown {
  fn text(self) -> Text {
    match self {
      :diametral_pitch(pitch) => "{measure_text(pitch)}DP"
      :metric_module(size) => "M{measure_text(size)}"
      :numbered_chain(chain) => "#{chain.number}"
      :metric_chain(pitch) => "{measure_text(pitch)}mm"
    }
  }
}

fn measure_text(measure: Thousandths) -> Text { measure.text().without_trailing_zeros() }

pub fn parse_tooth_size(kind: Kind, text: Str) -> ToothSize? {
  lower = text.trim().lower_ascii()
  match kind {
    :gear => parse_gear_size(lower)
    :sprocket => parse_chain_size(lower)
  }
}

fn parse_gear_size(text: Str) -> ToothSize? {
  if parse_measure(text, "dp") is some(pitch) { return :diametral_pitch(pitch) }
  for unit in ["module", "mod", "m"] {
    if parse_measure(text, unit) is some(size) { return :metric_module(size) }
  }

  none
}

fn parse_chain_size(text: Str) -> ToothSize? {
  if parse_measure(text, "mm") is some(pitch) { return :metric_chain(pitch) }
  number = text.trim_prefix("#").trim()
  :numbered_chain(try Chain.all.first_where(chain => "{chain.number}" == number))
}

// Reads a number that has its unit before or after it.
fn parse_measure(text: Str, unit: Str) -> Measure? {
  number = try (text.strip_suffix(unit) else text.strip_prefix(unit))
  Measure.of(try Thousandths.read(number.trim()))
}

// Evens out capitals, spaces and inch marks, so that `1/2" Hex` and `1/2hex` are both "1/2 hex".
// Spaces can't just be dropped, since "1 1/16" isn't "11/16".
pub fn parse_hole(text: Str) -> Hole? {
  folded = unicode.name_key(text).replace("''", `"`).replace("’’", `"`)
  var spaced = "", follows_numeral = false, follows_inch_mark = false
  for char in folded.chars {
    if char.is_unsafe_to_print() and not char.is_space() { return none }
    if unicode.is_default_ignorable(char) { continue }
    if char is '"' | '“' | '”' | '\u{2033}' {
      follows_inch_mark = true
      continue
    }

    starts_word = unicode.is_letter(char) or char == '(' or (follows_inch_mark and is_numeral(char))
    if follows_numeral and starts_word { spaced.push(' ') }
    spaced.push_char(if char.is_space() { ' ' } else { char })
    (follows_numeral, follows_inch_mark) = (is_numeral(char), false)
  }

  if spaced.is_blank() { none } else { Hole(spaced.words().list().join(" ")) }
}

// A digit, or a fraction such as ½.
fn is_numeral(char: Char) -> Bool { unicode.category(char) is :decimal_number | :other_number }
