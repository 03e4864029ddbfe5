// Exact ratios: reading them, comparing them and putting them into words.

// Ranking multiplies three terms together, and this keeps that product within an i128.
pub const max_term = 1_000_000_000_000

pub type Term = Int where 1 <= it <= max_term

// The motor turns `motor` times while the output turns `output` times, so 60:1 is sixty times
// slower. It needn't be in lowest terms, since the search makes millions and shows only a few.
pub data Ratio { motor: Term, output: Term }

pub fn Ratio.times(self, other: Ratio) -> Ratio {
  require @motor * other.motor <= max_term, @output * other.output <= max_term

  Ratio { motor: @motor * other.motor, output: @output * other.output }
}

pub fn Ratio.is_below(self, other: Ratio) -> Bool { @excess_over(other) < 0 }

// The numerator of `self - other`, whose denominator is the product of their outputs.
fn Ratio.excess_over(self, other: Ratio) -> i128 {
  i128(@motor) * other.output - i128(other.motor) * @output
}

// Says that |a - target| < |b - target|, with the denominators multiplied out.
pub spec fn is_closer(a: Ratio, b: Ratio, target: Ratio) -> Bool {
  from_a = a.motor * target.output - target.motor * a.output
  from_b = b.motor * target.output - target.motor * b.output
  max(from_a, -from_a) * b.output < max(from_b, -from_b) * a.output
}

pub type Closeness = closer | tied | farther

pub fn Ratio.closeness(self, other: Ratio, target: Ratio) -> Closeness {
  claim (result is :closer) == is_closer(self, other, target)
  claim (result is :farther) == is_closer(other, self, target)

  own = @excess_over(target).abs() * other.output
  others = other.excess_over(target).abs() * @output
  if own < others { :closer } else if own == others { :tied } else { :farther }
}

pub fn Ratio.in_lowest_terms(self) -> Ratio {
  claim result.motor * @output == @motor * result.output

  divisor = @motor.gcd(@output)
  Ratio { motor: @motor / divisor, output: @output / divisor }
}

pub table Problem | message: Str {
  not_a_ratio     | "Type a ratio such as 60, 62.5 or 200:3."
  zero            | "A ratio can't have a zero on either side."
  too_long        | "That has too many digits to keep exact."
}

// Reads "60", "62.5", "200:3" or "200/3".
pub fn parse(text: Str) -> Ratio {
  with_colon = text.replace("/", ":")
  (left, right) = with_colon.cut(':')
  (left_digits, left_scale) = parse_decimal(left)
  (right_digits, right_scale) = parse_decimal(right else "1")
  motor = left_digits.checked_mul(right_scale) else fail Problem.too_long
  output = right_digits.checked_mul(left_scale) else fail Problem.too_long
  divisor = motor.gcd(output)
  Ratio {
    motor: Term.of(motor / divisor) else fail Problem.too_long,
    output: Term.of(output / divisor) else fail Problem.too_long,
  }
}

// Reads a positive number as its digits and a power of ten, so "62.5" is (625, 10).
fn parse_decimal(text: Str) -> (Int, Int) {
  (whole, after_point) = text.trim().cut('.')
  fraction = after_point else ""
  digits = whole + fraction
  if digits.is_empty() or not digits.bytes.all(byte => byte.is_digit()) { fail Problem.not_a_ratio }
  number = digits.to_int() else fail Problem.too_long
  if number == 0 { fail Problem.zero }
  (number, Int(10).checked_pow(fraction.size) else fail Problem.too_long)
}

// The exact fraction, as in "200:3".
pub Ratio is Shown {
  fn text(self) -> Text {
    lowest = @in_lowest_terms()
    "{lowest.motor}:{lowest.output}"
  }
}

// To three places, as in "66.667:1", or "1:2.5" for an output that's faster than the motor.
pub fn Ratio.rounded_text(self) -> Text {
  if @motor < @output { return "1:{quotient_text(@output, @motor)}" }
  "{quotient_text(@motor, @output)}:1"
}

// As in "about 66.667:1", unless the exact fraction is no longer than that.
pub fn Ratio.brief_text(self) -> Text {
  (exact, rounded) = (@text(), "about {@rounded_text()}")
  if rounded.size < exact.size { rounded } else { exact }
}

// How far this is above or below the target, as in "+1.25%". It's none only for an exact match.
pub fn Ratio.percent_off(self, target: Ratio) -> Text? {
  claim (result is none) == (@motor * target.output == target.motor * @output)

  excess = @excess_over(target)
  if excess == 0 { return none }
  percent = quotient_text(excess.abs() * 100, i128(target.motor) * @output)
  if percent == "0" { "<0.001%" } else if excess > 0 { "+{percent}%" } else { "-{percent}%" }
}

fn quotient_text(dividend: i128, divisor: i128) -> Text {
  thousandths = (dividend * 1000).div_round(divisor, :half_up) else panic("a term is never zero")
  "{thousandths / 1000}.{Int(thousandths % 1000).zero_pad(3)}".without_trailing_zeros()
}
