// Exact durations. They're counted in ticks, so nothing is ever rounded.

// A beat divides by 32, and by each of the Carnatic subdivisions: 3, 4, 5, 7 and 9.
pub const ticks_per_beat = 10_080

pub const max_beats = 10_000
pub const max_ticks = max_beats * ticks_per_beat

pub type Length = Int where 1 <= it <= max_ticks

pub type LengthText = Text
  where parse(it) is not none, "must be beats, such as 2 or 1/3, in whole 10080ths of a beat"

spec fn number_in(digits: [u8]) -> Int? {
  if digits.is_empty() or any digit in digits { digit_of(digit) >= 10 } { return none }
  value = value_of_digits(digits, 10)
  if 0 <= value < 1 << 32 { value } else { none }
}

// What a number of beats, such as "2" or "1/3", means.
pub spec fn meaning(fraction: [u8]) -> Length? {
  opaque
  (above, below) = fraction.cut('/')
  numerator = try number_in(above)
  denominator = if below is some(digits) { try number_in(digits) } else { 1 }
  if denominator == 0 or numerator * ticks_per_beat % denominator != 0 { return none }
  ticks = numerator * ticks_per_beat / denominator
  if 1 <= ticks <= max_ticks { ticks } else { none }
}

// Writes ticks as beats, in lowest terms, such as "2" or "3/4".
pub fn text(ticks: Size) -> Text {
  claim if 1 <= ticks <= max_ticks { meaning(result) is some(length) and length == ticks }
  claim not result.is_empty() and every byte in result.bytes { byte is '0'..='9' | '/' }

  common = ticks.gcd(ticks_per_beat)
  if common == ticks_per_beat { return "{ticks / common}" }
  "{ticks / common}/{ticks_per_beat / common}"
}

// Returns none for a fraction that ticks can't hold exactly.
pub fn parse(fraction: Str) -> Length? {
  claim result == meaning(fraction)

  (above, below) = fraction.cut('/')
  numerator = Int(try u32.of(try above.to_u64()))
  denominator = Int(try u32.of(try (below else "1").to_u64()))
  if denominator == 0 or numerator * ticks_per_beat % denominator != 0 { return none }
  Length.of(numerator * ticks_per_beat / denominator)
}

pub fn length_of(fraction: LengthText) -> Length {
  parse(fraction) else panic("a LengthText always parses")
}

expect parse("1") == 10_080 and parse("2/4") == 5_040 and parse("1/7") == 1_440
expect parse(each("", "0", "1/0", "1/11", "1/64", "-1", "1.5", "1/2/3", "10001", "1/")) is none
expect text(15_120) == "3/2" and text(20_160) == "2" and text(0) == "0"

test "every length reads back" (length: Length) { expect parse(text(length)) == length }
