// The contents of a register: a number, and the width that it's known to fit in.
import u128 { U128 }

pub const max_width = 128

pub type Width = Int where 1 <= it <= max_width

pub type Value { pub readonly width: Width, pub readonly number: U128 }
  claim fits(@number, @width)

fn fits(number: U128, width: Width) -> Bool { number.shr(width) == u128.zero }

// Returns none if the number needs more than `width` bits.
pub fn Value.of(number: U128, width: Width) -> Value? {
  // A number is refused exactly when it's too wide, and is otherwise kept whole.
  claim (result is none) == (number.value() >= u128.pow2(width))
  claim if result is some(value) { value.number == number and value.width == width }

  if fits(number, width) { Value { width, number } } else { none }
}

pub fn Value.zeros(width: Width) -> Value {
  claim result.width == width and result.number.value() == 0

  Value { width, number: u128.zero }
}

pub fn Value.ones(width: Width) -> Value {
  claim result.width == width and result.number.value() == u128.pow2(width) - 1 by { cases width }

  Value { width, number: u128.max_value.shr(max_width - width) }
}

// Returns none if the sum needs more than this value's width.
pub fn Value.checked_add(self, other: Value) -> Value? {
  spec sum = @number.value() + other.number.value()
  claim (result is none) == (sum >= u128.pow2(@width))
  claim if result is some(value) { value.number.value() == sum and value.width == @width }

  // A sum that's beyond 128 bits is too wide for any value.
  prove u128.pow2(@width) <= 1 << 128 by { cases @width }
  Value.of(try @number.checked_add(other.number), @width)
}

// Returns none if the difference is below 0.
pub fn Value.checked_sub(self, other: Value) -> Value? {
  spec difference = @number.value() - other.number.value()
  claim (result is none) == (difference < 0)
  claim if result is some(value) { value.number.value() == difference and value.width == @width }

  Value.of(try @number.checked_sub(other.number), @width)
}

fn has_bit_set(number: U128, position: Int) -> Bool {
  require 0 <= position < max_width
  claim never panics

  rest = if position < 64 { number.low >> position } else { number.high >> (position - 64) }
  rest & 1 == 1
}

// Whether this bit is set. Bit 0 is the least significant, and those beyond the width are clear.
pub spec fn Value.bit(self, position: Int) -> Bool {
  0 <= position < max_width and has_bit_set(@number, position)
}

// The bits in the order that they're shifted, which is the least significant first.
pub fn Value.bits(self) -> List<Bool> {
  claim result.size == @width
  claim every position, bit in result { bit == @bit(position) }

  List.filled_by(@width, position => has_bit_set(@number, position))
}

// Each bit is the number's binary digit at that position. This says so by arithmetic alone, so it
// would catch a slip in `has_bit_set`, which the other claims share with the code.
pub proof fn bits_are_binary_digits(value: Value, position: Int) {
  require 0 <= position < max_width, position < value.width
  claim value.bits()[position] == (value.number.value() / u128.pow2(position) % 2 == 1)

  if position < 64 {
    digit_of_low_word(value.number, position)
  } else {
    digit_of_high_word(value.number, position - 64)
  }
}

proof fn digit_of_low_word(number: U128, position: Int) {
  require 0 <= position < 64
  claim number.value() / u128.pow2(position) % 2 == (number.low >> position) % 2
}

proof fn digit_of_high_word(number: U128, position: Int) {
  require 0 <= position < 64
  claim number.value() / u128.pow2(position + 64) % 2 == (number.high >> position) % 2 by {
    cases position
  }
}

pub fn Value.from_bits(bits: [Bool]) -> Value {
  require 1 <= bits.size <= max_width
  claim result.width == bits.size and result.bits() == bits

  var number = u128.zero
  for position, bit in bits { number = with_bit(number, position, bit) }

  Value { width: bits.size, number }
}

// Adds a bit above all those that the number has so far.
fn with_bit(number: U128, position: Int, bit: Bool) -> U128 {
  proved require 0 <= position < max_width, number.shr(position) == u128.zero
  claim result.shr(position + 1) == u128.zero
  claim has_bit_set(result, position) == bit
  claim every other in 0..128 {
    if other < position { has_bit_set(result, other) == has_bit_set(number, other) }
  }

  if bit { number.bit_or(U128 { low: 1 }.shl(position)) } else { number }
}

// No two values have the same bits, so nothing is lost on the way through a frame.
pub proof fn bits_settle_a_value(a: Value, b: Value) {
  require a.bits() == b.bits()
  claim a == b

  prove every position in 0..max_width {
    has_bit_set(a.number, position) == has_bit_set(b.number, position)
  } by {
    // Below the width the bits are equal, and above it they're all clear.
    if position >= a.width {
      nothing_above_the_width(a.number, a.width, position)
      nothing_above_the_width(b.number, b.width, position)
    }
  }

  bits_settle_a_number(a.number, b.number)
}

proof fn bits_settle_a_number(a: U128, b: U128) {
  require every position in 0..max_width { has_bit_set(a, position) == has_bit_set(b, position) }
  claim a == b

  prove every position in 0..64 { has_bit(a.high, position) == has_bit(b.high, position) } by {
    prove has_bit_set(a, position + 64) == has_bit_set(b, position + 64)
  }

  bits_settle_a_word(a.low, b.low)    // Positions 0 to 63
  bits_settle_a_word(a.high, b.high)  // Positions 64 to 127
}

proof fn nothing_above_the_width(number: U128, width: Width, position: Int) {
  require fits(number, width), width <= position < max_width
  claim not has_bit_set(number, position)
}

proof fn bits_settle_a_word(a: u64, b: u64) {
  require every position in 0..64 { has_bit(a, position) == has_bit(b, position) }
  claim a == b by bits
}

// Shows every hexadecimal digit that the width has room for, as in 0x00ff.
pub Value is Shown {
  fn text(self) -> Text { "0x{@number.hex(@width.ceil_div(4))}" }
}

pub type BadValue = not_a_number | leading_zero | too_wide

pub fn BadValue.explain(self, text: Str, width: Width) -> Text {
  match self {
    :not_a_number => "{text} isn't a number such as 165, 0xa5 or 0b1010_0101"
    :leading_zero =>
      "{text} has a leading zero; write 0b before binary, 0x before hexadecimal, or drop the zero"
    :too_wide => "{text} doesn't fit in {width.with_noun("bit", "bits")}"
  }
}

type Radix = Int where 2 <= it <= 16

// Reads a number in decimal, in hexadecimal after 0x, or in binary after 0b. Underscores may
// separate its digits.
pub fn Value.parse(text: Str, width: Width) -> Value {
  // A number is refused exactly when it's too wide, and is never truncated.
  claim if spelled_number(text) is some(number) {
    if number >= u128.pow2(width) {
      fails BadValue.too_wide
    } else {
      succeeds and result.number.value() == number and result.width == width
    }
  } else if not has_leading_zero(text) {
    fails BadValue.not_a_number
  }

  // A number that may have been meant as binary or octal is never taken for decimal.
  claim if has_leading_zero(text) { fails BadValue.leading_zero }

  (radix, written) = split_radix(text)
  digits = digits_of(written, radix) else fail BadValue.not_a_number
  if radix == 10 and written.size > 1 and written.starts_with("0") { fail BadValue.leading_zero }
  Value.from_digits(digits, radix, width) else fail BadValue.too_wide
}

// The number that a text stands for. This shares nothing with the code that reads it.
pub spec fn spelled_number(text: Str) -> Int? {
  if has_leading_zero(text) { return none }

  radix: Radix = if text.starts_with("0x") { 16 } else if text.starts_with("0b") { 2 } else { 10 }
  written = if radix == 10 { text.bytes } else { text.bytes[2..] }
  if not written.parts('_').all(group => is_digit_group(group, radix)) { return none }
  exact_number(digit_values(written.parts('_')), radix)
}

// Whether the text has no 0x or 0b, starts with 0, and has more than one digit.
spec fn has_leading_zero(text: Str) -> Bool {
  text.size > 1
    and text.bytes[0] == '0'
    and text.bytes.parts('_').all(group => is_digit_group(group, 10))
}

spec fn is_digit_group(group: [u8], radix: Radix) -> Bool {
  group.size > 0 and every character in group { digit_of(character) < radix }
}

spec fn digit_values(groups: [[u8]]) -> [u8] {
  groups.flat_map(group => group.map(character => u8(digit_of(character))))
}

fn split_radix(text: Str) -> (Radix, Str) {
  if text.strip_prefix("0x") is some(rest) { return (16, rest) }
  if text.strip_prefix("0b") is some(rest) { return (2, rest) }
  (10, text)
}

fn digits_of(written: Str, radix: Radix) -> List<u8>? {
  claim (result is not none) == written.bytes.parts('_').all(group => is_digit_group(group, radix))
  claim if result is some(found) { found == digit_values(written.bytes.parts('_')) }

  var digits = List<u8>()
  for group in written.split('_') {
    if group.is_empty() { return none }
    for character in group.bytes { digits.push(u8(try character.to_digit(radix))) }
  }

  digits
}

// The number that the digits stand for, however large it is.
spec fn exact_number(digits: [u8], radix: Radix) -> Int {
  claim result >= 0

  last = digits.last() else return 0
  exact_number(digits[..digits.size - 1], radix) * radix + last
}

fn Value.from_digits(digits: [u8], radix: Radix, width: Width) -> Value? {
  // No digit is lost, even from a number that's beyond 128 bits.
  claim (result is none) == (exact_number(digits, radix) >= u128.pow2(width))
  claim if result is some(value) {
    value.number.value() == exact_number(digits, radix) and value.width == width
  }

  var number: U128? = u128.zero
  for at, digit in digits {
    invariant if number is some(so_far) {
      so_far.value() == exact_number(digits[..at], radix)
    } else {
      exact_number(digits[..at], radix) >= 1 << 128
    }

    number = append_digit(number, digit, radix)
  }

  prove u128.pow2(width) <= 1 << 128
  Value.of(try number, width)
}

// None stands for a number that has outgrown 128 bits.
fn append_digit(number: U128?, digit: u8, radix: Radix) -> U128? {
  shifted = try (try number).checked_mul(U128 { low: u64(radix) })
  shifted.checked_add(U128 { low: digit })
}
