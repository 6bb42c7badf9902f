// The contents of a register: a number, and the width that it's known to fit in.
import u128 { U128 }

pub const max_width = 128

pub type Width = Int where 1 <= it <= max_width

pub type Value { pub readonly width: Width, pub readonly number: U128 }
  claim fits(@number, @width)

fn fits(number: U128, width: Width) -> Bool { number.shr(width) == u128.zero }

// Returns none if the number needs more than `width` bits.
pub fn Value.of(number: U128, width: Width) -> Value? {
  // A number is refused exactly when it's too wide, and is otherwise kept whole.
  claim (result is none) == (number.value() >= u128.pow2(width))
  claim if result is some(value) { value.number == number and value.width == width }

  if fits(number, width) { Value { width, number } } else { none }
}

pub fn Value.zeros(width: Width) -> Value { Value { width, number: u128.zero } }

pub fn Value.ones(width: Width) -> Value {
  Value { width, number: u128.max_value.shr(max_width - width) }
}

// Shows every hexadecimal digit that the width has room for, as in 0x00ff.
pub Value is Shown {
  fn text(self) -> Text { "0x{@number.hex(@width.ceil_div(4))}" }
}

pub type BadValue = not_a_number | too_wide

type Radix = Int where 2 <= it <= 16

// Reads a number in decimal, in hexadecimal after 0x, or in binary after 0b. Underscores may
// separate its digits.
pub fn Value.parse(text: Str, width: Width) -> Value {
  (radix, written) = split_radix(text)
  digits = digits_of(written, radix) else fail BadValue.not_a_number
  Value.from_digits(digits, radix, width) else fail BadValue.too_wide
}

fn split_radix(text: Str) -> (Radix, Str) {
  if text.strip_prefix("0x") is some(rest) { return (16, rest) }
  if text.strip_prefix("0b") is some(rest) { return (2, rest) }
  (10, text)
}

fn digits_of(written: Str, radix: Radix) -> List<u8>? {
  var digits = List<u8>()
  for group in written.split('_') {
    if group.is_empty() { return none }
    for character in group.bytes { digits.push(u8(try character.to_digit(radix))) }
  }

  digits
}

// The number that the digits stand for, however large it is.
spec fn exact_number(digits: [u8], radix: Radix) -> Int {
  claim result >= 0

  last = digits.last() else return 0
  exact_number(digits[..digits.size - 1], radix) * radix + last
}

fn Value.from_digits(digits: [u8], radix: Radix, width: Width) -> Value? {
  // No digit is lost, even from a number that's beyond 128 bits.
  claim (result is none) == (exact_number(digits, radix) >= u128.pow2(width))
  claim if result is some(value) {
    value.number.value() == exact_number(digits, radix) and value.width == width
  }

  var number: U128? = u128.zero
  for at, digit in digits {
    invariant if number is some(so_far) {
      so_far.value() == exact_number(digits[..at], radix)
    } else {
      exact_number(digits[..at], radix) >= 1 << 128
    }

    number = append_digit(number, digit, radix)
  }

  prove u128.pow2(width) <= 1 << 128 by { cases width }
  Value.of(try number, width)
}

// None stands for a number that has outgrown 128 bits.
fn append_digit(number: U128?, digit: u8, radix: Radix) -> U128? {
  shifted = try (try number).checked_mul(U128 { low: u64(radix) })
  shifted.checked_add(U128 { low: digit })
}
