test "reads each radix" {
  text = each("165", "1_65", "0xa5", "0xA5", "0x00a5", "0b1010_0101")
  expect Value.parse(text, 8).number == U128 { low: 165 }
}

test "refuses what isn't a number" {
  text = each("", "0x", "0b", "-1", "+1", "1.0", " 1", "a5", "0b2", "0xg", "_1", "1_", "1__0", "٣")
  expect Value.parse(text, 128) fails :not_a_number
}

test "refuses a leading zero without 0x or 0b, even if the number is also too wide" {
  expect Value.parse(each("0165", "00", "0_0", "0_101", "09", "01010101"), 8) fails :leading_zero
  expect Value.parse(each("0", "0x00", "0b00"), 8) == Value.zeros(8)
}

test "every width takes its largest number, and refuses the next" {
  width = each(1..=128)
  expect Value.parse("0b" + "1".repeat(width), width) == Value.ones(width)
  expect Value.parse("0b1" + "0".repeat(width), width) fails :too_wide
}

test "a number beyond 128 bits doesn't wrap around" {
  expect Value.parse("340282366920938463463374607431768211455", 128).number == u128.max_value
  expect Value.parse("340282366920938463463374607431768211456", 128) fails :too_wide
  expect Value.parse("0x1_00000000_00000000_00000000_00000001", 8) fails :too_wide
}

test "at every width, a sum or a difference reaches the limit and never passes it" {
  width = each(1..=128)
  (zero, one, largest) = (Value.zeros(width), Value.parse("1", width), Value.ones(width))
  next_largest = Value.parse("0b" + "1".repeat(width - 1) + "0", width)
  expect next_largest.checked_add(one) == largest and largest.checked_add(zero) == largest
  expect largest.checked_sub(one) == next_largest and largest.checked_sub(largest) == zero
  expect largest.checked_add(one) is none and largest.checked_add(largest) is none
  expect zero.checked_sub(one) is none and next_largest.checked_sub(largest) is none
}

test "a sum carries past 64 bits, and a difference borrows from there" {
  (below, above) =
    (Value.parse("0xffffffff_ffffffff", 65), Value.parse("0x1_00000000_00000002", 65))
  expect below.checked_add(Value.parse("3", 65)) == above
  expect above.checked_sub(Value.parse("3", 65)) == below
}

test "leading zeros don't count toward the width" {
  expect Value.parse("0x" + "0".repeat(100) + "1", 1) == Value.ones(1)
}

test "is shown with as many digits as its width needs" {
  expect "{Value.ones(1)} {Value.zeros(8)} {Value.parse("10", 9)}" == "0x1 0x00 0x00a"
}

test "what's shown reads back the same" (number: U128, width: Width) {
  value = Value.of(number.shr(max_width - width), width) else panic("it was shifted to fit")
  expect Value.parse("{value}", width) == value
}

test "the least significant bit comes first" {
  expect Value.parse("0b0011", 4).bits() == [true, true, false, false]
  expect "{Value.from_bits([false, true, true, false, true])}" == "0x16"
}

test "each of the 128 bits has its own place" {
  position = each(0..128)
  single = Value.parse("0b1" + "0".repeat(position), 128)
  expect single.bits() == List.filled_by(128, at => at == position)
  expect Value.from_bits(single.bits()) == single
}
