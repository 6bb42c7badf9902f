// A 128-bit value, from a test of each position.
fn value_where(is_set: fn(Int) -> Bool) -> Value {
  Value.from_bits(List.filled_by(128, position => is_set(position)))
}

test "each of an id's 128 bits counts, unless the mask leaves it out" {
  flipped = each(0..128)
  expected = value_where(position => position % 3 == 0)
  found = value_where(position => (position % 3 == 0) != (position == flipped))

  expect Identity { expected, mask: Value.ones(128) }.accepts(expected)
  expect not Identity { expected, mask: Value.ones(128) }.accepts(found)
  expect not Identity { expected, mask: value_where(position => position == flipped) }.accepts(
    found
  )
  expect Identity { expected, mask: value_where(position => position != flipped) }.accepts(found)
}
