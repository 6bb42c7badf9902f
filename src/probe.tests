// Measures a path that holds these bits, for a frame of 45.
fn measured(held: [Bool]) -> Int? {
  sent = test_bits(45)
  path_length((held + sent)[..sent.size])
}

// The bits of a path that holds the pattern over and over.
fn repeating(pattern: [Bool], length: Size) -> List<Bool> {
  List.filled_by(length, at => pattern[at % pattern.size])
}

test "every length within reach is measured, even if the path holds the test bits themselves" {
  length = each(0..=45 + 128)
  patterns: List<List<Bool>> = [[false], [true], [true, false], marker, test_bits(45)]
  for pattern in patterns { expect measured(repeating(pattern, length)) == length }
}

test "a longer path isn't measured, even with a lone 1 where the frame would end" {
  length = each(45 + 129..400)
  expect measured(List.filled_by(length, at => at == 45)) is none
  for level in [false, true] { expect measured(List.filled(length, level)) is none }
}

test "the marker never overlaps itself" {
  overlap = each(1..marker.size)
  expect marker[..overlap] != marker[marker.size - overlap..]
}

test "test bits that come back with any bit flipped don't show the frame's length" {
  sent = test_bits(45)
  var returned = List.filled(45, false) + sent[..sent.size - 45]
  at = each(45..returned.size)
  returned[at] = not returned[at]
  expect path_length(returned) is none
}
