// Measures the path through the chips, with test bits that are shifted ahead of a frame.
//
// What the chips captured comes out first, and then the test bits do. Those are a marker that ends
// with a 1, and then only zeros. So the last 1 to come out ends the marker, whatever was captured.

// How much longer than its frame a path can be, and still be measured.
const max_excess = 128

// A single 1 would do for a path that's in reach. A longer path, or a broken line, only gives back
// what the chips captured, so this is something that they're unlikely to hold. It never overlaps
// itself, so a marker that has only partly come out doesn't pass for a whole one.
const marker: List<Bool> = "00000101101110010110100111010011".bytes.map(digit => digit == '1')

pub fn test_bits(frame_length: Size) -> List<Bool> {
  claim result == sent_before(frame_length)

  marker + List.filled(frame_length + max_excess, false)
}

// The same bits for claims, whose lists have no limit on their size.
pub spec fn sent_before(frame_length: Int) -> [Bool] {
  marker + range_list(0, frame_length + max_excess).map(_ => false)
}

// Whether these bits end with the test bits, after `length` others.
pub spec fn shows_length(returned: [Bool], length: Int) -> Bool {
  opaque
  0 <= length <= returned.size - marker.size
    and returned[length..length + marker.size] == marker
    and every at in length + marker.size..returned.size { not returned[at] }
}

// Takes what came out while the test bits went in. Returns none if they didn't come back.
pub fn path_length(returned: [Bool]) -> Int? {
  claim every length: Int { (result == length) == shows_length(returned, length) }

  end = (try returned.find_last_where(bit => bit)) + 1
  start = end - marker.size
  if start >= 0 and returned[start..end] == marker { start } else { none }
}

// A path is one long shift register. This is what comes out of one that holds `held`.
spec fn pushed_out(held: [Bool], sent: [Bool]) -> [Bool] { (held + sent)[..sent.size] }

// This is what it holds afterwards.
spec fn left_in(held: [Bool], sent: [Bool]) -> [Bool] { (held + sent)[sent.size..] }

// A path that's shorter than the frame, or up to 128 bits longer, shows its own length and no
// other, whatever it holds.
pub proof fn measures_any_path(held: List<Bool>, frame_length: Size, length: Int) {
  require held.size <= frame_length + 128
  claim shows_length(pushed_out(held, sent_before(frame_length)), length) == (length == held.size)

  // It shows its own length, and any other would put the last 1 in another place.
  prove shows_length(pushed_out(held, sent_before(frame_length)), held.size)
}

// If such a path shows the frame's length, what it captured came out first, and the frame then
// pushes every test bit out of it.
pub proof fn leaves_just_the_frame(held: List<Bool>, frame: List<Bool>) {
  require held.size <= frame.size + 128
  claim {
    sent = sent_before(frame.size)
    if shows_length(pushed_out(held, sent), frame.size) {
      pushed_out(held, sent)[..frame.size] == held and left_in(held, sent + frame) == frame
    }
  }

  measures_any_path(held, frame.size, frame.size)
}

// A line that's stuck at 0 or 1 shows no length.
pub proof fn stuck_line_shows_nothing(returned: List<Bool>, level: Bool, length: Int) {
  require every bit in returned { bit == level }
  claim not shows_length(returned, length)
}
