// What a description and a script have in common: their line endings and their comments.

pub const joined_comment = "a comment needs a space before its #"

// Returns every line, even a blank one.
pub fn of(text: Str) -> List<Text> {
  with_lf_endings = text.replace("\r\n", "\n").replace("\r", "\n")
  with_lf_endings.trim_prefix("\u{feff}").lines().map(line => "{line}")
}

// Returns none if the line's first # is joined to what's before it, as in VHDL's 16#A5#.
pub fn without_comment(line: Str) -> Str? {
  // No part of a word is dropped.
  claim if result is some(kept) {
    line.starts_with(kept)
      and (kept.size == line.size or kept.is_empty() or line[kept.size - 1] is ' ' | '\t')
  }

  // What's dropped starts at the first #, and a line is only refused for that # being in a word.
  claim if line.bytes.find('#') is some(at) {
    if at == 0 or line[at - 1] is ' ' | '\t' { result?.size == at } else { result is none }
  } else {
    result == line
  }

  (kept, some(_)) = line.cut('#') else return line
  if kept.is_empty() or kept.ends_with(" ") or kept.ends_with("\t") { kept } else { none }
}
