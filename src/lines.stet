// Reads a description or a script a line at a time. They share their line endings and comments.

// What's wrong with a line, as its reader words it.
pub data Mistake { message: Text }

pub data BadLine { number: Int, message: Text }

pub BadLine is Shown {
  fn text(self) -> Text { "line {@number}: {@message}" }
}

// Gives `read_line` the number and the words of each line that has any, until one has a mistake.
pub fn for_each(text: Str, read_line: fn(Int, [Str]) fails Mistake) {
  for index, line in split(text) {
    number = index + 1
    content = without_comment(line)
      else fail BadLine { number, message: "a comment needs a space before its #" }
    words = content.words().list()
    if words.is_empty() { continue }

    read_line(number, words) catch mistake { fail BadLine { number, message: mistake.message } }
  }
}

// Returns every line, even a blank one.
fn split(text: Str) -> List<Text> {
  with_lf_endings = text.replace("\r\n", "\n").replace("\r", "\n")
  with_lf_endings.trim_prefix("\u{feff}").lines().map(line => "{line}")
}

// Returns none if the line's first # is joined to what's before it, as in VHDL's 16#A5#.
fn without_comment(line: Str) -> Str? {
  // No part of a word is dropped.
  claim if result is some(kept) {
    line.starts_with(kept)
      and (kept.size == line.size or kept.is_empty() or line[kept.size - 1] is ' ' | '\t')
  }

  // What's dropped starts at the first #, and a line is only refused for that # being in a word.
  claim if line.bytes.find('#') is some(at) {
    if at == 0 or line[at - 1] is ' ' | '\t' { result?.size == at } else { result is none }
  } else {
    result == line
  }

  (kept, some(_)) = line.cut('#') else return line
  if kept.is_empty() or kept.ends_with(" ") or kept.ends_with("\t") { kept } else { none }
}
