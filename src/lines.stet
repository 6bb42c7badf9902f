// What a description and a script have in common: their line endings and their comments.

// Returns every line, even a blank one, without its comment.
pub fn of(text: Str) -> List<Text> {
  with_lf_endings = text.replace("\r\n", "\n").replace("\r", "\n")
  with_lf_endings.trim_prefix("\u{feff}").lines().map(line => "{without_comment(line)}")
}

fn without_comment(line: Str) -> Str {
  // No part of a word is dropped.
  claim line.starts_with(result)
    and (result.size == line.size or result.is_empty() or line[result.size - 1] is ' ' | '\t')

  line.cut('#').0
}
