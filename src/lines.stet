// What a description and a script have in common: their line endings and their comments.

// Returns every line, even a blank one, without its comment.
pub fn of(text: Str) -> List<Text> {
  with_lf_endings = text.replace("\r\n", "\n").replace("\r", "\n")
  with_lf_endings.trim_prefix("\u{feff}").lines().map(line => "{line.cut('#').0}")
}
