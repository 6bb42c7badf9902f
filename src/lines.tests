import ./description
import ./samples
import ./script

type FileKind = description | script

// Each kind of line is here, and none has a comment.
table good_lines(kind: FileKind) -> List<Text> {
  :description => [
    "device dac ir 12",
    "\tregister part length 16 opcode 0x12",
    "id 1234\tmask 0xfff",
    "  field code 11:10",
    "device rom ir 12 bypass",
  ]
  :script      => [
    "read fpga control",
    "\twrite fpga control 1653",
    "set fpga control divider+=16\tenable=0",
    "  expect fpga control mode=2 divider=18",
    "wait 500",
  ]
}

// Shows what the file is read as, or why it's refused.
fn read_as(kind: FileKind, lines: [Text]) -> Text {
  text = lines.join("\n")
  match kind {
    :description => "{description.parse(text)}" catch problem { "{problem}" }
    :script => "{script.parse(samples.board(), text).steps}" catch problem { "{problem}" }
  }
}

test "wherever a # is put, it starts a comment between words, or its line is refused" {
  kind = each(FileKind.all)
  var lines = good_lines(kind)
  index = each(0..lines.size)
  line = copy lines[index]
  at = each(0..=line.size)

  lines[index] = line[..at]
  expected = if at == 0 or line[at - 1] is ' ' | '\t' {
    read_as(kind, lines)
  } else {
    "line {index + 1}: a comment needs a space before its #"
  }

  lines[index] = "{line[..at]}#{line[at..]}{each("", "#", " # a comment")}"
  expect read_as(kind, lines) == expected
}
