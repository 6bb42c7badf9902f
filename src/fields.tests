import ./description
import ./samples

fn setup() -> Register {
  description.parse("""
    device adc ir 3
      register setup length 10 opcode 1
        field gain 9:6
        field rate 3:1
        field on 0
        field low 1:0
        field all 9:0
    """)[0].registers[0]
}

fn parsed(line: Str) -> List<FieldValue> { parse(setup(), samples.words(line)) }

test "reads fields in the order given, with values that are spelled as for a write" {
  expect parsed("rate=0b1_10 gain=15 on=0x0").map(given => "{given.field.name} {given.value}")
    == ["rate 0x6", "gain 0xf", "on 0x0"]
}

const bad_fields: List<(Text, Text)> = [
  ("", "expected FIELD=VALUE"),
  ("5", "expected FIELD=VALUE, and not 5"),
  ("on=1 5", "expected FIELD=VALUE, and not 5"),
  ("volume=1", "setup has no field named volume"),
  ("Gain=1", "setup has no field named Gain"),
  ("gain=16", "gain=16 doesn't fit in 4 bits"),
  ("on=2", "on=2 doesn't fit in 1 bit"),
  ("gain=", "gain= isn't a number such as 165, 0xa5 or 0b1010_0101"),
  ("gain=1=1", "gain=1=1 isn't a number such as 165, 0xa5 or 0b1010_0101"),
  (
    "gain=01",
    "gain=01 has a leading zero; write 0b before binary, 0x before hexadecimal, or drop the zero",
  ),
  ("on=1 gain=1 on=1", "on is named twice"),
  ("rate=1 low=2", "rate and low share a bit"),
  ("low=2 gain=0 rate=1", "low and rate share a bit"),
  ("rate=0 all=0", "rate and all share a bit"),
]

test "says what's wrong with the fields" {
  (line, message) = each(bad_fields)
  expect parsed(line) fails BadField { message }
}
