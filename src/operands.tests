import ./description
import ./samples

fn setup() -> Register {
  description.parse("""
    device adc ir 3
      register setup length 10 opcode 1
        field gain 9:6
        field rate 3:1
        field on 0
        field low 1:0
        field all 9:0
    """)[0].registers[0]
}

fn parsed(line: Str) -> List<Change> { parse_changes(setup(), samples.words(line)) }

test "reads fields in the order given, with values that are spelled as for a write" {
  expect parsed("rate=0b1_10 gain=15 on=0x0").map(given => "{given.field.name} {given.value}")
    == ["rate 0x6", "gain 0xf", "on 0x0"]
}

fn spelled_out(given: Change) -> Text { "{given.field.name} {given.operator.name} {given.value}" }

test "reads nudges among plain values" {
  expect parsed("rate-=0b1_10 on=1 gain+=0").map(spelled_out)
    == ["rate subtract 0x6", "on assign 0x1", "gain add 0x0"]
}

test "a field whose name ends with a dash still takes a plain value" {
  register = description.parse("""
    device dac ir 2
      register level length 8 opcode 1
        field trim 7:4
        field trim- 1:0
    """)[0].registers[0]
  (word, meaning) = each(
    ("trim-=1", "trim- assign 0x1"),
    ("trim+=1", "trim add 0x1"),
    ("trim--=1", "trim- subtract 0x1"),
    ("trim-+=1", "trim- add 0x1"),
  )

  expect parse_changes(register, [word]).map(spelled_out) == [meaning]

  // It doesn't become a nudge just because its value only fits the other field.
  expect parse_changes(register, ["trim-=4"]) fails BadOperand {
    message: "trim-=4 doesn't fit in 2 bits",
  }
}

const bad_fields: List<(Text, Text)> = [
  ("", "expected FIELD=VALUE"),
  ("5", "expected FIELD=VALUE, and not 5"),
  ("on=1 5", "expected FIELD=VALUE, and not 5"),
  ("volume=1", "setup has no field named volume"),
  ("Gain=1", "setup has no field named Gain"),
  ("gain=16", "gain=16 doesn't fit in 4 bits"),
  ("on=2", "on=2 doesn't fit in 1 bit"),
  ("gain=", "gain= isn't a number such as 165, 0xa5 or 0b1010_0101"),
  ("gain=1=1", "gain=1=1 isn't a number such as 165, 0xa5 or 0b1010_0101"),
  (
    "gain=01",
    "gain=01 has a leading zero; write 0b before binary, 0x before hexadecimal, or drop the zero",
  ),
  ("on=1 gain=1 on=1", "on is named twice"),
  ("rate=1 low=2", "rate and low share a bit"),
  ("low=2 gain=0 rate=1", "low and rate share a bit"),
  ("rate=0 all=0", "rate and all share a bit"),
  ("volume+=1", "setup has no field named volume"),
  ("volume-=1", "setup has no field named volume"),
  ("gain+-=1", "setup has no field named gain+"),
  ("gain+1", "expected FIELD=VALUE, and not gain+1"),
  ("gain+=16", "gain+=16 doesn't fit in 4 bits"),
  ("gain-=", "gain-= isn't a number such as 165, 0xa5 or 0b1010_0101"),
  ("gain+=-1", "gain+=-1 isn't a number such as 165, 0xa5 or 0b1010_0101"),
  ("gain=+1", "gain=+1 isn't a number such as 165, 0xa5 or 0b1010_0101"),
  (
    "gain-=01",
    "gain-=01 has a leading zero; write 0b before binary, 0x before hexadecimal, or drop the zero",
  ),
  ("gain+=1 gain-=1", "gain is named twice"),
  ("gain=1 gain+=1", "gain is named twice"),
  ("rate+=0 low-=0", "rate and low share a bit"),
]

test "says what's wrong with the fields" {
  (line, message) = each(bad_fields)
  expect parsed(line) fails BadOperand { message }
}
