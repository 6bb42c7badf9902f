import u128 { U128 }
import ./samples

fn complaint(text: Str) -> Text {
  _ = parse(text) catch problem { return "{problem}" }
  "accepted"
}

test "reads the example" {
  devices = parse(samples.board_text())
  expect devices.map(device => "{device.name} {device.instruction_length} {device.is_bypassed}")
    == ["cpu 4 false", "flash 3 true", "fpga 6 false"]
  expect devices[0].registers[0].identity
    == Identity { expected: Value.parse("0x4ba00477", 32), mask: Value.parse("0x0fffffff", 32) }
  expect devices[2].registers[0].identity?.mask == Value.ones(32)
  expect devices[2].registers[1] == Register {
    name: "control",
    length: 12,
    opcode: Value.parse("2", 6),
    fields: [
      Field { name: "divider", high: 11, low: 4 },
      Field { name: "mode", high: 3, low: 1 },
      Field { name: "enable", high: 0, low: 0 },
    ],
  }
}

test "accepts tabs, CR LF and a byte-order mark" {
  expect parse("\u{feff}\tdevice\ta ir 2\r\n\r\n") == [Device { name: "a", instruction_length: 2 }]
}

test "refuses a file with no devices" {
  expect complaint(each("", "# device a ir 2\n", "\u{feff}# device a ir 2"))
    == "it describes no devices"
}

test "refuses lines that are out of order" {
  expect complaint("register r length 8 opcode 1") == "line 1: a device line has to come first"
  expect complaint("device a ir 2\nregister r length 8 opcode 1\ndevice b ir 2\nfield f 0")
    == "line 4: a register line has to come first"
}

const good_start = "device a ir 4\nregister r length 8 opcode 1\nfield f 7:0\n"

const leading_zero =
  "has a leading zero; write 0b before binary, 0x before hexadecimal, or drop the zero"

const bad_lines: List<(Text, Text)> = [
  ("chip b ir 4", "expected a line that starts with device, register, id or field"),
  ("device b ir 4 bypas", "expected device NAME ir LENGTH [bypass]"),
  ("device a ir 4", "the name a is already used"),
  ("device -b ir 4", "a name has only ASCII letters, digits, _ and -, and can't start with -"),
  ("device b.c ir 4", "a name has only ASCII letters, digits, _ and -, and can't start with -"),
  ("device b ir 0", "a length has to be from 1 to 128"),
  ("device b ir 99999999999999999999", "a length has to be from 1 to 128"),
  ("register s length 8", "expected register NAME length LENGTH opcode VALUE"),
  ("register r length 8 opcode 2", "the name r is already used"),
  ("register s length 129 opcode 2", "a length has to be from 1 to 128"),
  ("register s length 8 opcode 0x12", "opcode 0x12 doesn't fit in 4 bits"),
  ("register s length 8 opcode e", "opcode e isn't a number such as 165, 0xa5 or 0b1010_0101"),
  ("register s length 8 opcode 15", "opcode 15 is all ones, which selects bypass"),
  ("register s length 8 opcode 0b1", "opcode 0b1 already selects r"),
  ("id", "expected id VALUE [mask VALUE]"),
  ("id 256", "id 256 doesn't fit in 8 bits"),
  ("id 1 mask 0x1ff", "mask 0x1ff doesn't fit in 8 bits"),
  ("id 01", "id 01 {leading_zero}"),
  ("id 1 mask 011", "mask 011 {leading_zero}"),
  ("field g", "expected field NAME HIGH:LOW, or field NAME BIT"),
  ("field f 1", "the name f is already used"),
  ("field g 8:0", "the bits of r are numbered from 0 to 7"),
  ("field g 3:-1", "the bits of r are numbered from 0 to 7"),
  ("field g 3:", "the bits of r are numbered from 0 to 7"),
  ("field g 0:3", "the higher bit comes first, as in 3:0"),
  ("field g 3\u{c}# a form feed", "a comment needs a space before its #"),
]

test "says what's wrong with a line" {
  (line, message) = each(bad_lines)
  expect complaint(good_start + line) == "line 4: {message}"
}

test "refuses a second id for a register" {
  expect complaint(good_start + "id 1\nid 1") == "line 5: r already has an id"
}

type OpcodeWidth = Int where 3 <= it <= 128
type Registers = List<DrawnRegister> where it.size <= 4
type Devices = List<DrawnDevice> where 1 <= it.size <= 4
type FieldEnds = List<(u8, u8)> where it.size <= 4

data DrawnDevice { ir: OpcodeWidth, is_bypassed: Bool, registers: Registers }
data DrawnRegister { length: Width, id: U128?, mask: U128?, ends: FieldEnds }

fn top_bits(number: U128, width: Width) -> Value {
  Value.of(number.shr(128 - width), width) else panic("it was shifted to fit")
}

// Adds the register's lines to the text, and returns what they should be read as.
fn DrawnRegister.describe(self, edit text: Text, name: Str, opcode: Value) -> Register {
  text.add("register {name} length {@length} opcode {opcode}\n")

  var identity: Identity? = none
  if @id is some(id) {
    expected = top_bits(id, @length)
    mask = top_bits(@mask else u128.max_value, @length)
    text.add(if @mask is none { "id {expected.number}\n" } else { "id {expected} mask {mask}\n" })
    identity = Identity { expected, mask }
  }

  var fields = List<Field>()
  for at, ends in @ends {
    high = @length - 1 - Int(ends.0) % @length
    low = Int(ends.1) % (high + 1)
    text.add(if high == low { "field f{at} {high}\n" } else { "field f{at} {high}:{low}\n" })
    fields.push(Field { name: "f{at}", high, low })
  }

  Register { name, length: @length, opcode, identity, fields }
}

test "any good description is accepted, and reads back whole and in order" (drawn: Devices) {
  var text = "", expected = List<Device>()
  for at, device in drawn {
    text.add("device d{at} ir {device.ir}{if device.is_bypassed { " bypass" } else { "" }}\n")

    // The opcodes differ only in their top three bits, and are never all ones.
    var registers = List<Register>()
    for position, register in device.registers {
      opcode = top_bits(U128 { high: u64(4 - position) << 61 }, device.ir)
      registers.push(register.describe(edit text, "r{position}", opcode))
    }

    expected.push(Device {
      name: "d{at}",
      instruction_length: device.ir,
      is_bypassed: device.is_bypassed,
      registers,
    })
  }

  expect parse(text) == expected
}

table LineEnding | text: Str {
  lf             | "\n"
  cr_lf          | "\r\n"
  cr             | "\r"
}

data DrawnLine { has_device: Bool, has_comment: Bool, ending: LineEnding }

test "however its lines end, every line is read and counted once" (drawn: List<DrawnLine>) {
  var text = "device first ir 2\n", names: List<Text> = ["first"]
  for at, line in drawn {
    // An empty line's LF would join a CR before it, and they'd be one ending.
    if text.ends_with("\r") and line.ending is :lf { text.add(" ") }
    if line.has_device {
      text.add("device d{at} ir 2")
      names.push("d{at}")
    }

    if line.has_comment {
      text.add(if line.has_device { " # a comment" } else { "# a comment" })
    }

    text.add(line.ending.text)
  }

  expect parse(text).map(device => device.name) == names
  expect complaint(text + "id") == "line {drawn.size + 2}: expected id VALUE [mask VALUE]"
}
