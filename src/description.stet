// Reads the file that describes a chain. README.md gives its format.
import ./chain { Chain, Device, Field, Identity, Register }
import ./lines { Mistake }
import ./value { Value, Width }

pub data NoDevices {}

pub NoDevices is Shown {
  fn text(self) -> Text { "it describes no devices" }
}

pub fn parse(text: Str) -> Chain {
  var devices = List<Device>()
  lines.for_each(text, (_, words) => add_line(edit devices, words))
  if devices.is_empty() { fail NoDevices {} }
  devices
}

fn add_line(edit devices: Chain, words: [Str]) {
  proved require words.size > 0

  match words {
    ["device", name, "ir", length] => add_device(edit devices, name, length, is_bypassed: false)
    ["device", name, "ir", length, "bypass"] =>
      add_device(edit devices, name, length, is_bypassed: true)
    ["register", name, "length", length, "opcode", opcode] =>
      add_register(edit last_device(edit devices), name, length, opcode)
    ["id", expected] => edit_last_register(
      edit devices,
      (edit register) => set_identity(edit register, expected, none),
    )
    ["id", expected, "mask", mask] => edit_last_register(
      edit devices,
      (edit register) => set_identity(edit register, expected, mask),
    )
    ["field", name, bits] =>
      edit_last_register(edit devices, (edit register) => add_field(edit register, name, bits))
    else => fail Mistake { message: "expected {usage(words[0])}" }
  }
}

table usage(keyword: Str) -> Str {
  "device"   => "device NAME ir LENGTH [bypass]"
  "register" => "register NAME length LENGTH opcode VALUE"
  "id"       => "id VALUE [mask VALUE]"
  "field"    => "field NAME HIGH:LOW, or field NAME BIT"
  else       => "a line that starts with device, register, id or field"
}

fn last_device(devices: Chain) -> edit Device fails Mistake {
  devices.last() else fail Mistake { message: "a device line has to come first" }
}

fn edit_last_register(edit devices: Chain, change: fn(edit Register) fails Mistake) {
  edit device = last_device(edit devices)
  var register = device.registers.pop()
    else fail Mistake { message: "a register line has to come first" }
  change(edit register)
  device.registers.push(register)
}

fn add_device(edit devices: Chain, name: Str, length: Str, is_bypassed: Bool) {
  check_name(name, is_taken: devices.any(device => device.name == name))
  devices.push(Device { name, instruction_length: parse_length(length), is_bypassed })
}

fn add_register(edit device: Device, name: Str, length: Str, opcode_text: Str) {
  check_name(name, is_taken: device.registers.any(register => register.name == name))
  opcode = parse_value("opcode", opcode_text, device.instruction_length)
  if opcode == device.bypass_opcode() {
    fail Mistake { message: "opcode {opcode_text} is all ones, which selects bypass" }
  }

  if device.registers.first_where(register => register.opcode == opcode) is some(other) {
    fail Mistake { message: "opcode {opcode_text} already selects {other.name}" }
  }

  // allow(slow-guard): checking the name and the opcode has already visited each register.
  device.registers.push(Register { name, length: parse_length(length), opcode })
}

fn set_identity(edit register: Register, expected: Str, mask: Str?) {
  if register.identity is not none {
    fail Mistake { message: "{register.name} already has an id" }
  }

  register.identity = Identity {
    expected: parse_value("id", expected, register.length),
    mask: if mask is some(text) {
      parse_value("mask", text, register.length)
    } else {
      Value.ones(register.length)
    },
  }
}

fn add_field(edit register: Register, name: Str, bits: Str) {
  check_name(name, is_taken: register.fields.any(field => field.name == name))
  (first, second) = bits.cut(':')
  high = parse_position(first, register)
  low = parse_position(second else first, register)
  if low > high {
    fail Mistake { message: "the higher bit comes first, as in {low}:{high}" }
  }

  // allow(slow-guard): checking the name has already visited each field.
  register.fields.push(Field { name, high, low })
}

const name_characters = ascii_set_where(c => c is 'a'..='z' | 'A'..='Z' | '0'..='9' | '_' | '-')

// A name can't start with a dash, or the command line would take it for an option.
fn check_name(name: Str, is_taken: Bool) {
  if name.starts_with("-") or not name.bytes.all(c => name_characters.has(c)) {
    fail Mistake {
      message: "a name has only ASCII letters, digits, _ and -, and can't start with -",
    }
  }

  if is_taken { fail Mistake { message: "the name {name} is already used" } }
}

fn parse_length(text: Str) -> Width {
  if text.parse_digits(10) is some(number) and Width.of(number) is some(length) { return length }
  fail Mistake { message: "a length has to be from 1 to {value.max_width}" }
}

fn parse_position(text: Str, register: Register) -> Size {
  if text.parse_digits(10) is some(position) and position < register.length {
    return Size(position)
  }

  fail Mistake {
    message: "the bits of {register.name} are numbered from 0 to {register.length - 1}",
  }
}

fn parse_value(role: Str, text: Str, width: Width) -> Value {
  Value.parse(text, width) catch reason {
    fail Mistake { message: "{role} {reason.explain(text, width)}" }
  }
}
