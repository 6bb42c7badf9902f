// What's known about the devices on a test line.
import ./value { Value, Width }

// The devices, starting with the one that's nearest the line's output (TDO).
pub type Chain = List<Device>

pub data Device {
  name: Text,
  instruction_length: Width,
  is_bypassed: Bool = false,
  registers: List<Register> = [],
} where every register in registers { register.opcode.width == instruction_length }

// A data register. A device selects it while its instruction register holds `opcode`.
pub data Register {
  name: Text,
  length: Width,
  opcode: Value,
  identity: Identity? = none,
  fields: List<Field> = [],
} where every field in fields { field.high < length }

// What an identification register has to hold, in the bits that are set in `mask`.
pub data Identity { expected: Value, mask: Value }

// The rule for ids, a bit at a time. Claims use this and not `accepts`, which is the code they
// judge.
pub spec fn Identity.is_shown_by(self, found: Value) -> Bool {
  every position in 0..value.max_width {
    if @mask.bit(position) { found.bit(position) == @expected.bit(position) }
  }
}

pub fn Identity.accepts(self, found: Value) -> Bool {
  claim result == @is_shown_by(found)

  found.number.bit_and(@mask.number) == @expected.number.bit_and(@mask.number)
}

// A run of a register's bits, including both ends. Bit 0 is the least significant.
pub data Field { name: Text, high: Size, low: Size } where low <= high

pub fn Field.extract(self, whole: Value) -> Value {
  require @high < whole.width
  claim result.width == @high - @low + 1
  claim every position in 0..result.width { result.bit(position) == whole.bit(@low + position) }

  Value.from_bits(whole.bits()[@low..@high + 1])
}

// Whether the field's bits of `whole` are those of `part`.
pub spec fn Field.holds(self, part: Value, whole: Value) -> Bool {
  every position in 0..part.width { whole.bit(@low + position) == part.bit(position) }
}

pub spec fn Field.is_apart_from(self, other: Field) -> Bool {
  @high < other.low or other.high < @low
}

pub fn Device.bypass_opcode(self) -> Value { Value.ones(@instruction_length) }
