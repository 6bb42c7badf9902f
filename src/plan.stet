// Turns a request into the frames that carry it out, or refuses it. Nothing here sends anything.
import ./chain { Chain, Device, Register }
import ./expected { Expected }
import ./fields { Change }
import ./frame { Frame }
import ./operands
import ./value { Value, Width }

pub data Request { device: Text, register: Text, action: Action = :read }

// What to do with a register, with the words that were typed after its name.
pub type Action = read | write(Text) | set(List<Text>) | expect(List<Text>)

// An action whose words have been read, as values for one register.
pub type Operation = read | write(Value) | set(List<Change>) | expect(Expected)

// Whether the operation can be done to a register of this length.
spec fn Operation.suits(self, length: Int) -> Bool {
  match self {
    :read => true
    :write(new_value) => new_value.width == length
    :set(changes) => fields.are_apart(changes) and fields.fit_in(changes, length)
    :expect(wanted) => wanted.fits_in(length)
  }
}

pub type Refusal =
  | no_such_device(device: Text)
  | bypassed(device: Text)
  | no_such_register(device: Text, register: Text)
  | read_only(register: Text)
  | bad_value(explanation: Text)

pub Refusal is Shown {
  fn text(self) -> Text {
    match self {
      :no_such_device(device) => "the chain has no device named {device}"
      :bypassed(device) => "{device} is marked as bypassed, so its registers can't be reached"
      :no_such_register(device, register) => "{device} has no register named {register}"
      :read_only(register) => "{register} is an identification register, so it can't be written"
      :bad_value(explanation) => explanation
    }
  }
}

// One device's place in the data frame. It has no register if the device is in bypass.
pub data Slot { device: Text, register: Register? }

pub fn Slot.name(self) -> Text { "{@device}.{@register?.name else "(bypass)"}" }

// Whether the slot's register has an id that this value doesn't match.
pub fn Slot.is_wrong_identity(self, held: Value) -> Bool {
  @register?.identity is some(identity) and not identity.accepts(held)
}

fn Slot.length(self) -> Width { @register?.length else 1 }

// The instruction frame makes each device select its slot's register, and the data frame then goes
// through those registers. `target` is the position of the device that was asked for.
//
// `blank_data` is the data frame with zeros for every register, which gives each one its place.
// What a set sends depends on what its data frame captures, so `data_for` gives the frame to send.
pub type Plan {
  pub readonly slots: List<Slot>,
  pub readonly target: Size,
  pub readonly operation: Operation,
  pub readonly instructions: Frame,
  pub readonly blank_data: Frame,
}
  claim @target < @slots.size
  claim @instructions.values.size == @slots.size and @blank_data.values.size == @slots.size
  claim every at, slot in @slots {
    @blank_data.values[at].width == (slot.register?.length else 1)
  }
  claim every placed in @blank_data.values { placed.number.value() == 0 }
  claim @operation.suits(@blank_data.values[@target].width)

pub fn Plan.new(chain: Chain, request: Request) -> Plan {
  // A good request is always accepted, and no other is.
  claim succeeds == is_good_request(chain, request)

  // The frames are as long as the selected registers, counting one bit for each bypassed device.
  claim if succeeds {
    result.instructions.bits.size == chain.sum(device => device.instruction_length)
      and result.blank_data.bits.size == result.slots.sum(slot => slot.register?.length else 1)
  }

  // Each device is told to select the register that the data frame has room for. One that's marked
  // is bypassed, and one that isn't never hides its identity in bypass.
  claim if succeeds {
    result.slots.size == chain.size
      and every at, device in chain { is_laid_out(result, at, device) }
  }

  // The register that was asked for is selected, and no other that an update could change.
  claim if succeeds {
    chain[result.target].name == request.device
      and result.slots[result.target].register?.name == request.register
  }

  claim if succeeds {
    every at, slot in result.slots {
      if at != result.target and slot.register is some(register) { register.identity is not none }
    }
  }

  // A device that has several identification registers selects its first.
  claim if succeeds {
    every at, slot in result.slots {
      if at != result.target and slot.register is some(register) {
        is_first_identity(register, chain[at])
      }
    }
  }

  // It does what was asked, with the whole of each value that was typed.
  claim if succeeds {
    result.slots[result.target].register is some(register)
      and is_as_typed(result.operation, request.action, register)
  }

  target = chain.find_where(device => device.name == request.device)
    else fail Refusal.no_such_device(request.device)
  register = find_register(chain[target], request.register)
  lay_out(chain, target, register, parse_action(register, request.action))
}

// The addressed register, as in fpga.control.
pub fn Plan.target_name(self) -> Text { @slots[@target].name() }

// Whether the data frame is meant to be followed by an update. A set counts as a write.
pub fn Plan.is_write(self) -> Bool {
  claim result == (@operation is :write(_) | :set(_))

  match @operation {
    :write(_) | :set(_) => true
    :read | :expect(_) => false
  }
}

// Whether there's a value for each of the plan's registers, and it's as wide as that register.
pub spec fn Plan.has_place_for(self, values: [Value]) -> Bool {
  values.size == @slots.size
    and every at, one in values { one.width == @blank_data.values[at].width }
}

// What's shifted into the addressed register, once it has captured `held`. A set whose nudge
// doesn't fit gets no update, and has no new value, so it shifts `held` back in.
pub fn Plan.value_for(self, held: Value) -> Value {
  proved require held.width == @blank_data.values[@target].width
  claim @is_value_for(held, result)

  match @operation {
    :read | :expect(_) => Value.zeros(held.width)
    :write(new_value) => new_value
    :set(changes) if fields.first_out_of_range(changes, held) is none => fields.apply(changes, held)
    :set(_) => held
  }
}

pub spec fn Plan.is_value_for(self, held: Value, sent: Value) -> Bool {
  sent.width == held.width and match @operation {
    :read | :expect(_) => sent.number.value() == 0
    :write(new_value) => sent == new_value
    :set(changes) if fields.stay_in_range(changes, held) =>
      fields.is_changed_by(changes, held, sent)
    :set(_) => sent == held
  }
}

// The data frame, with that value in the addressed register's place.
pub fn Plan.data_for(self, held: Value) -> Frame {
  proved require held.width == @blank_data.values[@target].width
  claim result.values == @blank_data.values.with_item_at(@target, @value_for(held))
  claim result.bits.size == @blank_data.bits.size

  var values = @blank_data.values
  values[@target] = @value_for(held)
  Frame.compose(values)
}

// All that a request sends. A write's own frames can't show the addressed chip's ids, so a read of
// each comes first.
pub type Job { pub readonly identity_reads: List<Plan>, pub readonly plan: Plan }
  claim every identity_read in @identity_reads { identity_read.operation is :read }

pub fn Job.new(chain: Chain, request: Request) -> Job {
  claim succeeds == is_good_request(chain, request)
  claim before Plan.new(described, asked) { described == chain and asked == request }
  claim if succeeds { last Plan.new returned made and identical(made, result.plan) }

  // A write starts by reading each of its device's ids, in order, and nothing else reads any.
  claim if succeeds and not result.is_write() { result.identity_reads.is_empty() }
  claim if succeeds and result.is_write() {
    identities =
      chain[result.plan.target].registers.filter(register => register.identity is not none)
    result.identity_reads.size == identities.size
      and every at, identity_read in result.identity_reads {
        is_read_of(identity_read, chain, result.plan.target, identities[at])
      }
  }

  plan = Plan.new(chain, request)
  if not plan.is_write() { return Job { identity_reads: [], plan } }

  identities = chain[plan.target].registers.filter(register => register.identity is not none)
  identity_reads = identities.map(register => lay_out(chain, plan.target, register, :read))
  Job { identity_reads, plan }
}

pub fn Job.is_write(self) -> Bool { @plan.is_write() }

fn lay_out(chain: Chain, target: Size, register: Register, take operation: Operation) -> Plan {
  proved require target < chain.size, register.opcode.width == chain[target].instruction_length
  proved require operation.suits(register.length)
  claim result.instructions.bits.size == chain.sum(device => device.instruction_length)

  var slots = chain.map(device => Slot { device: device.name, register: resting_register(device) })
  slots[target].register = register

  opcodes =
    List.filled_by(chain.size, at => slots[at].register?.opcode else chain[at].bypass_opcode())
  zeros = slots.map(slot => Value.zeros(slot.length()))
  Plan {
    slots,
    target,
    operation,
    instructions: Frame.compose(opcodes),
    blank_data: Frame.compose(zeros),
  }
}

// Whether the request names a register that can be reached, and for a write, one that can be
// written. Each number has to have room where it's meant to be.
pub spec fn is_good_request(chain: Chain, request: Request) -> Bool {
  device = chain.first_where(candidate => candidate.name == request.device) else return false
  register =
    device.registers.first_where(candidate => candidate.name == request.register) else return false
  if device.is_bypassed { return false }

  match request.action {
    :read => true
    :write(text) => register.identity is none and operands.is_good_value(register, text)
    :set(words) => register.identity is none and operands.are_good_changes(register, words)
    :expect(words) => operands.is_good_expected(register, words)
  }
}

spec fn is_as_typed(operation: Operation, action: Action, register: Register) -> Bool {
  match action {
    :read => operation is :read
    :write(text) => operation is :write(new_value) and operands.is_value_as_typed(new_value, text)
    :set(words) =>
      operation is :set(changes) and operands.are_changes_as_typed(changes, register, words)
    :expect(words) =>
      operation is :expect(wanted) and operands.is_expected_as_typed(wanted, register, words)
  }
}

spec fn is_laid_out(plan: Plan, at: Size, device: Device) -> Bool {
  opcode = plan.instructions.values[at]
  width = plan.blank_data.values[at].width
  plan.slots[at].device == device.name
    and if plan.slots[at].register is some(register) {
      not device.is_bypassed
        and device.registers.has(register)
        and opcode == register.opcode
        and width == register.length
    } else {
      (device.is_bypassed or device.registers.all(register => register.identity is none))
        and opcode == Value.ones(device.instruction_length)
        and width == 1
    }
}

spec fn is_first_identity(register: Register, device: Device) -> Bool {
  any at, candidate in device.registers {
    candidate == register and every earlier in 0..at { device.registers[earlier].identity is none }
  }
}

// Whether the plan reads this register of the addressed device, and the first id of every other
// that has one and isn't marked as bypassed.
spec fn is_read_of(plan: Plan, chain: Chain, target: Size, addressed: Register) -> Bool {
  plan.slots.size == chain.size
    and plan.target == target
    and plan.slots[target].register == addressed
    and every at, device in chain { is_laid_out(plan, at, device) }
    and plan.operation is :read
    and every at, slot in plan.slots {
      if at != target and slot.register is some(register) {
        register.identity is not none and is_first_identity(register, chain[at])
      }
    }
}

fn find_register(device: Device, name: Str) -> Register {
  if device.is_bypassed { fail Refusal.bypassed(device.name) }
  device.registers.first_where(register => register.name == name)
    else fail Refusal.no_such_register(device.name, name)
}

// What a device selects while another is addressed. A write's update pulse reaches every device,
// so this is never a register that can be written.
fn resting_register(device: Device) -> Register? {
  if device.is_bypassed { return none }
  device.registers.first_where(register => register.identity is not none)
}

fn parse_action(register: Register, action: Action) -> Operation {
  if action is :write(_) | :set(_) and register.identity is not none {
    fail Refusal.read_only(register.name)
  }

  {
    match action {
      :read => :read
      :write(text) => :write(operands.parse_value(register, text))
      :set(words) => :set(operands.parse_changes(register, words))
      :expect(words) => :expect(operands.parse_expected(register, words))
    }
  } catch bad {
    fail Refusal.bad_value(bad.message)
  }
}
