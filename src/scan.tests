import sim
import ./description
import ./fake_board { Chip, ExampleRegister }
import ./outcome { WrongPath }
import ./plan { Request }
import ./samples { expecting, reading, setting, writing }
import ./value
import ./troubled_adapter { Command, Trouble, TroubledAdapter }

with Adapter = fake_board.example()

fn send(job: Job) -> Outcome {
  connect("/dev/ttyUSB0", 115_200)
  run(job)
}

fn wrong_path_of(job: Job) -> WrongPath? {
  _ = send(job) catch :wrong_path(path) { return path }
  none
}

fn shifted_count() -> Int {
  Adapter.shift.calls.sum(call => if call.result is some(:shifted(bits)) { bits.size } else { 0 })
}

fn registers() -> List<Map<Text, Text>> { Adapter.chips.map(chip => chip.registers) }

const new_key = "1101".repeat(32)

test "a read gives each device's bits, and changes nothing" {
  at_first = registers()
  outcome = send(reading("fpga", "control"))
  expect outcome.ending == :read
  expect outcome.held.map(held => "{held}") == ["0x5ba00477", "0x0", "0x125"]
  expect registers() == at_first
  expect Adapter.update(:data) never called
}

// How many bits a write of fpga.key has shifted at each update. Each frame is measured by 160 more
// test bits than it has of its own.
const shifted_at_updates: List<Int> = [
  173 + 13,
  173 + 13 + 225 + 65 + 173 + 13,
  173 + 13 + 225 + 65 + 173 + 13 + 321 + 161,
]

test "every bit is shifted before the adapter is told to update" {
  _ = send(writing("fpga", "key", "0b{new_key}"))
  instructions: List<Int> = [64, 64, 45, 13]
  expect Adapter.shift.calls.map(call => call.args.bits.size)
    == instructions + [64, 64, 64, 33, 64, 1] + instructions + [64, 64, 64, 64, 64, 1, 64, 64, 33]
  expect Adapter.update.calls.map(call => call.args.kind) == [:instruction, :instruction, :data]
  expect before Adapter.update(_) {
    shifted_count() == shifted_at_updates[Adapter.update.calls.size]
  }

  expect Adapter.held(:fpga_key) == new_key
}

test "a frame that stops partway is never updated" {
  trouble =
    Trouble.jam_at_shift(each(1..=23), each(:failed("jammed"), :timed_out, :malformed, :canceled))
  with Adapter = TroubledAdapter { trouble } {
    expect send(writing("fpga", "key", "1")) fails :adapter_failed(_)
  }

  expect Adapter.update(:data) never called
  expect before Adapter.update(_) {
    shifted_count() == shifted_at_updates[Adapter.update.calls.size]
  }
}

test "nothing is shifted after a failure to connect or to capture" {
  if each(true, false) {
    Adapter.connect.answer_next(:failed("jammed"))
  } else {
    Adapter.capture.answer_next(:failed("jammed"))
  }

  expect send(writing("fpga", "key", "1")) fails :adapter_failed("jammed")
  expect Adapter.shift never called and Adapter.update never called
}

test "nothing is sent after a shift that fails" {
  Adapter.shift.answer_next(:failed("jammed"))
  expect send(writing("fpga", "key", "1")) fails :adapter_failed("jammed")
  expect Adapter.shift.calls.size == 1 and Adapter.update never called
}

test "no data is shifted if the instructions may not have taken effect" {
  Adapter.update.answer_next(:failed("jammed"))
  expect send(writing("fpga", "key", "1")) fails :adapter_failed("jammed")
  expect Adapter.capture(:data) never called
}

test "a write whose update isn't confirmed is reported as such" {
  trouble = Trouble.jam_at_data_update(each(:failed("jammed"), :timed_out))
  with Adapter = TroubledAdapter { trouble } {
    expect send(writing("fpga", "key", "1")) fails :unconfirmed(_)
  }
}

test "the adapter has 5 seconds for each command, and 20 for the greeting" {
  command = each(Command.all)
  limit = if command is :connect { 20s } else { 5s }
  job = writing("fpga", "key", "1")
  with Adapter = TroubledAdapter { trouble: :slow(command, limit - 100ms) } {
    expect send(job).ending == :written
  }

  with Adapter = TroubledAdapter { trouble: :slow(command, limit + 100ms) } {
    expect send(job) fails :adapter_failed("the adapter didn't answer in time")
  }
}

test "one wrong bit of an id stops a write, unless it's outside the mask" {
  position = each(0..32)
  Adapter.load(:cpu_idcode, (0x4ba00477 ^ (1 << position)).to_radix(2, 32))
  at_first = registers()
  ending = send(writing("fpga", "control", "0xa53")).ending
  if position < 28 {
    expect ending == :failed_check(:wrong_identity) and registers() == at_first
  } else {
    expect ending == :written and Adapter.held(:fpga_control) == "101001010011"
  }
}

test "a read checks the ids of the addressed device and of the others" {
  Adapter.load(:fpga_idcode, each("0", "1").repeat(32))
  expect send(each(reading("fpga", "idcode"), reading("cpu", "debug"))).ending
    == :failed_check(:wrong_identity)
}

test "an expect notices one wrong bit of what it names, and no other" {
  position = each(0..12)
  Adapter.load(:fpga_control, (0x125 ^ (1 << position)).to_radix(2, 12))
  expect send(expecting("fpga", "control", "0x125")).ending is :failed_check(:wrong_value(_))
  expect (send(expecting("fpga", "control", "enable=1 divider=0x12")).ending is :read)
    == (1 <= position <= 3)
  expect Adapter.update(:data) never called
}

test "a wrong id outranks a wrong value" {
  Adapter.load(:cpu_idcode, "0".repeat(32))
  expect send(expecting("fpga", "control", each("mode=2", "mode=3"))).ending
    == :failed_check(:wrong_identity)
}

test "a wrong id is noticed however far it is from the addressed device" {
  target = each(0..6)
  wrong = each(0..6)
  request = Request { device: "d{target}", register: "setting", action: each(:read, :write("1")) }
  drawn = DrawnChip { marking: :identified, ir: 2, length: 3, held: [false; 128] }
  chain = description.parse(List.filled_by(6, at => drawn.lines("d{at}")).join(""))
  Adapter.chips = List.filled(6, drawn.chip())
  Adapter.chips[wrong].registers["01"] = "10111"

  // A read of another register doesn't have the addressed device's own id in its frame.
  is_called_off = send(Job.new(chain, request)).ending is :failed_check(:wrong_identity)
  expect is_called_off == (wrong != target or request.action is :write(_))
  if is_called_off { expect Adapter.update(:data) never called }
}

test "a chip that's missing from the board stops a write" {
  _ = Adapter.chips.remove(1)
  expect send(writing("cpu", "debug", "1")) fails :wrong_path(WrongPath {
    kind: :instruction,
    found: some(10),
    described: 13,
  })

  expect Adapter.update never called
}

test "a wrong path outranks a wrong id in its frame" {
  Adapter.load(:fpga_idcode, "1".repeat(31))
  expect send(each(reading("fpga", "idcode"), writing("fpga", "control", "1"))) fails :wrong_path(
    WrongPath { kind: :data, found: some(64), described: 65 }
  )
}

test "a path with no chips has no bits, and one that's out of reach isn't measured" {
  Adapter.load(:fpga_control, each("0", "1").repeat(12 + 129))
  expect send(writing("fpga", "control", "1")) fails :wrong_path(WrongPath {
    kind: :data,
    found: none,
    described: 45,
  })

  Adapter.chips = []
  expect send(reading("fpga", "control")) fails :wrong_path(WrongPath {
    kind: :instruction,
    found: some(0),
    described: 13,
  })
}

test "whatever is lost or late, the register is old or new, and the result is true" {
  old_key = Adapter.held(:fpga_key)
  job = writing("fpga", "key", "0b{new_key}")
  var possible: List<Text> = [new_key]
  simulate(() => {
    _ = send(job) catch failure {
      possible = match failure {
        :adapter_failed(_) => [old_key]
        :unconfirmed(_) => [old_key, new_key]
        :wrong_path(_) | :failed_check(_, _) => []  // This board is as described.
      }
    }
  })

  expect possible.has(Adapter.held(:fpga_key))
}

type Marking = bypassed | identified | unmarked
data DrawnChip { marking: Marking, ir: OpcodeWidth, length: value.Width, held: [Bool; 128] }
type OpcodeWidth = Int where 2 <= it <= 70

fn digits(bits: [Bool]) -> Text {
  bits.map(bit => if bit { "1" } else { "0" }).join("")
}

fn DrawnChip.chip(self) -> Chip {
  id_opcode = 1.to_radix(2, @ir)
  Chip {
    registers: Map.of_pairs([(id_opcode, "10110"), (2.to_radix(2, @ir), digits(@held[..@length]))]),
    fixed: [id_opcode],
    instruction: 2.to_radix(2, @ir),
  }
}

fn DrawnChip.lines(self, name: Str) -> Text {
  device = "device {name} ir {@ir} {if @marking is :bypassed { "bypass" } else { "" }}\n"
  identity = if @marking is :unmarked { "" } else { "register id length 5 opcode 1\nid 0b10110\n" }
  device + "register setting length {@length} opcode 2\n" + identity
}

test "on any chain, a write changes its own register and no other" (
  ahead: List<DrawnChip>,
  target: DrawnChip,
  behind: List<DrawnChip>,
  written: [Bool; 128],
) {
  drawn = ahead + [DrawnChip { ..target, marking: :identified }] + behind
  chain = description.parse(List.filled_by(drawn.size, at => drawn[at].lines("d{at}")).join(""))
  new_digits = digits(written[..target.length])
  request = Request {
    device: "d{ahead.size}",
    register: "setting",
    action: :write("0b{new_digits}"),
  }

  Adapter.chips = drawn.map(each_chip => each_chip.chip())
  var expected = registers()
  expected[ahead.size][2.to_radix(2, target.ir)] = new_digits

  outcome = send(Job.new(chain, request))
  expect outcome.ending == :written
  expect outcome.held[ahead.size]
    == value.Value.parse("0b" + digits(target.held[..target.length]), target.length)
  expect registers() == expected
}

test "a set keeps what its own frame captured, and not what the register held before" {
  job = setting("fpga", "control", "mode=7 enable=0")
  Adapter.load(:fpga_control, 0xa51.to_radix(2, 12))
  expect send(job).ending == :written
  expect Adapter.held(:fpga_control) == 0xa5e.to_radix(2, 12)
  expect Adapter.capture.calls.size == 4
}

test "a nudge starts from its own capture, and nothing is written unless its result fits" {
  (was, amount) = (each(0..8), each(0..8))
  (sign, mode) = each(("+", was + amount), ("-", was - amount))
  job = setting("fpga", "control", "enable=0 mode{sign}={amount} divider+=1")
  Adapter.load(:fpga_control, (0xa51 + 2 * was).to_radix(2, 12))
  at_first = registers()

  ending = send(job).ending
  expect Adapter.capture.calls.size == 4
  if 0 <= mode <= 7 {
    expect ending == :written
    expect Adapter.held(:fpga_control) == (0xa60 + 2 * mode).to_radix(2, 12)
  } else {
    expect ending is :failed_check(:out_of_range(refused)) and refused.nudge.field.name == "mode"
    expect Adapter.update(:data) never called and registers() == at_first

    // Even a stray update would change nothing.
    expect Adapter.chips[ExampleRegister.fpga_control.chip].shifter == Adapter.held(:fpga_control)
  }
}

test "a wrong id outranks a nudge that doesn't fit" {
  // With no id of its own, the fpga has no read first, so the set's own frame finds both.
  chain = description.parse(samples.board_text().replace("id 0x0362d093", ""))
  Adapter.load(:cpu_idcode, "0".repeat(32))
  request = Request { device: "fpga", register: "control", action: :set(["enable+=1"]) }
  expect send(Job.new(chain, request)).ending == :failed_check(:wrong_identity)
  expect Adapter.capture.calls.size == 2 and Adapter.update(:data) never called
}

// Adds or subtracts as on paper, with the most significant bit first. Returns none if a carry or a
// borrow is left over.
fn by_hand(was: [Bool], amount: [Bool], sign: Int) -> Text? {
  var total = "", carry = 0
  for at in reverse 0..was.size {
    column = (if was[at] { 1 } else { 0 }) + (if amount[at] { sign } else { 0 }) + carry
    total = "{column.floor_mod(2)}{total}"
    carry = column.floor_div(2)
  }

  if carry == 0 { total } else { none }
}

test "on any chain, a nudge of any field does the sum by hand, or writes nothing" (
  ahead: List<DrawnChip>,
  target: DrawnChip,
  behind: List<DrawnChip>,
  margins: (u8, u8),
  amount: [Bool; 128],
) {
  above = Int(margins.0) % target.length
  low = Int(margins.1) % (target.length - above)
  width = target.length - above - low
  drawn = ahead + [DrawnChip { ..target, marking: :unmarked }] + behind
  var lines = List.filled_by(drawn.size, at => drawn[at].lines("d{at}"))
  lines[ahead.size].add("field f {low + width - 1}:{low}\n")

  (operator, sign) = each(("+=", 1), ("-=", -1))
  word = "f{operator}0b{digits(amount[..width])}"
  request = Request { device: "d{ahead.size}", register: "setting", action: :set([word]) }
  Adapter.chips = drawn.map(each_chip => each_chip.chip())
  var expected = registers()

  ending = send(Job.new(description.parse(lines.join("")), request)).ending
  if by_hand(target.held[above..above + width], amount[..width], sign) is some(total) {
    expect ending == :written
    expected[ahead.size][2.to_radix(2, target.ir)] =
      digits(target.held[..above]) + total + digits(target.held[above + width..target.length])
  } else {
    expect ending is :failed_check(:out_of_range(_)) and Adapter.update(:data) never called
  }

  expect registers() == expected
}

// What a drawn set does with one bit of its register.
type BitUse = kept | starts_field(Bool) | extends_field(Bool)

test "on any chain, a set changes the bits of its fields and no others" (
  ahead: List<DrawnChip>,
  target: DrawnChip,
  behind: List<DrawnChip>,
  bit_uses: [BitUse; 128],
) {
  // Each named field has its lowest position, and its digits.
  var named = List<(Int, Text)>(), new_digits = ""
  for position, bit_use in bit_uses[..target.length] {
    digit = match bit_use {
      :kept => digits([target.held[target.length - 1 - position]])
      :starts_field(bit) | :extends_field(bit) => digits([bit])
    }

    new_digits = digit + new_digits
    if bit_use is :kept { continue }
    if bit_use is :extends_field(_) and position > 0 and bit_uses[position - 1] is not :kept {
      named[named.size - 1].1 = digit + named[named.size - 1].1
    } else {
      named.push((position, digit))
    }
  }

  if named.is_empty() { return }

  drawn = ahead + [DrawnChip { ..target, marking: :unmarked }] + behind
  var lines = List.filled_by(drawn.size, at => drawn[at].lines("d{at}"))
  for (low, text) in named {
    lines[ahead.size].add("field f{low} {low + text.size - 1}:{low}\n")
  }

  words = each(named, named.reversed()).map(((low, text)) => "f{low}=0b{text}")
  request = Request { device: "d{ahead.size}", register: "setting", action: :set(words) }
  Adapter.chips = drawn.map(each_chip => each_chip.chip())
  var expected = registers()
  expected[ahead.size][2.to_radix(2, target.ir)] = new_digits

  expect send(Job.new(description.parse(lines.join("")), request)).ending == :written
  expect registers() == expected
}

type IdBit = Int where 0 <= it < 5

test "on any chain, nothing is written if any chip that shows its id is the wrong one" (
  ahead: List<DrawnChip>,
  target: DrawnChip,
  behind: List<DrawnChip>,
  choice: u8,
  wrong_bit: IdBit,
) {
  drawn = ahead + [DrawnChip { ..target, marking: each(:identified, :unmarked) }] + behind
  chain = description.parse(List.filled_by(drawn.size, at => drawn[at].lines("d{at}")).join(""))
  request = Request { device: "d{ahead.size}", register: "setting", action: :write("1") }

  identified = List.filled_by(drawn.size, at => at).filter(at => drawn[at].marking is :identified)
  if identified.is_empty() { return }

  wrong = identified[Int(choice) % identified.size]
  Adapter.chips = drawn.map(each_chip => each_chip.chip())
  Adapter.chips[wrong].registers[1.to_radix(2, drawn[wrong].ir)] =
    (0b10110 ^ (1 << wrong_bit)).to_radix(2, 5)

  expect send(Job.new(chain, request)).ending == :failed_check(:wrong_identity)
  expect Adapter.update(:data) never called
}

// What a drawn register of the addressed chip is.
type Role = plain | right_id | wrong_id(IdBit)
type Roles = List<Role> where it.size <= 6
type Neighbors = List<DrawnChip> where it.size <= 2

test "on any chain, a write reads its chip's ids in order, and stops at the first wrong one" (
  ahead: Neighbors,
  behind: Neighbors,
  roles: Roles,
) {
  target = DrawnChip { marking: :unmarked, ir: 4, length: 3, held: [false; 128] }
  drawn = ahead + [target] + behind
  var lines = List.filled_by(drawn.size, at => drawn[at].lines("d{at}"))
  Adapter.chips = drawn.map(each_chip => each_chip.chip())

  // The opcodes fall, so that their order isn't the description's.
  lines[ahead.size].add("field f 0\n")
  for at, role in roles {
    lines[ahead.size].add("register r{at} length 5 opcode {14 - at}\n")
    if role is not :plain { lines[ahead.size].add("id {at}\n") }
    held = if role is :wrong_id(position) { at ^ (1 << position) } else { at }
    Adapter.chips[ahead.size].registers[(14 - at).to_radix(2, 4)] = held.to_radix(2, 5)
  }

  chain = description.parse(lines.join(""))
  device = "d{ahead.size}"
  request = Request { device, register: "setting", action: each(:write("1"), :set(["f=1"])) }
  outcome = send(Job.new(chain, request))
  if roles.find_where(role => role is :wrong_id(_)) is some(wrong) {
    expect outcome.ending == :failed_check(:wrong_identity) and Adapter.update(:data) never called
    expect Adapter.capture.calls.size == 2 * roles[..wrong + 1].count(role => role is not :plain)
    expect outcome == run(Job.new(chain, Request { device, register: "r{wrong}" }))
  } else {
    expect outcome.ending == :written and Adapter.update(:data).calls.size == 1
    expect Adapter.capture.calls.size == 2 * roles.count(role => role is :right_id) + 2
  }
}

test "on any chain, a register of another length than described stops the run" (
  ahead: List<DrawnChip>,
  target: DrawnChip,
  behind: List<DrawnChip>,
  other_length: value.Width,
  held: [Bool; 256],
) {
  drawn = ahead + [DrawnChip { ..target, marking: each(:identified, :unmarked) }] + behind
  chain = description.parse(List.filled_by(drawn.size, at => drawn[at].lines("d{at}")).join(""))
  request = Request {
    device: "d{ahead.size}",
    register: "setting",
    action: each(:read, :write("1")),
  }

  // It's shorter than described, or up to 128 bits longer.
  real_length = each(other_length, target.length + other_length)
  if real_length == target.length { return }

  Adapter.chips = drawn.map(each_chip => each_chip.chip())
  Adapter.chips[ahead.size].registers[2.to_radix(2, target.ir)] = digits(held[..real_length])
  at_first = registers()

  job = Job.new(chain, request)
  described = job.plan.blank_data.bits.size
  expect wrong_path_of(job)
    == WrongPath { kind: :data, found: described + real_length - target.length, described }
  expect Adapter.update(:data) never called
  expect registers() == at_first
}

test "on any chain, an instruction register of another length than described gets no update" (
  ahead: List<DrawnChip>,
  target: DrawnChip,
  behind: List<DrawnChip>,
  choice: u8,
  other_length: value.Width,
) {
  drawn = ahead + [DrawnChip { ..target, marking: each(:identified, :unmarked) }] + behind
  chain = description.parse(List.filled_by(drawn.size, at => drawn[at].lines("d{at}")).join(""))
  request = Request {
    device: "d{ahead.size}",
    register: "setting",
    action: each(:read, :write("1")),
  }

  wrong = Int(choice) % drawn.size
  real_length = each(other_length, drawn[wrong].ir + other_length)
  if real_length == drawn[wrong].ir { return }

  Adapter.chips = drawn.map(each_chip => each_chip.chip())
  Adapter.chips[wrong].instruction = "1".repeat(real_length)

  described = drawn.sum(each_chip => each_chip.ir)
  expect wrong_path_of(Job.new(chain, request))
    == WrongPath { kind: :instruction, found: described + real_length - drawn[wrong].ir, described }
  expect Adapter.update never called
}
