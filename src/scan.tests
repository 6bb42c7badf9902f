import sim
import ./description
import ./drawn_board { DrawnBoard, DrawnChip, Marking, digits, drawn_id }
import ./fake_board { ExampleRegister }
import ./outcome { WrongPath }
import ./plan { Action, Request }
import ./samples { expecting, reading, setting, writing }
import ./troubled_adapter { Command, Trouble, TroubledAdapter }
import ./value { Value, Width }

with Adapter = fake_board.example()

fn send(job: Job) -> Outcome {
  connect("/dev/ttyUSB0", 115_200)
  run(job)
}

fn wrong_path_of(job: Job) -> WrongPath? {
  _ = send(job) catch :wrong_path(path) { return path }
  none
}

fn shifted_count() -> Int {
  Adapter.shift.calls.sum(call => if call.result is some(:shifted(bits)) { bits.size } else { 0 })
}

fn registers() -> List<Map<Text, Text>> { Adapter.chips.map(chip => chip.registers) }

// Puts the drawn chips behind the adapter, with this marking for the addressed one.
fn plug_in(drawn: DrawnBoard, marking: Marking) -> DrawnBoard {
  board = drawn.with_target(marking)
  Adapter.chips = board.chips()
  board
}

// What the chips hold now, but with these digits in the addressed register.
fn registers_with(board: DrawnBoard, new_digits: Str) -> List<Map<Text, Text>> {
  var changed = registers()
  changed[board.target_at()][board.target.setting_opcode()] = new_digits
  changed
}

const new_key = "1101".repeat(32)

test "a read gives each device's bits, and changes nothing" {
  at_first = registers()
  outcome = send(reading("fpga", "control"))
  expect outcome.ending == :read
  expect outcome.held.map(held => "{held}") == ["0x5ba00477", "0x0", "0x125"]
  expect registers() == at_first
  expect Adapter.update(:data) never called
}

// How many bits a write of fpga.key has shifted at each update. Each frame is measured by 160 more
// test bits than it has of its own.
const shifted_at_updates: List<Int> = [
  173 + 13,
  173 + 13 + 225 + 65 + 173 + 13,
  173 + 13 + 225 + 65 + 173 + 13 + 321 + 161,
]

test "every bit is shifted before the adapter is told to update" {
  _ = send(writing("fpga", "key", "0b{new_key}"))
  instructions: List<Int> = [64, 64, 45, 13]
  expect Adapter.shift.calls.map(call => call.args.bits.size)
    == instructions + [64, 64, 64, 33, 64, 1] + instructions + [64, 64, 64, 64, 64, 1, 64, 64, 33]
  expect Adapter.update.calls.map(call => call.args.kind) == [:instruction, :instruction, :data]
  expect before Adapter.update(_) {
    shifted_count() == shifted_at_updates[Adapter.update.calls.size]
  }

  expect Adapter.held(:fpga_key) == new_key
}

test "a frame that stops partway is never updated" {
  trouble =
    Trouble.jam_at_shift(each(1..=23), each(:failed("jammed"), :timed_out, :malformed, :canceled))
  with Adapter = TroubledAdapter { trouble } {
    expect send(writing("fpga", "key", "1")) fails :adapter_failed(_)
  }

  expect Adapter.update(:data) never called
  expect before Adapter.update(_) {
    shifted_count() == shifted_at_updates[Adapter.update.calls.size]
  }
}

test "nothing is shifted after a failure to connect or to capture" {
  if each(true, false) {
    Adapter.connect.answer_next(:failed("jammed"))
  } else {
    Adapter.capture.answer_next(:failed("jammed"))
  }

  expect send(writing("fpga", "key", "1")) fails :adapter_failed("jammed")
  expect Adapter.shift never called and Adapter.update never called
}

test "nothing is sent after a shift that fails" {
  Adapter.shift.answer_next(:failed("jammed"))
  expect send(writing("fpga", "key", "1")) fails :adapter_failed("jammed")
  expect Adapter.shift.calls.size == 1 and Adapter.update never called
}

test "no data is shifted if the instructions may not have taken effect" {
  Adapter.update.answer_next(:failed("jammed"))
  expect send(writing("fpga", "key", "1")) fails :adapter_failed("jammed")
  expect Adapter.capture(:data) never called
}

test "a write whose update isn't confirmed is reported as such" {
  trouble = Trouble.jam_at_data_update(each(:failed("jammed"), :timed_out))
  with Adapter = TroubledAdapter { trouble } {
    expect send(writing("fpga", "key", "1")) fails :unconfirmed(_)
  }
}

test "the adapter has 5 seconds for each command, and 20 for the greeting" {
  command = each(Command.all)
  limit = if command is :connect { 20s } else { 5s }
  job = writing("fpga", "key", "1")
  with Adapter = TroubledAdapter { trouble: :slow(command, limit - 100ms) } {
    expect send(job).ending == :written
  }

  with Adapter = TroubledAdapter { trouble: :slow(command, limit + 100ms) } {
    expect send(job) fails :adapter_failed("the adapter didn't answer in time")
  }
}

test "one wrong bit of an id stops a write, unless it's outside the mask" {
  position = each(0..32)
  Adapter.load(:cpu_idcode, (0x4ba00477 ^ (1 << position)).to_radix(2, 32))
  at_first = registers()
  ending = send(writing("fpga", "control", "0xa53")).ending
  if position < 28 {
    expect ending == :failed_check(:wrong_identity) and registers() == at_first
  } else {
    expect ending == :written and Adapter.held(:fpga_control) == "101001010011"
  }
}

test "a read checks the ids of the addressed device and of the others" {
  Adapter.load(:fpga_idcode, each("0", "1").repeat(32))
  expect send(each(reading("fpga", "idcode"), reading("cpu", "debug"))).ending
    == :failed_check(:wrong_identity)
}

test "an expect notices one wrong bit of what it names, and no other" {
  position = each(0..12)
  Adapter.load(:fpga_control, (0x125 ^ (1 << position)).to_radix(2, 12))
  expect send(expecting("fpga", "control", "0x125")).ending is :failed_check(:wrong_value(_))
  expect (send(expecting("fpga", "control", "enable=1 divider=0x12")).ending is :read)
    == (1 <= position <= 3)
  expect Adapter.update(:data) never called
}

test "a wrong id outranks a wrong value" {
  Adapter.load(:cpu_idcode, "0".repeat(32))
  expect send(expecting("fpga", "control", each("mode=2", "mode=3"))).ending
    == :failed_check(:wrong_identity)
}

test "a wrong id is noticed however far it is from the addressed device" {
  target = each(0..6)
  wrong = each(0..6)
  action: Action = each(:read, :write("1"))
  chip = DrawnChip { marking: :identified, ir: 2, length: 3, held: [false; 128] }
  drawn = DrawnBoard {
    ahead: List.filled(target, chip),
    target: chip,
    behind: List.filled(5 - target, chip),
  }

  board = plug_in(drawn, :identified)
  Adapter.chips[wrong].registers[chip.id_opcode()] = (drawn_id ^ 1).to_radix(2, 5)

  // A read of another register doesn't have the addressed device's own id in its frame.
  is_called_off = send(board.job(action)).ending is :failed_check(:wrong_identity)
  expect is_called_off == (wrong != target or action is :write(_))
  if is_called_off { expect Adapter.update(:data) never called }
}

test "a chip that's missing from the board stops a write" {
  _ = Adapter.chips.remove(1)
  expect send(writing("cpu", "debug", "1")) fails :wrong_path(WrongPath {
    kind: :instruction,
    found: some(10),
    described: 13,
  })

  expect Adapter.update never called
}

test "a wrong path outranks a wrong id in its frame" {
  Adapter.load(:fpga_idcode, "1".repeat(31))
  expect send(each(reading("fpga", "idcode"), writing("fpga", "control", "1"))) fails :wrong_path(
    WrongPath { kind: :data, found: some(64), described: 65 }
  )
}

test "a path with no chips has no bits, and one that's out of reach isn't measured" {
  Adapter.load(:fpga_control, each("0", "1").repeat(12 + 129))
  expect send(writing("fpga", "control", "1")) fails :wrong_path(WrongPath {
    kind: :data,
    found: none,
    described: 45,
  })

  Adapter.chips = []
  expect send(reading("fpga", "control")) fails :wrong_path(WrongPath {
    kind: :instruction,
    found: some(0),
    described: 13,
  })
}

test "whatever is lost or late, the register is old or new, and the result is true" {
  old_key = Adapter.held(:fpga_key)
  job = writing("fpga", "key", "0b{new_key}")
  var possible: List<Text> = [new_key]
  simulate(() => {
    _ = send(job) catch failure {
      possible = match failure {
        :adapter_failed(_) => [old_key]
        :unconfirmed(_) => [old_key, new_key]
        :wrong_path(_) | :failed_check(_, _) => []  // This board is as described.
      }
    }
  })

  expect possible.has(Adapter.held(:fpga_key))
}

test "on any chain, a write changes its own register and no other" (
  drawn: DrawnBoard,
  written: [Bool; 128],
) {
  board = plug_in(drawn, :identified)
  target = board.target
  new_digits = digits(written[..target.length])
  expected = registers_with(board, new_digits)

  outcome = send(board.job(:write("0b{new_digits}")))
  expect outcome.ending == :written
  expect outcome.held[board.target_at()]
    == Value.parse("0b" + digits(target.held[..target.length]), target.length)
  expect registers() == expected
}

test "a set keeps what its own frame captured, and not what the register held before" {
  job = setting("fpga", "control", "mode=7 enable=0")
  Adapter.load(:fpga_control, 0xa51.to_radix(2, 12))
  expect send(job).ending == :written
  expect Adapter.held(:fpga_control) == 0xa5e.to_radix(2, 12)
  expect Adapter.capture.calls.size == 4
}

test "a nudge starts from its own capture, and nothing is written unless its result fits" {
  (was, amount) = (each(0..8), each(0..8))
  (sign, mode) = each(("+", was + amount), ("-", was - amount))
  job = setting("fpga", "control", "enable=0 mode{sign}={amount} divider+=1")
  Adapter.load(:fpga_control, (0xa51 + 2 * was).to_radix(2, 12))
  at_first = registers()

  ending = send(job).ending
  expect Adapter.capture.calls.size == 4
  if 0 <= mode <= 7 {
    expect ending == :written
    expect Adapter.held(:fpga_control) == (0xa60 + 2 * mode).to_radix(2, 12)
  } else {
    expect ending is :failed_check(:out_of_range(refused)) and refused.nudge.field.name == "mode"
    expect Adapter.update(:data) never called and registers() == at_first

    // Even a stray update would change nothing.
    expect Adapter.chips[ExampleRegister.fpga_control.chip].shifter == Adapter.held(:fpga_control)
  }
}

test "a wrong id outranks a nudge that doesn't fit" {
  // With no id of its own, the fpga has no read first, so the set's own frame finds both.
  chain = description.parse(samples.board_text().replace("id 0x0362d093", ""))
  Adapter.load(:cpu_idcode, "0".repeat(32))
  request = Request { device: "fpga", register: "control", action: :set(["enable+=1"]) }
  expect send(Job.new(chain, request)).ending == :failed_check(:wrong_identity)
  expect Adapter.capture.calls.size == 2 and Adapter.update(:data) never called
}

// Adds or subtracts as on paper, with the most significant bit first. Returns none if a carry or a
// borrow is left over.
fn by_hand(was: [Bool], amount: [Bool], sign: Int) -> Text? {
  var total = "", carry = 0
  for at in reverse 0..was.size {
    column = (if was[at] { 1 } else { 0 }) + (if amount[at] { sign } else { 0 }) + carry
    total = "{column.floor_mod(2)}{total}"
    carry = column.floor_div(2)
  }

  if carry == 0 { total } else { none }
}

test "on any chain, a nudge of any field does the sum by hand, or writes nothing" (
  drawn: DrawnBoard,
  margins: (u8, u8),
  amount: [Bool; 128],
) {
  board = plug_in(drawn, :unmarked)
  target = board.target
  above = Int(margins.0) % target.length
  low = Int(margins.1) % (target.length - above)
  width = target.length - above - low
  (operator, sign) = each(("+=", 1), ("-=", -1))
  word = "f{operator}0b{digits(amount[..width])}"
  total = by_hand(target.held[above..above + width], amount[..width], sign)
  expected = if total is some(sum) {
    registers_with(
      board,
      digits(target.held[..above]) + sum + digits(target.held[above + width..target.length]),
    )
  } else {
    registers()
  }

  ending = send(board.job(:set([word]), "field f {low + width - 1}:{low}\n")).ending
  if total is not none {
    expect ending == :written
  } else {
    expect ending is :failed_check(:out_of_range(_)) and Adapter.update(:data) never called
  }

  expect registers() == expected
}

// What a drawn set does with one bit of its register.
type BitUse = kept | starts_field(Bool) | extends_field(Bool)

test "on any chain, a set changes the bits of its fields and no others" (
  drawn: DrawnBoard,
  bit_uses: [BitUse; 128],
) {
  board = plug_in(drawn, :unmarked)
  target = board.target

  // Each named field has its lowest position, and its digits.
  var named = List<(Int, Text)>(), new_digits = ""
  for position, bit_use in bit_uses[..target.length] {
    digit = match bit_use {
      :kept => digits([target.held[target.length - 1 - position]])
      :starts_field(bit) | :extends_field(bit) => digits([bit])
    }

    new_digits = digit + new_digits
    if bit_use is :kept { continue }
    if bit_use is :extends_field(_) and position > 0 and bit_uses[position - 1] is not :kept {
      named[named.size - 1].1 = digit + named[named.size - 1].1
    } else {
      named.push((position, digit))
    }
  }

  if named.is_empty() { return }

  lines = named.map(((low, text)) => "field f{low} {low + text.size - 1}:{low}\n").join("")
  words = each(named, named.reversed()).map(((low, text)) => "f{low}=0b{text}")
  expected = registers_with(board, new_digits)

  expect send(board.job(:set(words), lines)).ending == :written
  expect registers() == expected
}

type IdBit = Int where 0 <= it < 5

test "on any chain, nothing is written if any chip that shows its id is the wrong one" (
  drawn: DrawnBoard,
  choice: u8,
  wrong_bit: IdBit,
) {
  board = plug_in(drawn, each(:identified, :unmarked))
  chips = board.all()
  identified = List.filled_by(chips.size, at => at).filter(at => chips[at].marking is :identified)
  if identified.is_empty() { return }

  wrong = identified[Int(choice) % identified.size]
  Adapter.chips[wrong].registers[chips[wrong].id_opcode()] =
    (drawn_id ^ (1 << wrong_bit)).to_radix(2, 5)

  expect send(board.job(:write("1"))).ending == :failed_check(:wrong_identity)
  expect Adapter.update(:data) never called
}

// What a drawn register of the addressed chip is.
type Role = plain | right_id | wrong_id(IdBit)
type Roles = List<Role> where it.size <= 6
type Neighbors = List<DrawnChip> where it.size <= 2

test "on any chain, a write reads its chip's ids in order, and stops at the first wrong one" (
  ahead: Neighbors,
  behind: Neighbors,
  roles: Roles,
) {
  target = DrawnChip { marking: :unmarked, ir: 4, length: 3, held: [false; 128] }
  board = plug_in(DrawnBoard { ahead, target, behind }, :unmarked)

  // The opcodes fall, so that their order isn't the description's.
  var lines = "field f 0\n"
  for at, role in roles {
    lines.add("register r{at} length 5 opcode {14 - at}\n")
    if role is not :plain { lines.add("id {at}\n") }
    held = if role is :wrong_id(position) { at ^ (1 << position) } else { at }
    Adapter.chips[board.target_at()].registers[(14 - at).to_radix(2, 4)] = held.to_radix(2, 5)
  }

  outcome = send(board.job(each(:write("1"), :set(["f=1"])), lines))
  if roles.find_where(role => role is :wrong_id(_)) is some(wrong) {
    expect outcome.ending == :failed_check(:wrong_identity) and Adapter.update(:data) never called
    expect Adapter.capture.calls.size == 2 * roles[..wrong + 1].count(role => role is not :plain)
    expect outcome == run(board.job(:read, lines, register: "r{wrong}"))
  } else {
    expect outcome.ending == :written and Adapter.update(:data).calls.size == 1
    expect Adapter.capture.calls.size == 2 * roles.count(role => role is :right_id) + 2
  }
}

test "on any chain, a register of another length than described stops the run" (
  drawn: DrawnBoard,
  other_length: Width,
  held: [Bool; 256],
) {
  board = plug_in(drawn, each(:identified, :unmarked))
  target = board.target
  job = board.job(each(:read, :write("1")))

  // It's shorter than described, or up to 128 bits longer.
  real_length = each(other_length, target.length + other_length)
  if real_length == target.length { return }

  Adapter.chips[board.target_at()].registers[target.setting_opcode()] = digits(held[..real_length])
  at_first = registers()

  described = job.plan.blank_data.bits.size
  expect wrong_path_of(job)
    == WrongPath { kind: :data, found: described + real_length - target.length, described }
  expect Adapter.update(:data) never called
  expect registers() == at_first
}

test "on any chain, an instruction register of another length than described gets no update" (
  drawn: DrawnBoard,
  choice: u8,
  other_length: Width,
) {
  board = plug_in(drawn, each(:identified, :unmarked))
  chips = board.all()
  job = board.job(each(:read, :write("1")))

  wrong = Int(choice) % chips.size
  real_length = each(other_length, chips[wrong].ir + other_length)
  if real_length == chips[wrong].ir { return }

  Adapter.chips[wrong].instruction = "1".repeat(real_length)

  described = chips.sum(chip => chip.ir)
  expect wrong_path_of(job)
    == WrongPath { kind: :instruction, found: described + real_length - chips[wrong].ir, described }
  expect Adapter.update never called
}
