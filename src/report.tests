import ./adapter { Adapter }
import ./description
import ./fake_board
import ./samples { expecting, reading, writing }
import ./scan

with Adapter = fake_board.example()

fn printed(job: Job) -> Text { results(scan.run(job)) }

test "a read shows every device, with its fields" {
  expect printed(reading("fpga", "control")) == """
    cpu.idcode = 0x5ba00477 (id matches)
      version  [31:28]  0x5         5
      part     [27:12]  0xba00  47616
      maker    [11:1]   0x23b     571
    flash.(bypass) = 0x0
    fpga.control = 0x125
      divider  [11:4]  0x12  18
      mode     [3:1]   0x2    2
      enable   [0]     0x1    1

    """
}

test "a write shows the old value and the new one" {
  expect printed(writing("fpga", "control", "0xa5e")).ends_with("""
    fpga.control was 0x125
      divider  [11:4]  0x12  18
      mode     [3:1]   0x2    2
      enable   [0]     0x1    1
    wrote 0xa5e to fpga.control
      divider  [11:4]  0xa5  165
      mode     [3:1]   0x7     7
      enable   [0]     0x0     0

    """)
}

test "a wrong id is shown beside the expected one, and nothing is said to be written" {
  Adapter.load(:fpga_idcode, "1".repeat(32))
  expect printed(writing("cpu", "debug", "1")) == printed(reading("cpu", "idcode"))

  // A device with no id of its own has no read first, so the write's frame finds the wrong one.
  chain = description.parse("""
    device cpu ir 4
      register debug length 35 opcode 0xa
    device flash ir 3 bypass
    device fpga ir 6
      register idcode length 32 opcode 0x09
        id 0x0362d093
    """)
  request = plan.Request { device: "cpu", register: "debug", action: :write("1") }
  expect printed(Job.new(chain, request)) == """
    cpu.debug was 0x400000001
    flash.(bypass) = 0x0
    fpga.idcode = 0xffffffff (WRONG ID, expected 0x0362d093)

    """

  Adapter.load(:cpu_idcode, "0".repeat(32))
  expect printed(reading("cpu", "idcode"))
    .starts_with("cpu.idcode = 0x00000000 (WRONG ID, expected 0x4ba00477 with mask 0x0fffffff)\n")
}

fn complaint(job: Job) -> Text? {
  outcome = scan.run(job)
  :failed_check(:wrong_value(mismatch)) = outcome.ending else return none
  wrong_value(outcome.plan.target_name(), mismatch)
}

test "an expect names the first value that differs, in the order given" {
  expect complaint(expecting("fpga", "control", each("0x125", "enable=1 divider=18"))) is none
  expect complaint(expecting("fpga", "control", "0x25")) == "fpga.control is 0x125, expected 0x025"
  expect complaint(expecting("fpga", "control", "enable=1 mode=3 divider=1"))
    == "fpga.control.mode is 0x2, expected 0x3"
  expect complaint(expecting("fpga", "control", "divider=1 mode=3"))
    == "fpga.control.divider is 0x12, expected 0x01"
}

test "an expect may name an id, and compares bits that its mask leaves out" {
  expect complaint(expecting("cpu", "idcode", "version=4"))
    == "cpu.idcode.version is 0x5, expected 0x4"
}

test "a field can cross the middle of a 128-bit register, or fill it" {
  whole = Value.parse("0x80000000_0000000a_50000000_00000001", 128)
  expect field_row(Field { name: "middle", high: 67, low: 60 }, whole)
    == ["  middle", "[67:60]", "0xa5", "165"]
  expect Field { name: "all", high: 127, low: 0 }.extract(whole) == whole
}

test "a field is printed whole in both columns, up to 128 bits" {
  expect field_row(Field { name: "all", high: 127, low: 0 }, Value.ones(128))[2..]
    == ["0x" + "f".repeat(32), "340282366920938463463374607431768211455"]
  expect field_row(
    Field { name: "top", high: 65, low: 1 },
    Value.parse("0x2_00000000_00000000", 66),
  )[2..] == ["0x10000000000000000", "18446744073709551616"]
}

// Converts by hand, as on paper: doubles a row of digits and adds each bit, from the highest.
fn in_radix(bits: [Bool], radix: Int) -> Text {
  var digits: List<Int> = [0]
  for bit in bits.reversed() {
    var carry = if bit { 1 } else { 0 }
    for edit digit in digits {
      doubled = 2 * digit + carry
      digit = doubled % radix
      carry = doubled / radix
    }

    if carry > 0 { digits.push(carry) }
  }

  digits.reversed().map(digit => digit.hex(1)).join("")
}

fn in_hex(bits: [Bool]) -> Text {
  "0x" + in_radix(bits, 16).pad_start((bits.size + 3) / 4, '0')
}

// The words that are printed for a register that has one field.
fn words_for(bits: [Bool], high: Size, low: Size) -> (Text, Text) {
  part = bits[low..high + 1]
  range = if high == low { "[{high}]" } else { "[{high}:{low}]" }
  (in_hex(bits), "f {range} {in_hex(part)} {in_radix(part, 10)}")
}

test "any register and field is printed as the chip holds it, before and after a write" (
  length: value.Width,
  ends: (u8, u8),
  held: [Bool; 128],
  written: [Bool; 128],
) {
  high = length - 1 - Int(ends.0) % length
  low = Int(ends.1) % (high + 1)
  (old_value, old_field) = words_for(held[..length], high, low)
  (new_value, new_field) = words_for(written[..length], high, low)

  registers: Map<Text, Text> =
    Map.of_pairs([("01", in_radix(held[..length], 2).pad_start(length, '0'))])
  Adapter.chips = [fake_board.Chip { registers, instruction: "11" }]
  chain =
    description.parse("device d ir 2\nregister r length {length} opcode 1\nfield f {high}:{low}")
  text =
    printed(Job.new(chain, plan.Request { device: "d", register: "r", action: :write(new_value) }))

  expect text.lines().map(line => line.words().list().join(" "))
    == ["d.r was {old_value}", old_field, "wrote {new_value} to d.r", new_field]
}
