import ./adapter { Adapter }
import ./fake_board
import ./samples { reading, writing }

with Adapter = fake_board.example()

fn printed(planned: Plan) -> Text { results(planned, scan.run(planned, "/dev/ttyUSB0", 115_200)) }

test "a read shows every device, with its fields" {
  expect printed(reading("fpga", "control")) == """
    cpu.idcode = 0x5ba00477 (id matches)
      version  [31:28]  0x5         5
      part     [27:12]  0xba00  47616
      maker    [11:1]   0x23b     571
    flash.(bypass) = 0x0
    fpga.control = 0x125
      divider  [11:4]  0x12  18
      mode     [3:1]   0x2    2
      enable   [0]     0x1    1

    """
}

test "a write shows the old value and the new one" {
  expect printed(writing("fpga", "control", "0xa5e")).ends_with("""
    fpga.control was 0x125
      divider  [11:4]  0x12  18
      mode     [3:1]   0x2    2
      enable   [0]     0x1    1
    wrote 0xa5e to fpga.control
      divider  [11:4]  0xa5  165
      mode     [3:1]   0x7     7
      enable   [0]     0x0     0

    """)
}

test "a wrong id is shown beside the expected one, and nothing is said to be written" {
  Adapter.chips[2].registers["001001"] = "1".repeat(32)
  expect printed(writing("cpu", "debug", "1")) == """
    cpu.debug was 0x400000001
    flash.(bypass) = 0x0
    fpga.idcode = 0xffffffff (WRONG ID, expected 0x0362d093)

    """

  Adapter.chips[0].registers["1110"] = "0".repeat(32)
  expect printed(reading("cpu", "idcode"))
    .starts_with("cpu.idcode = 0x00000000 (WRONG ID, expected 0x4ba00477 with mask 0x0fffffff)\n")
}

test "a field can cross the middle of a 128-bit register, or fill it" {
  whole = Value.parse("0x80000000_0000000a_50000000_00000001", 128)
  expect field_row(Field { name: "middle", high: 67, low: 60 }, whole)
    == ["  middle", "[67:60]", "0xa5", "165"]
  expect Field { name: "all", high: 127, low: 0 }.extract(whole) == whole
}
