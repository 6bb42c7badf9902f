import ./description
import ./samples { reading, writing }

fn shown(values: [Value]) -> Text { values.map(placed => "{placed.width}:{placed}").join(" ") }

// What's shifted if the addressed register captures all ones.
fn sent_data(plan: Plan) -> Frame {
  plan.data_for(Value.ones(plan.blank_data.values[plan.target].width))
}

test "a write selects its register, the other ids and bypass" {
  plan = writing("fpga", "control", "0xa53").plan
  expect plan.slots.map(slot => slot.name()) == ["cpu.idcode", "flash.(bypass)", "fpga.control"]
  expect shown(plan.instructions.values) == "4:0xe 3:0x7 6:0x02"
  expect shown(sent_data(plan).values) == "32:0x00000000 1:0x0 12:0xa53"
  expect sent_data(plan).bits.size == 45 and plan.is_write()
}

test "a read shifts zeros" {
  plan = reading("cpu", "debug").plan
  expect shown(plan.instructions.values) == "4:0xa 3:0x7 6:0x09"
  expect shown(sent_data(plan).values) == "35:0x000000000 1:0x0 32:0x00000000"
  expect not plan.is_write()
}

test "another device is bypassed if it's marked, or has no id" {
  devices = description.parse("""
    device marked ir 2 bypass
      register idcode length 8 opcode 1
        id 7
    device plain ir 2
      register setting length 8 opcode 1
    device target ir 2
      register setting length 8 opcode 1
    """)
  plan = Plan.new(devices, Request { device: "target", register: "setting", action: :write("1") })
  expect shown(plan.instructions.values) == "2:0x3 2:0x3 2:0x1"
  expect shown(sent_data(plan).values) == "1:0x0 1:0x0 8:0x01"
}

test "another device selects the first of its ids, and the addressed one whichever is named" {
  devices = description.parse("""
    device twin ir 3
      register setting length 8 opcode 1
      register idcode length 32 opcode 2
        id 7
      register usercode length 16 opcode 3
        id 9
    device other ir 2
      register setting length 8 opcode 1
    """)
  resting = Plan.new(devices, Request { device: "other", register: "setting" })
  expect resting.slots.map(slot => slot.name()) == ["twin.idcode", "other.setting"]
  expect shown(resting.instructions.values) == "3:0x2 2:0x1"

  addressed = Plan.new(devices, Request { device: "twin", register: "usercode" })
  expect addressed.slots.map(slot => slot.name()) == ["twin.usercode", "other.(bypass)"]
}

test "only a write to a device that has an id starts with a read, and it's the typed read's" {
  expect writing("fpga", "control", "1").identity_reads == [reading("fpga", "idcode").plan]
  expect writing("cpu", "debug", "1").identity_reads == [reading("cpu", "idcode").plan]
  expect reading("fpga", each("control", "idcode")).identity_reads.is_empty()

  devices = description.parse("device plain ir 2\nregister setting length 8 opcode 1")
  request = Request { device: "plain", register: "setting", action: :write("1") }
  expect Job.new(devices, request).identity_reads.is_empty()
}

test "refuses a register that can't be reached or written" {
  expect reading("dsp", "idcode") fails :no_such_device("dsp")
  expect reading("flash", "idcode") fails :bypassed("flash")
  expect reading("cpu", "control") fails :no_such_register("cpu", "control")
  expect writing("cpu", "idcode", "0") fails :read_only("idcode")
}

test "refuses a value that's one bit too wide" {
  expect sent_data(writing("fpga", "control", "0xfff").plan).values[2] == Value.ones(12)
  expect writing("fpga", "control", "0x1000") fails :bad_value("0x1000 doesn't fit in 12 bits")
}
