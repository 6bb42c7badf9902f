// A model of an adapter and its chips, which moves one bit at a time and knows nothing of offsets.
// Bits are written as digits, with the most significant first.
import ./adapter { Adapter, Baud, FrameKind }

pub data Chip {
  registers: Map<Text, Text>,  // by opcode
  fixed: List<Text> = [],      // the opcodes of the registers that ignore an update
  instruction: Text,
  shifter: Text = "",
}

// The first chip is the nearest to TDO. `frame` is the one that has begun and not yet ended.
pub shared type FakeBoard { pub chips: List<Chip>, frame: FrameKind? = none }

pub FakeBoard is Adapter {
  fn connect(edit self, _device: Path, _baud: Baud) -> Adapter.connect {
    @frame = none
    :done
  }

  fn capture(edit self, kind: FrameKind) -> Adapter.capture {
    @frame = kind
    for edit chip in @chips {
      chip.shifter = match kind {
        :instruction => "1".pad_start(chip.instruction.size, '0')
        :data => chip.registers.get(chip.instruction) else "0"
      }
    }

    :done
  }

  fn shift(edit self, bits: [Bool]) -> Adapter.shift {
    if @frame is none { return :failed("no frame has begun") }

    var returned = List<Bool>()
    for bit in bits {
      var carried = if bit { "1" } else { "0" }
      for at in reverse 0..@chips.size {
        joined = carried + @chips[at].shifter
        @chips[at].shifter = joined.first_bytes(joined.size - 1)
        carried = joined.last_bytes(1)
      }

      returned.push(carried == "1")
    }

    :shifted(returned)
  }

  fn update(edit self, kind: FrameKind) -> Adapter.update {
    if @frame != kind { return :failed("no such frame has begun") }

    @frame = none
    for edit chip in @chips {
      match kind {
        :instruction => chip.instruction = chip.shifter
        :data => if chip.registers.has(chip.instruction) and not chip.fixed.has(chip.instruction) {
          chip.registers[chip.instruction] = chip.shifter
        }
      }
    }

    :done
  }
}

// Where the example board's registers are. Only some tests give the fpga a usercode.
pub table ExampleRegister | chip: Int | opcode: Str {
  cpu_idcode              | 0         | "1110"
  cpu_debug               | 0         | "1010"
  fpga_idcode             | 2         | "001001"
  fpga_usercode           | 2         | "001010"
  fpga_control            | 2         | "000010"
  fpga_key                | 2         | "000011"
}

pub fn FakeBoard.held(self, register: ExampleRegister) -> Text {
  @chips[register.chip].registers[register.opcode]
}

// The register becomes as long as the digits.
pub fn FakeBoard.load(edit self, register: ExampleRegister, digits: Str) {
  @chips[register.chip].registers[register.opcode] = digits
}

// The board that examples/board.chain describes. Its cpu is a later version than the file's.
pub fn example() -> FakeBoard {
  cpu: Map<Text, Text> =
    Map.of_pairs([("1110", 0x5ba00477.to_radix(2, 32)), ("1010", 0x4_0000_0001.to_radix(2, 35))])
  fpga: Map<Text, Text> = Map.of_pairs([
    ("001001", 0x0362d093.to_radix(2, 32)),
    ("000010", 0x125.to_radix(2, 12)),
    ("000011", "0".repeat(128)),
  ])

  FakeBoard {
    chips: [
      Chip { registers: cpu, fixed: ["1110"], instruction: "1110" },
      Chip { registers: Map.of_pairs([("001", "10101010")]), instruction: "001" },
      Chip { registers: fpga, fixed: ["001001"], instruction: "001001" },
    ],
  }
}
