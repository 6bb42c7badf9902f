// A chain that a test draws at random, as a description and as the chips that it describes.
import ./description
import ./fake_board { Chip }
import ./plan { Action, Job, Request }
import ./value { Width }

pub type Marking = bypassed | identified | unmarked

// A chip has an id, and a register named `setting`, which starts with `length` bits of `held`.
pub data DrawnChip { marking: Marking, ir: OpcodeWidth, length: Width, held: [Bool; 128] }

pub type OpcodeWidth = Int where 2 <= it <= 70

pub const drawn_id = 0b10110

pub fn digits(bits: [Bool]) -> Text {
  bits.map(bit => if bit { "1" } else { "0" }).join("")
}

pub fn DrawnChip.id_opcode(self) -> Text { 1.to_radix(2, @ir) }

pub fn DrawnChip.setting_opcode(self) -> Text { 2.to_radix(2, @ir) }

fn DrawnChip.chip(self) -> Chip {
  Chip {
    registers: Map.of_pairs([
      (@id_opcode(), drawn_id.to_radix(2, 5)),
      (@setting_opcode(), digits(@held[..@length])),
    ]),
    fixed: [@id_opcode()],
    instruction: @setting_opcode(),
  }
}

fn DrawnChip.lines(self, name: Str) -> Text {
  device = "device {name} ir {@ir} {if @marking is :bypassed { "bypass" } else { "" }}\n"
  identity = if @marking is :unmarked {
    ""
  } else {
    "register id length 5 opcode 1\nid {drawn_id}\n"
  }

  device + "register setting length {@length} opcode 2\n" + identity
}

// `target` is the chip that's addressed.
pub data DrawnBoard { ahead: List<DrawnChip>, target: DrawnChip, behind: List<DrawnChip> }

pub fn DrawnBoard.with_target(self, marking: Marking) -> DrawnBoard {
  DrawnBoard { ..self, target: DrawnChip { ..@target, marking } }
}

pub fn DrawnBoard.all(self) -> List<DrawnChip> { @ahead + [@target] + @behind }

pub fn DrawnBoard.target_at(self) -> Size { @ahead.size }

pub fn DrawnBoard.chips(self) -> List<Chip> { @all().map(drawn => drawn.chip()) }

// Plans a request to the target, whose description ends with `more_lines`.
pub fn DrawnBoard.job(
  self,
  action: Action,
  more_lines: Str = "",
  register: Str = "setting",
) -> Job {
  var text = ""
  for at, drawn in @all() {
    text.add(drawn.lines("d{at}"))
    if at == @target_at() { text.add(more_lines) }
  }

  Job.new(description.parse(text), Request { device: "d{@target_at()}", register, action })
}
