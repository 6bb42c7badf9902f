// Words what the command prints.
import unicode
import ./chain { Field }
import ./expected { Mismatch }
import ./fields { Change, OutOfRange }
import ./frame { Frame }
import ./outcome { Failure, Outcome, WrongPath }
import ./plan { Job, Plan, Slot }
import ./script { Step }
import ./value { Value, Width }

pub fn heading(step: Step) -> Text { "line {step.line_number}: {step.text}\n" }

pub fn dry_run(job: Job) -> Text {
  var text = ""
  for identity_read in job.identity_reads { text.add(both_frames(identity_read)) }
  if not job.identity_reads.is_empty() {
    text.add("the write goes on only if every id above matches\n")
  }

  ending = if job.is_write() { "an update" } else { "no update" }
  text
    + both_frames(job.plan)
    + "dry run: nothing was sent, and the data frame would be followed by {ending}\n"
}

// How a dry run shows a device's part of a frame: as it's shifted, and as a value.
data Preview { digits: Text, value: Text }

fn Preview.of_value(placed: Value) -> Preview {
  Preview { digits: frame.bits_text(placed.bits()), value: "{placed}" }
}

fn Preview.of_changes(changes: [Change], width: Width) -> Preview {
  pattern = List.filled_by(width, position => set_digit(changes, position))
  Preview { digits: pattern.join(""), value: "0b" + pattern.reversed().join("") }
}

fn both_frames(plan: Plan) -> Text {
  opcode = Preview.of_value(plan.instructions.values[plan.target])
  blank = plan.blank_data.values[plan.target]
  sent = match plan.operation {
    :read | :expect(_) => Preview.of_value(blank)
    :write(new_value) => Preview.of_value(new_value)
    :set(changes) => Preview.of_changes(changes, blank.width)
  }

  frame_layout("instruction", plan, plan.instructions, opcode)
    + frame_layout("data", plan, plan.blank_data, sent)
}

// Shows `addressed` in the addressed device's place.
fn frame_layout(title: Str, plan: Plan, shown: Frame, addressed: Preview) -> Text {
  require shown.values.size == plan.slots.size

  var rows: List<List<Text>> = [["  offset", "bits", "register", "value"]]
  var digits = ""
  for at, placed in shown.values {
    preview = if at == plan.target { addressed } else { Preview.of_value(placed) }
    digits.add(preview.digits)
    rows.push(["{shown.offset(at)}", "{placed.width}", plan.slots[at].name(), preview.value])
  }

  "{title} frame, {shown.bits.size.with_noun("bit", "bits")}: {digits}\n"
    + unicode.format_table(rows, [:right, :right])
}

// What a set does to this bit of its register. It's x if the bit is kept, and ? if it's nudged.
fn set_digit(changes: [Change], position: Int) -> Text {
  change = changes.first_where(one => one.field.low <= position <= one.field.high) else return "x"
  if change.operator is not :assign { return "?" }
  if change.value.bits()[position - change.field.low] { "1" } else { "0" }
}

// Lists what each device returned, and then what was written.
pub fn results(outcome: Outcome) -> Text {
  proved require outcome.plan.has_place_for(outcome.held)

  plan = outcome.plan
  var text = ""
  for at, slot in plan.slots {
    held = outcome.held[at]
    was = if plan.is_write() and at == plan.target { "was" } else { "=" }
    text.add("{slot.name()} {was} {held}{identity_note(slot, held)}\n{field_table(slot, held)}")
  }

  if outcome.ending is :written {
    slot = plan.slots[plan.target]
    written = plan.value_for(outcome.held[plan.target])
    text.add("wrote {written} to {slot.name()}\n{field_table(slot, written)}")
  }

  text
}

pub const output_lost = "everything was done, but the output was lost"

// Says why the run stopped, and what it had written. In a script, `line` is the step that stopped,
// and `last_write` is the last before it that wrote.
pub fn failure_message(failure: Failure, device: Path, line: Int?, last_write: Int?) -> Text {
  place = if line is some(number) { "line {number}: " } else { "" }
  "{place}{cause(failure, device)}; {what_was_written(failure, last_write)}"
}

fn cause(failure: Failure, device: Path) -> Text {
  match failure {
    :adapter_failed(reason) | :unconfirmed(reason) => "{device}: {reason}"
    :wrong_path(path) => wrong_path(path)
    :failed_check(_, :wrong_identity) => "the board doesn't match its description"
    :failed_check(register, :wrong_value(mismatch)) => wrong_value(register, mismatch)
    :failed_check(register, :out_of_range(refused)) => out_of_range(register, refused)
  }
}

fn what_was_written(failure: Failure, last_write: Int?) -> Text {
  if failure is :unconfirmed(_) { return "the register may or may not have been written" }

  line = last_write else return "no data register was written"
  "the last write was on line {line}"
}

fn wrong_path(path: WrongPath) -> Text {
  found = path.found else return "no test bits came back through the {path.kind.name} path"
  "the {path.kind.name} path has {found} bits, but the description gives {path.described}"
}

fn wrong_value(register: Str, mismatch: Mismatch) -> Text {
  name = if mismatch.field is some(field) { "{register}.{field}" } else { register }
  "{name} is {mismatch.found}, expected {mismatch.expected}"
}

fn out_of_range(register: Str, refused: OutOfRange) -> Text {
  nudge = refused.nudge
  effect = if nudge.operator is :add {
    "adding {nudge.value} would take it above {Value.ones(nudge.value.width)}"
  } else {
    "subtracting {nudge.value} would take it below 0"
  }

  "{register}.{nudge.field.name} is {refused.found}, so {effect}"
}

fn identity_note(slot: Slot, held: Value) -> Text {
  identity = slot.register?.identity else return ""
  if identity.accepts(held) { return " (id matches)" }

  mask = if identity.mask == Value.ones(held.width) { "" } else { " with mask {identity.mask}" }
  " (WRONG ID, expected {identity.expected}{mask})"
}

fn field_table(slot: Slot, whole: Value) -> Text {
  require if slot.register is some(selected) { whole.width == selected.length }

  register = slot.register else return ""
  unicode.format_table(register.fields.map(field => field_row(field, whole)), [
    :left,
    :left,
    :left,
    :right,
  ])
}

fn field_row(field: Field, whole: Value) -> List<Text> {
  require field.high < whole.width

  part = field.extract(whole)
  bits = if field.high == field.low { "[{field.low}]" } else { "[{field.high}:{field.low}]" }
  ["  {field.name}", bits, "{part}", "{part.number}"]
}
