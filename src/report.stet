// Words what the command prints.
import unicode
import ./frame { Frame }
import ./plan { Plan }

pub fn dry_run(plan: Plan) -> Text {
  ending = if plan.is_write { "an update" } else { "no update" }
  frame_layout("instruction", plan, plan.instructions)
    + frame_layout("data", plan, plan.data)
    + "dry run: nothing was sent, and the data frame would be followed by {ending}\n"
}

fn frame_layout(title: Str, plan: Plan, shown: Frame) -> Text {
  var rows: List<List<Text>> = [["  offset", "bits", "register", "value"]]
  for at, placed in shown.values {
    rows.push(["{shown.offset(at)}", "{placed.width}", plan.slots[at].name(), "{placed}"])
  }

  "{title} frame, {shown.bits.size.with_noun("bit", "bits")}: {frame.bits_text(shown.bits)}\n"
    + unicode.format_table(rows, [:right, :right])
}
