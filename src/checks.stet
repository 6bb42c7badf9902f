// Judges the values that a data frame captured. Nothing here sends anything.
import ./expected { Mismatch }
import ./fields { OutOfRange }
import ./plan { Plan }
import ./value { Value }

// Something that's wrong with those values. A request that has one writes nothing.
pub type Finding = wrong_identity | wrong_value(Mismatch) | out_of_range(OutOfRange)

// `held` is what each of the plan's registers captured.
pub fn first_finding(plan: Plan, held: [Value]) -> Finding? {
  proved require plan.has_place_for(held)

  // A wrong id outranks the rest, since the other values may then be another chip's.
  claim match result {
    some(:wrong_identity) => not has_every_identity(plan, held)
    some(:wrong_value(_)) => has_every_identity(plan, held) and not has_every_value(plan, held)
    some(:out_of_range(_)) => has_every_identity(plan, held) and not has_room_for_nudges(plan, held)
    none => has_every_identity(plan, held)
      and has_every_value(plan, held)
      and has_room_for_nudges(plan, held)
  }

  identity_finding(plan, held) else operation_finding(plan, held[plan.target])
}

fn identity_finding(plan: Plan, held: [Value]) -> Finding? {
  proved require plan.has_place_for(held)

  for at, slot in plan.slots {
    if slot.is_wrong_identity(held[at]) { return :wrong_identity }
  }

  none
}

fn operation_finding(plan: Plan, addressed: Value) -> Finding? {
  proved require addressed.width == plan.blank_data.values[plan.target].width

  match plan.operation {
    :read | :write(_) => none
    :expect(wanted) => :wrong_value(try wanted.first_mismatch(addressed))
    :set(changes) => :out_of_range(try fields.first_out_of_range(changes, addressed))
  }
}

// Whether each id in the plan matches, wherever it is in the chain.
spec fn has_every_identity(plan: Plan, held: [Value]) -> Bool {
  plan.has_place_for(held) and every at, slot in plan.slots {
    if slot.register?.identity is some(identity) { identity.is_shown_by(held[at]) }
  }
}

// Whether the addressed register has each value that's expected of it.
spec fn has_every_value(plan: Plan, held: [Value]) -> Bool {
  plan.has_place_for(held)
    and if plan.operation is :expect(wanted) { wanted.is_met_by(held[plan.target]) }
}

// Whether each nudge's result fits its field.
spec fn has_room_for_nudges(plan: Plan, held: [Value]) -> Bool {
  plan.has_place_for(held)
    and if plan.operation is :set(changes) { fields.stay_in_range(changes, held[plan.target]) }
}
