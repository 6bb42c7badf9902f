// Changes some fields of a register's value, and keeps its other bits.
import u128
import ./chain { Field }
import ./value { Value }

// These are typed as =, += and -=. The last two make a nudge.
pub type Operator = assign | add | subtract

// What a set does to one field, as in `mode=7` or `divider+=3`.
pub data Change { field: Field, operator: Operator, value: Value }
  where value.width == field.high - field.low + 1

// The number that the field is asked to take, whether or not it has room for it.
spec fn Change.asked_for(self, held: Value) -> Int {
  require @field.high < held.width

  match @operator {
    :assign => @value.number.value()
    :add => @field.extract(held).number.value() + @value.number.value()
    :subtract => @field.extract(held).number.value() - @value.number.value()
  }
}

// The field's new value, if its register has captured `held`. Returns none if that doesn't fit.
fn Change.result_for(self, held: Value) -> Value? {
  proved require @field.high < held.width
  claim (result is not none) == (0 <= @asked_for(held) < u128.pow2(@value.width))
  claim if result is some(new) {
    new.number.value() == @asked_for(held) and new.width == @value.width
  }

  match @operator {
    :assign => @value
    :add => @field.extract(held).checked_add(@value)
    :subtract => @field.extract(held).checked_sub(@value)
  }
}

// A nudge whose result doesn't fit its field, and the value that it started from.
pub data OutOfRange { nudge: Change, found: Value }

pub fn first_out_of_range(changes: [Change], held: Value) -> OutOfRange? {
  proved require fit_in(changes, held.width)
  claim (result is none) == stay_in_range(changes, held)

  for change in changes {
    if change.result_for(held) is none {
      return OutOfRange { nudge: change, found: change.field.extract(held) }
    }
  }

  none
}

// Whether each field has room for the number that it's asked to take.
pub spec fn stay_in_range(changes: [Change], held: Value) -> Bool {
  every change in changes {
    change.field.high < held.width and 0 <= change.asked_for(held) < u128.pow2(change.value.width)
  }
}

// Gives each of these fields its new value.
pub fn apply(changes: [Change], held: Value) -> Value {
  proved require are_apart(changes), stay_in_range(changes, held)
  claim is_changed_by(changes, held, result)

  var changed = held
  for at, change in changes {
    // The fields are apart, so this change leaves the earlier ones as they are.
    invariant is_changed_by(changes[..at], held, changed)

    part = change.result_for(held) else { never }
    changed = put_in(change.field, part, changed)
  }

  changed
}

fn put_in(field: Field, part: Value, whole: Value) -> Value {
  proved require field.high < whole.width, part.width == field.high - field.low + 1
  claim result.width == whole.width and field.holds(part, result)
  claim every position in 0..whole.width {
    if position < field.low or position > field.high { result.bit(position) == whole.bit(position) }
  }

  bits = whole.bits()
  Value.from_bits(bits[..field.low] + part.bits() + bits[field.high + 1..])
}

// Whether each field has exactly its new value in `new`, and every other bit is as it was.
pub spec fn is_changed_by(changes: [Change], was: Value, new: Value) -> Bool {
  new.width == was.width
    and every change in changes {
      change.field.high < was.width
        and change.result_for(was) is some(part)
        and change.field.holds(part, new)
    }
    and every position in 0..was.width {
      if every change in changes { position < change.field.low or position > change.field.high } {
        new.bit(position) == was.bit(position)
      }
    }
}

pub spec fn are_apart(changes: [Change]) -> Bool {
  every at, change in changes {
    every earlier in 0..at { changes[earlier].field.is_apart_from(change.field) }
  }
}

pub spec fn fit_in(changes: [Change], length: Int) -> Bool {
  every change in changes { change.field.high < length }
}

// Reading a field back after a change gives the number that was asked for. So a nudge never wraps:
// one that adds never lowers its field, and one that subtracts never raises it.
pub proof fn reads_back_as_asked(changes: [Change], was: Value, new: Value, at: Size) {
  require at < changes.size, is_changed_by(changes, was, new)

  spec change = changes[at]
  spec start = change.field.extract(was).number.value()
  spec end = change.field.extract(new).number.value()
  claim end == change.asked_for(was)
  claim if change.operator is :add { end >= start }
  claim if change.operator is :subtract { end <= start }

  if change.result_for(was) is some(part) {
    value.bits_settle_a_value(change.field.extract(new), part)
  }
}
