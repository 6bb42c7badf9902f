// Values that are given to a register's fields by name, as in `mode=7` or `divider+=3`.
import u128
import ./chain { Field, Register }
import ./value { Value }

// These are typed as =, += and -=. The last two make a nudge.
pub type Operator = assign | add | subtract

pub data FieldValue { field: Field, operator: Operator, value: Value }
  where value.width == field.high - field.low + 1

// Whether the field's bits of a register's value are this value's.
pub spec fn FieldValue.is_held_by(self, whole: Value) -> Bool { is_in(@field, @value, whole) }

spec fn is_in(field: Field, part: Value, whole: Value) -> Bool {
  every position in 0..part.width { whole.bit(field.low + position) == part.bit(position) }
}

// The number that the field is asked to take, whether or not it has room for it.
spec fn FieldValue.asked_for(self, held: Value) -> Int {
  require @field.high < held.width

  match @operator {
    :assign => @value.number.value()
    :add => @field.extract(held).number.value() + @value.number.value()
    :subtract => @field.extract(held).number.value() - @value.number.value()
  }
}

// The field's new value, if its register has captured `held`. Returns none if that doesn't fit.
fn FieldValue.result_for(self, held: Value) -> Value? {
  proved require @field.high < held.width
  claim (result is not none) == (0 <= @asked_for(held) < u128.pow2(@value.width))
  claim if result is some(new) {
    new.number.value() == @asked_for(held) and new.width == @value.width
  }

  match @operator {
    :assign => @value
    :add => @field.extract(held).checked_add(@value)
    :subtract => @field.extract(held).checked_sub(@value)
  }
}

// A nudge whose result doesn't fit its field, and the value that it started from.
pub data OutOfRange { nudge: FieldValue, found: Value }

pub fn first_out_of_range(changes: [FieldValue], held: Value) -> OutOfRange? {
  proved require fit_in(changes, held.width)
  claim (result is none) == stay_in_range(changes, held)

  for change in changes {
    if change.result_for(held) is none {
      return OutOfRange { nudge: change, found: change.field.extract(held) }
    }
  }

  none
}

// Whether each field has room for the number that it's asked to take.
pub spec fn stay_in_range(changes: [FieldValue], held: Value) -> Bool {
  every change in changes {
    change.field.high < held.width and 0 <= change.asked_for(held) < u128.pow2(change.value.width)
  }
}

// Gives each of these fields its new value.
pub fn apply(changes: [FieldValue], held: Value) -> Value {
  proved require are_apart(changes), stay_in_range(changes, held)
  claim is_changed_by(changes, held, result)

  var changed = held
  for at, change in changes {
    // The fields are apart, so this change leaves the earlier ones as they are.
    invariant is_changed_by(changes[..at], held, changed)

    part = change.result_for(held) else { never }
    changed = put_in(change.field, part, changed)
  }

  changed
}

fn put_in(field: Field, part: Value, whole: Value) -> Value {
  proved require field.high < whole.width, part.width == field.high - field.low + 1
  claim result.width == whole.width and is_in(field, part, result)
  claim every position in 0..whole.width {
    if position < field.low or position > field.high { result.bit(position) == whole.bit(position) }
  }

  bits = whole.bits()
  Value.from_bits(bits[..field.low] + part.bits() + bits[field.high + 1..])
}

// Whether each field has exactly its new value in `new`, and every other bit is as it was.
pub spec fn is_changed_by(changes: [FieldValue], was: Value, new: Value) -> Bool {
  new.width == was.width
    and every change in changes {
      change.field.high < was.width
        and change.result_for(was) is some(part)
        and is_in(change.field, part, new)
    }
    and every position in 0..was.width {
      if every change in changes { position < change.field.low or position > change.field.high } {
        new.bit(position) == was.bit(position)
      }
    }
}

// Reading a field back after a change gives the number that was asked for. So a nudge never wraps:
// one that adds never lowers its field, and one that subtracts never raises it.
pub proof fn reads_back_as_asked(changes: [FieldValue], was: Value, new: Value, at: Size) {
  require at < changes.size, is_changed_by(changes, was, new)

  spec change = changes[at]
  spec start = change.field.extract(was).number.value()
  spec end = change.field.extract(new).number.value()
  claim end == change.asked_for(was)
  claim if change.operator is :add { end >= start }
  claim if change.operator is :subtract { end <= start }

  if change.result_for(was) is some(part) {
    value.bits_settle_a_value(change.field.extract(new), part)
  }
}

pub data BadField { message: Text }

// Reads words that are each FIELD=VALUE, FIELD+=N or FIELD-=N.
pub fn parse(register: Register, words: [Text]) -> List<FieldValue> {
  claim succeeds == are_good(register, words)
  claim if succeeds {
    are_as_typed(result, register, words) and are_apart(result) and fit_in(result, register.length)
  }

  if words.is_empty() { fail BadField { message: "expected FIELD=VALUE" } }

  var given = List<FieldValue>()
  for at, word in words {
    invariant are_as_typed(given, register, words[..at])
    invariant are_apart(given) and fit_in(given, register.length)

    next = parse_word(register, word)
    for earlier in given { check_apart(earlier.field, next.field) }
    given.push(next)
  }

  given
}

fn parse_word(register: Register, word: Str) -> FieldValue {
  claim succeeds == is_good_word(register, word)
  claim if succeeds {
    is_as_typed(result, register, word) and result.field.high < register.length
  }

  // A word that was good before there were nudges is still accepted, and isn't taken for one.
  claim if assigned_field(register, word) is some(field)
      and given_number(word) is some(number)
      and number < u128.pow2(field.high - field.low + 1) {
    succeeds and result.field == field and result.operator is :assign
  }

  (left, some(text)) = word.cut('=')
    else fail BadField { message: "expected FIELD=VALUE, and not {word}" }
  (name, operator) = split_operator(register, left)
  field = register.fields.first_where(candidate => candidate.name == name)
    else fail BadField { message: "{register.name} has no field named {name}" }
  width = field.high - field.low + 1
  value = Value.parse(text, width) catch reason {
    fail BadField { message: reason.explain(word, width) }
  }

  FieldValue { field, operator, value }
}

// Takes what's to the left of a word's =.
fn split_operator(register: Register, left: Str) -> (Str, Operator) {
  name = (left.strip_suffix("+") else left.strip_suffix("-")) else return (left, :assign)

  // A name may end with a dash, so `trim-=1` is no nudge if there's a field named `trim-`.
  if register.fields.any(field => field.name == left) { return (left, :assign) }
  (name, if left.ends_with("+") { :add } else { :subtract })
}

fn check_apart(earlier: Field, later: Field) {
  claim succeeds == is_apart(earlier, later)

  if earlier == later { fail BadField { message: "{later.name} is named twice" } }
  if max(earlier.low, later.low) <= min(earlier.high, later.high) {
    fail BadField { message: "{earlier.name} and {later.name} share a bit" }
  }
}

// The field whose name is all that's to the left of the word's =.
spec fn assigned_field(register: Register, word: Str) -> Field? {
  register.fields.first_where(candidate => candidate.name == word.cut('=').0)
}

spec fn named_field(register: Register, word: Str) -> Field? {
  if assigned_field(register, word) is some(field) { return field }

  left = word.cut('=').0
  name = try (left.strip_suffix("+") else left.strip_suffix("-"))
  register.fields.first_where(candidate => candidate.name == name)
}

spec fn given_operator(register: Register, word: Str) -> Operator {
  if assigned_field(register, word) is not none { return :assign }

  if word.cut('=').0.ends_with("+") { :add } else { :subtract }
}

pub spec fn have_no_nudge(register: Register, words: [Text]) -> Bool {
  every word in words { assigned_field(register, word) is not none }
}

spec fn given_number(word: Str) -> Int? { value.spelled_number(try word.cut('=').1) }

spec fn is_good_word(register: Register, word: Str) -> Bool {
  field = named_field(register, word) else return false
  number = given_number(word) else return false
  number < u128.pow2(field.high - field.low + 1)
}

spec fn is_apart(a: Field, b: Field) -> Bool { a.high < b.low or b.high < a.low }

// Whether there are some words, each gives a field a number that fits it, and no two fields share a
// bit.
pub spec fn are_good(register: Register, words: [Text]) -> Bool {
  words.size > 0 and every at, word in words {
    is_good_word(register, word) and every earlier in 0..at {
      if named_field(register, words[earlier]) is some(a)
          and named_field(register, word) is some(b) {
        is_apart(a, b)
      }
    }
  }
}

spec fn is_as_typed(given: FieldValue, register: Register, word: Str) -> Bool {
  named_field(register, word) == given.field
    and given_operator(register, word) == given.operator
    and given_number(word) is some(number)
    and given.value.number.value() == number
}

// Whether these are the fields that the words name, in order, each with its operator and the whole
// of its number.
pub spec fn are_as_typed(given: [FieldValue], register: Register, words: [Text]) -> Bool {
  given.size == words.size and every at, one in given { is_as_typed(one, register, words[at]) }
}

pub spec fn are_apart(given: [FieldValue]) -> Bool {
  every at, one in given {
    every earlier in 0..at { is_apart(given[earlier].field, one.field) }
  }
}

pub spec fn fit_in(given: [FieldValue], length: Int) -> Bool {
  every one in given { one.field.high < length }
}
