// Reads the words that are typed after a register's name: a VALUE, or values for its fields.
import u128
import ./chain { Field, Register }
import ./expected { Expected, FieldValue }
import ./fields { Change, Operator }
import ./value { Value }

pub data BadOperand { message: Text }

// Reads a VALUE for the whole register.
pub fn parse_value(register: Register, text: Str) -> Value {
  claim succeeds == is_good_value(register, text)
  claim if succeeds {
    is_value_as_typed(result, text) and result.width == register.length
  }

  Value.parse(text, register.length) catch reason {
    fail BadOperand { message: reason.explain(text, register.length) }
  }
}

// Reads one VALUE, or words that are each FIELD=VALUE.
pub fn parse_expected(register: Register, words: [Text]) -> Expected {
  claim succeeds == is_good_expected(register, words)
  claim if succeeds {
    is_expected_as_typed(result, register, words) and result.fits_in(register.length)
  }

  if words is [text] and not text.has('=') { return :whole(parse_value(register, text)) }

  // The words are read as a set's are, so any other mistake in them is named before a nudge is.
  var wanted = List<FieldValue>()
  for at, change in take parse_changes(register, words) {
    :assign = change.operator
      else fail BadOperand { message: "expected FIELD=VALUE, and not {words[at]}" }
    wanted.push(FieldValue { field: change.field, value: change.value })
  }

  :fields(wanted)
}

// Reads words that are each FIELD=VALUE, FIELD+=N or FIELD-=N.
pub fn parse_changes(register: Register, words: [Text]) -> List<Change> {
  claim succeeds == are_good_changes(register, words)
  claim if succeeds {
    are_changes_as_typed(result, register, words)
      and fields.are_apart(result)
      and fields.fit_in(result, register.length)
  }

  if words.is_empty() { fail BadOperand { message: "expected FIELD=VALUE" } }

  var given = List<Change>()
  for at, word in words {
    invariant are_changes_as_typed(given, register, words[..at])
    invariant fields.are_apart(given) and fields.fit_in(given, register.length)

    next = parse_word(register, word)
    for earlier in given { check_apart(earlier.field, next.field) }
    given.push(next)
  }

  given
}

fn parse_word(register: Register, word: Str) -> Change {
  claim succeeds == is_good_word(register, word)
  claim if succeeds {
    is_change_as_typed(result, register, word) and result.field.high < register.length
  }

  // FIELD=VALUE is accepted, and is never taken for a nudge, even if the field's name ends with -.
  claim if assigned_field(register, word) is some(field)
      and given_number(word) is some(number)
      and number < u128.pow2(field.high - field.low + 1) {
    succeeds and result.field == field and result.operator is :assign
  }

  (left, some(text)) = word.cut('=')
    else fail BadOperand { message: "expected FIELD=VALUE, and not {word}" }
  (name, operator) = split_operator(register, left)
  field = register.fields.first_where(candidate => candidate.name == name)
    else fail BadOperand { message: "{register.name} has no field named {name}" }
  width = field.high - field.low + 1
  value = Value.parse(text, width) catch reason {
    fail BadOperand { message: reason.explain(word, width) }
  }

  Change { field, operator, value }
}

// Takes what's to the left of a word's =.
fn split_operator(register: Register, left: Str) -> (Str, Operator) {
  name = (left.strip_suffix("+") else left.strip_suffix("-")) else return (left, :assign)

  // A name may end with a dash, so `trim-=1` is no nudge if there's a field named `trim-`.
  if register.fields.any(field => field.name == left) { return (left, :assign) }
  (name, if left.ends_with("+") { :add } else { :subtract })
}

fn check_apart(earlier: Field, later: Field) {
  claim succeeds == earlier.is_apart_from(later)

  if earlier == later { fail BadOperand { message: "{later.name} is named twice" } }
  if max(earlier.low, later.low) <= min(earlier.high, later.high) {
    fail BadOperand { message: "{earlier.name} and {later.name} share a bit" }
  }
}

// The rest of this file defines the terms of the claims above.

pub spec fn is_good_value(register: Register, text: Str) -> Bool {
  value.spelled_number(text) is some(number) and number < u128.pow2(register.length)
}

pub spec fn is_value_as_typed(given: Value, text: Str) -> Bool {
  value.spelled_number(text) is some(number) and given.number.value() == number
}

// The field whose name is all that's to the left of the word's =.
spec fn assigned_field(register: Register, word: Str) -> Field? {
  register.fields.first_where(candidate => candidate.name == word.cut('=').0)
}

spec fn named_field(register: Register, word: Str) -> Field? {
  if assigned_field(register, word) is some(field) { return field }

  left = word.cut('=').0
  name = try (left.strip_suffix("+") else left.strip_suffix("-"))
  register.fields.first_where(candidate => candidate.name == name)
}

spec fn given_operator(register: Register, word: Str) -> Operator {
  if assigned_field(register, word) is not none { return :assign }

  if word.cut('=').0.ends_with("+") { :add } else { :subtract }
}

spec fn given_number(word: Str) -> Int? { value.spelled_number(try word.cut('=').1) }

spec fn is_good_word(register: Register, word: Str) -> Bool {
  field = named_field(register, word) else return false
  number = given_number(word) else return false
  number < u128.pow2(field.high - field.low + 1)
}

// Whether there are some words, each gives a field a number that fits it, and no two fields share a
// bit.
pub spec fn are_good_changes(register: Register, words: [Text]) -> Bool {
  words.size > 0 and every at, word in words {
    is_good_word(register, word) and every earlier in 0..at {
      if named_field(register, words[earlier]) is some(a)
          and named_field(register, word) is some(b) {
        a.is_apart_from(b)
      }
    }
  }
}

spec fn is_change_as_typed(given: Change, register: Register, word: Str) -> Bool {
  named_field(register, word) == given.field
    and given_operator(register, word) == given.operator
    and given_number(word) is some(number)
    and given.value.number.value() == number
}

// Whether these are the fields that the words name, in order, each with its operator and the whole
// of its number.
pub spec fn are_changes_as_typed(given: [Change], register: Register, words: [Text]) -> Bool {
  given.size == words.size
    and every at, one in given { is_change_as_typed(one, register, words[at]) }
}

pub spec fn is_good_expected(register: Register, words: [Text]) -> Bool {
  if is_whole(words) { return is_good_value(register, words[0]) }

  // None of them is a nudge.
  are_good_changes(register, words)
    and every word in words { assigned_field(register, word) is not none }
}

pub spec fn is_expected_as_typed(wanted: Expected, register: Register, words: [Text]) -> Bool {
  match wanted {
    :whole(whole) => is_whole(words) and is_value_as_typed(whole, words[0])
    :fields(given) => given.size == words.size and every at, one in given {
      assigned_field(register, words[at]) == one.field
        and given_number(words[at]) is some(number)
        and one.value.number.value() == number
    }
  }
}

spec fn is_whole(words: [Text]) -> Bool { words.size == 1 and not words[0].has('=') }
