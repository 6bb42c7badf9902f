// Values that are given to a register's fields by name, as in `mode=7`.
import u128
import ./chain { Field, Register }
import ./value { Value }

pub data FieldValue { field: Field, value: Value } where value.width == field.high - field.low + 1

// Whether the field's bits of a register's value are this value's.
pub spec fn FieldValue.is_held_by(self, whole: Value) -> Bool {
  every position in 0..@value.width { whole.bit(@field.low + position) == @value.bit(position) }
}

// Gives each of these fields its value.
pub fn apply(changes: [FieldValue], held: Value) -> Value {
  proved require are_apart(changes), fit_in(changes, held.width)
  claim is_changed_by(changes, held, result)

  var changed = held
  for at, change in changes {
    // The fields are apart, so this change leaves the earlier ones as they are.
    invariant is_changed_by(changes[..at], held, changed)

    changed = change.put_in(changed)
  }

  changed
}

fn FieldValue.put_in(self, whole: Value) -> Value {
  proved require @field.high < whole.width
  claim result.width == whole.width and @is_held_by(result)
  claim every position in 0..whole.width {
    if position < @field.low or position > @field.high {
      result.bit(position) == whole.bit(position)
    }
  }

  bits = whole.bits()
  Value.from_bits(bits[..@field.low] + @value.bits() + bits[@field.high + 1..])
}

// Whether each field has exactly its value in `new`, and every other bit is as it was.
pub spec fn is_changed_by(changes: [FieldValue], was: Value, new: Value) -> Bool {
  new.width == was.width
    and every change in changes { change.is_held_by(new) }
    and every position in 0..was.width {
      if every change in changes { position < change.field.low or position > change.field.high } {
        new.bit(position) == was.bit(position)
      }
    }
}

pub data BadField { message: Text }

// Reads words that are each FIELD=VALUE.
pub fn parse(register: Register, words: [Text]) -> List<FieldValue> {
  claim succeeds == are_good(register, words)
  claim if succeeds {
    are_as_typed(result, register, words) and are_apart(result) and fit_in(result, register.length)
  }

  if words.is_empty() { fail BadField { message: "expected FIELD=VALUE" } }

  var given = List<FieldValue>()
  for at, word in words {
    invariant are_as_typed(given, register, words[..at])
    invariant are_apart(given) and fit_in(given, register.length)

    next = parse_word(register, word)
    for earlier in given { check_apart(earlier.field, next.field) }
    given.push(next)
  }

  given
}

fn parse_word(register: Register, word: Str) -> FieldValue {
  claim succeeds == is_good_word(register, word)
  claim if succeeds {
    is_as_typed(result, register, word) and result.field.high < register.length
  }

  (name, some(text)) = word.cut('=')
    else fail BadField { message: "expected FIELD=VALUE, and not {word}" }
  field = register.fields.first_where(candidate => candidate.name == name)
    else fail BadField { message: "{register.name} has no field named {name}" }
  width = field.high - field.low + 1
  value = Value.parse(text, width) catch reason {
    fail BadField { message: reason.explain(word, width) }
  }

  FieldValue { field, value }
}

fn check_apart(earlier: Field, later: Field) {
  claim succeeds == is_apart(earlier, later)

  if earlier == later { fail BadField { message: "{later.name} is named twice" } }
  if max(earlier.low, later.low) <= min(earlier.high, later.high) {
    fail BadField { message: "{earlier.name} and {later.name} share a bit" }
  }
}

spec fn named_field(register: Register, word: Str) -> Field? {
  register.fields.first_where(candidate => candidate.name == word.cut('=').0)
}

spec fn given_number(word: Str) -> Int? { value.spelled_number(try word.cut('=').1) }

spec fn is_good_word(register: Register, word: Str) -> Bool {
  field = named_field(register, word) else return false
  number = given_number(word) else return false
  number < u128.pow2(field.high - field.low + 1)
}

spec fn is_apart(a: Field, b: Field) -> Bool { a.high < b.low or b.high < a.low }

// Whether there are some words, each gives a field a number that fits it, and no two fields share a
// bit.
pub spec fn are_good(register: Register, words: [Text]) -> Bool {
  words.size > 0 and every at, word in words {
    is_good_word(register, word) and every earlier in 0..at {
      if named_field(register, words[earlier]) is some(a)
          and named_field(register, word) is some(b) {
        is_apart(a, b)
      }
    }
  }
}

spec fn is_as_typed(given: FieldValue, register: Register, word: Str) -> Bool {
  named_field(register, word) == given.field
    and given_number(word) is some(number)
    and given.value.number.value() == number
}

// Whether these are the fields that the words name, in order, each with the whole of its number.
pub spec fn are_as_typed(given: [FieldValue], register: Register, words: [Text]) -> Bool {
  given.size == words.size and every at, one in given { is_as_typed(one, register, words[at]) }
}

pub spec fn are_apart(given: [FieldValue]) -> Bool {
  every at, one in given {
    every earlier in 0..at { is_apart(given[earlier].field, one.field) }
  }
}

pub spec fn fit_in(given: [FieldValue], length: Int) -> Bool {
  every one in given { one.field.high < length }
}
