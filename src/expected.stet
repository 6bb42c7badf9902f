// What an `expect` asks a register to hold.
import u128
import ./chain { Register }
import ./fields { BadField, FieldValue }
import ./value { Value }

pub type Expected = whole(Value) | fields(List<FieldValue>)

// A value that isn't as expected. It has no field if it's the whole register's.
pub data Mismatch { field: Text?, found: Value, expected: Value }

// Reads one VALUE, or words that are each FIELD=VALUE.
pub fn Expected.parse(register: Register, words: [Text]) -> Expected {
  claim succeeds == are_good(register, words)
  claim if succeeds {
    result.is_as_typed(register, words) and result.fits_in(register.length)
  }

  if words is [text] and not text.has('=') {
    whole = Value.parse(text, register.length) catch reason {
      fail BadField { message: reason.explain(text, register.length) }
    }

    return :whole(whole)
  }

  given = fields.parse(register, words)
  if given.find_where(one => one.operator is not :assign) is some(at) {
    fail BadField { message: "expected FIELD=VALUE, and not {words[at]}" }
  }

  :fields(given)
}

spec fn is_whole(words: [Text]) -> Bool { words.size == 1 and not words[0].has('=') }

pub spec fn are_good(register: Register, words: [Text]) -> Bool {
  if not is_whole(words) {
    return fields.are_good(register, words) and fields.have_no_nudge(register, words)
  }

  value.spelled_number(words[0]) is some(number) and number < u128.pow2(register.length)
}

pub spec fn Expected.is_as_typed(self, register: Register, words: [Text]) -> Bool {
  match self {
    :whole(whole) => is_whole(words)
      and value.spelled_number(words[0]) is some(number)
      and whole.number.value() == number
    :fields(given) => fields.are_as_typed(given, register, words)
  }
}

pub spec fn Expected.fits_in(self, length: Int) -> Bool {
  match self {
    :whole(whole) => whole.width == length
    :fields(given) => fields.fit_in(given, length)
  }
}

// Whether every expected value is there.
pub spec fn Expected.is_met_by(self, held: Value) -> Bool {
  match self {
    :whole(whole) => held == whole
    :fields(given) => every one in given { one.is_held_by(held) }
  }
}

pub fn Expected.first_mismatch(self, held: Value) -> Mismatch? {
  proved require @fits_in(held.width)
  claim (result is none) == @is_met_by(held)

  // It's the first field that differs, in the order given.
  claim if result is some(mismatch) and self is :fields(given) {
    any at, one in given {
      mismatch.field == one.field.name
        and mismatch.expected == one.value
        and mismatch.found == one.field.extract(held)
        and not one.is_held_by(held)
        and every earlier in 0..at { given[earlier].is_held_by(held) }
    }
  }

  match self {
    :whole(expected) => if held != expected {
      return Mismatch { field: none, found: held, expected }
    }
    :fields(given) => for one in given {
      found = one.field.extract(held)
      prove if one.is_held_by(held) { found == one.value } by {
        value.bits_settle_a_value(found, one.value)
      }

      if found != one.value {
        return Mismatch { field: one.field.name, found, expected: one.value }
      }
    }
  }

  none
}
