// What an `expect` asks a register to hold.
import ./chain { Field }
import ./value { Value }

pub type Expected = whole(Value) | fields(List<FieldValue>)

pub data FieldValue { field: Field, value: Value } where value.width == field.high - field.low + 1

spec fn FieldValue.is_held_by(self, whole: Value) -> Bool { @field.holds(@value, whole) }

// A value that isn't as expected. It has no field if it's the whole register's.
pub data Mismatch { field: Text?, found: Value, expected: Value }

pub spec fn Expected.fits_in(self, length: Int) -> Bool {
  match self {
    :whole(whole) => whole.width == length
    :fields(given) => every one in given { one.field.high < length }
  }
}

// Whether every expected value is there.
pub spec fn Expected.is_met_by(self, held: Value) -> Bool {
  match self {
    :whole(whole) => held == whole
    :fields(given) => every one in given { one.is_held_by(held) }
  }
}

pub fn Expected.first_mismatch(self, held: Value) -> Mismatch? {
  proved require @fits_in(held.width)
  claim (result is none) == @is_met_by(held)

  // It's the first field that differs, in the order given.
  claim if result is some(mismatch) and self is :fields(given) {
    any at, one in given {
      mismatch.field == one.field.name
        and mismatch.expected == one.value
        and mismatch.found == one.field.extract(held)
        and not one.is_held_by(held)
        and every earlier in 0..at { given[earlier].is_held_by(held) }
    }
  }

  match self {
    :whole(expected) => if held != expected {
      return Mismatch { field: none, found: held, expected }
    }
    :fields(given) => for one in given {
      found = one.field.extract(held)
      prove if one.is_held_by(held) { found == one.value } by {
        value.bits_settle_a_value(found, one.value)
      }

      if found != one.value {
        return Mismatch { field: one.field.name, found, expected: one.value }
      }
    }
  }

  none
}
