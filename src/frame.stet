// A shift frame: one value for each device of the chain, laid end to end.
import ./value { Value }

// The first value belongs to the device that's nearest the chain's output. Its bits are shifted in
// first, since they have the farthest to go, and its old bits are the first to come out.
pub type Frame { pub readonly values: List<Value>, pub readonly bits: List<Bool> }
  claim @bits.size == @values.sum(placed => placed.width)

  // A plan's claims are about `values`, and a scan's are about `bits`. This joins the two.
  claim every device in 0..@values.size { is_in_place(@bits, @values, device) }

pub fn Frame.compose(take values: List<Value>) -> Frame {
  claim result.values == old values

  var bits = List<Bool>()
  for at, placed in values {
    invariant bits.size == width_of(values[..at])

    // Appending leaves the earlier devices' bits where they are.
    invariant every device in 0..at { is_in_place(bits, values, device) }

    bits.append(placed.bits())
  }

  Frame { values, bits }
}

spec fn width_of(values: [Value]) -> Int { values.sum(placed => placed.width) }

spec fn is_in_place(bits: [Bool], values: [Value], device: Size) -> Bool {
  start = width_of(values[..device])
  end = start + values[device].width
  end <= bits.size and bits[start..end] == values[device].bits()
}

// How many bits are shifted before the first of this device's.
pub fn Frame.offset(self, device: Size) -> Int {
  require device < @values.size

  @values[..device].sum(placed => placed.width)
}

// Picks one device's value out of bits that are laid out like this frame's.
pub fn Frame.extract(self, bits: [Bool], device: Size) -> Value {
  require bits.size == @bits.size, device < @values.size

  // It's the run of those bits that follows the earlier devices', and in the same order.
  claim {
    first = width_of(@values[..device])
    result.bits() == bits[first..first + @values[device].width]
  }

  start = @offset(device)
  Value.from_bits(bits[start..start + @values[device].width])
}

// Picks out every device's value.
pub fn Frame.extract_all(self, bits: [Bool]) -> List<Value> {
  require bits.size == @bits.size
  claim result.size == @values.size
  claim every device, found in result { found == @extract(bits, device) }

  List.filled_by(@values.size, device => @extract(bits, device))
}

// Extracting any device's bits gives exactly the value that was placed for it.
pub proof fn extracts_what_was_placed(values: List<Value>, device: Size) {
  require device < values.size
  claim {
    frame = Frame.compose(values)
    frame.extract(frame.bits, device) == values[device]
  }

  composed = Frame.compose(values)
  value.bits_settle_a_value(composed.extract(composed.bits, device), values[device])
}

// Writes bits in the order that they're shifted, as in "0110".
pub fn bits_text(bits: [Bool]) -> Text {
  claim result.bytes == bit_digits(bits)

  bits.map(bit => if bit { "1" } else { "0" }).join("")
}

pub spec fn bit_digits(bits: [Bool]) -> [u8] {
  bits.map(bit => if bit { '1' } else { '0' })
}
