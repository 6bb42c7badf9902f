import u128 { U128 }

fn bits_of(text: Str) -> List<Bool> { text.bytes.map(digit => digit == '1') }

fn three_devices() -> Frame {
  Frame.compose([Value.parse("0b001", 3), Value.zeros(1), Value.parse("0b1110", 4)])
}

test "lays the values end to end" {
  frame = three_devices()
  expect frame.bits == bits_of("10000111")
  expect [frame.offset(0), frame.offset(1), frame.offset(2)] == [0, 3, 4]
}

test "extracts from the bits that came back, and not from those that were sent" {
  returned = bits_of("01111000")
  expect [0, 1, 2].map(device => "{three_devices().extract(returned, device)}")
    == ["0x6", "0x1", "0x1"]
}

test "every device gets back what was placed for it" (drawn: List<(U128, value.Width)>) {
  values = drawn.map(((number, width)) => {
    Value.of(number.shr(128 - width), width) else panic("it was shifted to fit")
  })

  frame = Frame.compose(values)
  expect frame.bits.size == drawn.sum(((_, width)) => width)
  for device, placed in values { expect frame.extract(frame.bits, device) == placed }
}
