const data_bits_mask: u32 = 0x30  // CSIZE in termios(3), which is all set for eight bits

test "the line gets 8 data bits, no parity, 1 stop bit and no flow control, whatever it had" {
  flags: u32 = each(0, 0xffff_ffff)
  modes = raw_modes(exec.TerminalModes {
    input: flags,
    output: flags,
    control: flags,
    local: flags,
    characters: [9; 19],
  })

  expect modes.control & data_bits_mask == data_bits_mask
  expect not modes.has(:parenb) and not modes.has(:cstopb) and not modes.has(:crtscts)
  expect modes.has(:cread) and modes.has(:clocal)
  expect [modes.input, modes.output, modes.local] == [0, 0, 0]
  expect modes.character(:min) == 1 and modes.character(:time) == 0
}
