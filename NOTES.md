# Notes

## Open questions
- **Should a write check the addressed device's own identity?** The spec asks for a single frame,
  and in that frame the device has selected the register that's being written. So only the other
  devices are checked, and the wrong chip is written with exit code 0. If no other device has an id
  in the frame, as on a chain of one, even a dead board gets "wrote". Rule 7 then rests on the
  adapter's word alone. The alternative is a frame of ids before each write.
- **Can the adapter leave a scan without an update?** A read, and a write that's called off, rely
  on that. An IEEE 1149.1 port passes through its update state on the way out of a scan, and a read
  would then clear the register. An adapter for one has to leave by the reset wire, which also
  resets the instructions. The alternative is a read that writes back what it found.
- **Should the described lengths be checked against the board?** They're trusted. If the register
  nearest TDI has 8 bits and is described with 12, writing 0xa53 leaves 0xa5 in it, and exits with
  0. The alternative is to measure the chain or to read each write back, which takes more frames.
- **Should a number with a leading zero be refused?** It's decimal, so `opcode 0010`, copied from a
  data sheet's binary, selects instruction 0b1010.
- **Do replies need a checksum?** A damaged command is noticed, since the reply repeats it. A bit
  that's flipped in a shift's returned digits isn't, unless it's in an id, so a read can print a
  wrong value and exit with 0. A checksum would have to be added to every adapter.
- **What does a device select when it's neither addressed nor marked as bypassed?** The spec
  doesn't say. It selects its identification register, which is then checked. If it has none, it's
  bypassed, since the update of a write would overwrite any other register. So if a register with an
  `id` line can in fact be written, a write to another device clears it. The alternative is to
  bypass them all, and check no ids in a write.
- **Are registers wider than 128 bits needed?** The spec speaks of values up to 128 bits, so a
  description with a longer register is refused, even if that one is never selected. A
  boundary-scan register is often longer.
- **Are speeds below 600 baud needed?** A command's 5 seconds include its time on the line, and a
  shift of 64 bits takes 7 at 300 baud, so that run exits with 3. The alternative is a limit that
  grows as the speed falls.

## Rules that must always hold
1. A frame is exactly as long as the selected registers together, with one bit for each bypassed
   device.
2. The bits that I extract for a device are exactly the bits that were placed for it.
3. Update is never pulsed until every bit of the frame has been shifted.
4. A value that's wider than its register is refused, and is never truncated.
5. Only the register that I asked to write is written. A read writes nothing, and a dry run sends
   nothing.
6. Nothing is written when an identification value in the frame differs from my description.
7. I'm never told that a write happened, or that it didn't, unless that's so.
8. The bits that are compared and decoded are the ones that the adapter returned in this run, in
   order. A read exits with 0 only if every identification value in the frame matched.
9. A good request is carried out, unless the adapter fails or an identification value is wrong.

## Other rules
- A name has only ASCII letters, digits, `_` and `-`, and can't start with `-`. Case matters.
- A description is refused if it has no devices, or repeats a device's name, a register's name or
  opcode within a device, or a field's name within a register. Fields may overlap.
- A description is UTF-8, and its lines end with LF or CR LF. A CR alone doesn't end a comment. It's
  read whole, with no limit on its size.
- A register can't have the all-ones opcode, or two `id` lines. An opcode, an id or a mask that's
  too wide is refused like any other value. A mask of 0 matches anything.
- Leading zeros don't make a value too wide. A negative value is refused.
- A write prints the register's old value and the new one. It doesn't read the new one back.
- When an id is wrong, what came back is still printed. A bypass bit is printed, but isn't checked.
- The devices keep the instructions that the last run gave them, even if it then failed.
- A run takes a lock (flock) on the serial device, and exits with 3 at once if another program has
  it. It leaves the device in raw mode, at the speed that it set. It doesn't check whether the
  driver chose another speed.
