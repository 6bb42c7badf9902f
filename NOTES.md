# Notes

## Rules that must always hold
1. A frame is exactly as long as the selected registers together, with one bit for each bypassed
   device.
2. The bits that I extract for a device are exactly the bits that were placed for it. Those that are
   compared and decoded are the ones that the adapter returned in this run, in order.
3. Update is never pulsed until every bit of the frame has been shifted.
4. No frame is updated, and no read is reported, unless its path was found to be as long as the
   frame. So at an update the chips hold exactly the frame, with no test bit left in them. README.md
   gives the limits of what the test bits can find.
5. A value that's wider than its register is refused, and is never truncated. So is a nudge's
   result that doesn't fit its field.
6. Only the register that I asked to write or set is written. A read or an expect writes nothing,
   and a dry run sends nothing.
7. A set changes no bit outside the fields that it names. Each of those gets exactly my value, or my
   nudge, applied once. Nudges and kept bits start from what the set's own data frame captured, with
   no extra capture.
8. Nothing is written when an identification value in the frame differs from my description, or
   unless every id of the addressed chip matched in this run. In a script, they have to match in
   that same step.
9. I'm never told that a write happened, or that it didn't, unless that's so. Codes 1 and 3 mean
   that no step of the run wrote. Codes 0 and 7 mean that every step was done, every identification
   value in its frames matched, and every expected value was there.
10. A good request is carried out, unless the adapter fails, an identification value is wrong, a
    path isn't as long as its frame, a nudge's result doesn't fit its field, or it's in a script
    that was refused or has stopped.
11. No step is sent unless the whole script was accepted and every earlier step succeeded, and none
    is sent twice.
12. No part of a word is ever dropped as a comment.
13. What happens on the board never depends on whether my output can be written.
14. An adapter that loses its input for up to 3 seconds after the port is opened is reached. Only
    the greeting is ever sent again, and never to an adapter that answers each line in time.

## Other rules
- A name has only ASCII letters, digits, `_` and `-`, and can't start with `-`. Case matters.
- A description is refused if it has no devices, or repeats a device's name, a register's name or
  opcode within a device, or a field's name within a register. Fields may overlap.
- A description or a script is UTF-8, and its lines end with LF, CR LF or a lone CR. Each counts as
  one line in messages. The last line needs no ending, so a file that was cut short may still be
  accepted. It's read whole, with no limit on its size.
- A register can't have the all-ones opcode, or two `id` lines. A mask of 0 matches anything.
- Zeros after 0x or 0b don't make a value too wide. A negative value is refused. Text that's no
  number at all, such as `00ff`, is refused as that, and not for its leading zero.
- A set writes even if its fields already hold those values. It takes no whole VALUE.
- A set whose nudge doesn't fit still shifts a whole data frame, with the register's captured value
  in it, and sends no update. It prints what came back, as for a wrong id.
- An expect may name an identification register, and compares every bit that it names, whatever the
  id's mask. Its message shows both values in hexadecimal, as wide as the field or the register.
- A script opens the port and greets the adapter before its first step, even if that's a wait, and
  keeps the port until it ends. If that fails, no heading is printed and the message names no line.
- A wait's MS has only digits. Like a length, it may start with 0, and is still decimal.
- After output is lost, later output is still tried, so a disk that has room again gets a log with
  a gap.
- When an id is wrong, what came back is still printed. A bypass bit is printed, but isn't checked.
- A write's update reaches every device, so each other device's selected identification register is
  updated with zeros.
- Speeds below 600 baud aren't supported: a shift may outlast its 5 seconds, and exit with 3.
- A wrong path's message always has the same form, with no commas in its numbers, and "1 bits".
- Test bits that come back damaged count as not having come back.
- The devices keep the instructions that the last run gave them, even if it then failed.
- A run takes a lock (flock) on the serial device, and exits with 3 at once if another program has
  it. It leaves the device in raw mode, at the speed that it set. It doesn't check whether the
  driver chose another speed.
