# Reviews

## 2027-01-07, at 186d961
**I found no bug.** I ran the built program against examples/simulator.py, and not on hardware.

### What I tried
- About 12,000 random chains with requests and scripts, against a model of my own. They had widths
  from 1 to 128, nudges that land on each limit and one past it, and names that end with `-`. The
  exit codes, the chips' registers, the printed values and the dry runs' `x` and `?` all agreed.
- Malformed nudges, numbers, waits and options. Files with mixed line endings, a byte order mark,
  other encodings or the same content twice, read through a link or a pipe, or replaced mid-run.
- Output that's full, closed or slow. Signals during a wait, and a run that's suspended for longer
  than a reply's time limit. A second run through a link to the port, a stray line from the adapter,
  and each reply in turn sent twice.
- Size. Dry runs of 20,000 devices, of 20,000 registers with 32 fields each, and of 200,000 steps
  each took under 2 s. A script of 2,000 nudges took 4.5 s over a pseudo-terminal.

### For the owner to decide
These follow the documents as they stand, but could hurt a user. I saw each one, and the worst is
first.

1. **On standard JTAG chips, a read could clear the register.** A read leaves zeros in the chips,
   and PROTOCOL.md has the adapter drop that frame with no update. As far as I know, an IEEE 1149.1
   chip can't leave a data frame without passing Update-DR, short of a reset by TRST. I made the
   simulator do that, and ran `read fpga control` twice. Both exited with 0, and control went from
   0x125 to 0. Can the real adapter and chips drop a frame?
2. **Lengths that cancel out can write another register, or cut a value short.** I described
   `device a ir 3 bypass` and `device b ir 3`, with `gain` at opcode 1 and `fuse` at opcode 3, for
   chips whose instruction registers have 2 and 4 bits. `write b gain 0xff` printed
   `wrote 0xff to b.gain` and exited with 0, but wrote `fuse`. Likewise, 0xff became 0x7f in a 7-bit
   register that was described as 8, beside a bypass that had 2 bits. Neither chip had an id.
3. **A set writes back a bit that was damaged in a reply.** With control at 0x125 and one returned
   bit flipped, `set fpga control divider+=1` wrote 0x935 and not 0x135, and exited with 0. README.md
   says to name the bit's field, but that doesn't help a nudge. Should replies have a checksum?
4. **A nudge isn't safe to retry after a failure.** `set fpga control divider+=1 > /dev/full` writes,
   and then exits with 101, saying only that its output was lost. Code 4 can follow a write too. A
   wrapper that retries on any code but 0 nudges twice.
5. **A write zeroes another chip's id register, if that can be written.** With `id 0xa0 mask 0xf0` on
   a register whose low bits are settings, a write to the other chip changed it from 0xa7 to 0, and
   exited with 0. README.md does say that `id` is for a read-only register.
6. **`trim-=1` changes another field, if there's a `trim-` beside `trim`.** It sets `trim-` to 1,
   leaves `trim` alone and exits with 0. This is an open question in NOTES.md.
7. **A script that's cut short still runs,** since its last line needs no ending.
   `write fpga control 0xa53`, less its last digit, wrote 0x0a5.
8. **A path that's over 128 bits too long can pass.** A 168-bit register that was described as 8 was
   written, with exit code 0. I had to put the test bits in it, so this is unlikely by chance.
