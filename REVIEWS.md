# Reviews

## 2027-01-07, at 186d961
**I found no bug.** I ran the built program against examples/simulator.py, and not on hardware.

### What I tried
- About 12,000 random chains with requests and scripts, against a model of my own. They had widths
  from 1 to 128, nudges that land on each limit and one past it, and names that end with `-`. The
  exit codes, the chips' registers, the printed values and the dry runs' `x` and `?` all agreed.
- Malformed nudges, numbers, waits and options. Files with mixed line endings, a byte order mark,
  other encodings or the same content twice, read through a link or a pipe, or replaced mid-run.
- Output that's full, closed or slow. Signals during a wait, and a run that's suspended for longer
  than a reply's time limit. A second run through a link to the port, a stray line from the adapter,
  and each reply in turn sent twice.
- Size. Dry runs of 20,000 devices, of 20,000 registers with 32 fields each, and of 200,000 steps
  each took under 2 s. A script of 2,000 nudges took 4.5 s over a pseudo-terminal.

### For the owner to decide
These follow the documents as they stand, but could hurt a user. I saw each one, and the worst is
first.

1. **On standard JTAG chips, a read could clear the register.** A read leaves zeros in the chips,
   and PROTOCOL.md has the adapter drop that frame with no update. As far as I know, an IEEE 1149.1
   chip can't leave a data frame without passing Update-DR, short of a reset by TRST. I made the
   simulator do that, and ran `read fpga control` twice. Both exited with 0, and control went from
   0x125 to 0. Can the real adapter and chips drop a frame?
2. **Lengths that cancel out can write another register, or cut a value short.** I described
   `device a ir 3 bypass` and `device b ir 3`, with `gain` at opcode 1 and `fuse` at opcode 3, for
   chips whose instruction registers have 2 and 4 bits. `write b gain 0xff` printed
   `wrote 0xff to b.gain` and exited with 0, but wrote `fuse`. Likewise, 0xff became 0x7f in a 7-bit
   register that was described as 8, beside a bypass that had 2 bits. Neither chip had an id.
3. **A set writes back a bit that was damaged in a reply.** With control at 0x125 and one returned
   bit flipped, `set fpga control divider+=1` wrote 0x935 and not 0x135, and exited with 0. README.md
   says to name the bit's field, but that doesn't help a nudge. Should replies have a checksum?
4. **A nudge isn't safe to retry after a failure.** `set fpga control divider+=1 > /dev/full` writes,
   and then exits with 101, saying only that its output was lost. Code 4 can follow a write too. A
   wrapper that retries on any code but 0 nudges twice.
5. **A write zeroes another chip's id register, if that can be written.** With `id 0xa0 mask 0xf0` on
   a register whose low bits are settings, a write to the other chip changed it from 0xa7 to 0, and
   exited with 0. README.md does say that `id` is for a read-only register.
6. **`trim-=1` changes another field, if there's a `trim-` beside `trim`.** It sets `trim-` to 1,
   leaves `trim` alone and exits with 0. This is an open question in NOTES.md.
7. **A script that's cut short still runs,** since its last line needs no ending.
   `write fpga control 0xa53`, less its last digit, wrote 0x0a5.
8. **A path that's over 128 bits too long can pass.** A 168-bit register that was described as 8 was
   written, with exit code 0. I had to put the test bits in it, so this is unlikely by chance.

## 2027-01-07, at f5fd9be
**I found no bug.** I looked where the review above didn't, again with the simulator and no hardware.

The owner has already answered its gaps 1, 3 and 5. The ticket in 78ea0f2 says that the adapter can
leave a scan without an update, that replies need no checksum, and that a register with an id is
read-only. That was before `set` and nudges, which make gap 3 matter more.

### What I tried
- 12,000 dry runs of mutated descriptions and scripts, beside a build from before nudges (ea3d611).
  None panicked. The 2,239 that the old build accepted printed the same, and 213 of those, run on a
  board, also sent the same lines.
- Options that are repeated, joined or put among the fields. Names such as `help`, `run` and `1`.
  Paths with colons, `/./` or bytes that aren't UTF-8. A pipe, a folder or `/dev/tty` as the port.
- The wire: replies a byte at a time, the pace of 600 baud, a loopback, a line that's stopped or
  full of old text, and another program that reads the port without the lock.
- A reset of the adapter, a reset of the chips and a line that sticks, at each of a nudge's 28
  commands. No wrong value was written.
- Size, over a pseudo-terminal. A write to a chain of 16,000 devices took 6 s. A script of 20,000
  nudges took 47 s, in a steady 9 MB. A step after `wait 60000` worked.

### For the owner to decide
I saw each of these, and the worst is first.

1. **In a file, a `#` in the middle of a word cuts a number short.** VHDL spells hexadecimal as
   `16#A53#`. The command line refuses that, but the step `write fpga control 16#A53#` wrote 0x010
   and exited with 0. `set fpga control divider=16#A5# enable=0` lost its `enable=0` too. With
   `opcode 16#02#`, a write went to a register of the same length at opcode 16. README.md does say
   that `#` starts a comment. Should it need a space before it?
2. **A write doesn't check a chip's second id.** I gave fpga a `usercode` with `id 0x1234`, as one
   would to name its bitstream, and the chip held 0x9999. `write fpga control 0xa53` wrote it and
   exited with 0. An `expect` checks none of the addressed chip's ids, so `expect fpga control 0x125`
   passed on the wrong part. A script can guard against both by first reading each id register.
3. **A set wipes the other fields of a register that doesn't read back.** With control at 0x125 but
   capturing zeros, `set fpga control enable=1` wrote 0x001 and exited with 0. README.md says that
   whatever came back is written back, but a description can't mark a register as write-only.
4. **An instruction stays selected after a read, and is dropped between two writes.**
   `read fpga control` left opcode 2 selected. Two writes in a script selected 9, 2, 9 and 2, since
   each first reads the id. If an instruction drives the pins, as EXTEST does, a read would leave
   them driven, and each write would let go of them for a moment.
5. **A chip that resets late in a write is reported as written.** I reset the chips after the test
   bits. The run printed `wrote 0x135 to fpga.control` and exited with 0, and control kept 0x125.
   README.md does say that a write isn't read back.
6. **An adapter that restarts when its port is opened can never be reached,** and many Arduino
   boards do that. `HELLO` is sent once, at once. With the first 1.5 s of input lost, the run exited
   with 3.
7. **Code 4 doesn't name a script's last write,** though README.md says that a failed step's message
   does. The ticket in 266dae2 asked for that message as it is, so it's README.md that says too much.
