# scanchain

scanchain is a command for engineers who are bringing up a new board. It reads or writes a register
in one of the board's chips, and prints the register's fields by name.

It's for boards whose chips are daisy-chained on one test line, as with JTAG. That's called a
*chain*. Bits go in at one end (TDI), pass through one register of each chip, and come out at the
other end (TDO). So to reach one chip, you have to shift a *frame*, which has bits for all of them.
A *capture* pulse first loads each register's value, so that it's shifted out, and an *update* pulse
afterwards makes the chips act on what was shifted in.

You describe the chain once, in a file. scanchain then composes the frames, sends them through an
adapter on a serial device, and checks the chips' identification values, or *ids*. It never pulses
update until the whole frame has been shifted. It has been tried on a simulator, and not on real
hardware.

## Try it
You need no hardware for this. Build the program, and start a simulated adapter, which has the three
chips of [examples/board.chain](examples/board.chain) behind it:

    stet build
    python3 examples/simulator.py tmp/adapter &

Write 0xa53 to the register `control` of the chip `fpga`:

    $ tmp/main examples/board.chain write fpga control 0xa53 --port tmp/adapter
    cpu.idcode = 0x5ba00477 (id matches)
      version  [31:28]  0x5         5
      part     [27:12]  0xba00  47616
      maker    [11:1]   0x23b     571
    flash.(bypass) = 0x0
    fpga.control was 0x125
      divider  [11:4]  0x12  18
      mode     [3:1]   0x2    2
      enable   [0]     0x1    1
    wrote 0xa53 to fpga.control
      divider  [11:4]  0xa5  165
      mode     [3:1]   0x1     1
      enable   [0]     0x1     1

The output shows what each chip returned, and then what was written. With `read fpga control` in
place of `write fpga control 0xa53`, you can read the value back. When you're done, stop the
simulator with `kill $!`.

## Describing a chain
A description lists the chips, or *devices*, in order, **starting with the one nearest TDO**. This
one has a chip that's passed through, and a chip with two registers:

    device flash ir 3 bypass
    device fpga ir 6
      register idcode length 32 opcode 0x09
        id 0x0362d093
      register control length 12 opcode 0x02
        field divider 11:4
        field mode 3:1
        field enable 0

| Line | Meaning |
|-|-|
| `device NAME ir LENGTH` | A chip, and the length of its instruction register |
| `device NAME ir LENGTH bypass` | A chip that sits in one-bit bypass, and can't be addressed |
| `register NAME length LENGTH opcode VALUE` | A data register of the device above, and the instruction that selects it |
| `id VALUE` or `id VALUE mask VALUE` | The register above is a read-only identification register, which has to hold this in the mask's bits |
| `field NAME HIGH:LOW` or `field NAME BIT` | Some bits of the register above. Bit 0 is the least significant |

A length is from 1 to 128 bits. The instruction that's all ones selects bypass.

A value is written as `165`, `0xa5` or `0b1010_0101`, here and in a command. One such as `0010`,
with a leading zero and no `0x` or `0b`, is refused. So is one that's too wide for its place.

Indentation is free. `#` starts a comment at the start of a line, or after a space or a tab. A line
whose first `#` is anywhere else, as in `16#A5#`, is refused.

## Commands
Below, `scanchain` stands for the built program, and CHAIN for the description's file.

    scanchain CHAIN read DEVICE REGISTER                    --port PATH [--baud N]
    scanchain CHAIN write DEVICE REGISTER VALUE             --port PATH [--baud N]
    scanchain CHAIN set DEVICE REGISTER FIELD=VALUE...      --port PATH [--baud N]
    scanchain CHAIN set DEVICE REGISTER FIELD+=N FIELD-=N   --port PATH [--baud N]
    scanchain CHAIN expect DEVICE REGISTER FIELD=VALUE...   --port PATH [--baud N]
    scanchain CHAIN expect DEVICE REGISTER VALUE            --port PATH [--baud N]
    scanchain CHAIN run SCRIPT                              --port PATH [--baud N]

`read` prints a register's value. `write` gives a register a new value, and prints the old one and
the new one. An identification register can't be written or set.

With `--dry-run`, any command prints its frames and sends nothing, and needs no port.

PATH is the adapter's serial device, and its speed is 115200 baud unless you give another.
[PROTOCOL.md](PROTOCOL.md) says what the adapter has to do. An adapter that restarts when its port
is opened may lose its input for up to 3 seconds. It's then greeted again, which delays the run by 5
to 10 seconds.

### Setting and checking fields
`set` changes the fields that it names, and keeps every other bit as its data frame captured it. It
sends and prints just what a `write` of the resulting value would, with no extra capture. Its dry
run has an `x` for each kept bit, as in `0bxxxxxxxx011x`.

**Whatever came back is written back,** even a status bit, or one that was damaged on its way. If
that would do harm, name that bit's field too, or use `write`.

`expect` sends and prints just what `read` would. If a value differs, it exits with 1 and names the
first that does, in the order given. A wrong id outranks that.

    scanchain: fpga.control.mode is 0x2, expected 0x3; no data register was written

Both commands refuse an unknown field, a value that's too wide for its field, two fields that share
a bit, a field that's named twice, and a whole VALUE that's given with fields.

### Nudging a field
A *nudge* moves a field up or down from the value that the set's own data frame captured for it.
It's written as `FIELD+=N` or `FIELD-=N`. A set can mix nudges and `FIELD=VALUE` in any order:

    scanchain board.chain set fpga control divider+=3 mode-=1 enable=1 --port PATH

N follows the rules for a field's VALUE, and may be 0. A dry run has a `?` for each bit of a nudged
field, so `divider+=3 enable=0` shows as `0b????????xxx0`. `expect` refuses both forms.

**A nudge never wraps around.** If a result is below 0 or too wide for its field, none of the set's
fields is written. It exits with 1 and names the first such field, in the order given. A wrong id
outranks that.

    scanchain: fpga.control.mode is 0x2, so subtracting 0x3 would take it below 0; no data register was written

A field's name may end with `-`. If the register has a field named `trim-`, then `trim-=1` sets it
to 1, and `trim--=1` nudges it down. A field named `trim` beside it can then only be nudged up.

### Scripts
`run` carries out a file's steps in order, and opens the port and greets the adapter once. A step is
a `read`, `write`, `set` or `expect` without options. It can also be `wait MS`, which pauses for at
least that many milliseconds, from 1 to 60000 in decimal. Comments, spacing, blank lines and line
endings are as in a description. This is [examples/bring-up.steps](examples/bring-up.steps):

    # Bring up the fpga of board.chain.
    expect cpu idcode part=0xba00
    set fpga control enable=0
    set fpga control divider=0xa5 mode=1
    wait 200  # Let it settle.
    set fpga control enable=1
    expect fpga control 0xa53

- The whole script is checked first. If a line is refused, the message names the first such line,
  and nothing is sent or printed. A script with no steps is refused too.
- Before each step it prints a heading, such as `line 5: wait 200`. The step then sends and prints
  just what it would alone. Output appears as the run goes, so a killed run shows how far it got.
- A dry run prints each heading and that step's dry run, and doesn't wait.
- The first step that fails stops the run, and earlier writes stay. Its message names its line and,
  unless the exit code is 4, the last line that wrote:

      scanchain: line 7: fpga.control is 0xa52, expected 0xa53; the last write was on line 6

  With code 4 it says only that this step's register may or may not have been written, even if an
  earlier step wrote.

## What's sent and checked
Here and below, a `set` counts as a write, and an `expect` as a read.

A register is reached by two frames. The instruction frame makes the addressed device select it.
Every other device selects its first identification register, or bypass if it's marked so or has
none. The data frame then goes through those registers, and is all zeros apart from a value that's
being written. Frames are printed in the order that they're shifted, which starts with the first
device's least significant bit.

The data frame is followed by an update only for a write, and only if every nudge fit and every id
in the frame matched. The addressed device's own ids aren't in that frame, so a write begins by
reading each of them, in the description's order and just as `read` would. At the first of those
reads that has a wrong id, the run prints what the read would, and stops. A `read` or an `expect`
checks only the ids in its own frame.

Ahead of each frame, test bits measure the path through the chips. They're no part of the frame, and
a dry run doesn't show them. If the path isn't as long as the frame, that frame gets no update, and
the run stops without printing that request's values, even if an id is wrong too. It says one of
these, of the instruction path or the data path. A line that's stuck at 0 or 1 gives the second.

    scanchain: the data path has 41 bits, but the description gives 45; no data register was written
    scanchain: no test bits came back through the instruction path; no data register was written

These checks have limits:
- **A write isn't read back.** "Wrote" means that the adapter confirmed the update, and not that a
  chip took the value.
- **A path that's more than 128 bits longer than described** isn't measured, and the run says that
  no test bits came back. But if its registers happen to hold the test bits themselves, it gets a
  wrong length, and can even pass.
- **Errors that cancel out** aren't found, since only the whole path is measured. One register that's
  4 bits too long and another that's 4 too short pass, unless that puts an id out of place.
- **A chip with no id,** or one that's marked as bypassed, can't be told from another part with the
  same lengths. If the addressed chip has no id, that other part is written.

## Exit codes
| Code | Meaning |
|-|-|
| 0 | Everything was done |
| 1 | An id or an expected value is wrong, a nudge's result doesn't fit its field, or a path isn't as long as its frame. No data register was written |
| 2 | The command line, the description, the script or a value was refused. Nothing was sent |
| 3 | The adapter failed. No data register was written |
| 4 | The adapter didn't confirm a write's update, so the register may or may not have been written |
| 5 | As for 1, but an earlier step of the script has written |
| 6 | As for 3, but an earlier step of the script has written |
| 7 | Everything was done, but the output was lost |

Any other code, as when the run is killed, doesn't say whether it wrote.

Output that can't be written, because its pipe is closed or its disk is full, makes no difference to
what's sent. It turns code 0 into 7, and leaves any other code and its message as they are. A dry
run and `--help` don't use code 7.

A run waits for a reader that has stopped reading, such as a pager, once the pipe between them is
full. That delays its next step, but doesn't change what's sent.

## What's proved, and what's tested
Stet's compiler proves the main rules for every chain: a frame has the right length, each device's
bits come out as they went in, update waits for the whole frame, and no value is ever truncated. It
also proves that the exit code tells the truth about a write. Reading the files, what's printed and
the serial port itself are only tested. The two lists below give the details.

The proofs have two limits:
- They're about what the tool sends, and what it makes of any replies. What happens in the chips
  relies on an adapter that follows PROTOCOL.md. Replies have no checksum, so a value that's damaged
  on its way back is taken as true.
- The exit codes are for a run that isn't killed. One that is may exit with another code, even
  though it wrote.

### Proved
**The frames**
- A frame's length is the sum of the selected registers' lengths, with one bit for each bypassed
  device.
- Extracting a device's bits from a composed frame gives exactly the value that was placed for it.
  A value's bits are its binary digits, with the least significant first.
- A typed number is refused as too wide exactly when it doesn't fit its register, even one beyond
  128 bits, and otherwise goes into the frame whole. The rest of the data frame is zeros, apart
  from the bits that a set keeps or nudges.
- A value with a leading zero and no `0x` or `0b` is refused, and is never read as decimal.
- A request is accepted exactly when all of these hold:
  - It names a register of a device that isn't marked as bypassed.
  - It doesn't write an identification register, and isn't an expect with a nudge.
  - Each value is a number that fits, and any fields are that register's, with no bit shared.
- The addressed device is told to select the named register. Every other device is told to select
  its first identification register, or bypass if it's marked so or has none.
- A set starts from the value that the adapter returned in its own data frame. Each field that it
  names gets exactly the typed value, or for a nudge, its returned value plus or minus N. Every
  other bit stays as it was returned.
- Unless the adapter fails or a path or an id is wrong, a set is called off exactly when a nudge's
  result is below 0 or too wide for its field. Adding never lowers a field, and subtracting never
  raises one.
- `FIELD=VALUE` is never taken for a nudge, even if the field's name ends with `-`.

**The scan**
- The adapter is told to update only after it has confirmed one capture, the test bits and every bit
  of the frame, in that order and with nothing else shifted. No frame is updated twice.
- No frame is updated, and no read is reported, unless its test bits showed a path as long as the
  frame. After test bits that don't, nothing more is sent and no value is printed.
- A read's bits come from a fresh capture. The tool never reconnects in the middle of a frame.
- A read never tells the adapter to update a data register, and a dry run never uses the adapter.
- The value that's found for each device is its own part of the bits that the adapter returned, in
  order. A field's value is its own bits of that.
- An id matches exactly when it's as described in every bit of its mask. A write's update is sent
  only if every id in the data frame matched.
- A write first reads each of the addressed device's ids, in the description's order. It goes on
  from each read only if every id in that read matched.
- An expect whose ids match passes exactly when every typed value is in the bits that came back.
- A request on the command line that's accepted is sent once, unless it's a dry run, or a failed
  adapter, a wrong path or a wrong id stops it first. Apart from a dry run, it exits with:
  - 4 if the adapter didn't confirm a write's update, and 3 if it failed in any other way
  - otherwise 1 if a path, an id or an expected value was wrong, or a nudge didn't fit
  - otherwise 7 if any output couldn't be written, and 0 if it all was. For a write, both mean that
    the adapter confirmed the update
- A description, a request or a script that's refused exits with 2, and nothing is sent.

**A script**
- Nothing is sent, and no heading is printed, until the script has been accepted, and then every
  request in it is one that would be accepted alone.
- It connects once. Its steps are taken in order, none twice, and none after one that failed. Each
  request is planned and sent as it would be alone, and each wait sleeps for its time.
- It exits with 0 or 7 exactly when every step was done, with every id and expected value there.
  It's 7 exactly when some output couldn't be written, which never stops a step.
- It exits with 4 exactly when a write's update wasn't confirmed. Any other failure of the adapter
  gives 3, and a wrong path, id or value gives 1, as does a nudge that doesn't fit. Those are 6 and
  5 exactly when a step has written.

**A comment**
- Taking the comment off a line drops no part of a word. It starts at the line's first `#`, and only
  if that starts the line or follows a space or a tab. That a file with any other first `#` is
  refused is only tested.

**The test bits,** if the chips act as one shift register and the adapter reports its bits correctly
- A path that's shorter than its frame, or up to 128 bits longer, is found to have its own length,
  whatever it holds. A line that's stuck at 0 or 1 is found to have none.
- If such a path passes, the values that are reported are what it captured, and at the update it
  holds exactly the frame, with no test bit left.

**The serial line**
- A capture, a shift or an update sends its own line of PROTOCOL.md, once, and connecting sends none
  of those. Each counts as confirmed only if a reply after it repeats the command exactly. The bits
  that a shift returns are that reply's digits, in order.
- Connecting succeeds only after a reply that repeats its own `HELLO`. Only connecting and those
  three operations write to the line.

No index, sum or `require` in this program's own code can fail. That leaves out the libraries and
running out of memory. Three things are checked at run time, and would stop the run: that a port was
given, that the adapter was connected before it's used, and that a wait wasn't cut short.

### Only tested
Apart from the rule on comments, the proofs start from the parsed command line, description and
steps. They stop at whole lines of the protocol, and at the values to print. So these are only
tested:
- Reading the command line, the description and the script, including that a good one is accepted,
  and that each of a script's lines becomes the step that it spells.
- All that's printed, and that it appears as a run goes. That includes a dry run's frames, the value
  after `wrote`, each number's digits, and the field and the lines that a message names.
- That a closed pipe or a full disk shows as output that couldn't be written, and kills no run.
- Opening the named port, its speed and framing, and its lock against a second run.
- Turning lines into bytes and back, the time limits, and that the HELLO token is new each time,
  which keeps an earlier run's replies from passing for this one's.
- That an adapter which restarts is reached, and that no other is greeted twice while it answers in
  time.
- That a command which is damaged on its way writes nothing. That relies on the adapter refusing
  what PROTOCOL.md tells it to.
- That an adapter which follows PROTOCOL.md is always understood. That's proved only of reading a
  shift's reply.

The tests use models of the chips that shift one bit at a time, and a pseudo-terminal. To check
everything, run `stet prove --thorough` and then `stet test --thorough --scripts`.
