# scanchain

Reads or writes a register of one chip on a daisy-chained test line. It composes one shift frame for
the whole chain, sends it through an adapter on a serial device, checks the identification values
that come back, and prints each device's bits with their fields decoded.

    scanchain CHAIN read DEVICE REGISTER          --port PATH [--baud N]
    scanchain CHAIN write DEVICE REGISTER VALUE   --port PATH [--baud N]

With `--dry-run` it prints the frames and sends nothing, and needs no port. The speed is 115200 baud
unless you give another. A value is written as `165`, `0xa5` or `0b1010_0101`.
[PROTOCOL.md](PROTOCOL.md) says what the adapter has to do.

## Try it
`stet build` writes the program to tmp/main. This needs no hardware:

    tmp/main examples/board.chain write fpga control 0xa53 --dry-run

    python3 examples/simulator.py tmp/adapter &
    sleep 1
    tmp/main examples/board.chain write fpga control 0xa53 --port tmp/adapter
    tmp/main examples/board.chain read fpga control --port tmp/adapter
    kill $!

The read prints:

    cpu.idcode = 0x5ba00477 (id matches)
      version  [31:28]  0x5         5
      part     [27:12]  0xba00  47616
      maker    [11:1]   0x23b     571
    flash.(bypass) = 0x0
    fpga.control = 0xa53
      divider  [11:4]  0xa5  165
      mode     [3:1]   0x1     1
      enable   [0]     0x1     1

## Describing a chain
List the devices in order, **starting with the one nearest TDO**, as in
[examples/board.chain](examples/board.chain). Indentation is free, and `#` starts a comment.

| Line | Meaning |
|-|-|
| `device NAME ir LENGTH` | A chip, and the length of its instruction register |
| `device NAME ir LENGTH bypass` | A chip that sits in one-bit bypass, and can't be addressed |
| `register NAME length LENGTH opcode VALUE` | A data register of the device above, and the instruction that selects it |
| `id VALUE` or `id VALUE mask VALUE` | The register above is a read-only identification register, which has to hold this in the mask's bits |
| `field NAME HIGH:LOW` or `field NAME BIT` | Some bits of the register above. Bit 0 is the least significant |

A length is from 1 to 128 bits. The instruction that's all ones selects bypass.

## What's sent
An instruction frame comes first. It makes the addressed device select the named register. Every
other device selects its first identification register, or bypass if it's marked so or has none.
The data frame then goes through those registers, and is all zeros apart from a value that's being
written. Frames are printed in the order that they're shifted: the first device first, and its
least significant bit first.

The data frame is followed by an update only for a write, and only if every identification value in
it matched. The addressed device's own isn't in that frame, so on a new board, read it first.

| Exit code | Meaning |
|-|-|
| 0 | Done |
| 1 | An identification value is wrong. No data register was written |
| 2 | The command line, the description or the value was refused. Nothing was sent |
| 3 | The adapter failed. No data register was written |
| 4 | The adapter didn't confirm a write's update, so the register may or may not have been written |

Any other code, as when the run is killed or its output is lost, doesn't say whether it wrote.

## What's proved, and what's tested
These are proved, for every chain and whatever the adapter answers:
- A frame's length is the sum of the selected registers' lengths, with one bit for each bypassed
  device.
- Extracting a device's bits from a composed frame gives exactly the value that was placed for it.
- The adapter is told to update only after it has confirmed shifting all of the frame's bits, in
  order, since that frame's capture.
- A number is refused as too wide exactly when it doesn't fit its register, even one beyond 128
  bits, and otherwise goes into the frame whole. Turning the typed text into digits is only tested.
- The addressed device is told to select the named register, and every other device an
  identification register or bypass.
- A read never updates a data register, and a dry run never uses the adapter.
- A write's update is sent only if each identification value in the frame passed its comparison.
  The comparison under the mask, and gathering the returned bits, are only tested.
- A write that's sent exits with 0 only if the adapter confirmed its update, and with 1 or 3 only
  if that update was never sent.

The rest is only tested: reading the command line and the description, that good requests are
accepted, the order of a value's bits, decoding fields, the printed text, and the serial line with
its protocol and its lock against a second run. The tests use models of the chips that shift one bit
at a time, and a pseudo-terminal. It hasn't been tried on real hardware.
