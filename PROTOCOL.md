# The adapter's protocol

The serial line has 8 data bits, no parity, 1 stop bit and no flow control. Each command is one
line of ASCII that ends with LF. The adapter carries it out, and then answers with one line of at
most 1,024 bytes, counting the LF or CR LF that ends it. It has 5 seconds to do so, which include
the time that both lines take on the wire.

| Command | The adapter | Reply |
|-|-|-|
| `HELLO token` | drops any frame that it has begun, without an update | `OK HELLO token` |
| `CAPTURE IR`, `CAPTURE DR` | drops any frame that it has begun, without an update, and begins an instruction or a data frame, by pulsing capture | `OK CAPTURE IR`, `OK CAPTURE DR` |
| `SHIFT in` | shifts 1 to 64 bits into TDI, and samples as many from TDO | `OK SHIFT in out` |
| `UPDATE IR`, `UPDATE DR` | ends the frame, by pulsing update | `OK UPDATE IR`, `OK UPDATE DR` |
| anything else, or what it can't do | does nothing | `ERROR message` |

- **The adapter must pulse update only when it's told to.** A read ends with no update, and so does
  a write that's called off. A write may start with a read, and `CAPTURE IR` then follows a data
  frame that had no update.
- **It must refuse an `UPDATE` unless it has begun a frame of that kind,** and a `SHIFT` outside any
  frame. `UPDATE IR` is one damaged byte away from `UPDATE DR`, which would write a register.
- `in` and `out` are the digits 0 and 1, in the order that they're shifted.
- A reply repeats the command as the adapter received it. The tool stops at the first reply that
  isn't the one above, and never sends a command again, apart from the greeting.
- A run starts with the line `!`, which spoils any half of a line that an earlier run left, and
  then `HELLO` with a random token. The tool ignores whatever comes before the reply to that.
  Those two lines are the greeting.
- The adapter may lose its input for up to 3 seconds after the port is opened, as when it restarts.
  If 5 seconds pass with no line, or 10 with none that starts with `OK` or `ERROR`, the tool sends
  the greeting once more, with a new token. It gives up the second time, or after 20 seconds in all.
- A script's steps all follow one `HELLO`. The line is idle during a `wait`, and after a read that
  leaves a data frame with no update.

After each capture the tool shifts test bits, to measure the path. They're the 32 bits
`00000101101110010110100111010011`, and then 128 more zeros than the frame has bits. The frame's own
bits follow, unless the path is wrong. The adapter treats them all alike.

This writes 0b0011 to a 4-bit register with opcode 0b01, on a chain of one device with no id. Each
`…` stands for the rest of a line's digits:

    > !
    > HELLO 9c41d2e07a5b3f68
    < ERROR unknown command
    < OK HELLO 9c41d2e07a5b3f68
    > CAPTURE IR
    < OK CAPTURE IR
    > SHIFT 00000101101…
    < OK SHIFT 00000101101… 1000000101101…
    > SHIFT 000…
    < OK SHIFT 000… 000…
    > SHIFT 000…
    < OK SHIFT 000… 000…
    > SHIFT 10
    < OK SHIFT 10 00
    > UPDATE IR
    < OK UPDATE IR
    > CAPTURE DR
    < OK CAPTURE DR
    > SHIFT 00000101101…
    < OK SHIFT 00000101101… 000000000101101…
    > SHIFT 000…
    < OK SHIFT 000… 000…
    > SHIFT 000…
    < OK SHIFT 000… 000…
    > SHIFT 1100
    < OK SHIFT 1100 0000
    > UPDATE DR
    < OK UPDATE DR
