// What the command needs from the adapter that drives the test line.

pub type FrameKind = instruction | data

pub type Baud = Int where 1 <= it <= 0xffff_ffff

// Why talking to an adapter failed, in words for the user.
pub data Problem { reason: Text }

// The most bits in one shift, so that a small adapter can hold a whole line.
pub const max_shift = 64

// How long PROTOCOL.md gives the adapter for each command.
pub const reply_time = 5s

pub const no_answer = "the adapter didn't answer in time"

// Each `failed` holds a reason for the user. An operation that fails or times out may still have
// reached the devices.
pub port Adapter {
  // Opens the serial device that the other operations use. The greeting is two commands, and the
  // adapter may first have to answer two more, from a run that was killed during its own. An
  // adapter that restarts has none of those, and the time goes to a second greeting.
  connect(device: Path, baud: Baud) reads device, writes device within 4 * reply_time
    -> done | failed(Text)

  // Starts a frame: every device loads its shift register.
  capture(kind: FrameKind) within reply_time -> done | failed(Text)

  // Shifts bits into the chain, and gives the bits that they pushed out.
  shift(bits: [Bool]) within reply_time -> shifted(List<Bool>) | failed(Text)
    require 1 <= bits.size <= max_shift
    guarded claim if result is :shifted(returned) { returned.size == bits.size }

  // Pulses update: every device acts on what's now in its shift register.
  update(kind: FrameKind) within reply_time -> done | failed(Text)
}
