// What the command needs from the adapter that drives the test line.

pub type FrameKind = instruction | data

pub type Baud = Int where 1 <= it <= 0xffff_ffff

// Why talking to an adapter failed, in words for the user.
pub data Problem { reason: Text }

// The most bits in one shift, so that a small adapter can hold a whole line.
pub const max_shift = 64

// Each `failed` holds a reason for the user. An operation that fails or times out may still have
// reached the devices.
pub port Adapter {
  // Opens the serial device that the other operations use.
  connect(device: Path, baud: Baud) reads device, writes device within 5s -> done | failed(Text)

  // Starts a frame: every device loads its shift register.
  capture(kind: FrameKind) within 5s -> done | failed(Text)

  // Shifts bits into the chain, and gives the bits that they pushed out.
  shift(bits: [Bool]) within 5s -> shifted(List<Bool>) | failed(Text)
    require 1 <= bits.size <= max_shift
    guarded claim if result is :shifted(returned) { returned.size == bits.size }

  // Pulses update: every device acts on what's now in its shift register.
  update(kind: FrameKind) within 5s -> done | failed(Text)
}
