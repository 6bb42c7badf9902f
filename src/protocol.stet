// The lines that the adapter is sent, and those that it answers with. PROTOCOL.md describes them.
import ./adapter { FrameKind, Problem }
import ./frame

// An earlier run may have died partway through a line. This spoils that line, where a bare newline
// could complete it.
pub const spoiler = "!"

pub fn hello(token: Str) -> Text { "HELLO {token}" }

pub fn capture(kind: FrameKind) -> Text { "CAPTURE {register_name(kind)}" }

pub fn shift(bits: [Bool]) -> Text { "SHIFT {frame.bits_text(bits)}" }

pub fn update(kind: FrameKind) -> Text { "UPDATE {register_name(kind)}" }

table register_name(kind: FrameKind) -> Str {
  :instruction => "IR"
  :data        => "DR"
}

pub fn is_reply(line: Str) -> Bool { line.starts_with("OK ") or line.starts_with("ERROR ") }

// A reply repeats its command, so one that was garbled on its way to the adapter isn't confirmed.
pub fn confirms(reply: Str, command: Str) -> Bool { reply == "OK {command}" }

pub fn check_confirmed(reply: Str, command: Str) {
  if not confirms(reply, command) { fail bad_reply(reply, command) }
}

// Whether this is PROTOCOL.md's `OK SHIFT in out`.
pub spec fn is_shift_reply(reply: Str, sent: [Bool], returned: [Bool]) -> Bool {
  returned.size == sent.size
    and reply.bytes
      == "OK SHIFT ".bytes + frame.bit_digits(sent) + [' '] + frame.bit_digits(returned)
}

// Reads the bits that came out of the chain when `sent` was shifted in.
pub fn shifted_out(reply: Str, sent: [Bool]) -> List<Bool> {
  // They're the reply's last digits, in order, and the reply has repeated every bit that was sent.
  claim if succeeds { is_shift_reply(reply, sent, result) }

  // No such reply is refused.
  claim every returned: List<Bool> {
    if is_shift_reply(reply, sent, returned) { succeeds }
  }

  command = shift(sent)
  (confirmation, some(digits)) = reply.cut_last(' ') else fail bad_reply(reply, command)
  is_whole = digits.size == sent.size and digits.bytes.all(digit => digit is '0' | '1')
  if not confirms(confirmation, command) or not is_whole { fail bad_reply(reply, command) }

  digits.bytes.map(digit => digit == '1')
}

fn bad_reply(reply: Str, command: Str) -> Problem {
  if reply.strip_prefix("ERROR ") is some(message) {
    Problem { reason: "the adapter refused \"{command}\": {message}" }
  } else {
    Problem { reason: "the adapter answered \"{command}\" with \"{reply}\"" }
  }
}
