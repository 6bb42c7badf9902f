// The real adapter, at the other end of a serial device.
import codec
import error
import exec
import io
import net
import streams
import tasks
import ./adapter { Adapter, Baud, FrameKind, Problem }
import ./frame
import ./protocol

const max_reply_bytes = 1024

pub type SerialAdapter { line: Line? }

pub fn SerialAdapter.new() -> SerialAdapter { SerialAdapter { line: none } }

spec fn capture_line(kind: FrameKind) -> Str {
  if kind is :data { "CAPTURE DR" } else { "CAPTURE IR" }
}

spec fn update_line(kind: FrameKind) -> Str {
  if kind is :data { "UPDATE DR" } else { "UPDATE IR" }
}

spec fn is_confirmed(command: Str) -> Bool {
  Line.send returned _
    and after Line.send(_, _) returned _ {
      last Line.receive returned some(reply) and reply.bytes == "OK ".bytes + command.bytes
    }
}

// These claims carry those of driver.stet down to the lines of PROTOCOL.md. Each operation sends
// its own command once and no other, and only succeeds if a reply after that confirms it.
pub SerialAdapter is Adapter {
  fn connect(edit self, device: Path, baud: Baud) -> Adapter.connect {
    claim before Line.send(_, sent) { sent == "!" or sent.starts_with("HELLO ") }
    claim if result is :done {
      last Line.send(_, hello) returned _ and hello.starts_with("HELLO ") and is_confirmed(hello)
    }

    var line = Line.open(device, baud) catch problem { return :failed(problem.reason) }
    line.greet() catch problem { return :failed(problem.reason) }
    @line = line
    :done
  }

  fn capture(edit self, kind: FrameKind) -> Adapter.capture {
    claim before Line.send(_, line) { Line.send never called and line == capture_line(kind) }
    claim if result is :done { is_confirmed(capture_line(kind)) }

    @connected().command(protocol.capture(kind)) catch problem { return :failed(problem.reason) }
    :done
  }

  fn shift(edit self, bits: [Bool]) -> Adapter.shift {
    claim before Line.send(_, line) {
      Line.send never called and line.bytes == "SHIFT ".bytes + frame.bit_digits(bits)
    }

    claim if result is :shifted(returned) {
      Line.send returned _
        and after Line.send(_, _) returned _ {
          last Line.receive returned some(reply) and protocol.is_shift_reply(reply, bits, returned)
        }
    }

    :shifted(@connected().shift(bits)) catch problem { :failed(problem.reason) }
  }

  fn update(edit self, kind: FrameKind) -> Adapter.update {
    claim before Line.send(_, line) { Line.send never called and line == update_line(kind) }
    claim if result is :done { is_confirmed(update_line(kind)) }

    @connected().command(protocol.update(kind)) catch problem { return :failed(problem.reason) }
    :done
  }
}

fn SerialAdapter.connected(self) -> edit Line { @line else panic("a scan connects first") }

// `locked` is the same device, held so that another run can't mix its commands with this one's.
type Line { stream: net.Conn, locked: io.File, replies: streams.LineReader }

fn Line.open(device: Path, baud: Baud) -> Line {
  stream = match Exec.open_stream(device, :both) {
    :ok(opened) => opened
    :failed(:invalid) => fail Problem { reason: "it isn't a serial device" }
    :failed(cause) => fail Problem { reason: "{cause}" }
  }

  :ok(modes) = Exec.modes(stream) else fail Problem { reason: "it isn't a serial device" }
  locked = lock(device)
  if Exec.set_modes(stream, raw_modes(modes)) is :failed(cause) {
    fail Problem { reason: "it can't be set up: {cause}" }
  }

  if Exec.control_line(stream, :speed(baud)) is :failed(cause) {
    fail Problem { reason: "it can't be set to {baud} baud: {cause}" }
  }

  Line { stream, locked, replies: streams.LineReader.new(max_reply_bytes) }
}

fn lock(device: Path) -> io.File {
  {
    file = io.open_to_write(device, create: false)
    file.lock(wait: 0s)
    file
  } catch e {
    fail Problem {
      reason: if e.reason is :busy { "another program is using it" } else { "{e.reason}" },
    }
  }
}

const eight_data_bits: u32 = 0x30  // CS8 in termios(3)

// Eight data bits, no parity, one stop bit, no flow control, and no byte echoed or changed.
fn raw_modes(found: exec.TerminalModes) -> exec.TerminalModes {
  var modes = exec.TerminalModes { ..found, input: 0, output: 0, local: 0 }
  modes.control |= eight_data_bits
  modes.set([:parenb, :cstopb, :crtscts], false)
  modes.set([:cread, :clocal], true)
  modes.set_character(:min, 1)
  modes.set_character(:time, 0)
  modes
}

// An adapter that restarts when its port is opened loses the first greeting. The second is only
// sent once a reply is overdue, so a slow adapter never has both to answer.
fn Line.greet(edit self) {
  @greet_once() catch Problem { reason: adapter.no_answer } { @greet_once() }
}

// Skips replies that an earlier run or greeting left unread, so that each reply from here on is to
// this run's latest command.
fn Line.greet_once(edit self) {
  hello = protocol.hello(codec.hex(Random.bytes(8)))
  @send(protocol.spoiler)
  @send(hello)
  loop {
    // One reply may be garbled into noise, but endless noise mustn't put off the second greeting.
    reply = tasks.limit_waits(2 * adapter.reply_time, () => @skip_to_reply())
    if protocol.confirms(reply, hello) { return }
  }
}

// Skips noise, such as what an adapter says as it starts.
fn Line.skip_to_reply(edit self) -> Text {
  loop {
    received = tasks.limit_waits(adapter.reply_time, () => @receive())
    if received is some(line) and protocol.is_reply(line) { return line }
  }
}

fn Line.command(edit self, command: Str) { protocol.check_confirmed(@ask(command), command) }

fn Line.shift(edit self, bits: [Bool]) -> List<Bool> {
  protocol.shifted_out(@ask(protocol.shift(bits)), bits)
}

fn Line.ask(edit self, command: Str) -> Text {
  @send(command)
  @receive() else fail Problem { reason: "the adapter's reply to \"{command}\" is too long" }
}

fn Line.send(self, command: Str) {
  @stream.add("{command}\n") catch e { fail broken(e) }
}

// Returns none for a line that's too long to be a reply.
fn Line.receive(edit self) -> Text? {
  has_line = @stream.next_line(edit @replies) catch e {
    if e.cause is :long_line(_) { return none }
    fail broken(e)
  }

  if not has_line { fail Problem { reason: disconnected } }
  @replies.line().utf8_lossy()
}

const disconnected = "the adapter was disconnected"

fn broken(e: error.Error) -> Problem {
  match e.cause {
    :gone => Problem { reason: disconnected }
    :timed_out => Problem { reason: adapter.no_answer }
    else => Problem { reason: "{e}" }
  }
}
