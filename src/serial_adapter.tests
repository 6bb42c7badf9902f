import exec { FakeExec }
import fake_net { FakeNet, Network }
import system { FakeDisk }
import tasks
import ./description
import ./outcome { Ending }
import ./plan { Job, Request }
import ./scan

const data_bits_mask: u32 = 0x30  // CSIZE in termios(3), which is all set for eight bits

test "the line gets 8 data bits, no parity, 1 stop bit and no flow control, whatever it had" {
  flags: u32 = each(0, 0xffff_ffff)
  modes = raw_modes(exec.TerminalModes {
    input: flags,
    output: flags,
    control: flags,
    local: flags,
    characters: [9; 19],
  })

  expect modes.control & data_bits_mask == data_bits_mask
  expect not modes.has(:parenb) and not modes.has(:cstopb) and not modes.has(:crtscts)
  expect modes.has(:cread) and modes.has(:clocal)
  expect [modes.input, modes.output, modes.local] == [0, 0, 0]
  expect modes.character(:min) == 1 and modes.character(:time) == 0
}

// These tests run the real SerialAdapter over a simulated line, in simulated time.
with Network = fake_net.new_fake_network(fake_net.no_faults), Net = FakeNet {}
with Exec = FakeExec.new(), Fs, Disk, FileInfo, FileControl = FakeDisk.new()

// Writes to the one register of a board, while `adapter` serves the far end of the line.
fn write_through(adapter: concurrent fn(net.ConnId)) -> Ending {
  (near, far) = Network.open_pair()
  Fs.files["tty"] = []
  Exec.terminal = exec.TerminalModes {
    input: 0,
    output: 0,
    control: 0,
    local: 0,
    characters: [0; 19],
  }

  Exec.open_stream.answer_next(:ok(near.into_owner()))

  chain = description.parse("device a ir 2\nregister r length 128 opcode 1")
  job = Job.new(chain, Request { device: "a", register: "r", action: :write("1") })
  with Adapter = SerialAdapter.new() {
    tasks.cancel_when(
      () => {
        scan.connect("tty", 115_200)
        scan.run(job).ending
      },
      () => adapter(far),
    )
  }
}

// Answers each command as PROTOCOL.md says, after `delay` of the number that it has answered. It
// starts with some that an earlier run left.
fn serve(
  line: net.ConnId,
  leftovers: [Text],
  delay: fn(Int) -> Duration,
  take lines: streams.LineReader = streams.LineReader.new(100),
) {
  var answered = 0, path = ""
  loop {
    command: Text = if leftovers.get(answered) is some(left) {
      left
    } else {
      if not (line.next_line(edit lines) catch _ { false }) { return }
      lines.line().utf8_lossy()
    }

    if tasks.sleep(delay(answered)) is not :woke { return }
    line.add("{reply_to(command, edit path)}\n") catch _ { return }
    answered += 1
  }
}

// `path` is what the one chip holds, starting with the bit that's next to come out.
fn reply_to(command: Str, edit path: Text) -> Text {
  if command == "!" or command.starts_with("LO ") { return "ERROR unknown command" }
  if command == "CAPTURE IR" { path = "10" }
  if command == "CAPTURE DR" { path = "0".repeat(128) }

  bits = command.strip_prefix("SHIFT ") else return "OK {command}"
  joined = path + bits
  path = joined[bits.size..]
  "OK {command} {joined[..bits.size]}"
}

// How many lines `write_through` sends.
const command_count = 17

// A run that's killed leaves one command unanswered, or both of the greeting's.
const leftover_choices: List<List<Text>> = [[], ["SHIFT 1"], ["!", "HELLO 00"]]

type DelayMs = Int where 0 <= it < 5000

// The first word of each command that has been sent.
fn sent_words() -> List<Text> {
  Net.write.calls
    .map(call => "{call.args.bytes.utf8_lossy().words().first() else ""}")
    .filter(word => word is "!" | "HELLO" | "CAPTURE" | "SHIFT" | "UPDATE")
}

test "an adapter that answers each command within 5 seconds is never given up on" (
  drawn: [DelayMs; command_count + 2],
) {
  leftovers = each(leftover_choices)
  delays = each([4999; command_count + 2], drawn)
  expect write_through(line => serve(line, leftovers, at => Duration.from_ms(delays[at])))
    == :written
  expect sent_words().size == command_count
}

type LostMs = Int where 1 <= it <= 3000

// How an adapter comes back from a restart. It loses its input for a time, and then says nothing,
// says one line, or keeps saying it until it's sent something. Or it starts in the middle of a
// line.
type Restart = quiet(LostMs) | with_banner(LostMs) | insistent(LostMs) | mid_line

fn restart_and_serve(line: net.ConnId, restart: Restart, delay: fn(Int) -> Duration) {
  lost_for = match restart {
    :quiet(ms) | :with_banner(ms) | :insistent(ms) => Duration.from_ms(ms)
    :mid_line => 1ms
  }

  var lines = streams.LineReader.new(100), pending = List<Text>()
  tasks.limit_waits(lost_for, () => while line.next_line(edit lines) catch _ { false } {})
  match restart {
    :quiet(_) => {}
    :with_banner(_) => line.add("ready\n") catch _ { return }
    :insistent(_) => while pending.is_empty() {
      line.add("ready\n") catch _ { return }
      if tasks.limit_waits(300ms, () => line.next_line(edit lines) catch _ { false }) {
        pending.push(lines.line().utf8_lossy())
      }
    }
    :mid_line => pending.push("LO 9c41")
  }

  serve(line, pending, delay, lines)
}

test "an adapter that loses up to 3 seconds of input is reached, however slow it is then" (
  drawn_restart: Restart,
  drawn: [DelayMs; command_count + 1],
) {
  restart = each(drawn_restart, :quiet(3000), :with_banner(3000), :insistent(3000), :mid_line)
  delays = each([4999; command_count + 1], drawn)
  expect write_through(line => restart_and_serve(line, restart, at => Duration.from_ms(delays[at])))
    == :written

  // Only the greeting is sent again.
  expect sent_words().count(word => word is not "!" | "HELLO") == command_count - 2
}

const too_late = "the adapter didn't answer in time"

test "an adapter that falls silent at any command is given up on after 5 seconds" {
  silent_at = each(0..command_count)
  delays = List.filled_by(command_count, at => if at == silent_at { 1h } else { 0s })
  start = Clock.monotonic()
  if silent_at == command_count - 1 {  // The data frame's update
    expect write_through(line => serve(line, [], at => delays[at])) fails :unconfirmed(too_late)
  } else {
    expect write_through(line => serve(line, [], at => delays[at])) fails :adapter_failed(too_late)
  }

  // The greeting is sent once more, and waited for again.
  (wait, repeated) = if silent_at < 2 { (10s, 2) } else { (5s, 0) }
  expect wait <= Clock.monotonic() - start < wait + 100ms
  expect sent_words().size == max(silent_at + 1, 2) + repeated
}

test "a late reply to the first greeting isn't taken for the second's" {
  expect write_through(line => serve(line, [], at => if at == 0 { 6s } else { 0s })) == :written
}

test "a slow adapter isn't greeted again because one reply was garbled" {
  expect write_through(line => {
    line.add("noise") catch _ { return }
    serve(line, each(leftover_choices), _ => 4999ms)
  }) == :written

  expect sent_words().size == command_count
}

test "a device that keeps sending other lines is given up on" {
  start = Clock.monotonic()
  babble = each("$GPGGA", "OK HELLO 00")
  expect write_through(line => {
    while tasks.sleep(1s) is :woke {
      line.add("{babble}\n") catch _ { return }
    }
  }) fails :adapter_failed(too_late)

  expect Clock.monotonic() - start < 21s
}
