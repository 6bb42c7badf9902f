import sim
import system { FakeStdout }
import ./description
import ./fake_board
import ./samples
import ./troubled_adapter { TroubledAdapter }

with Adapter = fake_board.example(), Stdout, Console = FakeStdout.new()

fn run(text: Str) -> u8 {
  send_script(script.parse(samples.board(), text), "tty", 115_200)
}

fn control() -> Text { Adapter.held(:fpga_control) }

fn message() -> Text { Log.line.calls.map(call => "{call.args.s}").join("\n") }

fn headings() -> List<Text> {
  Stdout.out.utf8_lossy().lines().filter(line => line.starts_with("line ")).map(line => "{line}")
}

test "a port that can't be opened is no step's failure" {
  Adapter.connect.answer_next(:failed("jammed"))
  expect run("wait 1\nwrite fpga control 1") == 3
  expect message() == "scanchain: tty: jammed; no data register was written"
  expect Stdout.out.is_empty() and Adapter.capture never called
}

test "an error from the adapter before any write stops the run with 3" {
  match each(0..3) {
    0 => Adapter.capture.answer_next(:failed("jammed"))
    1 => Adapter.shift.answer_next(:failed("jammed"))
    else => Adapter.update.answer_next(:failed("jammed"))
  }

  expect run("wait 1\nwrite fpga control 1\nwrite fpga control 2") == 3
  expect message() == "scanchain: line 2: tty: jammed; no data register was written"
  expect Adapter.capture.calls.size == 1 and headings().size == 2
}

test "a wait takes its time, and adds nothing to its heading" {
  start = Clock.monotonic()
  expect run("wait 60000\nwait 1") == 0
  expect 60001ms <= Clock.monotonic() - start < 60100ms
  expect Stdout.out.utf8_lossy() == "line 1: wait 60000\nline 2: wait 1\n"
}

test "a wrong id or path after a write names that write" {
  (id, reason) = each(
    ("1".repeat(32), "the board doesn't match its description"),
    ("1".repeat(31), "the data path has 64 bits, but the description gives 65"),
  )

  // It's the fpga's second id, which neither a write to the cpu nor a read of control checks.
  Adapter.load(:fpga_usercode, id)
  chain = description.parse(samples.board_text() + "register user length 32 opcode 0xa\nid 0\n")
  finder = each("read fpga user", "write fpga control 1")
  steps = "write cpu debug 1\nread fpga control\n{finder}\nwrite cpu debug 2"
  expect send_script(script.parse(chain, steps), "tty", 115_200) == 5
  expect message() == "scanchain: line 3: {reason}; the last write was on line 1"
  expect Adapter.held(:cpu_debug) == 1.to_radix(2, 35)
  expect control() == 0x125.to_radix(2, 12)
}

test "a nudge that doesn't fit stops the run, and the first such field is named" {
  (nudges, reason) = each(
    ("divider+=0xee mode-=3", "divider is 0x12, so adding 0xee would take it above 0xff"),
    ("mode-=3 divider+=0xee", "mode is 0x2, so subtracting 0x3 would take it below 0"),
  )

  (first, code, written) = each(
    ("wait 1", 1, "no data register was written"),
    ("write fpga key 1", 5, "the last write was on line 1"),
  )

  expect run("{first}\nset fpga control enable=0 {nudges}\nwrite fpga control 2") == code
  expect message() == "scanchain: line 2: fpga.control.{reason}; {written}"
  expect control() == 0x125.to_radix(2, 12) and headings().size == 2
}

// With so few values, an expect often finds its own.
type Small = Int where 0 <= it <= 2

type DrawnStep =
  | comment
  | wait
  | read
  | write(Small)
  | set_mode(Small)
  | raise_mode(Small)
  | lower_mode(Small)
  | expect_mode(Small)

table DrawnStep.line(self) -> Text {
  :comment            => "# Nothing"
  :wait               => "wait 5"
  :read               => "read fpga control"
  :write(mode)        => "write fpga control {0xff0 + 2 * mode}"
  :set_mode(mode)     => "set fpga control mode={mode}"
  :raise_mode(amount) => "set fpga control mode+={amount}"
  :lower_mode(amount) => "set fpga control mode-={amount}"
  :expect_mode(mode)  => "expect fpga control mode={mode}"
}

test "any script does what a plain model does" (drawn: List<DrawnStep>) {
  steps = drawn + [:read]
  var held = 0x125, writes = List<Int>(), started = List<Text>(), code: u8 = 0, complaint = ""
  for at, step in steps {
    if step is not :comment { started.push("line {at + 1}: {step.line()}") }

    was = held / 2 % 8
    var reason: Text? = none
    match step {
      :write(mode) => held = 0xff0 + 2 * mode
      :set_mode(mode) => held = (held & 0xff1) + 2 * mode
      :raise_mode(amount) if was + amount <= 7 => held += 2 * amount
      :raise_mode(amount) => reason = "so adding 0x{amount} would take it above 0x7"
      :lower_mode(amount) if was - amount >= 0 => held -= 2 * amount
      :lower_mode(amount) => reason = "so subtracting 0x{amount} would take it below 0"
      :expect_mode(mode) if was != mode => reason = "expected 0x{mode}"
      else => {}
    }

    if reason is some(text) {
      code = if writes.is_empty() { 1 } else { 5 }
      complaint = "scanchain: line {at + 1}: fpga.control.mode is 0x{was}, {text}; "
        + (writes.last().map(line => "the last write was on line {line}")
          else "no data register was written")
      break
    }

    if step is :write(_) | :set_mode(_) | :raise_mode(_) | :lower_mode(_) { writes.push(at + 1) }
  }

  expect run(steps.map(step => step.line()).join("\n")) == code
  expect message() == complaint and headings() == started
  expect control() == held.to_radix(2, 12)
  expect Adapter.update(:data).calls.size == writes.size and Adapter.connect.calls.size == 1
}

// What becomes of one piece of output.
type Fate = written | pipe_closed | disk_full

// The captures, the shifts and the updates that the adapter has been sent so far.
fn commands() -> List<Text> {
  [
    Adapter.capture.calls.map(call => "{call.args.kind};").join(""),
    Adapter.shift.calls.map(call => "{call.args.bits};").join(""),
    Adapter.update.calls.map(call => "{call.args.kind};").join(""),
  ]
}

test "whichever of its output is lost, any script sends the same, and fails in the same way" (
  drawn: List<DrawnStep>,
  fates: List<Fate>,
) {
  text = (drawn + [:read]).map(step => step.line()).join("\n")
  usual_code = run(text)
  usual_commands = commands()
  usual_message = message()

  // Each step that's done prints its heading, and a request prints its results too.
  pieces = headings().size + headings().count(heading => not heading.contains("wait"))
  for fate in fates.first_items(pieces) {
    Stdout.write_unbuffered.answer_next(match fate {
      :written => :done
      :pipe_closed => :failed(:closed)
      :disk_full => :failed(:full)
    })
  }

  Adapter.chips = fake_board.example().chips
  code = run(text)
  expect commands() == usual_commands.map(sent => sent.repeat(2))
  if usual_code != 0 {
    expect code == usual_code and message() == "{usual_message}\n{usual_message}"
  } else if fates.first_items(pieces).all(fate => fate is :written) {
    expect code == 0 and message() == ""
  } else {
    expect code == 7 and message() == "scanchain: everything was done, but the output was lost"
  }
}

fn is_output_lost() -> Bool {
  Stdout.write_unbuffered.calls.any(call => call.result != :done)
}

test "whatever is refused, lost or late, the exit code and the message are true of the board" {
  var code: u8 = 0
  simulate(() => {
    with Adapter = TroubledAdapter { trouble: :flaky } {
      code = run("write fpga control 1\nexpect fpga control 1\nset fpga control mode=1")
    }
  })

  possible: List<Int> = match code {
    0 if not is_output_lost() => [3]
    7 if is_output_lost() => [3]
    3 => [0x125]
    4 => if message().contains("line 1: ") { [0x125, 1] } else { [1, 3] }
    6 => [1]
    else => []
  }

  expect possible.any(held => control() == held.to_radix(2, 12))
  if code == 6 { expect message().ends_with("; the last write was on line 1") }
}

test "whatever is refused, lost or late, a nudge is applied at most once" {
  var code: u8 = 0
  simulate(() => {
    with Adapter = TroubledAdapter { trouble: :flaky } { code = run("set fpga control divider+=3") }
  })

  possible: List<Int> = match code {
    0 if not is_output_lost() => [0x155]
    7 if is_output_lost() => [0x155]
    3 => [0x125]
    4 => [0x125, 0x155]
    else => []
  }

  expect possible.any(held => control() == held.to_radix(2, 12))
}
