import ./samples

fn steps_of(text: Str) -> List<Step> { parse(samples.board(), text).steps }

fn complaint(text: Str) -> Text {
  _ = steps_of(text) catch problem { return "{problem}" }
  "accepted"
}

fn on_control(action: Action) -> Task {
  :send(Request { device: "fpga", register: "control", action })
}

test "reads each kind of step" {
  steps = steps_of("""
    read fpga control
    write fpga control 0xa53
    set fpga control mode=7 enable=0
    expect fpga control 0x125
    expect fpga control divider=1 mode=2
    wait 1
    wait 60000
    wait 010
    """)
  expect steps.map(step => step.task) == [
    on_control(:read),
    on_control(:write("0xa53")),
    on_control(:set(["mode=7", "enable=0"])),
    on_control(:expect(["0x125"])),
    on_control(:expect(["divider=1", "mode=2"])),
    :wait(1),
    :wait(60_000),
    :wait(10),
  ]
}

test "refuses a file with no steps" {
  expect complaint(each("", "\u{feff}", " \n# wait 1\n")) == "it has no steps"
}

const bad_wait = "a wait has to be from 1 to 60000 milliseconds, in decimal"

const bad_lines: List<(Text, Text)> = [
  ("run other", "expected a line that starts with read, write, set, expect or wait"),
  ("read fpga control --dry-run", "expected read DEVICE REGISTER"),
  ("read dsp control", "the chain has no device named dsp"),
  ("write fpga control", "expected write DEVICE REGISTER VALUE"),
  ("write fpga control 4096", "4096 doesn't fit in 12 bits"),
  ("set fpga control", "expected set DEVICE REGISTER FIELD=VALUE..."),
  ("set fpga control mode=1 -n", "expected FIELD=VALUE, and not -n"),
  ("set cpu idcode version=1", "idcode is an identification register, so it can't be written"),
  (
    "expect fpga control",
    "expected expect DEVICE REGISTER FIELD=VALUE..., or expect DEVICE REGISTER VALUE",
  ),
  ("expect fpga control speed=1", "control has no field named speed"),
  ("wait", "expected wait MS"),
  ("wait 1 2", "expected wait MS"),
  ("wait 0", bad_wait),
  ("wait 60001", bad_wait),
  ("wait 99999999999999999999", bad_wait),
  ("wait 0x10", bad_wait),
  ("wait +1", bad_wait),
  ("wait 1.5", bad_wait),
  ("wait 50#settle", "a comment needs a space before its #"),
]

test "says what's wrong with the first bad line, whatever is wrong with a later one" {
  (line, message) = each(bad_lines)
  expect complaint("wait 1\n\n{line}\n{each("wait 1", "jump", "read dsp idcode", "wait 1#")}")
    == "line 3: {message}"
}

data DrawnLine { wait_ms: WaitMs?, has_comment: Bool, ending: Ending }
type Ending = Int where 0 <= it < 3

test "however its lines end, every step is read once, in order, with its line's number" (
  drawn: List<DrawnLine>,
) {
  var text = "\u{feff}wait 1\n"
  var expected: List<Step> = [Step { line_number: 1, text: "wait 1", task: :wait(1) }]
  for at, line in drawn {
    text.add(" ")
    if line.wait_ms is some(ms) {
      text.add("wait \t {ms}")
      expected.push(Step { line_number: at + 2, text: "wait {ms}", task: :wait(ms) })
    }

    if line.has_comment { text.add(" #wait 2") }
    text.add(["\n", "\r\n", "\r"][line.ending])
  }

  expect steps_of(text) == expected
}
