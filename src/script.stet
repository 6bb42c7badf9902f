// Reads a file of steps, and checks all of them. README.md gives its format.
import ./chain { Chain }
import ./lines { Mistake }
import ./plan { Action, Job, Request }

const max_wait_ms = 60_000

pub type WaitMs = Int where 1 <= it <= max_wait_ms

// `text` is the line's words, with one space between them.
pub data Step { line_number: Int, text: Text, task: Task }

pub type Task = send(Request) | wait(WaitMs)

// A job is as large as the whole chain, so a step keeps only its request, and is planned again when
// its turn comes.
pub type Script { pub readonly chain: Chain, pub readonly steps: List<Step> }
  claim @steps.size > 0
  claim every step in @steps { is_good_task(@chain, step.task) }

pub spec fn is_good_task(chain: Chain, task: Task) -> Bool {
  if task is :send(request) { plan.is_good_request(chain, request) }
}

// Plans a step's request, which was accepted with its script.
pub fn job(chain: Chain, request: Request) -> Job {
  proved require plan.is_good_request(chain, request)

  Job.new(chain, request) catch _ { never }
}

pub data NoSteps {}

pub NoSteps is Shown {
  fn text(self) -> Text { "it has no steps" }
}

pub fn parse(chain: Chain, text: Str) -> Script {
  claim if succeeds { result.chain == chain }

  // One line that's refused is enough to refuse the script.
  claim if succeeds { parse_task never failed }

  var steps = List<Step>()
  lines.for_each(text, (line_number, words) => {
    steps.push(Step { line_number, text: words.join(" "), task: parse_task(chain, words) })
  })

  if steps.is_empty() { fail NoSteps {} }
  Script { chain, steps }
}

fn parse_task(chain: Chain, words: [Str]) -> Task {
  proved require words.size > 0
  claim if succeeds { is_good_task(chain, result) }

  match words {
    ["read", device, register] => checked(chain, device, register, :read)
    ["write", device, register, value] => checked(chain, device, register, :write(value))
    ["set", device, register, _, ..] => checked(chain, device, register, :set(operands(words)))
    ["expect", device, register, _, ..] =>
      checked(chain, device, register, :expect(operands(words)))
    ["wait", text] => :wait(parse_wait(text))
    else => fail Mistake { message: "expected {usage(words[0])}" }
  }
}

table usage(keyword: Str) -> Str {
  "read"   => "read DEVICE REGISTER"
  "write"  => "write DEVICE REGISTER VALUE"
  "set"    => "set DEVICE REGISTER FIELD=VALUE..."
  "expect" => "expect DEVICE REGISTER FIELD=VALUE..., or expect DEVICE REGISTER VALUE"
  "wait"   => "wait MS"
  else     => "a line that starts with read, write, set, expect or wait"
}

// The words after the register's name.
fn operands(words: [Str]) -> List<Text> {
  require words.size >= 3

  words[3..].map(word => "{word}")
}

fn checked(chain: Chain, device: Str, register: Str, action: Action) -> Task {
  request = Request { device, register, action }
  _ = Job.new(chain, request) catch refusal { fail Mistake { message: "{refusal}" } }
  :send(request)
}

fn parse_wait(text: Str) -> WaitMs {
  if text.parse_digits(10) is some(number) and WaitMs.of(number) is some(ms) { return ms }
  fail Mistake { message: "a wait has to be from 1 to {max_wait_ms} milliseconds, in decimal" }
}
