// What becomes of a request that's sent.
import ./adapter { FrameKind }
import ./checks { Finding }
import ./plan { Plan }
import ./value { Value }

// `plan` is the last that was sent, and `held` is what each of its registers held, before any
// write.
pub data Outcome { plan: Plan, held: List<Value>, ending: Ending }

pub type Ending = read | written | stopped(Finding)

pub type Fault =
  | not_written(reason: Text)
  | unconfirmed(reason: Text)  // The data frame's update was sent, so it may have been written.
  | wrong_path(WrongPath)

// A path that isn't as long as its frame. `found` is none if no test bits came back.
pub data WrongPath { kind: FrameKind, found: Int?, described: Size }
