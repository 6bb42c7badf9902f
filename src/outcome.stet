// What becomes of a request that's sent.
import ./adapter { FrameKind }
import ./checks { Finding }
import ./plan { Plan }
import ./value { Value }

// `plan` is the last that was sent, and `held` is what each of its registers held, before any
// write.
pub data Outcome { plan: Plan, held: List<Value>, ending: Ending }

pub type Ending = read | written | failed_check(Finding)

// Why a run can't go on. Only an unconfirmed request may have written a data register.
pub type Failure =
  | adapter_failed(reason: Text)
  | unconfirmed(reason: Text)  // The adapter failed once the data frame's update had been sent.
  | wrong_path(WrongPath)
  | failed_check(register: Text, finding: Finding)  // `register` is the one that was addressed.

// A path that isn't as long as its frame. `found` is none if no test bits came back.
pub data WrongPath { kind: FrameKind, found: Int?, described: Size }
