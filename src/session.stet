// Uses the adapter from its greeting to the end of a run, and gives the run's exit code.
import ./adapter { Adapter, Baud }
import ./output { complain, print }
import ./plan { Job }
import ./report
import ./scan { Fault }

const exit_wrong_board: u8 = 1
const exit_adapter_failed: u8 = 3
const exit_unconfirmed: u8 = 4

// Why a run can't go on, in words for the user.
type Stop = wrong_board(reason: Text) | adapter_failed(reason: Text) | unconfirmed(reason: Text)

// Whether every path was right, and every id and expected value matched.
spec fn is_board_right() -> Bool {
  scan.exchange never failed
    and every scan.exchange(_) returned outcome { outcome.ending is :read | :written }
}

pub fn send(planned: Job, device: Path, baud: Baud) -> u8 {
  claim before scan.run(sent) { scan.run never called and identical(sent, planned) }

  // The exit code tells the truth about a write.
  claim if result == 0 and planned.plan.is_write { Adapter.update(:data) returned :done }
  claim if result != 0 and result != 4 { Adapter.update(:data) never called }

  // It's 0 exactly when the adapter did its part and the board was right. These are README.md's
  // numbers, so that a slip in a constant above would show.
  claim if not scan.is_all_confirmed() {
    result == if Adapter.update(:data) called { 4 } else { 3 }
  } else if is_board_right() {
    result == 0
  } else {
    result == 1
  }

  // It's sent unless the adapter can't be reached.
  claim scan.run called or scan.connect failed _

  // A run that's stopped by a wrong path, or by the adapter, prints no values.
  claim before Console.print(_) { scan.run returned _ }

  scan.connect(device, baud) catch fault { return explain(stop_for(fault), device) }
  carry_out(planned) catch stop { return explain(stop, device) }
  0
}

// Sends one request, and prints what came back.
fn carry_out(planned: Job) {
  outcome = scan.run(planned) catch fault { fail stop_for(fault) }
  print(report.results(outcome))
  match outcome.ending {
    :read | :written => {}
    :wrong_identity => fail Stop.wrong_board("the board doesn't match its description")
    :wrong_value(mismatch) => fail Stop.wrong_board(report.wrong_value(outcome.plan, mismatch))
  }
}

fn stop_for(fault: Fault) -> Stop {
  match fault {
    :not_written(reason) => :adapter_failed(reason)
    :unconfirmed(reason) => :unconfirmed(reason)
    :wrong_path(path) => :wrong_board(report.wrong_path(path))
  }
}

fn explain(stop: Stop, device: Path) -> u8 {
  written = "no data register was written"
  match stop {
    :wrong_board(reason) => complain(exit_wrong_board, "{reason}; {written}")
    :adapter_failed(reason) => complain(exit_adapter_failed, "{device}: {reason}; {written}")
    :unconfirmed(reason) => complain(
      exit_unconfirmed,
      "{device}: {reason}; the register may or may not have been written",
    )
  }
}
