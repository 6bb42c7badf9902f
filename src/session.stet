// Uses the adapter from its greeting to the end of a run, and gives the run's exit code.
import io
import system { Stdout }
import ./adapter { Adapter, Baud }
import ./chain { Chain }
import ./driver { is_all_confirmed, is_every_write_confirmed }
import ./exit_code
import ./outcome { Failure }
import ./output { Printer, complain }
import ./plan { Job }
import ./report
import ./scan { has_passed_every_check }
import ./script { Script, Step }

// The exit code of a run in which everything was done.
spec fn code_when_done() -> Int {
  if io.write_stdout failed _ { 7 } else { 0 }
}

pub fn send(job: Job, device: Path, baud: Baud) -> u8 {
  claim before scan.run(sent) { scan.run never called and identical(sent, job) }

  // Any other way to print would end the run at a closed pipe, or take over its exit code.
  claim never uses Stdout except [io.write_stdout]

  // The exit code tells the truth about a write.
  claim if result is 0 | 7 and job.is_write() { Adapter.update(:data) returned :done }
  claim if result is not 0 | 4 | 7 { Adapter.update(:data) never called }

  // It's 0 or 7 exactly when the adapter did its part and every check passed. These are
  // README.md's numbers, so that a slip in exit_code.stet would show.
  claim if not is_all_confirmed() {
    result == if Adapter.update(:data) called { 4 } else { 3 }
  } else if has_passed_every_check() {
    result == code_when_done()
  } else {
    result == 1
  }

  // It's sent unless the adapter can't be reached.
  claim scan.run called or scan.connect failed _

  // A run that's stopped by a wrong path, or by the adapter, prints no values.
  claim before io.write_stdout(_) { scan.run returned _ }

  scan.connect(device, baud) catch failure { return give_up(failure, device) }
  var printer = Printer.new()
  carry_out(job, edit printer) catch failure { return give_up(failure, device) }
  finish(printer)
}

pub fn send_script(accepted: Script, device: Path, baud: Baud) -> u8 {
  // Any other way to print would end the run at a closed pipe, or take over its exit code.
  claim never uses Stdout except [io.write_stdout]

  // The steps are taken in order, once each, and none after one that failed.
  claim never uses scan.run except [take_step]
  claim before take_step(chain, step, _) {
    take_step never failed
      and chain == accepted.chain
      and take_step.calls.size < accepted.steps.size
      and step == accepted.steps[take_step.calls.size]
  }

  // It exits with 0 or 7 exactly when all of them were done.
  claim (result is 0 | 7)
    == (take_step.calls.size == accepted.steps.size and take_step never failed)

  // Otherwise the code says what went wrong, and tells the truth about the whole run's writes.
  claim if not is_every_write_confirmed() {
    result == 4
  } else if not is_all_confirmed() {
    result == if Adapter.update(:data) called { 6 } else { 3 }
  } else if not has_passed_every_check() {
    result == if Adapter.update(:data) called { 5 } else { 1 }
  } else {
    result == code_when_done()
  }

  scan.connect(device, baud) catch failure { return give_up(failure, device) }

  var printer = Printer.new()
  var last_write: Int? = none
  for at, step in accepted.steps {
    invariant take_step.calls.size == at and take_step never failed
    invariant is_all_confirmed() and has_passed_every_check()
    invariant (last_write is not none) == (Adapter.update(:data) called)
    invariant printer.has_lost_output == (io.write_stdout failed _)

    has_written = take_step(accepted.chain, step, edit printer) catch failure {
      return give_up(failure, device, step.line_number, last_write)
    }

    if has_written { last_write = step.line_number }
  }

  finish(printer)
}

// Returns whether the step wrote a data register.
fn take_step(chain: Chain, step: Step, edit printer: Printer) -> Bool {
  proved require script.is_good_task(chain, step.task)

  // A request is planned as it would be alone, and sent once.
  claim before Job.new(described, request) { described == chain and step.task == :send(request) }
  claim before scan.run(sent) {
    scan.run never called and last Job.new returned made and identical(made, sent)
  }

  claim if succeeds {
    match step.task {
      :send(_) => scan.run returned _
      :wait(ms) => Timer.sleep(Duration.from_ms(ms)) returned :woke
    }
  }

  claim succeeds == (is_all_confirmed() and has_passed_every_check())
  claim if succeeds { result == (Adapter.update(:data) called) }
  claim (fails Failure.unconfirmed(_)) == not is_every_write_confirmed()
  claim (fails Failure.wrong_path(_) | Failure.failed_check(_, _))
    == (is_all_confirmed() and not has_passed_every_check())
  claim succeeds or fails Failure.unconfirmed(_) or Adapter.update(:data) never called

  claim printer.has_lost_output == (old printer.has_lost_output or io.write_stdout failed _)

  printer.print(report.heading(step))
  match step.task {
    :send(request) => {
      job = script.job(chain, request)
      carry_out(job, edit printer)
      job.is_write()
    }
    :wait(ms) => {
      if Timer.sleep(Duration.from_ms(ms)) is not :woke { panic("nothing cancels a wait") }
      false
    }
  }
}

// Sends one request, and prints what came back.
fn carry_out(job: Job, edit printer: Printer) {
  // A step that's stopped by a wrong path, or by the adapter, prints no values either.
  claim before io.write_stdout(_) { scan.run returned _ }

  outcome = scan.run(job)
  printer.print(report.results(outcome))
  if outcome.ending is :failed_check(finding) {
    fail Failure.failed_check(outcome.plan.target_name(), finding)
  }
}

fn finish(printer: Printer) -> u8 {
  if not printer.has_lost_output { return exit_code.done }
  complain(exit_code.output_lost, report.output_lost)
}

// In a script, `line` is the step that stopped, and `last_write` is the last before it that wrote.
fn give_up(failure: Failure, device: Path, line: Int? = none, last_write: Int? = none) -> u8 {
  code = exit_code.for_failure(failure, has_written: last_write is not none)
  complain(code, report.failure_message(failure, device, line, last_write))
}
