// Sends a request's frames in their order: the reads of its chip's ids, and then its own.
import ./adapter { Adapter, Baud, no_answer }
import ./driver { is_all_confirmed, is_every_write_confirmed, send_data, send_instructions }
import ./outcome { Failure, Outcome }
import ./plan { Job, Plan }

// Opens the serial device, and greets the adapter.
pub fn connect(device: Path, baud: Baud) {
  claim never uses Adapter except [Adapter.connect]
  claim Adapter.connect.calls.size == 1
  claim succeeds == is_all_confirmed()
  claim succeeds or fails Failure.adapter_failed(_)

  match Adapter.connect(device, baud) {
    :done => {}
    :failed(reason) => fail Failure.adapter_failed(reason)
    else => fail Failure.adapter_failed(no_answer)
  }
}

// Sends one request, through an adapter that's connected.
pub fn run(job: Job) -> Outcome {
  // There's no way to the chips that goes around the claims of `exchange`.
  claim never uses Adapter except [exchange]

  // The reads of the ids come first, in order, and then the request. Each is sent once, and only if
  // every id so far has matched.
  claim before exchange(plan) {
    exchange.calls.size <= job.identity_reads.size
      and identical(plan, job.identity_reads.get(exchange.calls.size) else job.plan)
      and exchange never failed
      and every exchange(_) returned earlier { earlier.ending is :read }
  }

  // No data register is written unless every id of the addressed chip matched in this call.
  claim before Adapter.update(kind) {
    kind is :instruction
      or job.is_write() and every identity_read in job.identity_reads { has_matched(identity_read) }
  }

  // What's reported is the last exchange. That's the request's, unless an id was wrong before it.
  claim if succeeds {
    last exchange returned outcome and identical(outcome, result)
  }

  claim if succeeds {
    result.ending is :failed_check(:wrong_identity) or identical(result.plan, job.plan)
  }

  claim if succeeds {
    has_passed_every_check() == (result.ending is :read | :written)
  }

  claim if succeeds and result.ending is :read | :written {
    (result.ending is :written) == job.is_write()
  }

  claim if succeeds { result.plan.has_place_for(result.held) }

  // It only fails if the adapter does, or for the wrong path that an exchange found.
  claim succeeds == (is_all_confirmed() and exchange never failed)
  claim (fails Failure.wrong_path(_)) == (is_all_confirmed() and exchange failed _)
  claim if fails Failure.wrong_path(path) { exchange failed Failure.wrong_path(path) }
  claim never fails Failure.failed_check(_, _)

  // The result tells the truth about a write.
  claim if succeeds and result.ending is :written { Adapter.update(:data) returned :done }
  claim if succeeds and result.ending is not :written { Adapter.update(:data) never called }
  claim if fails Failure.adapter_failed(_) | Failure.wrong_path(_) {
    Adapter.update(:data) never called
  }

  claim if fails Failure.unconfirmed(_) { not is_every_write_confirmed() }

  for identity_read in job.identity_reads {
    outcome = exchange(identity_read)
    if outcome.ending is :failed_check(_) { return outcome }
  }

  exchange(job.plan)
}

// Sends one plan's two frames.
fn exchange(plan: Plan) -> Outcome {
  // There's no way to the chips that goes around the claims of these two. Nor does either connect,
  // which would make the adapter drop a frame.
  claim never uses Adapter except [send_instructions, send_data]
  claim never uses Adapter.connect

  // Each is sent once, and the data frame only once the instructions have taken effect.
  claim before send_instructions(frame) {
    send_instructions never called and identical(frame, plan.instructions)
  }

  claim before send_data(sent) {
    send_instructions returned _ and send_data never called and identical(sent, plan)
  }

  // What's reported is what they found.
  claim if succeeds {
    last send_data returned outcome and identical(outcome, result)
  }

  claim if fails Failure.wrong_path(path) {
    send_instructions failed Failure.wrong_path(path) or send_data failed Failure.wrong_path(path)
  }

  claim (succeeds or fails Failure.wrong_path(_)) == is_all_confirmed()

  // Only a wrong id can fail a plain read's checks.
  claim if succeeds and plan.operation is :read {
    result.ending is :read | :failed_check(:wrong_identity)
  }

  send_instructions(plan.instructions)
  send_data(plan)
}

// Whether every path was right, every id and expected value matched, and every nudge fit.
pub spec fn has_passed_every_check() -> Bool {
  exchange never failed
    and every exchange(_) returned outcome { outcome.ending is :read | :written }
}

// Whether this read has been sent, and found every id in its frame as described.
spec fn has_matched(identity_read: Plan) -> Bool {
  any exchange(plan) returned outcome { identical(plan, identity_read) and outcome.ending is :read }
}
