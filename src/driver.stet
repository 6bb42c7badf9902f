// Drives the adapter through one frame at a time. This is the only code that pulses update.
import ./adapter { Adapter, FrameKind, no_answer }
import ./checks
import ./frame { Frame }
import ./outcome { Failure, Outcome, WrongPath }
import ./plan { Plan }
import ./probe

// The main rule is that update waits for the whole frame. The adapter has confirmed the capture,
// the test bits and then every bit of the frame, and the path was as long as the frame.
spec fn has_shifted_whole(kind: FrameKind, bits: [Bool]) -> Bool {
  last Adapter.capture(kind) returned :done
    and is_every_shift_confirmed()
    and sent_bits() == probe.sent_before(bits.size) + bits
    and probe.shows_length(returned_for_test_bits(bits.size), bits.size)
}

// Makes each device select a register.
pub fn send_instructions(frame: Frame) {
  claim before Adapter.update(kind) { kind is :instruction and has_shifted_whole(kind, frame.bits) }

  // There's one capture, before any shift, and one update, after the last.
  claim before Adapter.capture(kind) { kind is :instruction and is_frame_unstarted() }
  claim before Adapter.update(_) { Adapter.update never called }
  claim if succeeds {
    has_shifted_whole(:instruction, frame.bits) and Adapter.update(:instruction) returned :done
  }

  // It only fails if the adapter does, or the path is wrong.
  claim (succeeds or fails Failure.wrong_path(_)) == is_all_confirmed()
  claim if fails Failure.wrong_path(path) { has_stopped_at(path, :instruction, frame.bits.size) }
  claim never fails Failure.unconfirmed(_)

  _ = begin_frame(:instruction, frame.bits.size)
  _ = shift_bits(frame.bits)
  if update(:instruction) is some(reason) { fail Failure.adapter_failed(reason) }
}

// Reads the selected registers, and writes the addressed one if the plan says to.
pub fn send_data(plan: Plan) -> Outcome {
  claim before Adapter.update(kind) { kind is :data and has_shifted_data(plan) }

  // A read is only reported for a whole frame too. Without a capture, it would give leftover bits.
  claim if succeeds { has_shifted_data(plan) }
  claim before Adapter.capture(kind) { kind is :data and is_frame_unstarted() }

  // Only a write is updated, and only if nothing is wrong with what was captured. It isn't
  // repeated, since writing a register twice may do something twice.
  claim before Adapter.update(_) {
    plan.is_write() and passes_every_check(plan) and Adapter.update never called
  }

  claim if succeeds { is_outcome_of(result, plan, captured_bits(plan)) }

  // It only fails if the adapter does, or the path is wrong.
  claim (succeeds or fails Failure.wrong_path(_)) == is_all_confirmed()
  claim if fails Failure.wrong_path(path) { has_stopped_at(path, :data, plan.blank_data.bits.size) }

  // The result tells the truth about a write.
  claim if succeeds and result.ending is :written { Adapter.update(:data) returned :done }
  claim if succeeds and result.ending is not :written { Adapter.update(:data) never called }
  claim if fails Failure.adapter_failed(_) | Failure.wrong_path(_) {
    Adapter.update(:data) never called
  }

  claim if fails Failure.unconfirmed(_) { not is_every_write_confirmed() }

  held = plan.blank_data.extract_all(begin_frame(:data, plan.blank_data.bits.size))
  _ = shift_bits(plan.data_for(held[plan.target]).bits)
  if checks.first_finding(plan, held) is some(finding) {
    return Outcome { plan, held, ending: :failed_check(finding) }
  }

  if not plan.is_write() { return Outcome { plan, held, ending: :read } }
  if update(:data) is some(reason) { fail Failure.unconfirmed(reason) }
  Outcome { plan, held, ending: :written }
}

// Captures, and measures the path for a frame of this size. Returns what was captured.
fn begin_frame(kind: FrameKind, size: Size) -> List<Bool> {
  claim if succeeds {
    sent_bits() == probe.sent_before(size)
      and returned_bits().size == sent_bits().size
      and probe.shows_length(returned_bits(), size)
  }

  claim if succeeds { result.size == size and result == returned_bits()[..size] }

  claim if succeeds { last Adapter.capture(kind) returned :done }

  claim if fails Failure.wrong_path(path) {
    has_stopped_at(path, kind, size) and returned_bits().size == sent_bits().size
  }

  claim (succeeds or fails Failure.wrong_path(_)) == is_all_confirmed()
  claim never fails Failure.unconfirmed(_)

  match Adapter.capture(kind) {
    :done => {}
    :failed(reason) => fail Failure.adapter_failed(reason)
    else => fail Failure.adapter_failed(no_answer)
  }

  returned = shift_bits(probe.test_bits(size))
  found = probe.path_length(returned)
  if found != size {
    fail Failure.wrong_path(WrongPath { kind, found, described: size })
  }

  returned[..size]
}

// Shifts all of the bits, and returns those that came out.
fn shift_bits(bits: [Bool]) -> List<Bool> {
  claim if succeeds {
    sent_bits() == bits and is_every_shift_confirmed() and result.size == bits.size
  }

  claim if succeeds { result == returned_bits() }

  claim succeeds == is_all_confirmed()
  claim succeeds or fails Failure.adapter_failed(_)

  var returned = List<Bool>()
  while returned.size < bits.size {
    // As many bits have been sent and confirmed as have come back, so none is skipped or repeated.
    invariant returned.size <= bits.size and returned == returned_bits()

    // They're the first of the bits, in order.
    invariant sent_bits() == bits[..returned.size] and is_every_shift_confirmed()

    match Adapter.shift(bits[returned.size..].first_items(adapter.max_shift)) {
      :shifted(piece) => returned.append(piece)
      :failed(reason) => fail Failure.adapter_failed(reason)
      else => fail Failure.adapter_failed(no_answer)
    }
  }

  returned
}

// Returns the reason if the adapter didn't confirm the pulse.
fn update(kind: FrameKind) -> Text? {
  match Adapter.update(kind) {
    :done => none
    :failed(reason) => reason
    else => no_answer
  }
}

// The rest of this file defines the terms of the claims above.

// Every bit that's been given to the adapter so far.
spec fn sent_bits() -> [Bool] { Adapter.shift.calls.flat_map(call => call.args.bits) }

// Every bit that the adapter has given back so far, in the order that it did.
spec fn returned_bits() -> [Bool] {
  Adapter.shift.calls.flat_map(call => if call.result is some(:shifted(bits)) {
    bits[..]
  } else {
    []
  })
}

// What came back while the test bits for a frame of this size went in.
spec fn returned_for_test_bits(size: Int) -> [Bool] {
  returned = returned_bits()
  end = probe.sent_before(size).size
  if end <= returned.size { returned[..end] } else { [] }
}

// What the data registers captured, which is the first to come out.
spec fn captured_bits(plan: Plan) -> [Bool] {
  returned = returned_bits()
  returned[..min(plan.blank_data.bits.size, returned.size)]
}

spec fn is_frame_unstarted() -> Bool { Adapter.capture never called and Adapter.shift never called }

// The main rule for a data frame, which depends on what the addressed register captured in it.
spec fn has_shifted_data(plan: Plan) -> Bool {
  captured = captured_bits(plan)
  captured.size == plan.blank_data.bits.size
    and has_shifted_whole(:data, plan.data_for(plan.blank_data.extract(captured, plan.target)).bits)
}

spec fn passes_every_check(plan: Plan) -> Bool {
  captured = captured_bits(plan)
  captured.size == plan.blank_data.bits.size
    and checks.first_finding(plan, plan.blank_data.extract_all(captured)) is none
}

// Whether each device is said to have held its own part of these bits, and the ending is the
// one that those values call for.
spec fn is_outcome_of(outcome: Outcome, plan: Plan, captured: [Bool]) -> Bool {
  identical(outcome.plan, plan)
    and captured.size == plan.blank_data.bits.size
    and outcome.held == plan.blank_data.extract_all(captured)
    and match checks.first_finding(plan, outcome.held) {
      some(finding) => outcome.ending == :failed_check(finding)
      none => outcome.ending == if plan.is_write() { :written } else { :read }
    }
}

// Whether the wrong path is reported as its test bits showed it, and nothing was sent after them.
spec fn has_stopped_at(path: WrongPath, kind: FrameKind, size: Int) -> Bool {
  path.kind == kind
    and path.described == size
    and path.found != path.described
    and every length: Int {
      (path.found == length) == probe.shows_length(returned_for_test_bits(size), length)
    }
    and sent_bits() == probe.sent_before(size)
    and Adapter.update never called
}

spec fn is_every_shift_confirmed() -> Bool {
  every Adapter.shift(_) returned answer { answer is :shifted(_) }
}

// Whether the adapter has confirmed all that it's been asked so far.
pub spec fn is_all_confirmed() -> Bool {
  is_every_shift_confirmed()
    and every Adapter.connect(_, _) returned answer { answer is :done }
    and every Adapter.capture(_) returned answer { answer is :done }
    and every Adapter.update(_) returned answer { answer is :done }
}

pub spec fn is_every_write_confirmed() -> Bool {
  every Adapter.update(kind) returned answer { kind is :instruction or answer is :done }
}
