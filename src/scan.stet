// Sends a plan's frames through the adapter. This is the only code that pulses update.
import ./adapter { Adapter, Baud, FrameKind, no_answer }
import ./checks { Finding }
import ./plan { Job, Plan }
import ./probe
import ./value { Value }

// `plan` is the last that was sent, and `held` is what each of its registers held, before any
// write.
pub data Outcome { plan: Plan, held: List<Value>, ending: Ending }

pub type Ending = read | written | stopped(Finding)

pub type Fault =
  | not_written(reason: Text)
  | unconfirmed(reason: Text)  // The data frame's update was sent, so it may have been written.
  | wrong_path(WrongPath)

// A path that isn't as long as its frame. `found` is none if no test bits came back.
pub data WrongPath { kind: FrameKind, found: Int?, described: Size }

// Every bit that's been given to the adapter so far.
spec fn sent_bits() -> [Bool] { Adapter.shift.calls.flat_map(call => call.args.bits) }

// Every bit that the adapter has given back so far, in the order that it did.
spec fn returned_bits() -> [Bool] {
  Adapter.shift.calls.flat_map(call => if call.result is some(:shifted(bits)) {
    bits[..]
  } else {
    []
  })
}

spec fn length_of(plan: Plan, kind: FrameKind) -> Int {
  if kind is :data { plan.blank_data.bits.size } else { plan.instructions.bits.size }
}

// What's shifted for a frame: its test bits, and then its own.
spec fn with_test_bits(bits: [Bool]) -> [Bool] { probe.sent_before(bits.size) + bits }

// What an exchange has shifted by the time that it captures this frame.
spec fn earlier_bits(plan: Plan, kind: FrameKind) -> [Bool] {
  if kind is :data { with_test_bits(plan.instructions.bits) } else { [] }
}

// What came back while this frame's test bits went in.
spec fn returned_for(plan: Plan, kind: FrameKind) -> [Bool] {
  returned = returned_bits()
  start = earlier_bits(plan, kind).size
  end = start + probe.sent_before(length_of(plan, kind)).size
  if end <= returned.size { returned[start..end] } else { [] }
}

// What the data registers captured, which is the first to come out.
spec fn returned_data(plan: Plan) -> [Bool] {
  returned = returned_for(plan, :data)
  returned[..min(plan.blank_data.bits.size, returned.size)]
}

// Whether all that's been shifted ends with this frame. The data frame is the one for what the
// addressed register captured in it.
spec fn has_shifted(plan: Plan, kind: FrameKind) -> Bool {
  if kind is :data {
    captured = returned_data(plan)
    captured.size == plan.blank_data.bits.size
      and sent_bits()
        == earlier_bits(plan, kind)
          + with_test_bits(plan.data_for(plan.blank_data.extract(captured, plan.target)).bits)
  } else {
    sent_bits() == with_test_bits(plan.instructions.bits)
  }
}

spec fn is_path_right(plan: Plan, kind: FrameKind) -> Bool {
  probe.shows_length(returned_for(plan, kind), length_of(plan, kind))
}

spec fn is_every_shift_confirmed() -> Bool {
  every Adapter.shift(_) returned answer { answer is :shifted(_) }
}

// Whether the adapter has confirmed all that it's been asked so far.
pub spec fn is_all_confirmed() -> Bool {
  is_every_shift_confirmed()
    and every Adapter.connect(_, _) returned answer { answer is :done }
    and every Adapter.capture(_) returned answer { answer is :done }
    and every Adapter.update(_) returned answer { answer is :done }
}

pub spec fn is_every_write_confirmed() -> Bool {
  every Adapter.update(kind) returned answer { kind is :instruction or answer is :done }
}

// Whether every path was right, every id and expected value matched, and every nudge fit.
pub spec fn is_board_right() -> Bool {
  exchange never failed
    and every exchange(_) returned outcome { outcome.ending is :read | :written }
}

// Whether this read has been sent, and found every id in its frame as described.
spec fn has_matched(identity_read: Plan) -> Bool {
  any exchange(plan) returned outcome { identical(plan, identity_read) and outcome.ending is :read }
}

// Opens the serial device, and greets the adapter.
pub fn connect(device: Path, baud: Baud) {
  claim never uses Adapter except [Adapter.connect]
  claim Adapter.connect.calls.size == 1
  claim succeeds == is_all_confirmed()
  claim succeeds or fails Fault.not_written(_)

  match Adapter.connect(device, baud) {
    :done => {}
    :failed(reason) => fail Fault.not_written(reason)
    else => fail Fault.not_written(no_answer)
  }
}

// Sends one request, through an adapter that's connected.
pub fn run(job: Job) -> Outcome {
  // There's no way to the chips that goes around the claims of `exchange`.
  claim never uses Adapter except [exchange]

  // The reads of the ids come first, in order, and then the request. Each is sent once, and only if
  // every id so far has matched.
  claim before exchange(plan) {
    exchange.calls.size <= job.identity_reads.size
      and identical(plan, job.identity_reads.get(exchange.calls.size) else job.plan)
      and exchange never failed
      and every exchange(_) returned earlier { earlier.ending is :read }
  }

  // No data register is written unless every id of the addressed chip matched in this call.
  claim before Adapter.update(kind) {
    kind is :instruction
      or job.is_write() and every identity_read in job.identity_reads { has_matched(identity_read) }
  }

  // What's reported is the last exchange. That's the request's, unless an id was wrong before it.
  claim if succeeds {
    last exchange returned outcome and identical(outcome, result)
  }

  claim if succeeds {
    result.ending is :stopped(:wrong_identity) or identical(result.plan, job.plan)
  }

  claim if succeeds { is_board_right() == (result.ending is :read | :written) }
  claim if succeeds and result.ending is :read | :written {
    (result.ending is :written) == job.is_write()
  }

  claim if succeeds { result.plan.has_place_for(result.held) }

  // It only fails if the adapter does, or for the wrong path that an exchange found.
  claim succeeds == (is_all_confirmed() and exchange never failed)
  claim (fails Fault.wrong_path(_)) == (is_all_confirmed() and exchange failed _)
  claim if fails Fault.wrong_path(path) { exchange failed Fault.wrong_path(path) }

  // The result tells the truth about a write.
  claim if succeeds and result.ending is :written { Adapter.update(:data) returned :done }
  claim if succeeds and result.ending is not :written { Adapter.update(:data) never called }
  claim if fails Fault.not_written(_) | Fault.wrong_path(_) { Adapter.update(:data) never called }
  claim if fails Fault.unconfirmed(_) { not is_every_write_confirmed() }

  for identity_read in job.identity_reads {
    outcome = exchange(identity_read)
    if outcome.ending is :stopped(_) { return outcome }
  }

  exchange(job.plan)
}

// Sends one plan's two frames.
fn exchange(plan: Plan) -> Outcome {
  // Update is only pulsed once the adapter has confirmed every bit of the frame, and no test bit
  // has followed them.
  claim before Adapter.update(kind) { is_every_shift_confirmed() and has_shifted(plan, kind) }

  // No frame is updated, and no read is reported, unless its path was as long as the frame.
  claim before Adapter.update(kind) { is_path_right(plan, kind) }
  claim if succeeds {
    is_path_right(plan, :instruction) and is_path_right(plan, :data)
  }

  // No capture wipes out part of a frame, and each frame has begun with just one.
  claim before Adapter.capture(kind) {
    Adapter.capture(kind) never called
      and sent_bits() == earlier_bits(plan, kind)
      and (kind is :instruction or Adapter.update(:instruction) returned :done)
  }

  claim before Adapter.update(kind) { last Adapter.capture(kind) returned :done }

  // A read has no update to hold it to that. Without a capture, it would return leftover bits.
  claim if succeeds { last Adapter.capture(:data) returned :done }

  // Connecting would make the adapter drop a frame.
  claim never uses Adapter.connect

  // A read never updates a data register.
  claim before Adapter.update(kind) { kind is :instruction or plan.is_write() }

  // Nothing is written if anything is wrong with what the data frame captured.
  claim before Adapter.update(kind) {
    kind is :instruction
      or returned_data(plan).size == plan.blank_data.bits.size
        and checks.first_finding(plan, plan.blank_data.extract_all(returned_data(plan))) is none
  }

  // Each device is reported to have held its own part of what the adapter returned.
  claim if succeeds {
    identical(result.plan, plan)
      and returned_data(plan).size == plan.blank_data.bits.size
      and result.held == plan.blank_data.extract_all(returned_data(plan))
  }

  // It's stopped exactly when something is wrong with those values.
  claim if succeeds {
    match checks.first_finding(plan, result.held) {
      some(finding) => result.ending == :stopped(finding)
      none => result.ending == if plan.is_write() { :written } else { :read }
    }
  }

  // It only fails if the adapter does, or a path is wrong. Otherwise both frames have gone through,
  // even for a read.
  claim (succeeds or fails Fault.wrong_path(_)) == is_all_confirmed()
  claim if succeeds { has_shifted(plan, :data) }

  // A wrong path is reported as its test bits showed it, and nothing is sent after them.
  claim if fails Fault.wrong_path(path) {
    path.described == length_of(plan, path.kind)
      and path.found != path.described
      and every length: Int {
        (path.found == length) == probe.shows_length(returned_for(plan, path.kind), length)
      }
  }

  claim if fails Fault.wrong_path(path) {
    sent_bits() == earlier_bits(plan, path.kind) + probe.sent_before(path.described)
  }

  claim if fails Fault.wrong_path(path) {
    Adapter.update(path.kind) never called
      and (path.kind is :data or Adapter.capture(:data) never called)
  }

  // The result tells the truth about a write.
  claim if succeeds and result.ending is :written { Adapter.update(:data) returned :done }
  claim if succeeds and result.ending is not :written { Adapter.update(:data) never called }
  claim if fails Fault.not_written(_) | Fault.wrong_path(_) { Adapter.update(:data) never called }
  claim if fails Fault.unconfirmed(_) { not is_every_write_confirmed() }

  // No update is repeated, since writing a register twice may do something twice.
  claim before Adapter.update(kind) { Adapter.update(kind) never called }

  _ = begin_frame(:instruction, plan.instructions.bits.size)
  _ = shift_bits(plan.instructions.bits)
  if update(:instruction) is some(reason) { fail Fault.not_written(reason) }

  // All that has gone either way so far belongs to the instruction frame.
  prove Adapter.update(:data) never called
  prove returned_bits().size == earlier_bits(plan, :data).size
  returned = begin_frame(:data, plan.blank_data.bits.size)
  prove returned == returned_data(plan)
  held = plan.blank_data.extract_all(returned)

  // The frame's own bits don't change what came back for its test bits.
  spec measured = returned_for(plan, :data)
  prove probe.shows_length(measured, plan.blank_data.bits.size)
  _ = shift_bits(plan.data_for(held[plan.target]).bits)
  prove returned_for(plan, :data) == measured
  prove returned == returned_data(plan)
  prove has_shifted(plan, :data)

  if checks.first_finding(plan, held) is some(finding) {
    return Outcome { plan, held, ending: :stopped(finding) }
  }

  if not plan.is_write() { return Outcome { plan, held, ending: :read } }

  if update(:data) is some(reason) { fail Fault.unconfirmed(reason) }
  Outcome { plan, held, ending: :written }
}

// Captures, and measures the path for a frame of this size. Returns what was captured.
fn begin_frame(kind: FrameKind, size: Size) -> List<Bool> {
  claim if succeeds {
    sent_bits() == probe.sent_before(size)
      and returned_bits().size == sent_bits().size
      and probe.shows_length(returned_bits(), size)
  }

  claim if succeeds { result.size == size and result == returned_bits()[..size] }

  claim if succeeds { last Adapter.capture(kind) returned :done }

  claim if fails Fault.wrong_path(path) {
    path.kind == kind
      and path.described == size
      and path.found != size
      and sent_bits() == probe.sent_before(size)
      and returned_bits().size == sent_bits().size
      and every length: Int {
        (path.found == length) == probe.shows_length(returned_bits(), length)
      }
  }

  claim (succeeds or fails Fault.wrong_path(_)) == is_all_confirmed()
  claim never fails Fault.unconfirmed(_)
  claim if kind is :instruction { Adapter.capture(:data) never called }

  match Adapter.capture(kind) {
    :done => {}
    :failed(reason) => fail Fault.not_written(reason)
    else => fail Fault.not_written(no_answer)
  }

  returned = shift_bits(probe.test_bits(size))
  found = probe.path_length(returned)
  if found != size {
    fail Fault.wrong_path(WrongPath { kind, found, described: size })
  }

  returned[..size]
}

// Shifts all of the bits, and returns those that came out.
fn shift_bits(bits: [Bool]) -> List<Bool> {
  claim if succeeds {
    sent_bits() == bits and is_every_shift_confirmed() and result.size == bits.size
  }

  claim if succeeds { result == returned_bits() }

  claim succeeds == is_all_confirmed()
  claim succeeds or fails Fault.not_written(_)

  var returned = List<Bool>()
  while returned.size < bits.size {
    // As many bits have been sent and confirmed as have come back, so none is skipped or repeated.
    invariant returned.size <= bits.size and returned == returned_bits()

    // They're the first of the bits, in order.
    invariant sent_bits() == bits[..returned.size] and is_every_shift_confirmed()

    match Adapter.shift(bits[returned.size..].first_items(adapter.max_shift)) {
      :shifted(piece) => returned.append(piece)
      :failed(reason) => fail Fault.not_written(reason)
      else => fail Fault.not_written(no_answer)
    }
  }

  returned
}

// Returns the reason if the adapter didn't confirm the pulse.
fn update(kind: FrameKind) -> Text? {
  match Adapter.update(kind) {
    :done => none
    :failed(reason) => reason
    else => no_answer
  }
}
