// An adapter that passes each command on to the board, apart from one kind of trouble.
import sim
import ./adapter { Adapter, Baud, FrameKind }

pub data TroubledAdapter { trouble: Trouble, shifts: Int = 0 }

pub type Trouble =
  | jam_at_shift(number: Int, answer: Adapter.shift)  // The first shift is number 1.
  | jam_at_data_update(answer: Adapter.update)
  | slow(command: Command, delay: Duration)
  | flaky  // The simulation may have it refuse any capture, shift or update.

pub type Command = connect | capture | shift | update

pub TroubledAdapter is Adapter {
  fn connect(self, device: Path, baud: Baud) -> Adapter.connect {
    @work_on(:connect)
    Adapter.connect(device, baud)
  }

  fn capture(self, kind: FrameKind) -> Adapter.capture {
    @work_on(:capture)
    if @refuses(:capture) { :failed("jammed") } else { Adapter.capture(kind) }
  }

  fn shift(edit self, bits: [Bool]) -> Adapter.shift {
    @shifts += 1
    if @trouble is :jam_at_shift(number, answer) and number == @shifts { return answer }

    @work_on(:shift)
    if @refuses(:shift) { :failed("jammed") } else { Adapter.shift(bits) }
  }

  fn update(self, kind: FrameKind) -> Adapter.update {
    if @trouble is :jam_at_data_update(answer) and kind is :data { return answer }

    @work_on(:update)
    if @refuses(:update) { :failed("jammed") } else { Adapter.update(kind) }
  }
}

fn TroubledAdapter.work_on(self, command: Command) {
  if @trouble is :slow(slow, delay) and slow == command { Sim.delay(delay.ms()) }
}

fn TroubledAdapter.refuses(self, command: Command) -> Bool {
  @trouble is :flaky and sim.should_fail(command.name)
}
