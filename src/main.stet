// scanchain CHAIN read DEVICE REGISTER
// scanchain CHAIN write DEVICE REGISTER VALUE
// scanchain CHAIN set DEVICE REGISTER FIELD=VALUE...
// scanchain CHAIN expect DEVICE REGISTER FIELD=VALUE...
// scanchain CHAIN expect DEVICE REGISTER VALUE

// A crash after a write's update would hide that it happened.
must only panic explicitly

import cli
import io
import system
import ./adapter { Adapter, Baud }
import ./description
import ./plan { Job, Request }
import ./report
import ./scan
import ./serial_adapter { SerialAdapter }

// There's no way to the adapter that goes around the claims of `scan.run` and `send`.
claim never uses Adapter except [scan.run]
claim never uses scan.run except [send]

// Nor is there one to the serial line that goes around those of `SerialAdapter`. The device is also
// a file, which is only opened and locked.
claim never uses serial_adapter.Line.send except [Adapter]
claim never uses Net.write except [serial_adapter.Line.send]
claim never uses files except [files.read, Exec.open_stream, io.open_to_write, io.File.lock]

// Reads or writes a register of one device on a scan chain.
data Options {
  chain: cli.File,  // the file that describes the chain
  command: Command,
  port: cli.File?,       // the adapter's serial device
  baud: Baud = 115_200,  // the serial line's speed
  dry_run: Bool,         // print the frames, and send nothing
} where dry_run or port is not none, "--port or --dry-run is needed"

type Command =
  | read(device: Text, register: Text)                // print a register's value
  | write(device: Text, register: Text, value: Text)  // give a register a new value
  | set(device: Text, register: Text, fields: Words)  // change each FIELD=VALUE, and keep the rest
  // check each FIELD=VALUE, or one whole VALUE
  | expect(device: Text, register: Text, values: Words)

type Words = List<Text> where it.size > 0

Options is cli.Cli {
  chain as "CHAIN", command as "COMMAND", port as "-p --port PATH", dry_run as "-n --dry-run"
}

const exit_wrong_board: u8 = 1
const exit_refused: u8 = 2
const exit_adapter_failed: u8 = 3
const exit_unconfirmed: u8 = 4

fn Command.request(self) -> Request {
  match self {
    :read(device, register) => Request { device, register }
    :write(device, register, value) => Request { device, register, action: :write(value) }
    :set(device, register, fields) => Request { device, register, action: :set(fields) }
    :expect(device, register, values) => Request { device, register, action: :expect(values) }
  }
}

// Whether the request is just what was typed. In particular, a read never carries a value.
spec fn is_typed_request(request: Request, command: Command) -> Bool {
  match command {
    :read(device, register) =>
      request.device == device and request.register == register and request.action is :read
    :write(device, register, value) =>
      request.device == device and request.register == register and request.action == :write(value)
    :set(device, register, fields) =>
      request.device == device and request.register == register and request.action == :set(fields)
    :expect(device, register, values) => request.device == device
      and request.register == register
      and request.action == :expect(values)
  }
}

fn complain(exit_code: u8, message: Str) -> u8 {
  io.report(exit_code, "scanchain: {system.unquoted_line(message)}")
}

fn print(text: Str) { Console.print(text.trim_suffix("\n")) }

fn send(planned: Job, device: Path, baud: Baud) -> u8 {
  claim before scan.run(sent, _, _) { scan.run never called and identical(sent, planned) }

  // The exit code tells the truth about a write.
  claim if result == 0 and planned.plan.is_write { Adapter.update(:data) returned :done }
  claim if result != 0 and result != 4 { Adapter.update(:data) never called }

  // It's 0 exactly when the adapter did its part, every path was right, and every id and expected
  // value matched. These are README.md's numbers, so that a slip in a constant above would
  // show.
  claim if not scan.is_all_confirmed() {
    result == if Adapter.update(:data) called { 4 } else { 3 }
  } else if scan.exchange never failed
      and every scan.exchange(_) returned outcome { outcome.ending is :read | :written } {
    result == 0
  } else {
    result == 1
  }

  // A run that's stopped by a wrong path, or by the adapter, prints no values.
  claim before Console.print(_) { scan.run returned _ }

  outcome = scan.run(planned, device, baud) catch fault {
    return match fault {
      :not_written(reason) =>
        complain(exit_adapter_failed, "{device}: {reason}; no data register was written")
      :unconfirmed(reason) => complain(
        exit_unconfirmed,
        "{device}: {reason}; the register may or may not have been written",
      )
      :wrong_path(path) =>
        complain(exit_wrong_board, "{report.wrong_path(path)}; no data register was written")
    }
  }

  print(report.results(outcome))
  match outcome.ending {
    :read | :written => 0
    :wrong_identity => complain(
      exit_wrong_board,
      "the board doesn't match its description; no data register was written",
    )
    :wrong_value(mismatch) => complain(
      exit_wrong_board,
      "{report.wrong_value(outcome.plan, mismatch)}; no data register was written",
    )
  }
}

spec fn is_dry_run() -> Bool {
  any cli.read<Options>(_, _, _, _, _) returned given { given.dry_run }
}

fn main() -> u8 {
  // A dry run doesn't touch the adapter.
  claim before scan.run(_, _, _) {
    any cli.read<Options>(_, _, _, _, _) returned given { not given.dry_run }
  }

  // What's sent is the plan for the typed request and the described chain, and it's sent once.
  claim before description.parse(parsed) { last io.read_text returned read and read == parsed }
  claim before Job.new(described, request) {
    last description.parse returned parsed
      and parsed == described
      and any cli.read<Options>(_, _, _, _, _) returned given {
        is_typed_request(request, given.command)
      }
  }

  claim before send(sent, _, _) {
    send never called and last Job.new returned made and identical(made, sent)
  }

  // A request that's accepted is sent unless it's a dry run, and the exit code is then `send`'s.
  claim not (Job.new returned _) or send called or result == 0 and is_dry_run()
  claim every send(_, _, _) returned code { result == code }

  // It reads the command line. Then it exits with 2 if one of these refuses the rest, and otherwise
  // goes on.
  claim cli.read<Options> called
  claim not (cli.read<Options> returned _)
    or Job.new returned _
    or result == 2 and (io.read_text failed _ or description.parse failed _ or Job.new failed _)

  options = cli.read<Options>("scanchain") catch e { return cli.report(e) }
  text = io.read_text(options.chain.path()) catch e {
    return complain(exit_refused, "{e.unquoted()}")
  }

  chain = description.parse(text) catch e {
    return complain(exit_refused, "{options.chain.text()}: {e}")
  }

  planned = Job.new(chain, options.command.request()) catch e {
    return complain(exit_refused, "{e}")
  }

  if options.dry_run {
    print(report.dry_run(planned))
    return 0
  }

  port = options.port else panic("Options has a port unless it's a dry run")
  with Adapter = SerialAdapter.new() { send(planned, port.path(), options.baud) }
}
