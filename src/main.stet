// scanchain CHAIN read DEVICE REGISTER
// scanchain CHAIN write DEVICE REGISTER VALUE
// scanchain CHAIN set DEVICE REGISTER FIELD=VALUE...
// scanchain CHAIN expect DEVICE REGISTER FIELD=VALUE...
// scanchain CHAIN expect DEVICE REGISTER VALUE

// A crash after a write's update would hide that it happened.
must only panic explicitly

import cli
import io
import ./adapter { Adapter, Baud }
import ./description
import ./output { complain, print }
import ./plan { Job, Request }
import ./report
import ./scan
import ./serial_adapter { SerialAdapter }
import ./session { send }

// There's no way to the adapter that goes around the claims of `scan.run` and `send`.
claim never uses Adapter except [scan.connect, scan.run]
claim never uses scan.connect except [send]
claim never uses scan.run except [send]

// Connecting makes the adapter drop a frame, so it's done once, before the first.
claim before scan.connect(_, _) { scan.connect never called and scan.run never called }
claim before scan.run(_) { scan.connect returned _ }

// Nor is there one to the serial line that goes around those of `SerialAdapter`. The device is also
// a file, which is only opened and locked.
claim never uses serial_adapter.Line.send except [Adapter]
claim never uses Net.write except [serial_adapter.Line.send]
claim never uses files except [files.read, Exec.open_stream, io.open_to_write, io.File.lock]

// Reads or writes a register of one device on a scan chain.
data Options {
  chain: cli.File,  // the file that describes the chain
  command: Command,
  port: cli.File?,       // the adapter's serial device
  baud: Baud = 115_200,  // the serial line's speed
  dry_run: Bool,         // print the frames, and send nothing
} where dry_run or port is not none, "--port or --dry-run is needed"

type Command =
  | read(device: Text, register: Text)                // print a register's value
  | write(device: Text, register: Text, value: Text)  // give a register a new value
  | set(device: Text, register: Text, fields: Words)  // change each FIELD=VALUE, and keep the rest
  // check each FIELD=VALUE, or one whole VALUE
  | expect(device: Text, register: Text, values: Words)

type Words = List<Text> where it.size > 0

Options is cli.Cli {
  chain as "CHAIN", command as "COMMAND", port as "-p --port PATH", dry_run as "-n --dry-run"
}

const exit_refused: u8 = 2

fn Command.request(self) -> Request {
  match self {
    :read(device, register) => Request { device, register }
    :write(device, register, value) => Request { device, register, action: :write(value) }
    :set(device, register, fields) => Request { device, register, action: :set(fields) }
    :expect(device, register, values) => Request { device, register, action: :expect(values) }
  }
}

// Whether the request is just what was typed. In particular, a read never carries a value.
spec fn is_typed_request(request: Request, command: Command) -> Bool {
  match command {
    :read(device, register) =>
      request.device == device and request.register == register and request.action is :read
    :write(device, register, value) =>
      request.device == device and request.register == register and request.action == :write(value)
    :set(device, register, fields) =>
      request.device == device and request.register == register and request.action == :set(fields)
    :expect(device, register, values) => request.device == device
      and request.register == register
      and request.action == :expect(values)
  }
}

spec fn is_dry_run() -> Bool {
  any cli.read<Options>(_, _, _, _, _) returned given { given.dry_run }
}

fn main() -> u8 {
  // A dry run doesn't touch the adapter.
  claim before scan.connect(_, _) {
    any cli.read<Options>(_, _, _, _, _) returned given { not given.dry_run }
  }

  // What's sent is the plan for the typed request and the described chain, and it's sent once.
  claim before description.parse(parsed) { last io.read_text returned read and read == parsed }
  claim before Job.new(described, request) {
    last description.parse returned parsed
      and parsed == described
      and any cli.read<Options>(_, _, _, _, _) returned given {
        is_typed_request(request, given.command)
      }
  }

  claim before send(sent, _, _) {
    send never called and last Job.new returned made and identical(made, sent)
  }

  // A request that's accepted is sent unless it's a dry run, and the exit code is then `send`'s.
  claim not (Job.new returned _) or send called or result == 0 and is_dry_run()
  claim every send(_, _, _) returned code { result == code }

  // It reads the command line. Then it exits with 2 if one of these refuses the rest, and otherwise
  // goes on.
  claim cli.read<Options> called
  claim not (cli.read<Options> returned _)
    or Job.new returned _
    or result == 2 and (io.read_text failed _ or description.parse failed _ or Job.new failed _)

  options = cli.read<Options>("scanchain") catch e { return cli.report(e) }
  text = io.read_text(options.chain.path()) catch e {
    return complain(exit_refused, "{e.unquoted()}")
  }

  chain = description.parse(text) catch e {
    return complain(exit_refused, "{options.chain.text()}: {e}")
  }

  planned = Job.new(chain, options.command.request()) catch e {
    return complain(exit_refused, "{e}")
  }

  if options.dry_run {
    print(report.dry_run(planned))
    return 0
  }

  port = options.port else panic("Options has a port unless it's a dry run")
  with Adapter = SerialAdapter.new() { send(planned, port.path(), options.baud) }
}
