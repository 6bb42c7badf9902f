// scanchain CHAIN read DEVICE REGISTER
// scanchain CHAIN write DEVICE REGISTER VALUE
// scanchain CHAIN set DEVICE REGISTER FIELD=VALUE...
// scanchain CHAIN set DEVICE REGISTER FIELD+=N FIELD-=N
// scanchain CHAIN expect DEVICE REGISTER FIELD=VALUE...
// scanchain CHAIN expect DEVICE REGISTER VALUE
// scanchain CHAIN run SCRIPT

// A crash after a write's update would hide that it happened.
must only panic explicitly

import cli
import io
import ./adapter { Adapter, Baud }
import ./chain { Chain }
import ./description
import ./exit_code
import ./output { complain, print }
import ./plan { Job, Request }
import ./report
import ./scan
import ./script
import ./serial_adapter { SerialAdapter }
import ./session { send, send_script }

// There's no way to the adapter that goes around the claims of the functions named here.
claim never uses Adapter except [scan.connect, scan.run]
claim never uses scan.connect except [send, send_script]
claim never uses scan.run except [send, send_script]
claim never uses send except [run_request]
claim never uses send_script except [run_script]

// Nor is there one to the serial line that goes around those of `SerialAdapter`. The device is also
// a file, which is only opened and locked.
claim never uses serial_adapter.Line.send except [Adapter]
claim never uses Net.write except [serial_adapter.Line.send]
claim never uses files except [files.read, Exec.open_stream, io.open_to_write, io.File.lock]

// Connecting makes the adapter drop a frame, so it's done once, before the first.
claim before scan.connect(_, _) { scan.connect never called and scan.run never called }
claim before scan.run(_) { scan.connect returned _ }

// Reads, writes or checks the registers of the devices on a scan chain.
data Options {
  chain: cli.File,  // the file that describes the chain
  command: Command,
  port: cli.File?,       // the adapter's serial device
  baud: Baud = 115_200,  // the serial line's speed
  dry_run: Bool,         // print the frames, and send nothing
} where dry_run or port is not none, "--port or --dry-run is needed"

type Command =
  // print a register's value
  | read(device: Text, register: Text)
  // give a register a new value
  | write(device: Text, register: Text, value: Text)
  // change just these, each FIELD=VALUE, FIELD+=N or FIELD-=N
  | set(device: Text, register: Text, fields: Words)
  // check each FIELD=VALUE, or one VALUE
  | expect(device: Text, register: Text, values: Words)
  // carry out a file's steps in order
  | run(script: cli.File)

type Words = List<Text> where it.size > 0

Options is cli.Cli {
  chain as "CHAIN", command as "COMMAND", port as "-p --port PATH", dry_run as "-n --dry-run"
}

// Whether the request is just what was typed. In particular, a read never carries a value.
spec fn is_typed_request(request: Request, command: Command) -> Bool {
  match command {
    :read(device, register) =>
      request.device == device and request.register == register and request.action is :read
    :write(device, register, value) =>
      request.device == device and request.register == register and request.action == :write(value)
    :set(device, register, fields) =>
      request.device == device and request.register == register and request.action == :set(fields)
    :expect(device, register, values) => request.device == device
      and request.register == register
      and request.action == :expect(values)
    :run(_) => false
  }
}

fn main() -> u8 {
  // What's carried out is the typed command, once, on the described chain.
  claim before description.parse(parsed) { last io.read_text returned read and read == parsed }
  claim before run_request(described, request, options) {
    run_request never called
      and is_given(described, options)
      and is_typed_request(request, options.command)
  }

  claim before run_script(described, _, options) {
    run_script never called and is_given(described, options) and options.command is :run(_)
  }

  claim every run_request(_, _, _) returned code { result == code }
  claim every run_script(_, _, _) returned code { result == code }

  // It reads the command line. Then it exits with 2 if the description is refused, and otherwise
  // goes on.
  claim cli.read<Options> called
  claim not (cli.read<Options> returned _)
    or run_request called
    or run_script called
    or result == 2 and (io.read_text failed _ or description.parse failed _)

  options = cli.read<Options>("scanchain") catch e { return cli.report(e) }
  text = io.read_text(options.chain.path()) catch e {
    return complain(exit_code.refused, "{e.unquoted()}")
  }

  chain = description.parse(text) catch e {
    return complain(exit_code.refused, "{options.chain.text()}: {e}")
  }

  request = match options.command {
    :read(device, register) => Request { device, register }
    :write(device, register, value) => Request { device, register, action: :write(value) }
    :set(device, register, fields) => Request { device, register, action: :set(fields) }
    :expect(device, register, values) => Request { device, register, action: :expect(values) }
    :run(file) => return run_script(chain, file.path(), options)
  }

  run_request(chain, request, options)
}

// Whether these are the chain and the options that were read.
spec fn is_given(chain: Chain, options: Options) -> Bool {
  last description.parse returned parsed
    and parsed == chain
    and any cli.read<Options>(_, _, _, _, _) returned given { identical(given, options) }
}

fn run_request(chain: Chain, request: Request, options: Options) -> u8 {
  // What's sent is the plan for this request. It's sent once, and never in a dry run.
  claim before Job.new(described, asked) { described == chain and asked == request }
  claim before send(sent, _, _) {
    not options.dry_run
      and send never called
      and last Job.new returned made
      and identical(made, sent)
  }

  // A request that's accepted is sent unless it's a dry run, and the exit code is then `send`'s.
  claim not (Job.new returned _) or send called or result == 0 and options.dry_run
  claim every send(_, _, _) returned code { result == code }
  claim Job.new returned _ or result == 2 and Job.new failed _

  job = Job.new(chain, request) catch e { return complain(exit_code.refused, "{e}") }
  if options.dry_run {
    print(report.dry_run(job))
    return exit_code.done
  }

  with Adapter = SerialAdapter.new() { send(job, options.device(), options.baud) }
}

fn run_script(chain: Chain, file: Path, options: Options) -> u8 {
  // Nothing is sent or printed until the whole file has been accepted.
  claim before script.parse(described, parsed) {
    described == chain and last io.read_text returned read and read == parsed
  }

  claim before Console.print(_) { script.parse returned _ }
  claim before io.write_stdout(_) { script.parse returned _ }
  claim before send_script(sent, _, _) {
    not options.dry_run
      and send_script never called
      and last script.parse returned made
      and identical(made, sent)
  }

  // One that's accepted is sent unless it's a dry run, and the exit code is then `send_script`'s.
  claim not (script.parse returned _) or send_script called or result == 0 and options.dry_run
  claim every send_script(_, _, _) returned code { result == code }
  claim script.parse returned _ or result == 2 and (io.read_text failed _ or script.parse failed _)

  text = io.read_text(file) catch e { return complain(exit_code.refused, "{e.unquoted()}") }
  accepted = script.parse(chain, text) catch e { return complain(exit_code.refused, "{file}: {e}") }
  if options.dry_run {
    for step in accepted.steps {
      print(report.heading(step))
      if step.task is :send(request) { print(report.dry_run(script.job(accepted.chain, request))) }
    }

    return exit_code.done
  }

  with Adapter = SerialAdapter.new() { send_script(accepted, options.device(), options.baud) }
}

fn Options.device(self) -> Path {
  port = @port else panic("Options has a port unless it's a dry run")
  port.path()
}
