// scanchain CHAIN read DEVICE REGISTER
// scanchain CHAIN write DEVICE REGISTER VALUE
import cli
import io
import system
import ./description
import ./plan { Plan, Request }
import ./report

// Reads or writes a register of one device on a scan chain.
data Options {
  chain: cli.File,  // the file that describes the chain
  command: Command,
  dry_run: Bool,  // print the frames, and send nothing
} where dry_run, "--dry-run is needed"

type Command =
  | read(device: Text, register: Text)                // print a register's value
  | write(device: Text, register: Text, value: Text)  // give a register a new value

Options is cli.Cli {
  chain as "CHAIN", command as "COMMAND", dry_run as "-n --dry-run"
}

const exit_refused: u8 = 2

fn Command.request(self) -> Request {
  match self {
    :read(device, register) => Request { device, register }
    :write(device, register, value) => Request { device, register, new_value: value }
  }
}

fn complain(exit_code: u8, message: Str) -> u8 {
  io.report(exit_code, "scanchain: {system.unquoted_line(message)}")
}

fn print(text: Str) { Console.print(text.trim_suffix("\n")) }

fn main() -> u8 {
  options = cli.read<Options>("scanchain") catch e { return cli.report(e) }
  text = io.read_text(options.chain.path()) catch e {
    return complain(exit_refused, "{e.unquoted()}")
  }

  chain = description.parse(text) catch e {
    return complain(exit_refused, "{options.chain.text()}: {e}")
  }

  planned = Plan.new(chain, options.command.request()) catch e {
    return complain(exit_refused, "{e}")
  }

  print(report.dry_run(planned))
  0
}
