// Writes the command's results and its messages.
import io
import system

// This is only for a dry run, since a closed pipe ends the program.
pub fn print(text: Str) { Console.print(text.trim_suffix("\n")) }

// Prints for a run that uses the board, which has to go on whatever becomes of its output.
pub type Printer { pub readonly has_lost_output: Bool }

pub fn Printer.new() -> Printer { Printer { has_lost_output: false } }

// Nothing is held back, so a run that's killed shows how far it got.
pub fn Printer.print(edit self, text: Str) {
  io.write_stdout(text) catch _ { @has_lost_output = true }
}

pub fn complain(exit_code: u8, message: Str) -> u8 {
  io.report(exit_code, "scanchain: {system.unquoted_line(message)}")
}
