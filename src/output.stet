// Writes the command's results and its messages.
import io
import system

pub fn print(text: Str) { Console.print(text.trim_suffix("\n")) }

pub fn complain(exit_code: u8, message: Str) -> u8 {
  io.report(exit_code, "scanchain: {system.unquoted_line(message)}")
}
