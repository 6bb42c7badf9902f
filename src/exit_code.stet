// Every exit code that the command chooses. README.md says what each one means.
import ./outcome { Failure }

pub const done: u8 = 0
const failed_check: u8 = 1
pub const refused: u8 = 2
const adapter_failed: u8 = 3
const unconfirmed: u8 = 4
const failed_check_after_write: u8 = 5
const adapter_failed_after_write: u8 = 6
pub const output_lost: u8 = 7

// `has_written` is whether an earlier step of a script wrote a data register.
pub table for_failure(failure: Failure, has_written: Bool) -> u8 {
  :wrong_path(_) or :failed_check(_, _) | false => failed_check
  :wrong_path(_) or :failed_check(_, _) | true  => failed_check_after_write
  :adapter_failed(_)                    | false => adapter_failed
  :adapter_failed(_)                    | true  => adapter_failed_after_write
  :unconfirmed(_)                       | _     => unconfirmed
}
