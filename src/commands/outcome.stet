// How a command ends, and how it says what went wrong.
import io

pub table Outcome | exit_code: u8 {
  done            | 0
  rejected        | 1
  failed          | 2
}

pub fn complain(message: Str) { io.print_error("pedigree: {message}") }
