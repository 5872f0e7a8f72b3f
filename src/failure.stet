// Why the command couldn't do its job.
import io

pub table Fault | exit_code: u8 {
  bad_input     | 2
  output_failed | 3
}

pub data Failure { fault: Fault, message: Text }

pub fn bad_input(message: Str) -> Failure { Failure { fault: :bad_input, message } }

pub fn output_failed(e: io.Error) -> Failure {
  Failure { fault: :output_failed, message: e.unquoted() }
}
