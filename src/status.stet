// How a process ended, and the exit codes that are this program's own.

pub type Status = exited(Int) | killed(Int)

// As a shell reports it.
pub fn Status.code(self) -> u8 {
  match self {
    :exited(code) => u8(code)
    :killed(signal) => u8(128 + signal)
  }
}

// These are the exit codes of timeout(1). For a wrong command line, std/cli exits with 2.
pub table OwnExit   | code: u8 {
  out_of_time       | 124
  supervisor_failed | 125
  not_runnable      | 126
  not_found         | 127
}
