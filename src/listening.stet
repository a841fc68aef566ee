// Tells whether a process is listening for SIGUSR1. That signal ends one that isn't, so whatever
// can't be read from /proc counts as not listening.
import io
import unix { SignalKind }

// A set of the signals from 1 to 32, as Linux keeps it.
data Mask { bits: Int }

fn Mask.has(self, kind: SignalKind) -> Bool { ((@bits >> (kind.number - 1)) & 1) == 1 }

pub fn is_listening(pid: Int) -> Bool {
  caught = mask_in(read("/proc/{pid}/status"), "SigCgt:") else return false
  caught.has(:usr1) and not is_only_for_cleanup(caught)
}

const caught_for_cleanup: List<SignalKind> = [:ill, :trap, :abrt, :bus, :fpe, :segv, :sys, :vtalrm]

// With an EXIT trap, bash catches nearly every fatal signal, only to run the trap and die. It
// leaves out SIGPROF, unlike a program that simply catches everything, as those in Go do.
fn is_only_for_cleanup(caught: Mask) -> Bool {
  caught_for_cleanup.all(kind => caught.has(kind)) and not caught.has(:prof)
}

// Reads a line such as "SigCgt:\t0000000000010200".
fn mask_in(text: [u8], label: Str) -> Mask? {
  digits = try field(text, label)
  Mask { bits: try digits.last_items(8).parse_digits(16) }
}

fn field(text: [u8], label: Str) -> [u8]? {
  for line in text.split('\n') {
    if line.strip_prefix(label) is some(value) { return value.trim() }
  }

  none
}

// The file is empty if the process has gone, or is hidden from this user.
fn read(path: Path) -> List<u8> {
  io.read(path) catch _ { [] }
}
