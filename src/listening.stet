// Tells whether a process is listening for SIGUSR1, which means that it has a handler for it. That
// signal can end any other, so whatever can't be read from /proc counts as not listening.
import io
import unix { SignalKind }

// A set of the signals from 1 to 32, as Linux keeps it.
data Mask { bits: Int }

fn Mask.has(self, kind: SignalKind) -> Bool { ((@bits >> (kind.number - 1)) & 1) == 1 }

pub fn is_listening(pid: Int) -> Bool {
  status = io.read("/proc/{pid}/status") catch _ { return false }
  caught = caught_in(status) else return false
  caught.has(:usr1) and not is_only_for_cleanup(caught)
}

// SIGABRT is left out, since a script may ignore it.
const caught_for_cleanup: List<SignalKind> = [:ill, :trap, :bus, :fpe, :segv, :sys, :vtalrm]

// With an EXIT trap, bash catches nearly every fatal signal, only to run the trap and die. It
// leaves out SIGPROF, unlike a program that simply catches everything, as those in Go do.
fn is_only_for_cleanup(caught: Mask) -> Bool {
  caught_for_cleanup.all(kind => caught.has(kind)) and not caught.has(:prof)
}

// Reads a line such as "SigCgt:\t0000000000010200".
fn caught_in(status: [u8]) -> Mask? {
  line = try status.split('\n').first_where(each => each.starts_with("SigCgt:"))
  Mask { bits: try line.last_items(8).parse_digits(16) }
}
