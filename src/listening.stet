// Tells whether a process is listening for SIGUSR1. That signal ends one that isn't, so whatever
// can't be read from /proc counts as not listening.
import io
import unix { SignalKind }

// A set of the signals from 1 to 32, as Linux keeps it.
data Mask { bits: Int }

fn Mask.has(self, kind: SignalKind) -> Bool { ((@bits >> (kind.number - 1)) & 1) == 1 }

// What one thread does about the signal, in a process that has no handler for it.
type Stance =
  | exposed     // would be ended by it, and its whole process too
  | listening   // has singled it out, to collect it when it likes
  | blocks_all  // as a shell does around each command that it starts
  | in_sigwait  // where Linux shows the signals that it waits for as neither caught nor blocked
  | gone

pub fn is_listening(pid: Int) -> Bool {
  caught = mask_in(read("/proc/{pid}/status"), "SigCgt:") else return false
  if caught.has(:usr1) { return not is_only_for_cleanup(caught) }

  var stances = Set<Stance>()
  for thread in list("/proc/{pid}/task") {
    stance = stance_of("/proc/{pid}/task/{thread}")
    if stance is :exposed { return false }
    stances.add(stance)
  }

  // Threads inherit their masks, so one in sigwait is after this signal if another blocks it.
  stances.has(:listening)
    or (stances.has(:blocks_all) and (stances.has(:in_sigwait) or has_signalfd(pid)))
}

const caught_for_cleanup: List<SignalKind> = [:ill, :trap, :abrt, :bus, :fpe, :segv, :sys, :vtalrm]

// With an EXIT trap, bash catches nearly every fatal signal, only to run the trap and die. It
// leaves out SIGPROF, unlike a program that simply catches everything, as those in Go do.
fn is_only_for_cleanup(caught: Mask) -> Bool {
  caught_for_cleanup.all(kind => caught.has(kind)) and not caught.has(:prof)
}

fn stance_of(thread: Path) -> Stance {
  status = read("{thread}/status")
  blocked = mask_in(status, "SigBlk:") else return :gone
  if field(status, "State:") is some(['Z' | 'X', ..]) { return :gone }

  is_wholesale = blocked.has(:pwr)  // Hardly any program names that one.
  if blocked.has(:usr1) {
    return if is_wholesale { :blocks_all } else { :listening }
  }

  if not read("{thread}/wchan").contains("sigtimedwait") { return :exposed }
  if is_wholesale { :listening } else { :in_sigwait }
}

fn has_signalfd(pid: Int) -> Bool {
  list("/proc/{pid}/fdinfo").any(descriptor => {
    mask_in(read("/proc/{pid}/fdinfo/{descriptor}"), "sigmask:") is some(mask) and mask.has(:usr1)
  })
}

// Reads a line such as "SigCgt:\t0000000000010200".
fn mask_in(text: [u8], label: Str) -> Mask? {
  digits = try field(text, label)
  Mask { bits: try digits.last_items(8).parse_digits(16) }
}

fn field(text: [u8], label: Str) -> [u8]? {
  for line in text.split('\n') {
    if line.strip_prefix(label) is some(value) { return value.trim() }
  }

  none
}

// These are empty if the process has gone, or is hidden from this user.
fn read(path: Path) -> List<u8> {
  io.read(path) catch _ { [] }
}

fn list(folder: Path) -> List<Text> {
  io.list_names(folder) catch _ { [] }
}
