import system { FakeDisk }

with Fs, Disk, FileInfo, FileControl = FakeDisk.new()

const no_signals = "0000000000000000"
const only_usr1 = "0000000000000200"
const all_signals = "fffffffe7ffbfeff"

// The name looks like one of the other lines.
fn status(
  caught: Str = no_signals,
  ignored: Str = no_signals,
  blocked: Str = no_signals,
) -> List<u8> {
  concat([
    "Name:\tSigCgt: 200\nState:\tS (sleeping)\nSigBlk:\t{blocked}\n",
    "SigIgn:\t{ignored}\nSigCgt:\t{caught}\n",
  ])
}

// The signals that some kinds of program catch.
table Program        | caught: Str        | listens: Bool {
  sleep              | "0000000000000000" | false
  script             | "0000000000010002" | false
  script_with_trap   | "0000000000010202" | true
  timeout            | "0000000000016007" | false
  bash_with_cleanup  | "0000000043817ef9" | false
  bash_ignoring_abrt | "0000000043817ed9" | false
  fortran_simulation | "0000000041800efc" | true
  catching_all       | "fffffffe7ffbfeff" | true
}

test "a handler counts, unless it's only there for bash's EXIT trap" {
  program = each(Program.all)
  Fs.files["/proc/42/status"] = status(program.caught)
  expect is_listening(42) == program.listens
}

test "a process that ignores the signal, or has gone, isn't listening" {
  Fs.files["/proc/42/status"] = status(ignored: only_usr1)
  expect not is_listening(42) and not is_listening(43)
}

// Only a handler is sure to keep the signal from ending a process, whatever its threads do next.
test "a process is only listening if it has a handler, whatever it blocks, ignores or waits for" (
  caught: u32,
  ignored: u32,
  blocked: u32,
) {
  is_usr1_blocked = each(true, false)
  thread = status(
    caught: Int(caught).hex(16),
    ignored: Int(ignored).hex(16),
    blocked: (Int(blocked) | if is_usr1_blocked { 0x200 } else { 0 }).hex(16),
  )

  Fs.files["/proc/42/status"] = thread

  // The program doesn't read these, and mustn't go by them. It once took a thread that blocks the
  // signal, or is in sigwait, for a listener, and notice killed simulations that weren't.
  Fs.files["/proc/42/task/42/status"] = thread
  Fs.files["/proc/42/task/42/wchan"] = copy each("0", "do_sigtimedwait").bytes
  if is_listening(42) { expect (caught & 0x200) != 0 }
}

test "a handler counts even while the signal is blocked" {
  Fs.files["/proc/42/status"] = status(caught: only_usr1, blocked: each(only_usr1, all_signals))
  expect is_listening(42)
}
