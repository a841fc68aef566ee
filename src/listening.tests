import system { FakeDisk }

with Fs, Disk, FileInfo, FileControl = FakeDisk.new()

const no_signals = "0000000000000000"
const only_usr1 = "0000000000000200"

// The name looks like one of the other lines.
fn status(caught: Str = no_signals, ignored: Str = no_signals) -> List<u8> {
  concat([
    "Name:\tSigCgt: 200\nState:\tS (sleeping)\nSigBlk:\t{no_signals}\n",
    "SigIgn:\t{ignored}\nSigCgt:\t{caught}\n",
  ])
}

// The signals that some kinds of program catch.
table Program        | caught: Str        | listens: Bool {
  sleep              | "0000000000000000" | false
  script             | "0000000000010002" | false
  script_with_trap   | "0000000000010202" | true
  timeout            | "0000000000016007" | false
  bash_with_cleanup  | "0000000043817ef9" | false
  fortran_simulation | "0000000041800efc" | true
  catching_all       | "fffffffe7ffbfeff" | true
}

test "a handler counts, unless it's only there for bash's EXIT trap" {
  program = each(Program.all)
  Fs.files["/proc/42/status"] = status(program.caught)
  expect is_listening(42) == program.listens
}

test "a process that ignores the signal, or has gone, isn't listening" {
  Fs.files["/proc/42/status"] = status(ignored: only_usr1)
  expect not is_listening(42) and not is_listening(43)
}
