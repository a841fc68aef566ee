import system { FakeDisk }

fn line(name: Str, state: Str = "S", threads: Int = 1, ignored: Int = 0) -> Text {
  "42 ({name}) {state} 7 42 7 0 -1 4194304 101 0 0 0 150 25 300 4 20 0 {threads} 0 3575 3133440 387"
    + " 18446744073709551615 1 1 0 0 0 0 65536 {ignored} 65536 0 0 0 17 3 0 0 0 0 0\n"
}

expect parse_stat(line("sim", "R")) == Stat {
  id: ProcessId { pid: 42, start_time: 3575 },
  name: "sim",
  parent: 7,
  group: 42,
  foreground_group: -1,
  state: :running,
  own: 1750,
  reaped: 3040,
}

test "a name can't pass for other fields" {
  name = each("", "a b", ") R 1 1 1 (", "((", "two\nlines")
  found = parse_stat(line(name)) else panic("the line is valid")
  expect (found.name, found.parent, found.own) == (name, 7, 1750)
}

test "a zombie is only finished when its last thread is" {
  expect parse_stat(line("a", "Z"))?.state == :finished
  expect parse_stat(line("a", "Z", threads: 3))?.state == :waiting
  expect parse_stat(line("a", "Z", threads: 0))?.state == :being_reaped
  expect parse_stat(line("a", "X"))?.state == :being_reaped
}

test "ignoring SIGCHLD is told from blocking it, catching it and ignoring the others" {
  expect parse_stat(line("a", ignored: 0x1_1000))?.ignores_sigchld == true
  expect parse_stat(line("a", ignored: 0x7ffe_ffff))?.ignores_sigchld == false
}

test "a fork is fresh until it execs, sleeps or uses time" {
  (state, flags, times, is_fresh) = each(
    ("R", "4194368", "0 0", true),
    ("D", "4194368", "0 0", true),
    ("S", "4194368", "0 0", false),
    ("R", "4194304", "0 0", false),
    ("R", "4194368", "0 1", false),
  )

  changed = line("a", state).replace("4194304", flags).replace("150 25", times)
  expect parse_stat(changed)?.is_fresh_fork == is_fresh
}

test "a damaged line doesn't crash the parser" (position: u8, new_byte: u8?) {
  var damaged = line("sim").into_bytes()
  index = Int(position) % damaged.size
  if new_byte is some(byte) { damaged[index] = byte } else { damaged.truncate(index) }
  _ = parse_stat(damaged)
}

expect parse_stolen("cpu  52973 3038 9497 160478 244 1 745 25353 0 0\ncpu0 1 2 3 4 5 6 7 8")
  == 260_990

expect parse_stolen("cpu  1 2 3 4\ncpu0 1 2 3 4") is none

fn disk_with_processes() -> FakeDisk {
  var disk = FakeDisk.new()
  disk.files["/proc/42/stat"] = line("sim").into_bytes()
  disk.files["/proc/43/stat"] = copy "43 (cut short) S".bytes
  disk.files["/proc/uptime"] = []
  disk
}

test "a missing process is none, and an unreadable one is a failure"
    with Fs, Disk, FileInfo, FileControl = disk_with_processes() {
  expect pids().sorted() == [42, 43]
  expect stat(42)?.name == "sim"
  expect stat(44) is none
  expect stat(43) fails io.Error { reason: :invalid, .. }
}

test "only a finished process has its exact time read, and only a likely answer is believed"
    with Fs, Disk, FileInfo, FileControl = disk_with_processes() {
  expect stat(42)?.rounded_off == 0 and ExactTime.used_by never called

  (exact, rest) = each((1_756_400, 6400), (1_769_999, 19_999), (1_770_000, 0), (300, 0))
  Fs.files["/proc/42/stat"] = line("sim", "Z").into_bytes()
  ExactTime.used_by.answer_next(Size(exact))
  expect stat(42)?.rounded_off == rest
}
