// What /proc says about the machine's processes.
import io
import system
import unix { FileInfo }
import ./exact_time { ExactTime }
import ./units { Micros, Millis, ProcessId }

// /proc counts processor time in hundredths of a second (USER_HZ), whatever the kernel's own rate.
pub const tick = 10

// SIGCHLD is signal 17.
const sigchld_bit = 1 << 16

// Linux's PF_FORKNOEXEC, which a process has from its fork until its first exec.
const only_forked_bit = 0x40

pub type State =
  | running       // on a processor, or waiting for one
  | waiting       // asleep or paused
  | finished      // a zombie, whose times are final
  | being_reaped  // its time may or may not be in its parent's totals yet

// The parts of /proc/PID/stat that matter here.
pub data Stat {
  id: ProcessId,
  name: Text,
  parent: Int,
  group: Int = 0,
  foreground_group: Int = -1,  // of its terminal, or -1 if it has none
  state: State = :waiting,
  own: Millis = 0,  // used by all of its threads
  reaped: Millis = 0,  // used by the finished children that it has waited for, and by theirs
  rounded_off: Micros = 0,  // what `own` leaves out, once it has finished
  ignores_sigchld: Bool = false,  // so Linux discards its children's times as they finish

  // It has been forked, and has yet to exec, go to sleep or use any time that shows.
  is_fresh_fork: Bool = false,
}

pub fn Stat.total(self) -> Millis { @own + @reaped }
pub fn Stat.is_in_foreground(self) -> Bool { @group == @foreground_group }

pub port Proc {
  pids() readonly within forever -> ok(List<Int>) | failed(io.Error)
  stat(pid: Int) readonly within forever -> ok(Stat?) | failed(io.Error)
  stolen() readonly within forever -> Millis?
}

// Lists every process, in no particular order.
pub fn pids() -> List<Int> {
  match Proc.pids() {
    :ok(found) => found
    :failed(e) => fail e
    :timed_out | :canceled | :malformed => fail io.error("/proc", :busy)
  }
}

// Returns none if there's no such process, or if it's hidden from this user.
pub fn stat(pid: Int) -> Stat? {
  match Proc.stat(pid) {
    :ok(found) => found
    :failed(e) => fail e
    :timed_out | :canceled | :malformed => fail io.error("/proc/{pid}/stat", :busy)
  }
}

// All the time that interrupts and a hypervisor have taken from the machine, if /proc says.
pub fn stolen() -> Millis? {
  :ok(total) = Proc.stolen() else return none
  total
}

// Reads the columns irq, softirq and steal from the first line of /proc/stat.
fn parse_stolen(text: [u8]) -> Millis? {
  ["cpu", _, _, _, _, _, irq, softirq, steal, ..] = text.cut('\n').0.words().list() else return none
  parse_time([irq, softirq, steal])
}

// Returns none if the line isn't in the format of proc_pid_stat(5).
pub fn parse_stat(line: [u8]) -> Stat? {
  // A process chooses its own name, which may hold spaces and parentheses.
  (pid, from_name) = line.cut('(')
  (name, after_name) = (try from_name).cut_last(')')
  fields = (try after_name).words().list()
  if fields.size < 31 { return none }

  own = try parse_time(fields[11..13])
  is_only_forked = ((try fields[6].to_int()) & only_forked_bit) != 0
  Stat {
    id: ProcessId { pid: try pid.trim().to_int(), start_time: try fields[19].to_int() },
    name: system.decode_file_name(name),
    parent: try fields[1].to_int(),
    group: try fields[2].to_int(),
    foreground_group: try fields[5].to_int(),
    state: state_of(fields[0][0], threads: try fields[17].to_int()),
    own,
    reaped: try parse_time(fields[13..15]),
    ignores_sigchld: ((try fields[30].to_int()) & sigchld_bit) != 0,
    is_fresh_fork: is_only_forked and own == 0 and fields[0][0] is 'R' | 'D',
  }
}

fn state_of(letter: u8, threads: Int) -> State {
  if letter == 'X' or threads == 0 { return :being_reaped }
  if letter == 'R' { return :running }

  // A process also shows as a zombie if its first thread has exited and the others carry on.
  if letter == 'Z' and threads == 1 { :finished } else { :waiting }
}

// Adds up columns that count ticks.
fn parse_time(columns: [[u8]]) -> Millis? {
  var ticks = 0
  for column in columns { ticks = try ticks.checked_add(try column.to_int()) }
  Millis.of(try ticks.checked_mul(tick))
}

type ProcFolder {}

default Proc = ProcFolder {}

ProcFolder is Proc {
  fn pids(self) -> Proc.pids {
    names = io.list_names("/proc") catch e { return :failed(e) }
    :ok(names.filter_map(name => name.to_int()))
  }

  fn stat(self, pid: Int) -> Proc.stat {
    // A live process can seem to be gone for an instant, when one of its later threads calls exec.
    // So anything but a plain answer gets a second look.
    first_look = look_up(pid)
    is_plain = first_look is :ok(some(found)) and found.state is not :being_reaped
    if is_plain { first_look } else { look_up(pid) }
  }

  fn stolen(self) -> Proc.stolen {
    text = io.read("/proc/stat") catch _ { return :ok(none) }
    :ok(parse_stolen(text))
  }
}

fn look_up(pid: Int) -> Proc.stat {
  path: Path = "/proc/{pid}/stat"
  FileInfo.forget_causes()
  line = io.read(path) catch e {
    // ESRCH means that the process went away after its file was found.
    went_away = FileInfo.take_cause(e.reason)?.name() == "ESRCH"
    return if went_away or e.reason is :missing | :denied { :ok(none) } else { :failed(e) }
  }

  var found = parse_stat(line) else return :failed(io.error(path, :invalid))
  if found.state is :finished { found.rounded_off = rounded_off(found) }
  :ok(found)
}

// User and system time each lose less than a tick. Any other answer is for a process that has been
// reaped since `finished` was read, and whose process ID may be another's.
fn rounded_off(finished: Stat) -> Micros {
  exact = ExactTime.used_by(finished.id.pid) else return 0
  rest = exact - 1000 * finished.own
  if 0 <= rest < 2 * 1000 * tick { rest } else { 0 }
}
