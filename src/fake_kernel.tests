// A model of Linux's process table, written from proc(5) and wait(2). Its processes can act between
// any two reads of /proc.
import ./job_clock { JobClock }
import ./proc { Proc, Stat }
import ./units { Millis, ProcessId }

pub const supervisor_pid = 5

// Each number picks one of the job's processes, counting from the oldest and wrapping around.
pub type Event =
  | fork(u8)
  | compute(u8, ticks: u8)
  | exit(u8)
  | start_reaping(u8)  // its parent's wait has claimed it, and hasn't yet added its time
  | finish_reaping(u8)
  | become_subreaper(u8)

pub shared type FakeKernel {
  pub job: List<Stat> = [],
  pub others: List<Stat> = [stat_of(1, parent: 0)],
  pub supervisor: Stat = stat_of(supervisor_pid, parent: 1),
  subreapers: Set<Int> = Set(),
  pub with_nocldwait: Set<Int> = Set(),  // these discard times too, and /proc doesn't show it
  forks: Int = 0,
  pub computed: Millis = 0,     // all the time that the job has really used
  pub clock_lead: Millis? = 0,  // how far the job's clock is ahead of that, through stolen time
  pub shows_stolen: Bool = true,
  pub upcoming_theft: Millis = 0,  // stolen at the next read of /proc

  // Each read of /proc is preceded by the next of these.
  pub upcoming: Deque<List<Event>> = Deque(),
}

pub fn stat_of(pid: Int, parent: Int, start_time: Int = 0) -> Stat {
  Stat { id: ProcessId { pid, start_time }, name: "p{pid}", parent }
}

// Returns a kernel in which the job's first process, 100, has just started.
pub fn kernel_with_job() -> FakeKernel {
  FakeKernel { job: [stat_of(100, parent: supervisor_pid)] }
}

pub fn FakeKernel.apply(edit self, event: Event) {
  if @job.is_empty() { return }
  match event {
    :fork(pick) => @fork(Int(pick) % @job.size)
    :compute(pick, ticks) => @compute(Int(pick) % @job.size, Int(ticks) * 10)
    :exit(pick) => @exit(Int(pick) % @job.size)
    :start_reaping(pick) => @start_reaping(Int(pick) % @job.size)
    :finish_reaping(pick) => @finish_reaping(Int(pick) % @job.size)
    :become_subreaper(pick) => @subreapers.add(@job[Int(pick) % @job.size].id.pid)
  }
}

// Takes the lowest free process ID from 90 up, so that IDs are reused, and children often come
// before their parents in a listing.
fn FakeKernel.fork(edit self, at: Int) {
  if @job[at].state is not :waiting { return }
  var pid = 90
  while @job.any(stat => stat.id.pid == pid) { pid += 1 }
  @forks += 1
  @subreapers.swap_remove(pid)
  @job.push(stat_of(pid, parent: @job[at].id.pid, start_time: @forks))
}

fn FakeKernel.compute(edit self, at: Int, amount: Millis) {
  if @job[at].state is not :waiting { return }
  @job[at].own += amount
  @computed += amount
}

pub fn FakeKernel.exit(edit self, at: Int) {
  pid = @job[at].id.pid
  is_in_wait = @job.any(stat => stat.parent == pid and stat.state is :being_reaped)
  if @job[at].state is not :waiting or is_in_wait { return }

  var adopter = @job[at].parent
  while adopter != supervisor_pid and not @subreapers.has(adopter) {
    adopter = @job[@position_of(adopter)].parent
  }

  @job[at].state = :finished
  for edit stat in @job {
    if stat.parent == pid { stat.parent = adopter }
  }
}

fn FakeKernel.start_reaping(edit self, at: Int) {
  if @job[at].state is :finished and @job[at].parent != supervisor_pid {
    @job[at].state = :being_reaped
  }
}

pub fn FakeKernel.finish_reaping(edit self, at: Int) {
  if @job[at].state is :waiting or @job[at].parent == supervisor_pid { return }
  child = @job.remove(at)
  edit parent = @job[@position_of(child.parent)]
  is_discarded = parent.ignores_sigchld or @with_nocldwait.has(parent.id.pid)
  if not is_discarded { parent.reaped += child.own + child.reaped }
}

// Has the supervisor wait for its finished children.
pub fn FakeKernel.reap_orphans(edit self) {
  for at in reverse 0..@job.size {
    if @job[at].state is :finished and @job[at].parent == supervisor_pid {
      child = @job.remove(at)
      @supervisor.reaped += child.own + child.reaped
    }
  }
}

fn FakeKernel.position_of(self, pid: Int) -> Int {
  @job.find_where(stat => stat.id.pid == pid) else panic("a parent outlives its children")
}

fn FakeKernel.next_read(edit self) -> List<Stat> {
  if edit @clock_lead is some(lead) { lead += replace(edit @upcoming_theft, 0) }
  if @upcoming.pop_front() is some(events) {
    for event in events { @apply(event) }
  }

  [@supervisor] + @others + @job
}

pub FakeKernel is Proc {
  fn pids(edit self) -> Proc.pids { :ok(@next_read().map(stat => stat.id.pid).sorted()) }

  fn stat(edit self, pid: Int) -> Proc.stat {
    machine = @next_read()
    :ok(copy machine.first_where(stat => stat.id.pid == pid))
  }

  fn stolen(self) -> Proc.stolen {
    :ok(if @shows_stolen { @clock_lead } else { none })
  }
}

pub FakeKernel is JobClock {
  fn start(self) {}
  fn read(self) -> Size? { Size(@computed + try @clock_lead) }
}
