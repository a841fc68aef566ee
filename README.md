# allowance

Linux limits the processor time of single processes. `allowance` gives one budget to a job and all
of its descendants, and holds back a reserve for the processes that save its results.

Build it with `stet release -o out/allowance`, which needs a C compiler, and keep the folder
`allowance.foreign` beside the program. It doesn't need root. In this example `yes` stands in for a
simulation:

    out/allowance --budget 3s --reserve 1s --saver gzip \
      sh -c 'seq 3000000 > results; yes > /dev/null & yes > /dev/null; wait; gzip -f results'

When the last process has gone, it prints a statement like this on standard error:

    allowance: the job exited with 0
    allowance: stopped for lack of time: yes (2)
    Used by                          Seconds  From reserve  Overrun
    yes, 2 processes                   2.140             -    0.160
      pid 25422                        1.070             -    0.060
      pid 25423                        1.070             -    0.100
    gzip, pid 25424                    0.490         0.490        -
    children of sh, between samples    0.110             -    0.090
    Spent 2.740 + granted 0.000 + free 0.510 = budget 3.000 + overrun 0.250

| Option | Meaning |
|-|-|
| `-b`, `--budget TIME` | Processor time for the whole job, such as `90s` or `2h` |
| `-r`, `--reserve TIME` | The part of the budget that only savers may use. The rest is *common time* |
| `-s`, `--saver NAME` | A process that saves results, as `ps -o comm` names it. Repeat it for each one, helpers included |
| `--interval TIME` | The time between samples, from `10ms` to `1s`. It's `100ms` by default |

It exits with 124 if the job overran or had a process stopped, and otherwise as the job's first
process did. 2 is a wrong command line, 125 a failure of the supervisor, 126 a program that can't be
run, and 127 one that wasn't found.

## How it works

Each sample finds the job's processes in /proc, books what they've used, takes back the unused
grants and makes new ones. A busy process gets about two seconds' worth at its pace, and an idle one
nothing. Its soft `RLIMIT_CPU` is moved to match, rounded up to a whole second.

When the common time is gone, the busy processes get SIGXCPU, and SIGKILL half a second later if
they carry on. One that only waits is spared, so a script can go on to start its saver. Savers run
until the reserve is gone too. NOTES.md has the finer rules.

The overrun is usually an interval or two on each busy processor. Where busy processes far outnumber
the processors, expect up to some 50 ms for each, or less if the job is started through `nice`.

It's meant for jobs that cooperate, and isn't a sandbox: any process can take a saver's name.

## Saving one file at a time

A script may run many short savers in turn, as `for f in parts/*; do gzip $f; done` and `find -exec`
do, and needn't be named. Samples can't show who owned such short processes, so their time is listed
as overrun, and the reserve stays free. But a job that's saving may overrun by as much as the
reserve, beyond the first second that any job gets. Then it's stopped.

**A job counts as saving while samples keep catching new savers:** at least one in each second in
which it uses any time. The limit is that it has to do little else:

- **Savers should be running for at least half of the time,** or each last for an interval. Savers
  of a few milliseconds are then all but sure to be caught. They can be missed if the script sleeps
  between them, or if they take under a millisecond on a crowded machine. A long `--interval` gives
  fewer chances.
- **The script may use half as much time as its children do,** from when the first saver is caught.
  Once it's 30 ms past that, it's stopped like any other busy process.
- **Other processes may be seen computing in no more than a second's worth of samples,** in all,
  after the common time has gone. Name any helper that takes 10 ms or more. A shorter one, such as
  `mv`, can't be told from the savers around it, and shares their overrun.

## Parents that ignore SIGCHLD

Linux discards the times of such a parent's children, so /proc only shows what a sample happens to
catch. `allowance` makes up the rest from a clock for the whole job, by `perf_event_open`.

**Without that clock, such a job can go far past its budget.** Linux refuses it in most containers,
and to ordinary users if `sysctl kernel.perf_event_paranoid` is above 2, as it may be on Debian and
Ubuntu. The statement then says so, as in `may have used more than is shown: children of python3`.
Set that to 2, or have the parent wait for its children.

A parent can also discard times by `SA_NOCLDWAIT`, which /proc doesn't show. That's only noticed
once a sample has seen one of its children with 10 ms or more, so shorter ones can go uncharged.

## What's proved

- Spent, granted and free time always add up to the budget plus the overrun, and the accounts add up
  to what's spent. There's no overrun while common time is left.
- All of the reserve is either free, or granted to or spent by a process with a saver's name. So
  nobody else's overrun shrinks it.
- A sample is charged for what the family's totals have beyond the time already counted, or for
  what its processes used themselves if that's more. So time that moves from a child to its parent's
  totals isn't charged again. Taking consistent samples, and remembering each process's last
  reading, are only tested.
- The supervisor never decides to stop a process while there's common time. Nor does it stop a saver
  while there's reserve, unless it's ending the whole job.
- The rule for one process warns it if it's busy without time, and kills it if it's still busy after
  its grace. It leaves alone one that's starting savers, if it has just reaped some children's time
  and used no more than half as much itself.
- The rule for a whole job doesn't end one that counts as saving before its overrun is more than the
  reserve or its budget is gone, and starts to end any job once the overrun is past that and the
  excused second. Noticing who is starting savers, and how soon other jobs are ended, are only
  tested.
- No grant is more than was asked for, and common time is only left free if every request was met.
  Turning time into a limit rounds it up by less than a second.

## What's only tested

- **Against a model of the kernel,** whose processes fork, exit and are reaped between any two reads
  of /proc: that the charges come to exactly the time used, and that strangers are left out.
- **By examples and generated jobs:** reading /proc's format, the size of slices, whose row time goes
  in, the statement, and that a job which keeps starting workers ends with a bounded overrun. Also
  that a series of savers of any length runs for as long as it fits, and ends if it's endless.
- **On real processes, by the scripts in test/** (which need Python 3 and `cc`): the limits that the
  kernel holds, signals, the terminal, orphans, short savers, and families of up to 2,000.

Nothing is proved about src/cpu_limit.c, which calls `prlimit`. It runs inside the supervisor, so
the proofs assume that it behaves. The report on processes that belong to another user isn't tested.
