# allowance

Linux limits the processor time of single processes. `allowance` gives one budget to a job and all
of its descendants, and holds back a reserve for saving its results.

Build it with `stet release -o out/allowance`, which needs a C compiler, and keep the folder
`allowance.foreign` beside the program. It doesn't need root. In this example `yes` stands in for a
simulation:

    out/allowance --budget 3s --reserve 1s --saver gzip \
      sh -c 'seq 3000000 > results; yes > /dev/null & yes > /dev/null; wait; gzip -f results'

When the last process has gone, it prints a statement like this on standard error:

    allowance: the job exited with 0
    allowance: stopped for lack of time: yes (2)
    Used by                          Seconds  From reserve  Overrun
    yes, 2 processes                   2.140             -    0.160
      pid 25422                        1.070             -    0.060
      pid 25423                        1.070             -    0.100
    gzip, pid 25424                    0.490         0.490        -
    children of sh, between samples    0.110             -    0.090
    Spent 2.740 + granted 0.000 + free 0.510 = budget 3.000 + overrun 0.250

| Option | Meaning |
|-|-|
| `-b`, `--budget TIME` | Processor time for the whole job, such as `90s` or `2h` |
| `-r`, `--reserve TIME` | The part of the budget that only savers and the final command may use. The rest is *common time* |
| `-s`, `--saver NAME` | A process that saves results, as `ps -o comm` names it. Repeat it for each one, helpers included |
| `-f`, `--finally COMMAND` | The *final command*, a shell command that saves results however the job ended. There can only be one |
| `--notice TIME` | Send SIGUSR1 to the job's listeners when this much common time is left. It's at least `1ms`, and less than the common time |
| `--interval TIME` | The time between samples, from `10ms` to `1s`. It's `100ms` by default |

`--reserve` goes with `--saver`, `--finally` or both.

It exits with 124 if a process was stopped for lack of time, if Spent is more than the whole budget,
or if no time was left to run the final command. Otherwise it exits as the job's first process did,
even if there's an overrun, or as the final command did if that's 0. 2 is a wrong command line, 125
a failure of the supervisor, 126 a program that can't be run, and 127 one that wasn't found.

## The final command

A named saver only helps if your script lives to start it. With `--finally`, allowance starts it:

    out/allowance -b 2h -r 1m --finally 'tar czf out.tgz results' ./sweep.sh

The *work* is the job's first process and its descendants. The final command starts once, when the
last of those has gone, whether the work succeeded, failed, ran out of time or was asked to stop. It
isn't run if the work couldn't be started, or if neither common time nor reserve is left.

- **It's run by `/bin/sh -c`,** with the folder, environment, terminal and open files that the work
  started with. `ALLOWANCE_EXIT` holds the code that allowance would have exited with, so that you
  can mark partial results.
- **It and all of its descendants may use all the time that's left,** common time first, however
  much the work overran. They needn't be named, and may be as short as you like. Once that time is
  gone, they're stopped like any job without budget.
- **If no saver is named,** what's left of the work is killed a second after the common time has
  gone, idle or not. If one is, it draws on the reserve first, and idle work may wait for it.
- **A request to stop** only reaches the final command if it comes after that has started. So one
  Ctrl-C stops the work and saves its results. If allowance is killed, nothing is saved.
- **Allowance doesn't take the terminal's foreground back for it.** Work that takes the foreground,
  as an interactive shell does, and is then killed, leaves it in the background. It can still write,
  but Ctrl-C doesn't reach it, and reading the terminal suspends the job until `fg`.

The statement has all of its family's time in one row, `final command`, and says how it ended:

    allowance: the job was ended by signal 9
    allowance: the final command exited with 0

## Notice

SIGXCPU leaves half a second, which may be too little for a checkpoint. To hear sooner:

    out/allowance -b 2h -r 1m --notice 30s -f 'tar czf out.tgz results' ./sweep.sh

At the first sample that finds 30 s or less of the common time unspent, granted or not, each process
of the work that's *listening* for SIGUSR1 is sent it, wherever it is in the family. That happens
once in a run. A process that starts later gets none, and nor does the final command's family.

Notice buys no time, and doesn't change the exit code. It's in processor time for the whole family,
so allow for every simulation's checkpoint, for whatever else keeps computing, and for an interval
on each processor, or more if busy threads hold up the supervisor (see below). Unless the work had
gone by that sample, the statement has one of these lines, the second if nobody was sent it:

    allowance: the work was given notice
    allowance: notice was due, but nothing was listening

**A process is listening only if it has a handler for SIGUSR1.** The signal could end any other, so
those aren't sent it, and your scripts and their helpers needn't trap it. A program that blocks it,
and collects it by `sigwait`, `signalfd` or polling, has to set a handler too. The rule has limits:

- **Any handler counts, whatever it's for.** Notice kills a program under `valgrind`, unless that
  program has a handler of its own. `node` opens its debugger's port to every user of the machine,
  unless its script handles the signal. `make` starts to print its debugging output, and `xargs`
  runs one more command at a time. `dd` prints its progress, and `perf stat` stops measuring. Leave
  out `--notice` if that would hurt, or use a shell's loop in place of `xargs`. If a launcher such
  as `mpirun` passes the signal on, its children hear it from there as well.
- **A bash script that looks as if it has an EXIT trap gets no notice,** even if it traps USR1 too.
  Without that second trap the signal would end it, and the two look the same. A script also looks
  like that once it has had an EXIT trap, or has used `read -t` or `trap -p`. What it starts still
  gets notice, so listen there, or use `sh`.
- **Nor does a program that catches the same signals as such a script:** SIGILL, SIGTRAP, SIGBUS,
  SIGFPE, SIGSEGV, SIGSYS and SIGVTALRM, but not SIGPROF. Have it catch that one too.
- **A process that drops its handler just as it's sent,** as by `exec`, is ended by it.

Allowance itself carries on after SIGUSR1 or SIGUSR2, and passes neither on. So a script may run
`kill -USR1 0`, and a job may have another allowance inside it. The work and the final command
ignore either signal only if allowance was started ignoring it.

## How it works

Each sample finds the job's processes in /proc, books what they've used, takes back the unused
grants and makes new ones. A busy process gets about two seconds' worth at its pace, and an idle one
nothing. Its soft `RLIMIT_CPU` is moved to match, with a margin of a few seconds.

When the common time is gone, the busy processes get SIGXCPU, and SIGKILL half a second later if
they carry on. One that only waits is spared, unless the overrun goes on for over a second, so a
script can go on to start its saver. Savers run until the reserve is gone too. NOTES.md has the
finer rules.

The overrun is usually an interval or two on each busy processor. Where busy processes far outnumber
the processors, expect up to some 50 ms for each, or less if the job is started through `nice`.

Linux stops a process at its limit even if there's budget left, and the statement doesn't name it.
That happens if several hundred busy threads hold up the supervisor, so start such a job through
`nice`. It also happens within seconds to another user's process, whose limit can't be raised, and
to any busy process if the supervisor is frozen, as by SIGSTOP.

Only the work and the final command's family are the job's. If `allowance` is started with
children of its own, as by `monitor & exec allowance ...` or `2> >(tee log)`, or as a container's
first process, it could be handed other people's orphans. So it runs the supervisor in a second
process, and stays in *front* of that. You signal it and wait for it as usual. The variable
`ALLOWANCE_FRONT_PIPE` is reserved for those two.

It's meant for jobs that cooperate, and isn't a sandbox: any process can take a saver's name.

## Saving one file at a time

A script may run many short savers in turn, as `for f in parts/*; do gzip $f; done` and `find -exec`
do, and needn't be named. What samples see of each saver comes from the reserve. They can't show who
owned the rest, so that's listed as overrun, and the statement shows that much of the reserve as
free. But the two are added up: a series of savers gets the reserve's worth in all, however long
each one lasts, beyond its first second of overrun. So endless saving is stopped at the reserve plus
about a second on each busy processor, or two if the script is itself a saver. What other processes
are seen to overrun isn't taken from that.

**A job counts as saving while samples keep catching savers** that are new or draw on the reserve:
at least one in each second in which anything but a saver uses time. The limit is that it has to do
little else:

- **Savers should be running for at least half of the time,** or each last for an interval. Savers
  of a few milliseconds are then all but sure to be caught. They can be missed if the script sleeps
  between them, or if they take under a millisecond on a crowded machine. A long `--interval` gives
  fewer chances.
- **The script may use half as much time as its children do,** from when the first saver is caught.
  Once it's 30 ms past that, it's stopped like any other busy process. Its share can't be saved up,
  so it has to take less than 30 ms between one saver and the next. A script that ignores SIGCHLD
  needs the job's clock for this (see below), and one that uses `SA_NOCLDWAIT` only gets its share
  once that has been noticed. Either can wait for its savers instead.
- **Other processes may be seen computing in no more than a second's worth of samples,** in all,
  after the common time has gone. Name any helper that takes 10 ms or more. A shorter one, such as
  `mv`, can't be told from the savers around it, and shares their overrun. So if another script
  keeps starting workers, the job is ended, and the saving script is killed too unless it's named.

## Parents that ignore SIGCHLD

Linux discards the times of such a parent's children, so /proc only shows what a sample happens to
catch. `allowance` makes up the rest from a clock for the whole job, by `perf_event_open`.

**Without that clock, such a job can go far past its budget.** Linux refuses it in most containers,
and to ordinary users if `sysctl kernel.perf_event_paranoid` is above 2, as it may be on Debian and
Ubuntu. The job runs all the same, and the statement has a warning such as `may have used more than
is shown: children of python3`. Set that to 2, or have the parent wait for its children. Every job
asks for the clock, so a systemd unit with a `SystemCallFilter` has to allow that call, or set
`SystemCallErrorNumber`. The clock misses the end of each child's exit, which for Python is about a
millisecond.

A parent can also discard times by `SA_NOCLDWAIT`, which /proc doesn't show. That's noticed when a
child's time goes missing between two samples, or when the clock is about a second ahead of /proc.
Without the clock, children of under 10 ms go uncharged, and there's no warning.

## Children that aren't collected

/proc rounds off up to 20 ms of each process's time, so a short child shows nothing there until its
parent waits for it. A finished child's own time is read exactly instead, with or without the job's
clock. So a driver that never collects its children gets notice on time, and is stopped within about
a second of when it would be otherwise. That second stretches with the samples, to two if there are
10,000 such children.

**Two kinds of short process are only seen by the job's clock:** those that stay alive and idle, and
those that an uncollected child has itself waited for. Thousands of them can take a job far past its
budget where Linux refuses the clock, with no warning. Even with it, half a second goes uncharged
until they're collected, and so does the time that a process takes to exit. With Python children of
6 ms, a job spent 18 s of 12 s. Have the driver wait for its children.

## Known limits

These are besides those given above.

| What happens | A way around it |
|-|-|
| Ctrl-C also ends a `tee` that the output is piped to, so a final command dies as soon as it prints | Use `tee -i` |
| Ctrl-C doesn't end a shell's loop of jobs, since allowance exits with 130 | Write `allowance ... \|\| break` |
| Under `flock` or `xargs`, Ctrl-C comes twice if it's within an interval of bringing a running job to the foreground | Wait a moment after `fg` |
| `timeout` signals the whole group, and allowance then passes that on too. It can kill a saver that a TERM trap has just started | Use `--finally` |
| In a terminal's foreground, and for two intervals afterward, `kill -INT` or `-QUIT` to allowance alone doesn't reach its own process group | Use the key, or `kill -TERM` |
| `kill -TSTP` to allowance alone, in the foreground or just as it's resumed, doesn't pause the job. Linux then stops that at its limit | Use Ctrl-Z, or signal the process group |
| If an orphan dies while a debugger holds it, nothing is supervised until the debugger lets go. Linux stops busy processes at their limits meanwhile | Detach before you kill it |
| Workers that are only lightly busy can take over a second to stop, and then the script that waits for them is killed too | Use `--finally` |
| A script that sleeps between short savers can be killed with the reserve free | Use `--finally`, or one long saver |
| With a saver named, an idle helper holds up the final command for as long as it lives | Have the script end its helpers, or name no saver |
| SIGXCPU dumps core, which could fill the disk before the results are saved | Run `ulimit -c 0` first |
| SIGUSR1 or SIGUSR2 ends allowance in its first milliseconds, before the job has started | Start it with them ignored, if the job sets its own handlers |
| Variables that begin with `STET_` don't reach the job | Set them inside it, as by `env` |

## What's proved

These rules are about the books, and about what the supervisor decides from each sample. Reading the
command line and /proc is only tested, and so is taking samples on time.

**The books can lag behind the time that's really used,** for children that are discarded or
aren't collected, as described above.

A *second* here is a count of samples: as many as fit in a second, rounded up to an even number.

**The books**

- Spent, granted and free time always add up to the budget plus the overrun, and the accounts add up
  to what's spent. There's no overrun while common time is left.
- All of the reserve is either free, or granted to or spent by a process with a saver's name or the
  final command. So nobody else's overrun shrinks it on the books.
- Time that moves from a finished child to its parent's totals isn't charged again. Each sample
  charges what the whole family's totals have gained beyond what was charged in advance, and at
  least what its processes were seen to use themselves.
- The charges take in what /proc rounds off from finished children that haven't been collected. They
  come within half a second of the job's clock at the sample before, less what was stolen from the
  machine. Once a parent has been seen to discard times, they keep right up with that clock instead,
  if the job has one. None of that is charged again when it turns up in a parent's totals.
- No grant is more than was asked for, and common time is only left free if every request was met.
  Turning time into a limit rounds it up by less than a second.

That a sample's totals have each child's time exactly once, and reading what was rounded off, are
only tested.

**Stopping**

- The supervisor never stops a process for lack of time while there's common time. Nor does it stop
  a saver while there's reserve, unless it's ending the whole job. Linux may still stop one at its
  limit, and notice may end one by mistake.
- Each limit that a sample orders leaves room for the process's grant, or for two intervals on every
  processor if that's more. It leaves another 4 s for a late sample, as far as the budget goes.
- A process that's busy without time is warned, and killed if it's busy once its grace is over.
- Every live process in a sample is ordered killed, busy or not, no later than:
  - a second after the whole budget has gone, or the common time if no saver is named;
  - after a second of samples with an overrun, counted from the last one that had a saver. A
    sample that follows a kill may be left out, since a process takes time to die;
  - once the overrun passes twice the reserve, plus what the job would overrun in two seconds and an
    interval at the pace of its worst sample.
- Having savers isn't enough to excuse an overrun. If the job doesn't count as saving, all but its
  savers are ordered killed after a second of samples with one.
- Every sample is judged, and each of its signals and limits is tried before the next sample is
  taken. The supervisor goes on until a sample is empty, unless it fails or is suspended.

That a signal reaches a process before it has handed its work to another, that Ctrl-C reaches each
one once, and that Ctrl-Z pauses all of a job, are only tested.

**The exit code**

- Once the job has ended, the code is 124 if the books have more spent than the budget, anyone is
  listed as stopped, or no time was left for the final command. Otherwise it's the first process's
  own, or the final command's if that's 0.

Making that list, and collecting those two processes' codes, are only tested.

**The final command**

- It's started at most once, and only after a sample has shown none of the work, with time left.
  Unless allowance fails or is killed, starting it is only skipped if no time is left. If it's
  reported as ended, the last sample showed none of its family.
- It's supervised as a new job whose common time is all that was left, whatever the work overran. So
  what's proved about stopping holds for it too.
- What's booked to it comes from the common time and then the reserve, is only overrun beyond both,
  and leaves the work's accounts as they were.

That an empty sample means that all of the work has gone, that just its own family's time is booked
to it, what it inherits, `ALLOWANCE_EXIT`, and which signals reach it, are only tested.

**Notice**

- It's never sent while the books have more than `--notice` of the common time unspent, granted or
  not. Without the option, and in the final command's job, it never falls due.
- It's given by the first sample that finds it due while any of the work is alive, before that
  sample stops anyone.
- Each live process in that sample is sent SIGUSR1 once if it seems to be listening, and nobody else
  is sent it. One that has only just been forked is left for a later sample.

**It isn't proved that every listener hears it, or that it harms nobody.** Telling who's listening
is only tested, and has the limits given above. Spotting a new fork, that the signal arrives, and
the statement's line, are only tested too.

**Saving**

- When a sample catches a new saver and traces it to the job, the job counts as saving. The scripts
  seen above that saver, and no others, count as starting savers. Both last for a second of samples
  in which anything but a saver uses time. A draw on the reserve does the same for the job alone.
- The supervisor doesn't start to end a job that counts as saving while its overrun and its draws on
  the reserve together fit in the reserve, and some of its budget is left. The exception is a job
  whose workers have been seen computing in more than a second of samples with an overrun.
- While savers are being started, the overrun is counted as their series', after its first second of
  samples. At most what processes other than savers were seen to use is left out. At other times
  none of it is counted.
- Once that count and the draws on the reserve come to more than the reserve, all but the savers are
  ordered killed. So are they, as soon as none is being started, and within a second in any case.
- Unless its job is being ended, a script that's starting savers is left alone in any sample in
  which it's credited with finished children's time, and has used no more than half as much itself.

Catching short savers at all is only tested. So are crediting a script with children that it didn't
collect, and that what workers were seen to use is really left out of a series.

**Other people's processes**

- Orphans are only adopted by a process that Linux has said has no children, that hasn't started one
  since, and that isn't a container's first. So it has no descendants but the job.
- A process is only taken for a *member* of the job if /proc showed it as the child of the
  supervisor or of a member, and no older than that parent. It never is if it was found before the
  job started.
- Charges only name a sample's members, and only they are limited or signaled. The supervisor only
  signals one to stop it for lack of time, to give notice, to pass on a request to stop, or to pause
  and resume the job.
- A signal names its process by start time as well as by ID. A limit can't, so it's only set just
  after /proc has shown that the ID is still the member's.

A front signals nobody but its supervisor and itself. That it passes on each signal once, and ends
as the supervisor did, is only tested. It hasn't been tried as a container's first process.

The proofs don't cover a signal that ends allowance itself, such as SIGALRM. That SIGUSR1 and
SIGUSR2 don't is only tested.

## What's only tested

- **Against a model of the kernel,** whose processes fork, exit and are reaped between any two reads
  of /proc: that the charges come to exactly the time used, even if the first process ignores
  SIGCHLD, that discarded times are noticed, and that every member is found.
- **By examples and generated jobs:** reading /proc's format, the size of slices, whose row time
  goes in, the statement, and the lists of who was stopped and who couldn't be controlled. Also that
  a series of savers of any lengths runs for as long as it fits, and ends within its margin if it's
  endless, and that a script outlasts workers that are slow to die.
- **On real processes, by the scripts in test/** (which need Python 3 and `cc`): the limits that the
  kernel holds, signals, the terminal, orphans, outsiders, short savers, discarded times,
  uncollected children, the final command, notice, and families of up to 2,000. Another user's
  process is played by a filter that refuses the same system calls. The cases that need the job's
  clock are skipped where Linux refuses it.

Nothing is proved about the C files in src/, which call `prlimit`, `perf_event_open`,
`clock_gettime` and `waitid`, and keep the front's pipe. They run inside the program, so the proofs
assume that they behave. The proofs don't rule out a panic either: overflow, and a process's time
going backward, are checked at run time.
