# allowance

Linux only limits the processor time of single processes. `allowance` gives one budget to a job and
all of its descendants, stops them when it has been spent, and holds back a reserve for saving their
results. It's meant for jobs that cooperate, such as a team's simulations, and isn't a sandbox.

## Running a job

Build it as below, which needs a C compiler, and keep the folder `allowance.foreign` beside the
program. It doesn't need root.

    stet release -o out/allowance

In this example, two copies of `yes` stand in for simulations. The job gets three seconds, and one
of those is kept for `gzip`:

    out/allowance --budget 3s --reserve 1s --saver gzip \
      sh -c 'seq 1000000 > results; yes > /dev/null & yes > /dev/null; wait; gzip -f results'

Both are stopped once they have used two seconds between them. The script is spared, since it only
waits, and goes on to write `results.gz`.

| Option | Meaning |
|-|-|
| `-b`, `--budget TIME` | This is the processor time for the whole job, such as `90s` or `2h`. |
| `-r`, `--reserve TIME` | Only savers and the final command may use this part of the budget. The rest is *common time*. It goes with `--saver`, `--finally` or both. |
| `-s`, `--saver NAME` | A *saver* is a process that saves results, named as `ps -o comm` shows it. Repeat this for each one, and for its helpers. |
| `-f`, `--finally COMMAND` | The *final command* is a shell command that saves results however the job ended. There can only be one. |
| `--notice TIME` | The job is sent SIGUSR1 when this much common time is left. It's at least `1ms`, and less than the common time. |
| `--interval TIME` | This is the time between samples, from `10ms` to `1s`. It's `100ms` by default. |

At each *sample*, allowance finds the job's processes in /proc and books what they have used. It
grants each busy one about two seconds' worth at its pace, takes back what the idle ones had, and
moves their soft limits to match. When the common time is gone, the busy processes get SIGXCPU, and
SIGKILL half a second later if they carry on. Savers run until the reserve is gone too. A job that
goes on overrunning for more than a second is ended as a whole. NOTES.md has the finer rules.

Ctrl-C and `kill` reach the whole job, and Ctrl-Z pauses it. Allowance carries on after SIGUSR1 or
SIGUSR2 and passes neither on, so a script may run `kill -USR1 0`.

## Reading the statement

When the last process has gone, allowance prints a statement like this on standard error:

    allowance: the job exited with 0
    allowance: stopped for lack of time: yes (2)
    Used by                          Seconds  From reserve  Overrun
    yes, 2 processes                   2.180             -    0.180
      pid 31827                        1.090             -    0.080
      pid 31828                        1.090             -    0.100
    gzip, pid 31829                    0.190         0.190        -
    children of sh, between samples    0.140             -    0.140
    Spent 2.510 + granted 0.000 + free 0.810 = budget 3.000 + overrun 0.320

- **Seconds** is all the processor time that a row used. A dash means none. Processes that share a
  name are added up, and the five largest are listed below their total.
- **From reserve** is the part of those seconds that came from the reserve.
- **Overrun** is the part that was used when there was no time left for it, usually just before a
  sample noticed. Expect an interval or two on each busy processor. It isn't taken from the reserve.
  Whatever is in neither of these two columns came from the common time.
- **`children of sh, between samples`** is time that `sh`'s children used without a sample seeing
  it: the whole of a short command, and the last moments of a longer one. Linux only shows it in the
  parent's totals, so it goes under the parent's name. It never comes from the reserve.
- **`children of allowance, between samples`** is the same for allowance's own children, which are
  the job's first process and its orphans. Time that can't be traced to a parent goes here too.

The last line always balances. Granted time has all been taken back by then, and free time is what
was never spent.

Allowance exits with 124 if a process was stopped for lack of time, if Spent is more than the whole
budget, or if no time was left to run the final command. Otherwise it exits as the job's first
process did, even if there's an overrun, or as the final command did if the first exited with 0. The
code is 2 for a wrong command line, 125 if allowance itself failed, 126 if the program can't be run,
and 127 if it wasn't found.

## Saving results

### With a final command

A named saver only helps if your script lives to start it. With `--finally`, allowance starts it:

    out/allowance --budget 3s --reserve 1s --finally 'gzip -f results' \
      sh -c 'seq 1000000 > results; yes > /dev/null'

The *work* is the job's first process and its descendants. The final command starts once, when the
last of those has gone, whether the work succeeded, failed, ran out of time or was asked to stop. It
isn't run if the work couldn't be started, if no time is left, or if allowance is killed.

- It's run by `/bin/sh -c`, with the folder, environment, terminal and open files that the work
  started with. `ALLOWANCE_EXIT` holds the code that allowance would have exited with, so that you
  can mark partial results.
- It and its descendants needn't be named. They may use all that the statement would show as free,
  however much the work overran, and are stopped once that's gone. They share one row, `final
  command`, and the statement says how it ended.
- If no saver is named, what's left of the work is killed a second after the common time has gone.
  If one is, it draws on the reserve first, and idle work may wait for it.
- A request to stop only reaches it if it has already started. So one Ctrl-C stops the work and
  saves its results.

### One file at a time

A script may run a *series* of short savers, as `for f in parts/*; do gzip $f; done` does, and
needn't be named itself. What samples see of each saver comes from the reserve, and the rest is
listed as overrun. The two are added up, so endless saving is stopped at the reserve plus about a
second on each busy processor, or two if the script is itself a saver.

The part that was listed as overrun still shows as free, and the final command gets it. **So a
series of savers and the final command together can use about twice the reserve.**

### After notice

SIGXCPU leaves half a second, which may be too little for a checkpoint. This job hears sooner:

    out/allowance --budget 3s --notice 1s \
      sh -c 'trap "echo checkpoint; exit" USR1; while :; do :; done'

At the first sample that finds no more than that much common time unspent, each process of the work
that has a handler for SIGUSR1 is sent it, once. The signal could end any other, so those aren't
sent it, and nor are later processes or the final command. The statement then says `the work was
given notice`, or `notice was due, but nothing was listening`.

Notice buys no time, and doesn't change the exit code. It's in processor time for the whole job, so
allow for every simulation's checkpoint, for whatever else keeps computing, and for an interval on
each processor.

## Limits

### Counting time

Allowance makes up for what /proc leaves out by a *clock* for the whole job, from `perf_event_open`.
Linux refuses that in most containers, and to ordinary users if `sysctl kernel.perf_event_paranoid`
is above 2, as it may be on Debian and Ubuntu. The job then runs without it.

| What happens | A way around it |
|-|-|
| Linux discards the times of children whose parent ignores SIGCHLD or uses `SA_NOCLDWAIT`. **Without the clock, such a job can go far past its budget.** The statement warns that it `may have used more than is shown`, except for children of under 10 ms with `SA_NOCLDWAIT`. | Set that sysctl to 2, or have the parent wait for its children. |
| With the clock, `SA_NOCLDWAIT` may only be noticed after a second, and the end of each child's exit is missed. That's about a millisecond for Python. | Have the parent wait for its children. |
| Short children show only on the clock if they stay alive and idle, or if their parent has finished and isn't collected. **Without the clock, thousands of them can take a job far past its budget, with no warning.** With it, half a second and their exits go uncharged until they're collected. One such job spent 18 s of 12 s. | Have the driver wait for its children. |
| A driver that never collects its children is stopped up to a second late, or two seconds if there are 10,000. | Have it collect them. |
| Every job asks for the clock, so a systemd unit's `SystemCallFilter` can kill allowance. | Allow that call, or set `SystemCallErrorNumber`. |

### Stopping

| What happens | A way around it |
|-|-|
| If busy processes far outnumber the processors, each can overrun by some 50 ms. | Start the job through `nice`. |
| If several hundred busy threads hold up allowance, notice comes late. Linux may also stop a process at its limit with budget left, and the statement doesn't name it. | Start the job through `nice`. |
| Linux does the same to any busy process while allowance is frozen, as by SIGSTOP. | Pause the job with Ctrl-Z. |
| If an orphan dies while a debugger holds it, allowance is frozen until the debugger lets go. | Detach before you kill it. |
| Another user's process can't be controlled, so Linux stops it within seconds. The statement lists it as `not allowed to control`. | Run all of the job as one user. |
| Workers that are only lightly busy, or on a crowded machine, can take over a second to stop. The script that waits for them is then killed too. | Use `--finally`. |
| SIGXCPU dumps core, which could fill the disk before the results are saved. | Run `ulimit -c 0` first. |

### Saving

| What happens | A way around it |
|-|-|
| Any process can take a saver's name, and use the reserve. | Name no saver, and use `--finally`. |
| A series only goes on while a sample catches a saver in each second of other work. Savers can be missed if the script sleeps between them, if they take under a millisecond on a crowded machine, or if `--interval` is long. The script is then killed with the reserve free. | Keep savers running for half of the time, have each last an interval, or use `--finally`. |
| A series' script is stopped once it has used 30 ms more than half of its children's time. It can't save that share up, so it has under 30 ms between one saver and the next. | Name the script as a saver. |
| A script that ignores SIGCHLD only gets that share with the clock, and one that uses `SA_NOCLDWAIT` only once that has been noticed. | Have it wait for its savers. |
| A job is ended if other processes are seen computing beside its savers in more than a second's worth of samples, after the common time has gone. Its saving script is killed too. A helper of under 10 ms, such as `mv`, only shares the savers' overrun. | Name the script and its longer helpers, and stop starting workers. |
| With a saver named, an idle helper holds up the final command for as long as it lives. | Have the script end its helpers, or name no saver. |
| Ctrl-C also ends a `tee` that the output is piped to, so the final command dies as soon as it prints. | Use `tee -i`. |
| If the work takes the terminal's foreground, as an interactive shell does, and is killed, the final command runs in the background. Ctrl-C doesn't reach it, and reading the terminal suspends it. | Type `fg`, or don't have it read the terminal. |

### Notice

| What happens | A way around it |
|-|-|
| Any handler counts, whatever it's for. Notice kills a program under `valgrind`, and has `node` open its debugger's port to every user. `make` prints its debugging output, `xargs` runs one more command at a time, `dd` prints its progress, and `perf stat` stops measuring. | Give the program under `valgrind` or the `node` script its own handler, use a shell's loop for `xargs`, or leave out `--notice`. |
| If a launcher such as `mpirun` passes the signal on, its children hear it twice. | Have them ignore the second. |
| A program that only blocks the signal, and collects it by `sigwait`, `signalfd` or polling, gets no notice. | Set a handler too. |
| A bash script gets no notice if it has had an EXIT trap, or has used `read -t` or `trap -p`, even if it traps USR1. It looks like one that the signal would end. | Listen in what it starts, or use `sh`. |
| A program gets no notice if it catches SIGILL, SIGTRAP, SIGBUS, SIGFPE, SIGSEGV, SIGSYS and SIGVTALRM but not SIGPROF, since it looks like such a script. | Have it catch SIGPROF too. |
| A process that drops its handler just as notice is sent, as by `exec`, is ended by it. | Set the handler after the last `exec`. |

### Signals and the environment

| What happens | A way around it |
|-|-|
| Ctrl-C doesn't end a shell's loop of jobs, since allowance exits with 130. | Write `allowance ... \|\| break`. |
| Under `flock` or `xargs`, Ctrl-C comes twice if it's within an interval of bringing a running job to the foreground. | Wait a moment after `fg`. |
| `timeout` signals the whole group, and allowance passes that on again. It can kill a saver that a TERM trap has just started. | Use `--finally`. |
| In a terminal's foreground, and for two intervals afterward, `kill -INT` or `-QUIT` to allowance alone doesn't reach its own process group. | Use the key, or `kill -TERM`. |
| `kill -TSTP` to allowance alone, in the foreground or just as it's resumed, freezes allowance and doesn't pause the job. | Use Ctrl-Z, or signal the process group. |
| SIGUSR1 or SIGUSR2 ends allowance in its first milliseconds, before the job has started. | Start it with them ignored, if the job sets its own handlers. |
| Variables that begin with `STET_` don't reach the job, and `ALLOWANCE_FRONT_PIPE` is allowance's own. | Set them inside the job, as by `env`. |
| Allowance crashes if its stack is limited to 256 KB. | Allow it 1 MB, and set a lower `ulimit -s` inside the job. |

## What's proved

The proofs are about the books, and about what allowance decides from the samples that it's given.
The books can lag behind the time that's really used, as the limits above say. A *second* here is a
count of samples: as many as fit in one, rounded up to an even number.

- **The books balance.** Spent, granted and free time add up to the budget plus the overrun, and
  there's no overrun while common time is left.
- **The reserve** is only granted or booked to a process with a saver's name, or to the final
  command.
- **Time is charged once.** What moves from a finished child to its parent's totals isn't charged
  again, and nor is what was charged in advance. That a sample has each child's time exactly once is
  only tested.
- **Nobody is stopped early.** Allowance orders no process stopped while there's common time, and no
  saver while there's reserve, unless it's ending the whole job. Each limit that it orders covers
  the process's grant. Linux may still stop a process at its limit, and notice may end one.
- **Nobody goes on for good.** A process that's busy without time is warned, and is ordered killed
  if it's busy after its grace. So is every process, a second after the whole budget has gone, or
  the common time if no saver is named. That also happens once the overrun passes twice the reserve,
  plus two seconds and an interval at the job's worst pace.
- **Saving gets the reserve's worth.** Allowance doesn't start to end a job that counts as saving
  (see NOTES.md) while it has some budget left, and its overrun and its draws on the reserve
  together fit in the reserve. It does end one once a series' draws and counted overrun are more
  than that. Catching short savers, and leaving workers' overrun out of that count, are only tested.
- **The exit code** of a job that has ended follows the rule above. Listing who was stopped, and
  collecting the codes of the first process and the final command, are only tested.
- **The final command** is started at most once, only after a sample has shown none of the work, and
  with all the time that's left. Unless allowance fails or is killed, it's only skipped if there's
  none. That an empty sample means that the work has gone is only tested.
- **Notice** is never sent early, and only to a process that has just seemed to be listening.
  Telling who's listening, and that each listener hears it exactly once, are only tested.
- **Only the job's processes** are charged by name, limited or signaled by the supervisor. Those are
  the ones that /proc showed as its descendants, and that weren't there before the job.

The proofs assume that the C files in src/ behave, and they don't rule out a panic or a signal that
ends allowance. Overflow, and a process's time going backward, are checked at run time.

## What's only tested

Everything else is only tested, in three ways. `stet test --scripts` runs them all.

- **A model of the kernel** has processes fork, exit and be reaped between any two reads of /proc.
  It checks that every process is found, and that the charges come to exactly the time used.
- **Examples and generated jobs** check the command line, reading /proc, the size of grants, whose
  row time goes in, the statement, and that a series of savers runs for as long as it fits.
- **The scripts in test/** run real jobs of up to 2,000 processes, and need Python 3 and `cc`. They
  check the limits that Linux holds, that signals arrive, Ctrl-C and Ctrl-Z, what the final command
  inherits, and that other people's processes are left alone. Cases that need the clock are skipped
  where Linux refuses it.

Another user's process is played by a filter that refuses the same system calls. Allowance hasn't
been tried as a container's first process.
