# Notes

## Rules that must always hold

1. Spent, granted and free seconds always equal the budget plus the reported overrun, across the
   work and the final command.
2. Every descendant of my job is charged once, orphans included, even after a finished child's time
   appears in its parent's totals.
3. The reserve goes only to the processes that I named for saving results and to the final command's
   family, and an overrun by the others doesn't shrink it.
4. No process is stopped while there's time left that it may use. One exception is a saver in a job
   that's being ended, where rules 5 and 6 win. The other is that Linux may stop a process whose
   limit couldn't be raised in time: another user's process, one with several hundred busy threads,
   or one whose supervisor was frozen. Limits stay small slices all the same.
5. A job that has run out of time doesn't get to keep computing, in its orphans or in children that
   it doesn't collect. The exception is time that only the job's clock shows, where Linux refuses it
   one. Such a job runs all the same, as README.md describes.
6. Saving that fits in the reserve isn't cut short because it's split among many short savers,
   within the limits that README.md gives. However long each saver lasts, what a series draws on the
   reserve and what it overruns together stop at the reserve plus about a second on each busy
   processor, or two if the script is itself a saver. If one script keeps starting workers while
   another starts short savers, ending the job wins.
7. Processes outside my job are never charged, limited, signaled, waited for or listed, however
   allowance was started. Only the job's first process, the final command and their descendants are
   the job's.
8. I get 124 if anything was stopped, more than the budget was spent, or no time was left to run my
   final command. Otherwise I get the work's own exit code, or the final command's if that's 0.
9. If the work started, time is left and allowance lives, my final command runs exactly once, and
   never while any of the work is alive. Its family can use all that the statement would show as
   free, however much the work or a series of savers overran, and doesn't keep computing beyond
   that. None of the work's time is booked to it, beyond what Linux rounds off.
10. A process that's listening for notice when it falls due gets it exactly once, and never while
    more than `--notice` of the common time is unspent, granted or not. It's listening only if it
    has a handler for SIGUSR1, and isn't a bash script that looks as if it has an EXIT trap. Notice
    is never sent to a process with no handler for it.
11. Neither notice nor any other SIGUSR1 or SIGUSR2 ends allowance, once it's running. It passes
    neither on.

## Other rules

### Charging

- Savers and the final command use the common time first, and the reserve only after it's gone.
- A process's time since the last sample goes under the name that it has now, so a worker can become
  a saver by `exec`. A script is named after its file, unless it's started through `env` or as
  `python3 save.py`, when it's named after its interpreter.
- The supervisor waits for every descendant, daemons included. Its own time isn't charged. Another
  user's process is.
- What /proc rounds off is charged in advance for finished children that haven't been collected, and
  wherever the job's clock leads the charges by more than half a second. It goes under the children
  of the parent that has the most, and never comes from the work's reserve.
- Discarded time is noticed when a parent ignores SIGCHLD, when a child's time goes missing between
  two samples, or when the clock leads /proc by more than a second plus 40 ms for each process. What
  interrupts and a hypervisor took from the whole machine is taken off that lead, so on a crowded
  virtual machine it may be noticed late, or never.
- From then on, the work is charged by its clock wherever that's ahead of /proc. The difference goes
  under the first such parent's children, or under the supervisor's if the parent used
  `SA_NOCLDWAIT`. It may be over by /proc's rounding of 20 ms for each live process, and by time
  that a hypervisor took from the job. The final command starts afresh, with a clock of its own.

### Limiting and stopping a process

- A soft limit is the grant rounded up to a whole second, and is never closer than two intervals on
  every processor (or half a second). It's up to 4 s further off, as far as the whole budget goes,
  in case a sample is late. That margin isn't on the books. Whatever is used of it is charged at the
  next sample. Hard limits are left alone, and a soft limit that a process sets itself is replaced.
- Linux updates the processor clock of a process with a limit only at each timer tick, so `clock()`
  in a job moves in steps of a few milliseconds.
- A process without time counts as busy once it has used 30 ms, plus 1 ms for each child it has had
  at once. If it's starting savers, half of its finished children's time is taken off that count.
  Children that were discarded or haven't been collected count for every parent that has an
  uncollected child, or may have discarded them.
- A process counts as stopped for lack of time once the supervisor has sent it SIGXCPU or SIGKILL
  for that, even if it ignores the warning and finishes within its grace.

### Ending a whole job

- When a sample catches a new saver, the processes above it count as *starting savers*, and the job
  as *saving*. A draw on the reserve does the same for the job alone. Both last for a second of
  samples in which anything but a saver uses time. A *worker* neither saves nor starts savers.
  The job stops counting as saving for good after more than a second of samples with an overrun in
  which a worker was busy, or a starter of savers had just had to be stopped.
- A *series* is going on while a sample has a new saver, or a live process that's starting savers.
  The overrun is then the series', except what was seen to be used by workers, or by starters of
  savers that have been warned.
- A job is ended in two stages, by SIGKILL with no warning: first all but its savers, and then those
  too. It's at the latest stage that any of these calls for:

  | Cause | All but the savers are killed | The savers are killed |
  |-|-|-|
  | A series has had its share | Once its overrun, after its first second of samples with one, and all the draws on the reserve are more than the reserve | At the next sample, or within a second if they keep starting each other |
  | The job keeps overrunning | After a second of samples with an overrun. While it counts as saving, only once the further overrun of either the series or the others is more than the reserve | After another such second, and what the series has left of another reserve's worth. If the job still counted as saving, they only get the second |
  | Nothing is left for it | A second after the whole budget has gone, or the common time if no saver is named | At the same time |

- A sample that follows a kill isn't part of the job's first second of overrun, if only those that
  were killed were seen computing, since a large process can take seconds to die. Its overrun counts
  as further overrun, and is only let off while that fits in the reserve.

### Signals

- SIGTERM, SIGHUP, SIGINT and SIGQUIT are passed on to each process in the next sample, and the
  statement is still printed. In a terminal's foreground, the last two are taken to have reached the
  supervisor's own process group already. So they are for an interval and another 100 ms of samples
  after one last found it there, unless it has been suspended since. Once the first process has
  gone, a repeated SIGINT kills the rest.
- Ctrl-Z or SIGTSTP pauses the whole job by the next sample, and it goes on when the supervisor
  does. Members that the terminal doesn't reach get SIGSTOP and then SIGCONT. A member of its own
  group that ignores Ctrl-Z keeps running, and gets SIGXCPU at the limit that it last had.
- If the supervisor is killed, or can no longer read /proc, there's no statement. The job's first
  process is killed, and each of the others gets SIGXCPU at the limit that it last had. The final
  command isn't started, or dies as the first process would.
- The work and the final command ignore SIGUSR1 or SIGUSR2 only if allowance was started ignoring
  it.
- If allowance starts with children of its own, as by `monitor & exec allowance ...` or
  `2> >(tee log)`, or as a container's first process, it could be handed other people's orphans. So
  it runs the supervisor in a second process, and stays as its *front*. A request to stop may be
  sent to either or both, and is passed on once if each gets it within about a second. If either is
  killed, both end by a signal. SIGSTOP to the front alone doesn't freeze the supervisor.

### The final command

- A request to stop that came before it started doesn't make a later SIGINT a repeated one. A
  request to a front has come once the front has passed it on. Ctrl-Z as the work ends puts the
  final command off until the job is resumed.
- It gets the terminal and the open files as the work left them. Input that the work read is gone,
  and the terminal's modes aren't put back.
- If its family used no time that Linux shows, the statement has no row for it.
- If Linux can't start `/bin/sh`, the statement says that it wasn't run, and why. That counts as its
  exiting with 126.

### Notice

- Notice goes to every listener in the work, savers included, and parents before their children. One
  that only starts to listen afterward gets none. One that's paused hears it when it's resumed.
- A process that has only just been forked may be about to exec, and lose its parent's handler. So
  its notice waits for the first sample by which it has exec'd, gone to sleep or used 10 ms.
- If the sample that brings notice also finds the common time gone, the notice is sent just before
  SIGXCPU. If all of the work has gone by that sample, the statement doesn't mention notice.
