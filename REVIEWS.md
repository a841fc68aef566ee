# Reviews

## 2027-01-09, at 121066f

I ran the built program on 4 processors. Below, `sim N` is test/burn.c, which computes for N
seconds, and `$N` is `allowance -b 30s --notice 29500ms`, which gives notice after half a second.

These were right: all the given cases; the options' limits; odd bytes in arguments and process
names; inherited signals and files; a link to the program; Ctrl-C, Ctrl-Z and a closed terminal,
each with a final command; one allowance inside another, without notice; 2,000 busy threads; and
notice to handlers in Python, Perl, Java and Go, and to 2,000 sleepers at once. I didn't try a real
second user, or a container's first process.

### Bugs, worst first

**1. Notice kills an allowance inside the job, and its final command never runs.**

    $N allowance -b 10s -r 2s -f 'echo saved' ./sim 1

- Right: `saved` and exit 0, as without `--notice`. SIGUSR1 ends the inner allowance, so it isn't
  listening, and README.md says that those aren't sent it. Rule 4 forbids stopping it too.
- Seen, 5 times of 5: `the job was ended by signal 10`, and exit 138 with over 29 s free. `sim` is
  killed, and there's no `saved` and no inner statement.
- With `sh -c 'trap "echo heard" USR1; while :; do :; done'` in place of `./sim 1`, the simulation
  hears it twice, against rule 12. It's killed 2 s later, with `A child that hadn't exited 2 s after
  the signal was killed. If it needs longer, handle Signal.wait_for_term ...`.

**2. Notice kills a threaded simulation that waits for other signals.** Its workers block every
signal, and its main thread waits for SIGINT or SIGTERM, which is a common design. Run
`$N python3 threads.py`:

    import os, signal as s, threading, time
    def work():
        while time.process_time() < 2: pass
        print("results saved", flush=True); os.kill(os.getpid(), s.SIGTERM)
    s.pthread_sigmask(s.SIG_BLOCK, s.valid_signals())
    threading.Thread(target=work).start()
    s.pthread_sigmask(s.SIG_SETMASK, {s.SIGINT, s.SIGTERM})
    s.sigwait({s.SIGINT, s.SIGTERM})

- Right: `results saved` and exit 0, as without `--notice`. It has no handler and doesn't block
  SIGUSR1 in every thread, so README.md says that it isn't sent it. Rule 4 says the same.
- Seen, 5 times of 5: ended by signal 10 after 0.5 s, with nothing saved and over 29 s free.
- A rarer non-listener dies the same way, though README.md says that a script with an EXIT trap
  gets no notice: `$N bash -c 'trap : EXIT; trap "" ABRT; ./sim 1; echo over'`.

**3. A job whose short children aren't waited for runs far past its budget, and gets no notice.**
This driver runs one child at a time, and only waits for its pipe to close. Run
`allowance -b 3s --notice 1s python3 runs.py`:

    import os, signal, time
    signal.signal(signal.SIGUSR1, lambda *_: print("notice", flush=True))
    for _ in range(2000):
        r, w = os.pipe()
        if os.fork() == 0:
            while time.process_time() < 0.006: pass
            os._exit(0)
        os.close(w); os.read(r, 1); os.close(r)
    print("all 2000 runs done")

- Right: notice at about 2 s, and stopped at about 3 s, by rules 5 and 9. With `os.wait()` in the
  loop it is, at 3.7 s. The exception in rule 5 doesn't apply: no times are discarded, and the job
  has its clock.
- Seen: `all 2000 runs done`, no notice and nobody stopped. Only the statement shows it, with exit
  124 and `Spent 16.100 ... = budget 3.000 + overrun 13.100`. As a final command with 4 s left, it
  also ran to its end, in 16 s.

**4. Some listeners get no notice, though the statement says that it was given.** README.md counts
each of these as listening, and none is among its exceptions. So each should hear it, by rule 12.

- A bash script with no EXIT trap, once it has used `read -t` or `trap -p`, or has removed its EXIT
  trap. This prints only `over`, and without the `read` it prints `heard` first:

      $N bash -c 'read -t 1 x <<< a; trap "echo heard" USR1; ./sim 1; echo over'

- A lone thread that blocks every signal and waits for any of them. This prints 14, for its alarm,
  and should print 10, as it does after `kill -USR1`:

      $N sh -c 'python3 -c "import signal as s; every = s.valid_signals()
      s.pthread_sigmask(s.SIG_BLOCK, every); s.alarm(3); print(s.sigwait(every))" & ./sim 1; wait'

- A program with handlers for SIGUSR1, for SIGVTALRM and for crashes (ILL, TRAP, ABRT, BUS, FPE,
  SEGV and SYS). I tried one in Python, and its handler never ran.

### For the owner to decide

README.md or NOTES.md allows each of these, or is silent. I tried them, and each could hurt a user.

- **Should any handler count as listening?** `$N valgrind ./sim 2` is killed by the notice. `node`
  opens its debugger's port, which any user of the machine can reach. `xargs -n1` starts to run two
  commands at once, `make` starts to print its debugging output, and `perf stat` stops measuring.
- **Should blocking SIGUSR1 count?** A process that unblocks it later is killed. So is a busy `sh`
  script that a polling simulation starts, since it inherits the block without asking for it.
- **Is it all right that notice can kill a listener as it calls `exec`?** A script that set its trap
  and ran itself again, every millisecond or two, died in 3 runs of 25.
- **Should a bash script that traps EXIT and USR1, or a lone `sigwait` thread, go without notice?**
  Both do, as NOTES.md asks, and the statement still says that it was given.
- **Should allowance survive SIGUSR1 and SIGUSR2?** A script that tells its simulations to
  checkpoint by `kill -USR1 0` signals allowance too. That passes it on to the first process, kills
  that 2 s later and dies, with no final command and no statement.
- **Should a request to stop reach a saver that was started in answer to it?** `timeout` sends
  SIGTERM to the whole group, and allowance sends it again at its next sample. So under
  `timeout 1.05 allowance ... -s gzip`, the `gzip` in a script's TERM trap was killed, though it
  finishes without allowance. `--finally` was safe. And in a terminal's foreground, `kill -INT` to
  allowance alone does nothing.
- **Should a script that sleeps between short savers be killed?** With a reserve of 30 s, scripts
  that ran 60 or 100 short `gzip`s, 0.1 to 0.3 s apart, were killed part way in 3 runs of 4.
- **Should an idle helper hold up the final command for good?** With a saver named,
  `sh -c 'sleep 60 & ./sim 9; wait'` runs out of common time, and nothing is saved until `sleep`
  ends. After an interactive shell is killed, a final command that reads the terminal waits for
  `fg`, as the owner has settled.
- **Should a job fail if its time can't be counted?** Without the clock, a parent that ignores
  SIGCHLD used over 6 s of a budget of 1 s. It was charged 0.53 s, and exited with 0 and the
  warning.
- **Should the statement name a process that Linux stopped?** With the supervisor frozen, `sim` was
  stopped at 5 s of 30 s. Its script went on, so the exit code was 0, and nothing was said. A
  process that can't be controlled also stops at 5 s, but it's named.
- **Should the job get the whole environment?** Variables that begin with `STET_` are removed.

## 2027-01-09, second review, at 39a98e0

The code is the same, so I looked where the review above didn't, and left its bugs alone. `sim` and
the machine are as above.

These were right: the job's arguments, `PATH`, limits and environment; closed standard files; a
deleted folder; an ignored SIGHUP; 70,000 orphans with 256 files allowed; an orphan that gets the
first process's ID; a paused first process; a script that keeps starting itself again; `gdb` and
`strace` inside the job; the charges for threads that `exec` or keep switching; 20,000 short savers
in turn, and savers under `xargs -P2`; and SIGTERM to the group just before the final command, 160
times on a busy machine. Allowance crashes under `ulimit -s 256`, which I don't count, and runs with
1024. I didn't try a second user or a container either.

### Bugs, worst first

**5. One Ctrl-C reaches the job twice under `xargs` or `flock`, and its checkpoint is lost.** At an
interactive shell, run `flock lock allowance -b 30s python3 ck.py`, and press Ctrl-C once:

    import time
    try:
        while time.process_time() < 20: pass
    except KeyboardInterrupt:
        time.sleep(1)
        print("checkpoint written")

- Right: `checkpoint written`, as with `flock` alone or allowance alone. The job was in the
  terminal's foreground, so NOTES.md says that SIGINT isn't passed on to it again.
- Seen, 5 times of 5: a second `KeyboardInterrupt` during the checkpoint, and `the job was ended by
  signal 2`. The same goes for `echo 1 | xargs allowance ...`. Under `sh`, `bash` or `make` it's
  right.

**6. Endless saving can use nearly twice the reserve.** Each `gzip` here takes about 90 ms:

    allowance -b 31s -r 30s -s gzip \
      sh -c 'seq 300000 > data; ./sim 9; while :; do gzip -c data > data.gz; done'

- Right: stopped with about 32 s spent. Rule 7 and README.md say that endless saving stops at the
  reserve plus about a second on each busy processor, and only one is busy.
- Seen, 3 times of 3: about 48 s, as in `Spent 47.820 + granted 0.000 + free 13.900 = budget 31.000
  + overrun 30.720`. The savers took 16 s from the reserve and 30 s more as overrun.
- With `-b 11s -r 10s`, and a copy of `sim` as the saver, it should stop at about 12 s. Savers of
  5 ms did. Those of 30 ms spent 13.0 s, of 100 ms 19.7 s, and of 300 ms 16.1 s.

**7. If an orphan dies while a debugger holds it, the rest of the job goes unsupervised.** This
attaches `gdb` to a stuck worker, kills the worker, and leaves `gdb` at its prompt:

    allowance -b 60s sh -c '(sleep 100 & echo $! > pid); ./sim 9; echo "sim: $?"' &
    sleep 0.5; (sleep 2; kill -9 $(cat pid); sleep 12) | gdb -q -p $(cat pid); wait

- Right: `sim: 0`, by rule 4, since nobody froze the supervisor. That's the answer without `gdb`,
  or if the process that it holds is the job's first.
- Seen, 4 times of 4: SIGXCPU ends `sim`, which has nothing to do with the orphan, with 51 s free.
  The statement names nobody as stopped, and the job exits with 0. It books over 6 s of `sim`'s time
  to `children of sh, between samples`.

**8. `kill -TSTP` to allowance in the foreground doesn't pause the job, which then dies.** Run
`allowance -b 30s ./sim 9` at an interactive shell. After a second, send SIGTSTP to allowance from
another terminal. Wait 8 s, and type `fg`.

- Right: `sim` pauses, goes on after `fg` and exits with 0, as it does with Ctrl-Z. NOTES.md says
  that "Ctrl-Z or SIGTSTP pauses the whole job".
- Seen, 3 times of 3: the shell says `Stopped`, but `sim` computes on until its limit ends it. The
  statement has `the job was ended by signal 24`, with over 22 s free, and the exit code is 152.

### For the owner to decide

- **Should Ctrl-C still save the results when the output goes to `tee`?** It ends `tee` too, so a
  final command dies as soon as it prints. With `-f 'echo saving; tar czf out.tgz results'` and
  `2>&1 | tee log`, there was no archive and no statement, 3 times of 3. README.md says that one
  Ctrl-C saves the results, and could point to `tee -i`.
- **Should a waiting script be killed because its workers are only lightly busy?** 16 workers each
  computed for 20 ms every 0.5 to 0.8 s, under a script that ran `wait; gzip`, with `-s gzip`. They
  weren't stopped within the first second of overrun, so the script was killed with them, 3 times
  of 3. Nothing was saved, for an overrun of 0.6 s and with all 30 s of the reserve free. NOTES.md
  allows that, but README.md says that a script that only waits is spared.
- **Should Ctrl-C end a shell's loop of jobs?** Allowance exits with 130, and doesn't end by the
  signal. So bash goes on to the next job of `for i in 1 2 3; do allowance ...; done`, each with a
  fresh budget. Without allowance, the loop ends.
- **Should running out of time dump core?** SIGXCPU does that by default. Under
  `ulimit -c unlimited`, stopping `sim` left a `core` in the job's folder. A large simulation's
  could fill the disk just before its results are saved.
