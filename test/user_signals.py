#!/usr/bin/env python3
"""Sends SIGUSR1 and SIGUSR2 to the program itself, which has to carry on."""
import contextlib
import itertools
import os
import signal
import time

from harness import WITH_FINAL, case, finish, start
from terminal import as_a_shells_job


@case
def sigusr1_and_sigusr2_are_not_passed_on_and_the_results_are_saved():
    script = "trap 'echo passed on' USR1 USR2; kill -USR1 $PPID; kill -USR2 $PPID; sleep 1; echo over"
    job = finish(start(f"{WITH_FINAL} 'echo saved'", script))
    job.expect(job.code == 0 and job.output == "over\nsaved\n")
    job.expect("the final command exited with 0\n" in job.errors)


@case
def the_results_are_saved_if_a_script_sends_sigusr1_to_its_whole_group():
    script = "trap 'echo heard' USR1; kill -USR1 0; sleep 1; echo over"
    job = finish(start(f"{WITH_FINAL} 'echo saved'", script, preexec_fn=as_a_shells_job))
    job.expect(job.code == 0 and job.output == "heard\nover\nsaved\n")


USER_SIGNALS = [signal.SIGUSR1, signal.SIGUSR2]

# Prints its parent, and then how it has each of those signals. Either would end it, or be pending.
with open("inherited.py", "w") as script:
    script.write(
        "import os, signal as s, time\n"
        "both, blocked = {s.SIGUSR1, s.SIGUSR2}, s.pthread_sigmask(s.SIG_BLOCK, [])\n"
        "s.pthread_sigmask(s.SIG_BLOCK, both)\n"
        "print(os.getppid(), flush=True); time.sleep(0.3)\n"
        "print(*[s.getsignal(n).name for n in sorted(both)], len(blocked), len(s.sigpending()))\n")


@case
def user_signals_change_nothing_whenever_they_come_and_however_the_program_was_started():
    for ignored in [[], USER_SIGNALS[:1], USER_SIGNALS]:
        for blocked in [[], USER_SIGNALS]:
            def prepare():
                for number in USER_SIGNALS:
                    signal.signal(number, signal.SIG_IGN if number in ignored else signal.SIG_DFL)
                signal.pthread_sigmask(signal.SIG_SETMASK, blocked)

            command = "exec python3 inherited.py"
            process = start(f"{WITH_FINAL} '{command}'", command, preexec_fn=prepare)
            targets = [os.pidfd_open(pid) for pid in [process.pid, int(process.stdout.readline())]]
            deadline = time.monotonic() + 60
            while process.poll() is None and time.monotonic() < deadline:
                for target, number in itertools.product(targets, USER_SIGNALS):
                    with contextlib.suppress(ProcessLookupError):
                        signal.pidfd_send_signal(target, number)
                time.sleep(0.0001)

            job = finish(process)
            ways = " ".join("SIG_IGN" if number in ignored else "SIG_DFL" for number in USER_SIGNALS)
            job.expect(job.code == 0 and job.output.splitlines()[::2] == [f"{ways} 0 0"] * 2)
