#!/usr/bin/env python3
"""Asks the supervisor to stop, by kill and from a terminal."""
import os
import signal
import subprocess
import time

from harness import case, finish, start
from terminal import Terminal, as_a_shells_job, default_signals


@case
def a_request_to_stop_reaches_the_whole_family_and_only_the_family():
    # It's repeated because the request races with the first sample, which may be older than sim.
    with subprocess.Popen(["sleep", "100"]) as stranger:
        for number in [signal.SIGTERM, signal.SIGHUP] * 10:
            process = start("-b 30s", "setsid ./sim 60 & echo ready; wait", preexec_fn=default_signals)
            process.stdout.readline()
            process.send_signal(number)
            job = finish(process)
            job.expect(job.code == 128 + number and job.spent < 5)

        was_spared = stranger.poll() is None
        stranger.kill()
    assert was_spared


# Prints the number of each signal that it gets, until its input ends.
with open("listen.py", "w") as script:
    script.write(
        "import os, select, signal\n"
        "for n in [1, 2, 3, 15]: signal.signal(n, lambda got, _: os.write(1, b'%d\\n' % got))\n"
        "print(os.getppid(), flush=True)\n"
        "while not select.select([0], [], [], 0.05)[0]: pass\n")


@case
def each_request_is_passed_on_once_wherever_it_was_sent():
    process = start("-b 30s", "exec setsid python3 listen.py", preexec_fn=as_a_shells_job)
    parent = int(process.stdout.readline())

    # A front and its supervisor take the same signal for one request, for a second of samples.
    for target, pause in [(-process.pid, 0.5), (process.pid, 5), (parent, 0.5)]:
        for number in [signal.SIGTERM, signal.SIGHUP, signal.SIGINT, signal.SIGQUIT] * 2:
            os.kill(target, number)
            assert int(process.stdout.readline()) == number
        time.sleep(pause)
    job = finish(process)
    job.expect(job.code == 0 and job.output == "")


@case
def a_signal_that_ends_the_supervisor_ends_the_first_process_with_no_statement():
    for number in [signal.SIGKILL, signal.SIGALRM]:
        for is_sent_to_parent in [False, True]:
            process = start("-b 30s", "echo $PPID; exec sleep 100")
            parent = int(process.stdout.readline())
            os.kill(parent if is_sent_to_parent else process.pid, number)
            assert process.communicate(timeout=30) == ("", "") and process.returncode == -number


@case
def ctrl_c_arrives_once():
    counter = (
        "import signal, time; got = []; signal.signal(2, lambda *_: got.append(1));"
        "print('ready'); input(); time.sleep(0.5); print('got', len(got))")
    terminal = Terminal("python3", "-c", counter)
    terminal.wait_for("ready")
    os.write(terminal.master, b"\x03")
    terminal.wait_for("^C")
    os.write(terminal.master, b"\n")
    job = terminal.finish()
    job.expect(job.code == 0 and "got 1\n" in job.errors)


@case
def a_second_ctrl_c_kills_the_workers_that_ignored_the_first():
    terminal = Terminal("sh", "-c", "(echo ready; exec ./sim 60) & wait")
    terminal.wait_for("ready")
    os.write(terminal.master, b"\x03")
    time.sleep(2)
    os.write(terminal.master, b"\x03")
    job = terminal.finish()
    job.expect(job.code == 130 and 0 < job.used_by("sim") < 10)
