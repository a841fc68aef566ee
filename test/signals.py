#!/usr/bin/env python3
"""Interrupts the supervisor, by kill and from a terminal."""
import os
import pty
import signal
import subprocess
import time

from harness import PROGRAM, Outcome, case, finish, start


def default_signals():
    for number in [signal.SIGINT, signal.SIGHUP]:
        signal.signal(number, signal.SIG_DFL)


class Terminal:
    """Runs the supervisor in the foreground of a new terminal."""

    def __init__(self, *command):
        self.text = ""
        self.pid, self.master = pty.fork()
        if self.pid == 0:
            default_signals()
            os.execv(PROGRAM, [PROGRAM, "-b", "30s", *command])

    def wait_for(self, text):
        while text not in self.text:
            self.text += os.read(self.master, 4096).decode().replace("\r", "")

    def finish(self):
        self.wait_for("+ overrun 0.000\n")
        _, status = os.waitpid(self.pid, 0)
        return Outcome(os.waitstatus_to_exitcode(status), "", self.text)


@case
def a_request_to_stop_reaches_the_whole_family_and_only_the_family():
    # It's repeated because the request races with the first sample, which may be older than sim.
    with subprocess.Popen(["sleep", "100"]) as stranger:
        for number in [signal.SIGTERM, signal.SIGHUP] * 10:
            process = start("-b 30s", "setsid ./sim 60 & echo ready; wait", preexec_fn=default_signals)
            process.stdout.readline()
            process.send_signal(number)
            job = finish(process)
            job.expect(job.code == 128 + number and job.spent < 5)

        was_spared = stranger.poll() is None
        stranger.kill()
    assert was_spared


@case
def ctrl_c_arrives_once():
    counter = (
        "import signal, time; got = []; signal.signal(2, lambda *_: got.append(1));"
        "print('ready'); input(); time.sleep(0.5); print('got', len(got))")
    terminal = Terminal("python3", "-c", counter)
    terminal.wait_for("ready")
    os.write(terminal.master, b"\x03")
    terminal.wait_for("^C")
    os.write(terminal.master, b"\n")
    job = terminal.finish()
    job.expect(job.code == 0 and "got 1\n" in job.errors)


@case
def a_second_ctrl_c_kills_the_workers_that_ignored_the_first():
    terminal = Terminal("sh", "-c", "(echo ready; exec ./sim 60) & wait")
    terminal.wait_for("ready")
    os.write(terminal.master, b"\x03")
    time.sleep(2)
    os.write(terminal.master, b"\x03")
    job = terminal.finish()
    job.expect(job.code == 130 and 0 < job.used_by("sim") < 10)


def pause(process, seconds):
    """Does what Ctrl-Z and then fg do to a shell's job."""
    os.killpg(process.pid, signal.SIGTSTP)
    _, status = os.waitpid(process.pid, os.WUNTRACED)
    time.sleep(seconds)
    os.killpg(process.pid, signal.SIGCONT)
    assert os.WIFSTOPPED(status) and os.WSTOPSIG(status) == signal.SIGTSTP, status


@case
def a_worker_in_another_process_group_survives_a_pause():
    script = "timeout 80 sh -c 'echo ready; sleep 0.5; exec ./sim 7 4'"
    process = start("-b 1h", script, process_group=0)
    process.stdout.readline()
    pause(process, 4)
    job = finish(process)
    job.expect(job.code == 0 and job.spent >= 6.9)
