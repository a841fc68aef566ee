"""Helpers for the scripts that run the built program in a terminal."""
import os
import pty
import signal
import time

from harness import LAUNCHER, PROGRAM, Outcome


def default_signals():
    for number in [signal.SIGINT, signal.SIGHUP, signal.SIGQUIT, signal.SIGTSTP]:
        signal.signal(number, signal.SIG_DFL)


def as_a_shells_job():
    default_signals()
    os.setpgrp()


class Terminal:
    """Runs the supervisor in the foreground of a new terminal, by itself or from a shell."""

    def __init__(self, *command, shell=()):
        self.text = ""
        self.pid, self.master = pty.fork()
        if self.pid == 0:
            default_signals()
            arguments = [*shell, *LAUNCHER, PROGRAM, "-b", "30s", *command]
            os.execvp(arguments[0], arguments)

    def wait_for(self, text):
        while text not in self.text:
            self.text += os.read(self.master, 4096).decode().replace("\r", "")

    def finish(self):
        self.wait_for("+ overrun 0.000\n")
        _, status = os.waitpid(self.pid, 0)
        return Outcome(os.waitstatus_to_exitcode(status), "", self.text)


def resting_state(pid):
    """Returns T if the process comes to rest paused, and S if it's only asleep."""
    while True:
        with open(f"/proc/{pid}/stat") as stat:
            state = stat.read().split()[2]
        if state not in "RD":
            return state
        time.sleep(0.01)
