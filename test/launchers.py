#!/usr/bin/env python3
"""Presses Ctrl-C at a shell that has started the program through another, such as flock."""
import os
import re
import signal
import subprocess
import time

from harness import case
from terminal import Terminal, resting_state

# Computes until it's interrupted, and then takes a while to write its checkpoint.
with open("checkpoint.py", "w") as script:
    script.write(
        "import time\n"
        "try:\n"
        "    print('ready', flush=True)\n"
        "    while time.process_time() < 20: pass\n"
        "except KeyboardInterrupt:\n"
        "    time.sleep(1); print('checkpoint written')\n")


def from_a_prompt(line, *command):
    """The shell runs `line`, which has the program in "$@", and keeps the terminal afterward."""
    return Terminal(*command, shell=["bash", "-mc", f"trap : INT; {line}; read line", "bash"])


def leave_prompt(terminal):
    terminal.wait_for("+ overrun 0.000\n")
    os.write(terminal.master, b"\n")
    os.waitpid(terminal.pid, 0)
    os.close(terminal.master)


@case
def ctrl_c_arrives_once_under_a_launcher_that_it_ends():
    for launcher in ["flock lock", "echo 1 | xargs"]:
        terminal = from_a_prompt(f'{launcher} "$@"', "python3", "checkpoint.py")
        terminal.wait_for("ready")
        os.write(terminal.master, b"\x03")
        leave_prompt(terminal)
        assert "checkpoint written\nallowance: the job exited with 0\n" in terminal.text, terminal.text


# One process stays in the supervisor's group, and one leaves the terminal. Each says what it gets.
with open("pair.py", "w") as script:
    script.write(
        "import os, signal, time\n"
        "supervisor, name = os.getppid(), b'near'\n"
        "if os.fork() == 0: name = b'far'; os.setsid()\n"
        "for n in [2, 3]: signal.signal(n, lambda got, _: os.write(1, b'%s got %d\\n' % (name, got)))\n"
        "os.write(1, b'%s is below %d.\\n' % (name, supervisor))\n"
        "while not os.path.exists('over'): time.sleep(0.01)\n")


def start_pair(line, interval="100ms"):
    terminal = from_a_prompt(line, "--interval", interval, "python3", "pair.py")
    terminal.wait_for("near is below")
    terminal.wait_for("far is below")
    terminal.wait_for(".\n")
    return terminal, int(re.search(r"below (\d+)", terminal.text)[1])


def expect_each_got(terminal, numbers):
    terminal.wait_for(f"far got {numbers[-1]}")
    time.sleep(0.1)
    open("over", "w").close()
    leave_prompt(terminal)
    os.remove("over")
    for name in ["near", "far"]:
        assert re.findall(rf"{name} got (\d)", terminal.text) == [str(n) for n in numbers], terminal.text


@case
def every_member_hears_a_key_once_whatever_becomes_of_the_launcher():
    for launcher in ["", "flock lock", "echo 1 | xargs", """sh -c '"$@"; true' sh"""]:
        for key, number in [(b"\x03", 2), (b"\x1c", 3)]:
            for interval in ["10ms", "300ms"]:
                terminal, _ = start_pair(f'ulimit -c 0; {launcher} "$@"', interval)
                os.write(terminal.master, key)
                expect_each_got(terminal, [number])


@case
def every_member_hears_a_request_once_after_the_job_has_left_the_foreground():
    for launcher in ["", "flock lock"]:
        terminal, supervisor = start_pair(f'{launcher} "$@"; read line; bg; echo resumed')
        os.write(terminal.master, b"\x1a")
        group = subprocess.check_output(["pgrep", "-g", str(os.getpgid(supervisor))]).split()
        while any(resting_state(int(pid)) != "T" for pid in group):
            time.sleep(0.01)
        os.write(terminal.master, b"\n")
        terminal.wait_for("resumed")
        os.kill(supervisor, signal.SIGINT)
        expect_each_got(terminal, [2])

    terminal, supervisor = start_pair('flock lock "$@"')
    os.write(terminal.master, b"\x03")
    terminal.wait_for("far got 2")
    time.sleep(2)
    os.kill(supervisor, signal.SIGQUIT)
    expect_each_got(terminal, [2, 3])
