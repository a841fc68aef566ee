#!/usr/bin/env python3
"""Checks which requests to stop reach the final command."""
import os
import signal
import time

from harness import WITH_FINAL, case, finish, start
from terminal import Terminal, as_a_shells_job

SAVING = "'echo started; sleep 1.5; echo saw $ALLOWANCE_EXIT; exit 5'"


@case
def a_request_that_stopped_the_work_is_not_passed_on_to_the_final_command():
    job = finish(start(f"{WITH_FINAL} {SAVING}", "kill $PPID; exec sleep 5"))
    job.expect(job.code == 143 and job.output == "started\nsaw 143\n")
    job.expect("the final command exited with 5\n" in job.errors)


@case
def a_fronts_late_copy_of_a_request_is_not_passed_on_to_the_final_command():
    options = f"--interval 1s {WITH_FINAL} {SAVING}"
    process = start(options, "echo $PPID; exec sleep 60", preexec_fn=as_a_shells_job)
    if int(process.stdout.readline()) != process.pid:
        process.send_signal(signal.SIGSTOP)
    os.killpg(process.pid, signal.SIGTERM)
    assert process.stdout.readline() == "started\n"
    time.sleep(0.1)
    process.send_signal(signal.SIGCONT)
    job = finish(process)
    job.expect(job.code == 143 and job.output == "saw 143\n")


@case
def a_request_that_comes_during_the_final_command_reaches_its_whole_family():
    process = start(f"{WITH_FINAL} 'setsid ./sim 60 & echo ready; wait'", "true")
    process.stdout.readline()
    process.terminate()
    job = finish(process)
    job.expect(job.code == 143 and job.spent < 5)

    job = finish(start(f"{WITH_FINAL} 'kill $PPID; exec sleep 60'", "true"))
    job.expect("the final command was ended by signal 15\n" in job.errors)


@case
def ctrl_c_for_the_work_does_not_make_one_for_the_final_command_a_repeat():
    saving = "read line; (sleep 0.5; echo orphaned; sleep 1; echo saved $line) &"
    terminal = Terminal("-r", "10s", "-f", saving, "sh", "-c", "echo ready; exec sleep 60")
    terminal.wait_for("ready")
    os.write(terminal.master, b"\x03")
    terminal.wait_for("^C")
    os.write(terminal.master, b"typed\n")
    terminal.wait_for("orphaned")
    os.write(terminal.master, b"\x03")
    job = terminal.finish()
    job.expect(job.code == 130 and "saved typed\n" in job.errors)


@case
def the_final_command_dies_with_the_supervisor_or_is_never_started():
    waiting = "echo $PPID; exec sleep 100"
    for work in [waiting, "true"]:
        for is_sent_to_parent in [False, True]:
            process = start(f"{WITH_FINAL} '{waiting}'", work)
            parent = int(process.stdout.readline())
            os.kill(parent if is_sent_to_parent else process.pid, signal.SIGKILL)
            assert process.communicate(timeout=30) == ("", "") and process.returncode == -9
