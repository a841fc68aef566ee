#!/usr/bin/env python3
"""Runs jobs that stay within their budgets, and checks what they're charged."""
import subprocess

from harness import PROGRAM, case, children_time, run


@case
def the_job_keeps_its_streams_and_its_exit_code():
    job = run("-b 5s", "cat; exit 7", typed="hello")
    job.expect(job.code == 7 and job.output == "hello")
    job = run("-b 5s", "kill -USR1 $$")
    job.expect(job.code == 138)


@case
def a_program_that_cannot_start_is_reported():
    open("plain", "w").close()
    for program, code in [("./missing", 127), ("./plain", 126)]:
        result = subprocess.run([PROGRAM, "-b", "1s", program], capture_output=True, text=True)
        assert result.returncode == code and program in result.stderr, result


@case
def finished_children_are_counted_once_through_three_generations():
    job = run("-b 10s", "sh -c './sim 0.6 & ./sim 0.6; wait; sleep 0.3'; sleep 0.3; ./sim 0.3; true")
    job.expect(1.46 <= job.spent <= 1.6 and job.used_by("sim") >= 1.0 and job.code == 0)


@case
def children_too_short_to_see_are_counted():
    before = children_time()
    job = run("-b 20s", "for i in $(seq 150); do ./sim 0.004; (./sim 0.004 &); done")

    # The kernel's count also has the supervisor's own time.
    job.expect(1.18 <= job.spent <= children_time() - before)


@case
def a_daemon_stays_in_the_family_when_its_group_leader_is_reaped():
    daemon = "(sleep 0.8; ./sim 0.5; echo done) & sleep 0.2"
    job = run("-b 5s", f"setsid sh -c '{daemon}' &")
    job.expect(job.output == "done\n" and 0.48 <= job.spent <= 0.6)


@case
def a_child_that_nobody_waits_for_is_counted():
    ignoring = "import signal, subprocess; signal.signal(17, signal.SIG_IGN)"
    job = run("-b 5s", f"python3 -c '{ignoring}; subprocess.run([\"./sim\", \"1\"])'")
    job.expect(0.8 <= job.used_by("sim") <= 1.01)
