#!/usr/bin/env python3
"""Runs jobs that want more than their budgets."""
from harness import build, case, run


@case
def workers_share_one_budget_and_use_all_of_it():
    job = run("-b 2s", "./sim 60 & ./sim 60 & ./sim 60 & wait")
    job.expect(job.code == 124 and job.free == 0 and job.overrun < 1.5)
    job.expect("stopped for lack of time: sim (3)\n" in job.errors)


@case
def a_crowd_of_sleepers_does_not_hold_up_the_budget():
    job = run("-b 3s", "for i in $(seq 100); do sleep 2 & done; ./sim 2; wait")
    job.expect(job.code == 0 and job.overrun == 0)


@case
def a_worker_that_ignores_the_warning_is_killed():
    job = run("-b 500ms", "trap '' XCPU; exec ./sim 60")
    job.expect(job.code == 124 and "ended by signal 9" in job.errors and job.overrun < 2)


@case
def a_worker_that_heeds_the_warning_still_counts_as_stopped():
    job = run("-b 500ms", "trap 'echo checkpoint; exit 0' XCPU; while :; do :; done")
    job.expect(job.code == 124 and job.output == "checkpoint\n")
    job.expect("the job exited with 0\nallowance: stopped for lack of time: sh\n" in job.errors)


@case
def an_orphan_in_its_own_session_is_stopped():
    job = run("-b 500ms", "setsid ./sim 60 &")
    job.expect(job.code == 124 and job.overrun < 1)


@case
def a_script_that_keeps_starting_workers_is_ended():
    for worker in ["./sim 60", "./sim 0.002", "(trap '' XCPU; exec ./sim 60)"]:
        job = run("-b 1h -r 59m59.5s -s save", f"while :; do {worker}; done")
        job.expect(job.code == 124 and job.overrun < 3 and job.free == 3599.5)


@case
def a_chain_of_scripts_that_each_start_the_next_and_exit_is_ended():
    with open("link.sh", "w") as script:
        script.write("./sim 0.02; if [ $1 -lt 500 ]; then sh link.sh $(($1+1)) & else echo done; fi")
    job = run("-b 300ms", "sh link.sh 0")
    job.expect(job.code == 124 and job.output == "" and job.overrun < 3)


@case
def a_job_that_hangs_after_its_worker_is_stopped_is_ended():
    job = run("-b 300ms", "./sim 60; sleep 1000")
    job.expect(job.code == 124 and "sleep" in job.errors)


@case
def a_process_that_cannot_be_controlled_is_charged_and_named():
    build("refuse")
    job = run("-b 100ms", "exec ./sim 0.7", wrapper=["./refuse", "control"])
    job.expect(job.code == 124 and "exited with 0" in job.errors and job.spent >= 0.68)
    job.expect("not allowed to control: sim\n" in job.errors and "stopped" not in job.errors)
