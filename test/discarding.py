#!/usr/bin/env python3
"""Runs parents whose children's times never reach /proc."""
import os
import subprocess

from harness import build, case, case_with_clock, run, stolen_time

build("discard")
build("refuse")
WARNING = "may have used more than is shown"


def run_without_clock(options, script):
    return run(options, script, wrapper=["./refuse", "clock"])


@case
def without_a_clock_the_statement_says_that_it_may_be_short():
    job = run_without_clock("-b 5s", "./discard ignore 20 ./sim 0.02")
    job.expect(job.output == "done\n" and f"{WARNING}: children of discard\n" in job.errors)


@case
def without_a_clock_the_warning_covers_both_the_work_and_the_final_command():
    discarding = "./discard ignore 20 ./sim 0.02"
    for work, saving in [(discarding, "true"), ("true", discarding)]:
        job = run_without_clock(f"-b 5s -r 1s -f '{saving}'", work)
        job.expect(job.output == "done\n" and f"{WARNING}: children of discard\n" in job.errors)


@case
def a_job_that_collects_its_children_does_not_need_the_clock():
    job = run_without_clock("-b 5s", "for i in $(seq 20); do ./sim 0.02; done")
    job.expect(job.code == 0 and job.spent >= 0.38 and WARNING not in job.errors)


@case_with_clock
def short_discarded_workers_are_ended_once_the_budget_has_gone():
    for how, workers in [("ignore", "300 ./sim 0.02"), ("ignore", "6000 ./sim 0.001"),
                         ("flag", "120 ./sim 0.05")]:
        job = run("-b 2s", f"./discard {how} {workers}")
        job.expect(job.code == 124 and job.output == "" and job.free == 0 and job.overrun < 2)


@case_with_clock
def discarded_workers_that_no_sample_shows_are_ended():
    # A virtual machine loses far less time if the job keeps to one processor.
    before, processor = stolen_time(), min(os.sched_getaffinity(0))
    job = run("-b 1s", f"taskset -c {processor} ./discard flag 2500 ./sim 0.004")

    # They'd take 10 s, and the clock's lead is only believed beyond a second and what was stolen.
    is_ended = job.code == 124 and job.output == "" and job.free == 0
    job.expect(is_ended or stolen_time() - before > 6)


@case_with_clock
def the_clock_charges_discarded_workers_once_and_no_stranger():
    # The clock counts what's stolen from the job too. Keeping to one processor shows how much that is.
    processor = max(os.sched_getaffinity(0))
    script = "./sim 0.5; ./discard ignore 50 ./sim 0.02; ./sim 0.5; true"
    with subprocess.Popen(["./sim", "1"]):
        before = stolen_time(processor)
        job = run("-b 10s", f"exec taskset -c {processor} sh -c '{script}'")
        stolen = stolen_time(processor) - before
    job.expect(job.code == 0 and 1.95 <= job.spent <= 2.4 + stolen and WARNING not in job.errors)


@case_with_clock
def the_clock_leaves_out_the_supervisors_own_time():
    job = run("-b 10s --interval 10ms", "exec ./discard ignore 1 /bin/sleep 3")
    job.expect(job.code == 0 and job.spent <= 0.02)


@case_with_clock
def results_are_saved_from_the_reserve_after_times_were_discarded():
    job = run("-b 3s -r 2s -s save", "./discard ignore 50 ./sim 0.02; ./save 1 && echo saved")
    job.expect(job.output.endswith("saved\n") and job.reserve_users() == ["save"])


@case_with_clock
def the_final_command_is_not_charged_for_what_the_work_discarded():
    # With the flag, that's too little to be noticed until the final command has the clock take over.
    for how in ["ignore", "flag"]:
        saving = "./discard ignore 1 /bin/sleep 0.5"
        job = run(f"-b 10s -r 5s -f '{saving}'", f"./discard {how} 200 ./sim 0.003")
        job.expect(job.code == 0 and job.used_by("final command") <= 0.1)


@case_with_clock
def the_final_commands_discarded_times_come_from_the_reserve_and_end_with_it():
    job = run("-b 1100ms -r 1s -f './discard ignore 6000 ./sim 0.001'", "./sim 0.2")
    job.expect(job.code == 124 and job.output == "" and job.free == 0 and job.overrun < 2)
    job.expect(job.reserve_users() == ["final command"])
