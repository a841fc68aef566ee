#!/usr/bin/env python3
"""Checks the soft limits that the kernel really holds for a job's processes."""
import math
import os
import resource
import time

from harness import case, finish, run, start

MARGIN = max(0.5, 0.2 * len(os.sched_getaffinity(0)))
LEEWAY = 4


@case
def a_busy_process_is_topped_up_and_an_idle_one_is_not():
    before = resource.getrlimit(resource.RLIMIT_CPU)
    process = start("-b 1h", "./sim 4.1 & echo $!; wait; echo $$; read line")
    sim = int(process.stdout.readline())
    limits = set()
    try:
        while True:
            limits.add(resource.prlimit(sim, resource.RLIMIT_CPU))
            time.sleep(0.02)
    except ProcessLookupError:
        pass

    shell = int(process.stdout.readline())
    idle_limit, _ = resource.prlimit(shell, resource.RLIMIT_CPU)
    job = finish(process, "\n")
    job.expect(job.code == 0 and job.spent >= 4.08)

    soft = sorted(limit[0] for limit in limits)
    assert len(soft) >= 3 and soft[-1] <= 4.1 + max(3, MARGIN) + LEEWAY + 1, soft
    assert {limit[1] for limit in limits} == {before[1]}, limits
    assert idle_limit <= math.ceil(MARGIN + LEEWAY + 0.1), idle_limit
    assert resource.getrlimit(resource.RLIMIT_CPU) == before


@case
def the_first_limit_has_leeway_only_as_far_as_the_budget_goes():
    for budget, headroom in [("1h", MARGIN + LEEWAY), ("100ms", MARGIN)]:
        job = run(f"-b {budget}", "ulimit -St")
        job.expect(math.ceil(headroom - 0.001) <= int(job.output) <= math.ceil(headroom + 0.1))


@case
def a_limit_that_a_process_raised_is_lowered_again():
    job = run("-b 1h", "ulimit -St 500; while [ $(ulimit -St) = 500 ]; do sleep 0.1; done; ulimit -St")
    job.expect(int(job.output) <= math.ceil(MARGIN + LEEWAY + 0.5))


@case
def a_process_that_takes_every_processor_at_once_is_not_cut_off():
    job = run("-b 1h", "sleep 0.5; ./sim 4 16")
    job.expect(job.code == 0 and job.spent >= 3.98)


@case
def a_process_whose_threads_hold_up_the_supervisor_is_not_cut_off():
    crowd = 'for i in $(seq 400); do sleep 1000 & crowd="$crowd $!"; done'
    job = run("-b 1h", f"{crowd}; for i in 1 2 3; do ./sim 3 200; echo $?; done; kill $crowd")
    job.expect(job.output == "0\n0\n0\n")


@case
def a_lower_hard_limit_is_kept():
    job = run("-b 1h", "ulimit -t 1; exec ./sim 3")
    job.expect(job.code == 137 and job.spent < 2)


@case
def a_worker_keeps_its_small_limit_if_the_supervisor_is_killed():
    process = start("-b 1h", "./sim 30 >/dev/null 2>&1 & echo $!; wait")
    sim = int(process.stdout.readline())
    process.kill()
    process.communicate()
    soft, _ = resource.prlimit(sim, resource.RLIMIT_CPU)
    os.kill(sim, 9)
    assert 0 < soft <= max(3, MARGIN) + LEEWAY + 2, soft
