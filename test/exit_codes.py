#!/usr/bin/env python3
"""Runs jobs that have an overrun, and in which nothing has to be stopped."""
from harness import case, run

# The sleep keeps the counting between two samples, even if the first one is late.
COUNTING = "sleep 0.2; i=0; while [ $i -lt 60000 ]; do i=$((i+1)); done; echo done"


@case
def a_job_that_fits_keeps_its_exit_code_though_its_saver_ends_in_an_overrun():
    for ending, code, output in [("echo saved", 0, "saved\n"), ("exit 3", 3, "")]:
        job = run("-b 30500ms -r 30s -s gzip", f"seq 4000000 > results; gzip -f -9 results; {ending}")
        job.expect(job.code == code and job.output == output)
        job.expect(f"the job exited with {code}\n" in job.errors)


@case
def a_job_that_fits_keeps_its_exit_code_though_a_worker_overran():
    job = run("-b 30010ms -r 30s -s gzip --interval 1s", COUNTING)
    job.expect(job.code == 0 and job.output == "done\n" and job.free == 30 and job.overrun > 0)


@case
def a_job_that_spent_more_than_its_whole_budget_is_out_of_time():
    job = run("-b 20ms -r 10ms -s gzip --interval 1s", COUNTING)
    job.expect(job.code == 124 and job.output == "done\n" and "stopped" not in job.errors)
    job.expect("the job exited with 0\n" in job.errors)
