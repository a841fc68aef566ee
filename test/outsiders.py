#!/usr/bin/env python3
"""Starts the program from shells that leave it with children of their own."""
import subprocess

from harness import PROGRAM, Outcome, case


def run_in_shell(script, shell="sh"):
    """The script has the program in $0, and ends by exec."""
    result = subprocess.run(
        [shell, "-c", script, PROGRAM], capture_output=True, text=True, timeout=60)
    return Outcome(result.returncode, result.stdout, result.stderr)


@case
def a_worker_that_a_monitor_leaves_behind_is_not_charged_or_stopped():
    monitor = 'sleep 0.5; (timeout 2 yes > /dev/null; echo "outsider ended with $?") &'
    job = run_in_shell(f'({monitor}) & exec "$0" -b 500ms sleep 3')
    job.expect(job.code == 0 and job.output == "outsider ended with 124\n")
    job.expect("budget 0.500 + overrun 0.000" in job.errors and "yes" not in job.errors)


@case
def nor_is_one_from_a_process_substitution():
    logger = "sleep 0.5; (./sim 1 && echo spared) &"
    job = run_in_shell(f'exec "$0" -b 500ms sleep 2 > >({logger})', shell="bash")
    job.expect(job.code == 0 and job.output == "spared\n" and job.spent <= 0.02)


@case
def an_idle_process_that_it_leaves_behind_is_not_waited_for():
    monitor = "sleep 0.5; (sleep 4; echo outsider over) &"
    job = run_in_shell(f'( ({monitor}) & exec "$0" -b 1s sleep 1); echo job over')
    job.expect(job.code == 0 and job.output == "job over\noutsider over\n")


@case
def the_jobs_own_orphans_still_belong_to_it():
    job = run_in_shell('sleep 1 & exec "$0" -b 500ms sh -c "(yes > /dev/null &); echo started"')
    job.expect(job.code == 124 and job.output == "started\n")
    job.expect("stopped for lack of time: yes\n" in job.errors)


@case
def a_request_to_stop_reaches_the_job_and_not_the_outsider():
    with open("job.sh", "w") as script:
        script.write("trap 'echo got TERM; exit 7' TERM; : > ready; while :; do sleep 0.1; done")
    started = '(sleep 3; echo outsider over) & exec "$0" -b 5s sh job.sh'
    job = run_in_shell(f"({started}) & while [ ! -e ready ]; do sleep 0.1; done; kill $!; wait $!")
    job.expect(job.code == 7 and job.output == "got TERM\noutsider over\n")
