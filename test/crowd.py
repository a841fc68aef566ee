#!/usr/bin/env python3
"""Runs families that are far larger than the machine."""
from harness import case, run


@case
def thousands_of_sleepers_are_followed():
    job = run("-b 1m", "for i in $(seq 2000); do sleep 3 & done; wait")
    job.expect(job.code == 0 and job.overrun == 0)


@case
def thousands_of_sleepers_are_followed_in_the_final_command():
    job = run("-b 1m -r 59.9s -f 'for i in $(seq 2000); do sleep 3 & done'", "true")
    job.expect(job.code == 0 and job.overrun == 0 and job.reserve_users() == ["final command"])


@case
def a_thousand_listeners_are_each_given_notice_once():
    listener = "n=0; trap 'n=$((n+1))' USR1; sleep 60 & wait; sleep 1; kill $!; echo $n"
    script = f"""
        for i in $(seq 1000); do ({listener}) & done
        sleep 1; ./sim 60 4 & trap "kill $!" USR1; wait; wait"""
    job = run("-b 1m --notice 52s", script)
    job.expect(job.code == 0 and job.output == "1\n" * 1000)


@case
def results_are_saved_after_a_hundred_workers_are_stopped():
    script = "for i in $(seq 100); do nice ./sim 60 & done; wait; ./save 0.5 && echo saved"
    job = run("-b 7s -r 1s -s save", script)
    job.expect(job.output == "saved\n" and "lack of time: sim (100)\n" in job.errors)
    job.expect(job.overrun < 100 * 0.05)
