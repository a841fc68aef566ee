#!/usr/bin/env python3
"""Checks who gets the reserve."""
import os

from harness import case, run

with open("save.sh", "w") as script:
    script.write('#!/bin/sh\n"$@"\n')
os.chmod("save.sh", 0o755)


@case
def results_are_saved_after_the_workers_are_stopped():
    job = run("-b 3s -r 1.5s -s save", "./sim 60 & ./sim 60; wait; ./save 1 && echo saved")
    job.expect(job.code == 124 and job.output == "saved\n" and job.reserve_users() == ["save"])
    job.expect(job.free >= 0.49)


@case
def a_stubborn_workers_overrun_does_not_shrink_the_reserve():
    job = run("-b 1.5s -r 1s -s save", "(trap '' XCPU; exec ./sim 60); ./save 0.9 && echo saved")
    job.expect(job.output == "saved\n" and job.reserve_users() == ["save"])


@case
def a_saver_is_stopped_at_the_end_of_the_reserve():
    job = run("-b 1s -r 500ms -s save", "./sim 60; ./save 60")
    job.expect(job.code == 124 and job.free == 0 and "lack of time: sim, save\n" in job.errors)


@case
def an_early_checkpoint_leaves_the_reserve_whole():
    job = run("-b 2s -r 1s -s save", "./save 0.5; ./sim 60")
    job.expect(job.free == 1 and job.reserve_users() == [])


@case
def a_savers_helper_only_gets_the_reserve_if_it_is_named():
    script = "./sim 60; ./save.sh ./save 0.6 && echo saved"
    job = run("-b 1.5s -r 1s -s save.sh", script)
    job.expect(job.output == "" and "save" not in job.reserve_users())
    job = run("-b 1.5s -r 1s -s save.sh -s save", script)
    job.expect(job.output == "saved\n")


@case
def a_busy_helper_that_is_not_named_is_warned_and_its_saver_is_spared():
    script = 'yes > /dev/null; timeout 5 cksum /dev/zero; echo "helper ended with $?"'
    job = run("-b 30500ms -r 30s -s timeout", script)
    job.expect(job.code == 124 and job.output == "helper ended with 152\n")
    job.expect("stopped for lack of time: yes, cksum\n" in job.errors)


@case
def a_script_can_run_many_savers_in_turn():
    job = run("-b 4s -r 3.7s -s save", "./sim 60; for i in $(seq 15); do ./save 0.15; done; echo saved")
    job.expect(job.output == "saved\n")


@case
def workers_gain_nothing_from_a_saver_that_drew_on_the_reserve():
    for rest in ["while :; do ./sim 60; done", "while :; do ./sim 60; ./save 0.3; done"]:
        job = run("-b 11s -r 10s -s save", f"./sim 60; ./save 0.3; {rest}")
        job.expect(job.code == 124 and job.reserve_users() == ["save"] and job.used_by("sim") < 3)


@case
def a_script_can_run_long_savers_in_turn():
    # The script takes about 20 ms after each saver, and is seen to before it starts the next.
    with open("driver.py", "w") as driver:
        driver.write(
            "import os, time\n"
            "os.system('./sim 60')\n"
            "for _ in range(4):\n"
            "    os.system('./save 1.3')\n"
            "    end = time.process_time() + 0.018\n"
            "    while time.process_time() < end: pass\n"
            "    time.sleep(0.25)\n"
            "print('saved')\n")
    job = run("-b 31s -r 30s -s save", "python3 driver.py")
    job.expect(job.output == "saved\n" and "lack of time: sim\n" in job.errors)


@case
def results_are_saved_after_a_worker_that_takes_a_while_to_die():
    # Linux charges it for freeing its memory, once it has been killed.
    worker = "python3 -c 'memory = b\"x\" * 500_000_000\nwhile True: pass'"
    script = f"(trap '' XCPU; exec {worker}); sleep 1.2; ./save 0.1 && echo saved"
    job = run("-b 32.7s -r 30s -s save --interval 500ms", script)
    job.expect(job.output == "saved\n" and "lack of time: python3\n" in job.errors)
