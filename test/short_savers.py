#!/usr/bin/env python3
"""Runs scripts that save one file at a time, and scripts that only look as if they do."""
import re

from harness import case, case_with_clock, run

AMPLE = "-b 31s -r 30s -s gzip"
OUT_OF_TIME = "seq 20000 > data; yes > /dev/null"


def series(count):
    save = "gzip -c data > data.gz || exit 1"
    return f"i=0; while [ $i -lt {count} ]; do {save}; i=$((i+1)); done; echo saved $i"


def expect_saved(job, count):
    job.expect(job.code == 124 and job.output == f"saved {count}\n")
    job.expect("stopped for lack of time: yes\n" in job.errors)
    job.expect(set(job.reserve_users()) <= {"gzip"})


@case
def a_loop_of_short_savers_runs_to_its_end():
    expect_saved(run(AMPLE, f"{OUT_OF_TIME}; {series(400)}"), 400)


@case
def find_runs_a_saver_for_every_file():
    job = run(AMPLE, "mkdir parts; cd parts; "
              "seq 8000000 | split -a 3 -l 20000 - part; yes > /dev/null; "
              "find . -name 'part???' -exec gzip {} ';'; set -- *.gz; echo saved $#")
    expect_saved(job, 400)


@case
def savers_that_are_over_before_a_sample_could_read_them_are_noticed():
    crowd = "for i in $(seq 500); do sleep 1000 & crowd=\"$crowd $!\"; done"
    job = run("-b 32s -r 30s -s gzip", f"{crowd}; {OUT_OF_TIME}; {series(400)}; kill $crowd")
    expect_saved(job, 400)


@case
def saving_goes_on_when_the_common_time_runs_out_halfway():
    job = run("-b 30.5s -r 30s -s gzip", f"seq 20000 > data; {series(600)}")
    job.expect(job.output == "saved 600\n" and "stopped" not in job.errors)


@case
def a_script_that_turns_from_savers_to_workers_is_ended():
    workers = "while :; do cksum data > sum; done"
    job = run(AMPLE, f"{OUT_OF_TIME}; {series(300)}; times; {workers}")
    job.expect(job.code == 124 and job.output.startswith("saved 300\n"))
    by_then = sum(map(float, re.findall(r"0m([\d.]+)s", job.output)))
    job.expect(job.spent - by_then < 2)


@case
def endless_saving_is_stopped_once_it_has_drawn_and_overrun_about_the_reserve():
    job = run("-b 1500ms -r 1s -s gzip", f"{OUT_OF_TIME}; {series(100000)}")
    job.expect(job.code == 124 and job.output == "" and "stopped for lack of time" in job.errors)
    job.expect(1 < job.overrun < 3)


@case
def a_loop_of_programs_that_were_not_named_is_ended():
    job = run("-b 31s -r 30s -s xz", f"{OUT_OF_TIME}; {series(2000)}")
    job.expect(job.code == 124 and job.output == "" and job.free == 30 and job.overrun < 2)


@case
def a_script_that_computes_between_savers_is_stopped():
    compute = "i=0; while [ $i -lt 20000 ]; do i=$((i+1)); done"
    job = run(AMPLE, f"seq 20000 > data; while :; do {compute}; gzip -c data > data.gz; done")
    job.expect(job.code == 124 and job.output == "" and "stopped for lack of time" in job.errors)
    job.expect(job.overrun < 0.5)


@case
def a_script_that_runs_a_saver_after_each_worker_is_ended():
    script = f"{OUT_OF_TIME}; while :; do ./sim 0.04; gzip -c data > data.gz; done"
    job = run(f"{AMPLE} --interval 20ms", script)
    job.expect(job.code == 124 and job.overrun < 5)


@case
def saving_within_the_common_time_has_no_overrun():
    job = run("-b 60s -r 30s -s gzip", f"seq 20000 > data; {series(300)}")
    job.expect(job.code == 0 and job.output == "saved 300\n" and job.overrun == 0)


# series.py COUNT SECONDS [HOW]: uses up the common time, and then runs savers in turn. HOW is
# "ignore" to ignore SIGCHLD, or "leave" never to collect them.
with open("series.py", "w") as script:
    script.write("""
import os, signal, subprocess, sys, time
subprocess.run(["sh", "-c", "while :; do :; done"])
if sys.argv[3:] == ["ignore"]: signal.signal(signal.SIGCHLD, signal.SIG_IGN)
for _ in range(int(sys.argv[1])):
    saver = os.fork()
    if saver == 0:
        with open("/proc/self/comm", "w") as name: name.write("save")
        while time.process_time() < float(sys.argv[2]): pass
        os._exit(0)
    try: os.waitid(os.P_PID, saver, os.WEXITED | (os.WNOWAIT if sys.argv[3:] == ["leave"] else 0))
    except ChildProcessError: pass
print("all saved")
""")

FOUR_SECONDS = "-b 4500ms -r 4s -s save"


@case
def savers_that_last_about_an_interval_get_the_reserve_once():
    job = run(FOUR_SECONDS, "exec python3 series.py 70 0.09")
    job.expect(job.code == 124 and job.output == "" and "stopped for lack of time" in job.errors)
    job.expect(4.5 <= job.spent < 6.2)


@case
def savers_that_last_about_an_interval_finish_if_they_fit():
    job = run(FOUR_SECONDS, "exec python3 series.py 36 0.09")
    job.expect(job.code == 124 and job.output == "all saved\n" and "exited with 0\n" in job.errors)


@case_with_clock
def a_script_that_ignores_sigchld_saves_for_as_long_as_that_fits():
    job = run("-b 10500ms -r 10s -s save", "exec python3 series.py 400 0.008 ignore")
    job.expect(job.code == 124 and job.output == "all saved\n" and "exited with 0\n" in job.errors)

    job = run("-b 1500ms -r 1s -s save", "exec python3 series.py 2000 0.008 ignore")
    job.expect(job.output == "" and 1.5 <= job.spent < 3.5)


@case
def a_script_that_never_collects_its_savers_finishes_if_they_fit():
    job = run("-b 10500ms -r 10s -s save", "exec python3 series.py 200 0.008 leave")
    job.expect(job.code == 124 and job.output == "all saved\n" and "exited with 0\n" in job.errors)
