#!/usr/bin/env python3
"""Runs drivers whose children are too short to show in /proc, and aren't collected."""
from harness import build, case, case_with_clock, children_time, run, stolen_time

build("refuse")

# runs.py COUNT HOW: runs children of 6 ms in turn, and only waits for each to close its pipe. They
# "exit", "sleep" afterward, or "nest", which leaves the work to a child of their own. With
# "collect", they exit and are all collected at the end.
with open("runs.py", "w") as script:
    script.write("""
import os, signal, sys, time
me, count, how = os.getpid(), int(sys.argv[1]), sys.argv[2]
signal.signal(signal.SIGUSR1, lambda *_: os.getpid() == me and os.write(1, b"notice\\n"))
for _ in range(count):
    r, w = os.pipe()
    if os.fork() == 0:
        if how == "nest" and os.fork(): os.wait(); os._exit(0)
        while time.process_time() < 0.006: pass
        if how == "sleep": os.close(w); time.sleep(30)
        os._exit(0)
    os.close(w); os.read(r, 1); os.close(r)
while how == "collect" and count: os.wait(); count -= 1
print("all runs done")
""")

WRAPPERS = [[], ["./refuse", "clock"]]


def expect_stopped(job, output):
    job.expect(job.code == 124 and job.output == output and "stopped for lack of time" in job.errors)


@case
def a_driver_that_never_collects_gets_notice_and_is_stopped():
    for wrapper in WRAPPERS:
        job = run("-b 3s --notice 2s", "exec python3 runs.py 1000 exit", wrapper)
        expect_stopped(job, "notice\n")
        job.expect(job.overrun < 2 and job.used_by("children of python3") > 2)


@case
def a_final_command_that_never_collects_is_stopped():
    for wrapper in WRAPPERS:
        job = run("-b 1100ms -r 1s -f 'exec python3 runs.py 1000 exit'", "true", wrapper)
        expect_stopped(job, "")
        job.expect(job.overrun < 2)


@case
def children_that_are_collected_late_are_not_charged_again():
    for how in ["collect", "exit"]:
        before = children_time()
        job = run("-b 30s", f"python3 runs.py 200 {how}; sleep 0.3")

        # The kernel's count also has the supervisor's own time.
        job.expect(job.code == 0 and 1.2 <= job.spent <= children_time() - before)


@case_with_clock
def the_clock_stops_a_driver_whose_children_sleep_or_have_children_of_their_own():
    # They'd take 15 s, and the clock's lead is only believed beyond what was stolen.
    for how in ["sleep", "nest"]:
        before = stolen_time()
        job = run("-b 1s", f"exec python3 runs.py 2000 {how}")
        job.expect(job.code == 124 and job.overrun < 4 + stolen_time() - before)
