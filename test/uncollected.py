#!/usr/bin/env python3
"""Runs drivers whose children are too short to show in /proc, and aren't collected."""
from harness import case, finish, start

# runs.py COUNT: runs children of 6 ms in turn, and only waits for each to close its pipe.
with open("runs.py", "w") as script:
    script.write("""
import os, signal, sys, time
me = os.getpid()
signal.signal(signal.SIGUSR1, lambda *_: os.getpid() == me and os.write(1, b"notice\\n"))
for _ in range(int(sys.argv[1])):
    r, w = os.pipe()
    if os.fork() == 0:
        while time.process_time() < 0.006: pass
        os._exit(0)
    os.close(w); os.read(r, 1); os.close(r)
print("all runs done")
""")


def expect_stopped(job, output):
    job.expect(job.code == 124 and job.output == output and "stopped for lack of time" in job.errors)


@case
def the_driver_gets_notice_and_is_stopped():
    job = finish(start("-b 3s --notice 2s", "exec python3 runs.py 1000"))
    expect_stopped(job, "notice\n")
    job.expect(job.overrun < 2)


@case
def so_is_a_final_command():
    job = finish(start("-b 1100ms -r 1s -f 'exec python3 runs.py 1000'", "true"))
    expect_stopped(job, "")
    job.expect(job.overrun < 2)
