#!/usr/bin/env python3
"""Starts the program from shells that leave it with children of their own."""
import os
import subprocess
import tempfile
import time

from harness import PROGRAM, WITH_OUTSIDER, Outcome, case, finish, start


def run_in_shell(script, shell="sh"):
    """The script has the program in $0, and ends by exec."""
    result = subprocess.run(
        [shell, "-c", script, PROGRAM], capture_output=True, text=True, timeout=60)
    return Outcome(result.returncode, result.stdout, result.stderr)


@case
def a_child_from_before_the_job_is_not_charged_or_waited_for():
    # The shell's child runs until the supervisor has exited.
    child = "./sim 0.5; while kill -0 $$; do sleep 0.1; done"
    job = run_in_shell(f'({child}) >/dev/null 2>&1 & exec "$0" -b 5s sleep 1')
    job.expect(job.code == 0 and job.spent <= 0.02)


@case
def an_orphan_from_before_the_job_is_not_charged_or_stopped():
    # The inner shell starts sim before the job, and exits once the job has begun.
    inner = "(./sim 1 && echo spared) & touch forked; until [ -e begun ]; do sleep 0.05; done"
    job = run_in_shell(f"sh -c '{inner}' & until [ -e forked ]; do sleep 0.05; done; "
                       """exec "$0" -b 200ms sh -c 'touch begun; sleep 1'""")
    job.expect(job.code == 0 and job.output == "spared\n" and job.spent <= 0.02)


@case
def a_worker_that_a_monitor_leaves_behind_is_not_charged_or_stopped():
    monitor = 'sleep 0.5; (timeout 2 yes > /dev/null; echo "outsider ended with $?") &'
    job = run_in_shell(f'({monitor}) & exec "$0" -b 500ms sleep 3')
    job.expect(job.code == 0 and job.output == "outsider ended with 124\n")
    job.expect("budget 0.500 + overrun 0.000" in job.errors and "yes" not in job.errors)


@case
def a_worker_that_a_process_substitution_leaves_behind_is_not_charged_or_stopped():
    logger = "sleep 0.5; (./sim 1 && echo spared) &"
    job = run_in_shell(f'exec "$0" -b 500ms sleep 2 > >({logger})', shell="bash")
    job.expect(job.code == 0 and job.output == "spared\n" and job.spent <= 0.02)


@case
def an_idle_process_that_a_monitor_leaves_behind_is_not_waited_for():
    monitor = "sleep 0.5; (sleep 4; echo outsider over) &"
    job = run_in_shell(f'( ({monitor}) & exec "$0" -b 1s sleep 1); echo job over')
    job.expect(job.code == 0 and job.output == "job over\noutsider over\n")


@case
def the_jobs_own_orphans_still_belong_to_it():
    job = run_in_shell('sleep 1 & exec "$0" -b 500ms sh -c "(yes > /dev/null &); echo started"')
    job.expect(job.code == 124 and job.output == "started\n")
    job.expect("stopped for lack of time: yes\n" in job.errors)


@case
def a_request_to_stop_reaches_the_job_and_not_the_outsider():
    with open("job.sh", "w") as script:
        script.write("trap 'echo got TERM; exit 7' TERM; : > ready; while :; do sleep 0.1; done")
    started = '(sleep 3; echo outsider over) & exec "$0" -b 5s sh job.sh'
    job = run_in_shell(f"({started}) & while [ ! -e ready ]; do sleep 0.1; done; kill $!; wait $!")
    job.expect(job.code == 7 and job.output == "got TERM\noutsider over\n")


# An outsider computes under a saver's name, and then waits until the program has exited. It writes
# down the signals that it got, and whether its limit was moved.
with open("outsider.sh", "w") as script:
    script.write("""
        exec > /dev/null 2>&1
        for name in TERM XCPU CONT; do trap "echo $name >> log" $name; done
        limit=$(ulimit -St)
        ../save 0.1 || echo stopped >> log
        echo >> ready
        until [ -e over ] || [ ! -e log ]; do sleep 0.1; done
        [ "$(ulimit -St)" = "$limit" ] || echo limited >> log
        echo >> finished""")

# A monitor starts an outsider in each of these ways, both before the job and during it.
BIRTHS = ["{} &", "({} &)", "setsid -f {}", "timeout 80 {} &", "(sleep 0.3; {} &) &"]
with open("monitor.sh", "w") as script:
    births = "".join(birth.format("sh ../outsider.sh") + "\n" for birth in BIRTHS)
    script.write(f"{births} until [ -e begun ]; do sleep 0.05; done; {births}")

MONITOR = "sh ../monitor.sh > /dev/null 2>&1"
SUBREAPER = "import ctypes, os, sys; ctypes.CDLL(None).prctl(36, 1); os.execvp('sh', sys.argv[1:])"
LAUNCHERS = [
    ["sh", "-c", f'{MONITOR} & exec "$@"', "sh"],
    ["bash", "-c", f'exec "$@" 3> >({MONITOR})', "bash"],
    ["python3", "-c", SUBREAPER, "sh", "-c", f'({MONITOR} &); exec "$@"', "sh"],
]


def wait_for_every_outsider(path):
    deadline = time.monotonic() + 30
    while not os.path.exists(path) or os.path.getsize(path) < 2 * len(BIRTHS):
        assert time.monotonic() < deadline, path
        time.sleep(0.05)


@case
def no_outsider_is_touched_however_it_was_started_and_however_the_job_ends():
    endings = [("exit 3", 3, []), ("kill $PPID; exec sleep 60", 143, []),
               ("(setsid ../sim 60 &)", 124, ["sim"])]
    for launcher in LAUNCHERS:
        for ending, code, stopped in endings:
            with tempfile.TemporaryDirectory(dir=".") as folder:
                open(f"{folder}/log", "w").close()
                script = f": > begun; read line; {ending}"
                process = start("-b 1300ms -r 1s -s save", script, launcher, cwd=folder)
                wait_for_every_outsider(f"{folder}/ready")
                job = finish(process, "\n")
                job.expect(job.code == code and job.used_by("save") == 0)
                job.expect(job.spent - job.used_by("sim") <= (0.5 if stopped else 0.02))
                job.expect(job.errors.count("stopped") == len(stopped))
                job.expect(all(f"lack of time: {name}\n" in job.errors for name in stopped))

                open(f"{folder}/over", "w").close()
                wait_for_every_outsider(f"{folder}/finished")
                with open(f"{folder}/log") as log:
                    assert log.read() == "", (launcher, ending)


@case
def the_job_inherits_the_same_with_an_outsider_as_without():
    # The processor limit is left out, since each sample may move it.
    look = """
        printf '%s|' "$@"; cat; cat <&3; ls /proc/$$/fd; env; umask
        grep -v 'cpu time' /proc/$$/limits; cat /proc/$PPID/comm; cut -d ' ' -f 5-7,19 /proc/$$/stat
        exec grep '^Sig[BI]' /proc/$$/status"""
    for setup in [":", "trap '' HUP INT QUIT", "ulimit -Sn 100; umask 77", "exec <&-"]:
        outer = ["bash", "-c", f'{setup}; exec "$@" 3<<< three 4< /dev/null 40< /dev/null', "bash"]
        job = [PROGRAM, "-b", "1h", "sh", "-c", look, "sh", "", "-b", "a b", b"\xff"]
        plain, beside = (
            subprocess.run([*launcher, *outer, *job], input=b"typed", capture_output=True, timeout=60)
            for launcher in [["sh", "-c", 'exec "$@"', "sh"], WITH_OUTSIDER])
        assert plain.stdout.startswith(b"|-b|a b|\xff|") and b"three" in plain.stdout, plain.stderr
        difference = set(plain.stdout.splitlines()) ^ set(beside.stdout.splitlines())
        assert plain.stdout == beside.stdout and plain.returncode == beside.returncode, difference


@case
def a_program_that_cannot_start_is_reported_once():
    result = subprocess.run([*WITH_OUTSIDER, PROGRAM, "-b", "1s", "./missing"], capture_output=True)
    assert (result.returncode, result.stderr) == (127, b"allowance: ./missing: no such program\n")


@case
def an_outsider_neither_holds_up_the_final_command_nor_joins_its_family():
    monitor = "sleep 0.2; (sleep 3; echo over) & sleep 0.6; (./sim 1 && echo spared) &"
    saving = "echo saving; sleep 1"
    job = run_in_shell(f'({monitor}) & exec "$0" -b 500ms -r 400ms -f "{saving}" sleep 0.5')
    job.expect(job.code == 0 and job.spent <= 0.02)
    job.expect(job.output.startswith("saving\n") and "spared\n" in job.output)
