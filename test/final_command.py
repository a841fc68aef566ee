#!/usr/bin/env python3
"""Checks when the final command runs, what it's given, and what's said about it."""
import os
import shlex
import subprocess

from harness import PROGRAM, WITH_OUTSIDER, case, run

PLENTY = "-b 60s -r 30s"


def final(command):
    return "--finally " + shlex.quote(command)


@case
def results_are_saved_after_a_sweep_that_never_ends():
    saving = 'tar czf out.tgz results && tar xzOf out.tgz | tail -n 1 && echo "saw $ALLOWANCE_EXIT"'
    sweep = "seq 3000000 > results; while :; do yes > /dev/null; done"
    job = run(f"-b 11s -r 10s {final(saving)}", sweep)
    job.expect(job.code == 124 and job.output == "3000000\nsaw 124\n")
    job.expect("the final command exited with 0\n" in job.errors)


@case
def the_final_command_waits_for_the_works_orphans_and_reads_the_same_input():
    reading = 'read line; echo "$line $ALLOWANCE_EXIT"; exit 5'
    job = run(f"{PLENTY} {final(reading)}", "(sleep 1; echo orphan) & echo work", typed="saw\n")
    job.expect(job.code == 5 and job.output == "work\norphan\nsaw 0\n")
    job.expect("the job exited with 0\nallowance: the final command exited with 5\n" in job.errors)


@case
def the_final_command_runs_once_after_a_chain_of_orphans_that_each_start_the_next():
    with open("link.sh", "w") as script:
        script.write("if [ $1 -lt 500 ]; then setsid sh link.sh $(($1+1)) & else echo last; fi")
    job = run(f"{PLENTY} --interval 10ms -f 'echo saved'", "sh link.sh 0")
    job.expect(job.code == 0 and job.output == "last\nsaved\n")


@case
def the_works_exit_code_comes_first():
    for work, seen, saving, code in [("exit 3", 3, "exit 5", 3), ("kill -9 $$", 137, "true", 137),
                                     ("true", 0, "kill -USR1 $$", 138), ("true", 0, "true", 0)]:
        job = run(f"{PLENTY} {final(f'echo $ALLOWANCE_EXIT; {saving}')}", work)
        job.expect(job.code == code and job.output == f"{seen}\n")


@case
def the_final_command_sees_124_if_the_work_ignored_its_warning():
    job = run("-b 30500ms -r 30s -f 'echo saw $ALLOWANCE_EXIT'", "trap '' XCPU; while :; do :; done")
    job.expect(job.code == 124 and job.output == "saw 124\n")
    job.expect("allowance: the job was ended by signal 9\n"
               "allowance: the final command exited with 0\n"
               "allowance: stopped for lack of time: sh\n" in job.errors)


@case
def the_final_command_sees_137_if_linux_killed_the_work_at_its_hard_limit():
    job = run(f"{PLENTY} -f 'echo saw $ALLOWANCE_EXIT'", "ulimit -t 1; while :; do :; done")
    job.expect(job.code == 137 and job.output == "saw 137\n")
    job.expect("ended by signal 9\nallowance: the final command exited with 0\nUsed by" in job.errors)


@case
def idle_work_is_killed_if_no_saver_is_named():
    script = "sleep 6 & yes > /dev/null; wait; echo not reached"
    job = run("-b 30500ms -r 30s -f 'echo saved'", script)
    job.expect(job.code == 124 and job.output == "saved\n")
    job.expect("the final command exited with 0\n" in job.errors)


@case
def idle_work_may_wait_if_a_saver_is_named():
    script = "./sim 60; sleep 2; ./save 0.3 && echo checkpoint"
    job = run("-b 30500ms -r 30s -s save -f './sim 0.2 && echo saved'", script)
    job.expect(job.output == "checkpoint\nsaved\n")
    job.expect(sorted(job.reserve_users()) == ["final command", "save"])


@case
def the_final_command_is_not_run_once_a_saver_has_used_all_of_the_reserve():
    job = run("-b 1s -r 500ms -s yes -f 'echo saved'", "yes > /dev/null")
    job.expect(job.code == 124 and job.output == "")
    job.expect("the final command wasn't run: no time was left\n" in job.errors)


@case
def the_final_command_is_not_run_if_the_work_could_not_be_started():
    command = [PROGRAM, *PLENTY.split(), "-f", "echo saved"]
    result = subprocess.run([*command, "./missing"], capture_output=True)
    assert (result.returncode, result.stdout) == (127, b""), result
    assert result.stderr == b"allowance: ./missing: no such program\n", result

    with open("notes", "w") as notes:
        notes.write("This is no program.\n")
    result = subprocess.run([*command, "./notes"], capture_output=True)
    assert (result.returncode, result.stdout) == (126, b""), result
    assert b"./notes can't be run" in result.stderr, result


@case
def there_is_a_statement_even_if_the_final_commands_shell_cannot_be_started():
    # The work leaves the supervisor too small a stack limit to pass this environment on.
    os.environ.update(A="a" * 100_000, B="b" * 100_000)
    job = run(f"{PLENTY} -f 'echo saved'", "prlimit --pid $PPID --stack=500000:")
    del os.environ["A"], os.environ["B"]
    job.expect(job.code == 126 and "wasn't run: /bin/sh can't be run: " in job.errors)


@case
def the_final_command_inherits_what_the_work_did():
    # The processor limit is left out, since each sample may move it.
    look = b"""
        echo \xff; pwd; echo three >&3; ls /proc/$$/fd; env | grep -v ^ALLOWANCE_EXIT= | sort; umask
        grep -v 'cpu time' /proc/$$/limits; cut -d ' ' -f 4-7,19 /proc/$$/stat
        grep '^Sig[BI]' /proc/self/status"""
    work = look + b"; echo was $ALLOWANCE_EXIT; cd /; umask 0; export MORE=1; exit 3"
    job = [PROGRAM, *PLENTY.split(), "-f", look + b"; env | grep ^ALLOWANCE_", "/bin/sh", "-c", work]
    for launcher in [[], WITH_OUTSIDER]:
        for setup in [":", "trap '' HUP INT QUIT", "ulimit -Sn 100; umask 77", "exec <&-"]:
            outer = ["bash", "-c", f'{setup}; ALLOWANCE_EXIT=9 exec "$@" 3>&1 40< /dev/null', "bash"]
            result = subprocess.run([*launcher, *outer, *job], capture_output=True, timeout=60)
            first, second = result.stdout.split(b"was 9\n")
            assert first.startswith(b"\xff\n") and b"three" in first, result
            assert second == first + b"ALLOWANCE_EXIT=3\n", set(first.split()) ^ set(second.split())
