#!/usr/bin/env python3
"""Suspends the supervisor, by kill and by Ctrl-Z, and checks that the job rests with it."""
import os
import pathlib
import signal
import subprocess
import time

from harness import WITH_FINAL, case, finish, start
from terminal import Terminal, as_a_shells_job, resting_state

# Each of these workers adds to the file `beats` for as long as it's there.
with open("beat.sh", "w") as script:
    script.write("while [ -e beats ]; do printf . >&3; sleep 0.01; done")
with open("chain.sh", "w") as script:
    script.write("printf . >&3; sleep 0.01; if [ -e beats ]; then setsid sh chain.sh & fi")
WORKERS = ["sh beat.sh", "timeout 80 sh beat.sh", "setsid sh beat.sh", "(setsid sh beat.sh &)",
           "bash -mc 'sh beat.sh; true' 2>&-", "sh chain.sh"]


def suspend(process, send=os.killpg):
    send(process.pid, signal.SIGTSTP)
    _, status = os.waitpid(process.pid, os.WUNTRACED)
    assert os.WIFSTOPPED(status) and os.WSTOPSIG(status) == signal.SIGTSTP, status


def beating(workers):
    open("beats", "w").close()
    return f"exec 3>> beats; {workers}"


def wait_for_a_beat():
    before, deadline = os.path.getsize("beats"), time.monotonic() + 30
    while os.path.getsize("beats") == before:
        assert time.monotonic() < deadline
        time.sleep(0.01)


def is_still():
    time.sleep(0.2)
    before = os.path.getsize("beats")
    time.sleep(0.3)
    return os.path.getsize("beats") == before


def wait_until_asleep(pids):
    def states():
        files = [file for pid in pids for file in pathlib.Path(f"/proc/{pid}/task").glob("*/stat")]
        return {file.read_text().split()[2] for file in files}

    while states() != {"S"}:
        time.sleep(0.01)


@case
def a_worker_in_another_process_group_survives_a_pause():
    script = "timeout 80 sh -c 'echo ready; sleep 0.5; exec ./sim 7 4'"
    process = start("-b 1h", script, preexec_fn=as_a_shells_job)
    process.stdout.readline()
    suspend(process)
    time.sleep(4)
    os.killpg(process.pid, signal.SIGCONT)
    job = finish(process)
    job.expect(job.code == 0 and job.spent >= 6.9)


@case
def the_whole_job_rests_while_the_supervisor_does_and_goes_on_with_it():
    for worker in WORKERS:
        process = start("-b 1h", f"echo $PPID; {beating(worker)}", preexec_fn=as_a_shells_job)
        supervisor = int(process.stdout.readline())
        has_rested = []
        for send in [os.killpg, os.kill]:
            wait_for_a_beat()

            # A worker may wake first, and the program only catches SIGTSTP again once it has run.
            wait_until_asleep([process.pid, supervisor])
            suspend(process, send)
            has_rested.append(is_still())
            send(process.pid, signal.SIGCONT)

        wait_for_a_beat()
        os.remove("beats")
        job = finish(process)
        job.expect(job.code == 0)
        assert all(has_rested), (worker, has_rested)


@case
def the_job_rests_even_if_it_is_suspended_in_its_first_moment():
    # On a busy machine, the job may run before the supervisor has come back from starting it.
    with subprocess.Popen(["./sim", "60", "12"]) as load:
        states = ""
        for _ in range(30):
            script = "timeout 80 sh -c 'echo $$; exec sleep 60'"
            process = start("-b 1h", script, preexec_fn=as_a_shells_job)
            worker = int(process.stdout.readline())
            suspend(process)
            states += resting_state(worker)
            os.kill(worker, signal.SIGKILL)
            os.killpg(process.pid, signal.SIGCONT)
            finish(process)
        load.kill()
    assert set(states) == {"T"}, states


@case
def the_job_rests_from_ctrl_z_until_fg():
    shell = ["bash", "-mc", '"$@"; echo paused; read line; fg', "bash"]
    terminal = Terminal("sh", "-c", beating("setsid sh beat.sh & sh beat.sh"), shell=shell)
    wait_for_a_beat()
    os.write(terminal.master, b"\x1a")
    terminal.wait_for("paused")
    has_rested = is_still()
    os.write(terminal.master, b"\n")
    wait_for_a_beat()
    os.remove("beats")
    job = terminal.finish()
    job.expect(job.code == 0 and has_rested)


@case
def nothing_is_left_paused_if_no_shell_could_resume_it():
    terminal = Terminal("sh", "-c", beating("setsid sh beat.sh; true"))
    wait_for_a_beat()
    os.write(terminal.master, b"\x1a")
    time.sleep(0.5)
    wait_for_a_beat()
    os.remove("beats")
    job = terminal.finish()
    job.expect(job.code == 0)


@case
def nothing_is_left_paused_if_the_job_is_resumed_at_once():
    process = start("-b 1h --interval 1s", beating("setsid sh beat.sh"), preexec_fn=as_a_shells_job)
    wait_for_a_beat()
    for number in [signal.SIGTSTP, signal.SIGCONT]:
        time.sleep(0.1)
        os.killpg(process.pid, number)
    time.sleep(1.2)
    wait_for_a_beat()
    os.remove("beats")
    job = finish(process)
    job.expect(job.code == 0)


@case
def ctrl_z_pauses_the_final_command():
    saving = beating("setsid sh beat.sh & sh beat.sh")
    process = start(f"{WITH_FINAL} '{saving}'", "true", preexec_fn=as_a_shells_job)
    wait_for_a_beat()
    suspend(process)
    has_rested = is_still()
    os.killpg(process.pid, signal.SIGCONT)
    wait_for_a_beat()
    os.remove("beats")
    job = finish(process)
    job.expect(job.code == 0 and has_rested)


@case
def ctrl_z_as_the_work_ends_puts_off_the_final_command_which_gets_no_earlier_request():
    # The orphan has gone by the next sample.
    options = f"--interval 1s {WITH_FINAL} ': > started; sleep 1.5; echo saved'"
    process = start(options, "(sleep 0.3; kill -TSTP $PPID) &", preexec_fn=as_a_shells_job)
    assert os.WIFSTOPPED(os.waitpid(process.pid, os.WUNTRACED)[1])
    time.sleep(0.2)
    has_started = os.path.exists("started")
    for number in [signal.SIGTERM, signal.SIGCONT]:
        os.killpg(process.pid, number)
    job = finish(process)
    job.expect(job.code == 0 and job.output == "saved\n" and not has_started)
