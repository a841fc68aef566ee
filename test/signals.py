#!/usr/bin/env python3
"""Interrupts the supervisor, by kill and from a terminal."""
import contextlib
import itertools
import os
import pathlib
import signal
import subprocess
import time

from harness import case, finish, start
from terminal import Terminal, default_signals, resting_state


def as_a_shells_job():
    default_signals()
    os.setpgrp()


@case
def a_request_to_stop_reaches_the_whole_family_and_only_the_family():
    # It's repeated because the request races with the first sample, which may be older than sim.
    with subprocess.Popen(["sleep", "100"]) as stranger:
        for number in [signal.SIGTERM, signal.SIGHUP] * 10:
            process = start("-b 30s", "setsid ./sim 60 & echo ready; wait", preexec_fn=default_signals)
            process.stdout.readline()
            process.send_signal(number)
            job = finish(process)
            job.expect(job.code == 128 + number and job.spent < 5)

        was_spared = stranger.poll() is None
        stranger.kill()
    assert was_spared


# Prints the number of each signal that it gets, until its input ends.
with open("listen.py", "w") as script:
    script.write(
        "import os, select, signal\n"
        "for n in [1, 2, 3, 15]: signal.signal(n, lambda got, _: os.write(1, b'%d\\n' % got))\n"
        "print(os.getppid(), flush=True)\n"
        "while not select.select([0], [], [], 0.05)[0]: pass\n")


@case
def each_request_is_passed_on_once_wherever_it_was_sent():
    process = start("-b 30s", "exec setsid python3 listen.py", preexec_fn=as_a_shells_job)
    parent = int(process.stdout.readline())

    # A front and its supervisor take the same signal for one request, for a second of samples.
    for target, pause in [(-process.pid, 0.5), (process.pid, 5), (parent, 0.5)]:
        for number in [signal.SIGTERM, signal.SIGHUP, signal.SIGINT, signal.SIGQUIT] * 2:
            os.kill(target, number)
            assert int(process.stdout.readline()) == number
        time.sleep(pause)
    job = finish(process)
    job.expect(job.code == 0 and job.output == "")


@case
def a_signal_that_ends_the_supervisor_ends_the_first_process_with_no_statement():
    for number in [signal.SIGKILL, signal.SIGALRM]:
        for is_sent_to_parent in [False, True]:
            process = start("-b 30s", "echo $PPID; exec sleep 100")
            parent = int(process.stdout.readline())
            os.kill(parent if is_sent_to_parent else process.pid, number)
            assert process.communicate(timeout=30) == ("", "") and process.returncode == -number


@case
def ctrl_c_arrives_once():
    counter = (
        "import signal, time; got = []; signal.signal(2, lambda *_: got.append(1));"
        "print('ready'); input(); time.sleep(0.5); print('got', len(got))")
    terminal = Terminal("python3", "-c", counter)
    terminal.wait_for("ready")
    os.write(terminal.master, b"\x03")
    terminal.wait_for("^C")
    os.write(terminal.master, b"\n")
    job = terminal.finish()
    job.expect(job.code == 0 and "got 1\n" in job.errors)


@case
def a_second_ctrl_c_kills_the_workers_that_ignored_the_first():
    terminal = Terminal("sh", "-c", "(echo ready; exec ./sim 60) & wait")
    terminal.wait_for("ready")
    os.write(terminal.master, b"\x03")
    time.sleep(2)
    os.write(terminal.master, b"\x03")
    job = terminal.finish()
    job.expect(job.code == 130 and 0 < job.used_by("sim") < 10)


def suspend(process, send=os.killpg):
    send(process.pid, signal.SIGTSTP)
    _, status = os.waitpid(process.pid, os.WUNTRACED)
    assert os.WIFSTOPPED(status) and os.WSTOPSIG(status) == signal.SIGTSTP, status


@case
def a_worker_in_another_process_group_survives_a_pause():
    script = "timeout 80 sh -c 'echo ready; sleep 0.5; exec ./sim 7 4'"
    process = start("-b 1h", script, preexec_fn=as_a_shells_job)
    process.stdout.readline()
    suspend(process)
    time.sleep(4)
    os.killpg(process.pid, signal.SIGCONT)
    job = finish(process)
    job.expect(job.code == 0 and job.spent >= 6.9)


# Each of these workers adds to the file `beats` for as long as it's there.
with open("beat.sh", "w") as script:
    script.write("while [ -e beats ]; do printf . >&3; sleep 0.01; done")
with open("chain.sh", "w") as script:
    script.write("printf . >&3; sleep 0.01; if [ -e beats ]; then setsid sh chain.sh & fi")
WORKERS = ["sh beat.sh", "timeout 80 sh beat.sh", "setsid sh beat.sh", "(setsid sh beat.sh &)",
           "bash -mc 'sh beat.sh; true' 2>&-", "sh chain.sh"]


def beating(workers):
    open("beats", "w").close()
    return f"exec 3>> beats; {workers}"


def wait_for_a_beat():
    before, deadline = os.path.getsize("beats"), time.monotonic() + 30
    while os.path.getsize("beats") == before:
        assert time.monotonic() < deadline
        time.sleep(0.01)


def is_still():
    time.sleep(0.2)
    before = os.path.getsize("beats")
    time.sleep(0.3)
    return os.path.getsize("beats") == before


def wait_until_asleep(pids):
    def states():
        files = [file for pid in pids for file in pathlib.Path(f"/proc/{pid}/task").glob("*/stat")]
        return {file.read_text().split()[2] for file in files}

    while states() != {"S"}:
        time.sleep(0.01)


@case
def the_whole_job_rests_while_the_supervisor_does_and_goes_on_with_it():
    for worker in WORKERS:
        process = start("-b 1h", f"echo $PPID; {beating(worker)}", preexec_fn=as_a_shells_job)
        supervisor = int(process.stdout.readline())
        has_rested = []
        for send in [os.killpg, os.kill]:
            wait_for_a_beat()

            # A worker may wake first, and the program only catches SIGTSTP again once it has run.
            wait_until_asleep([process.pid, supervisor])
            suspend(process, send)
            has_rested.append(is_still())
            send(process.pid, signal.SIGCONT)

        wait_for_a_beat()
        os.remove("beats")
        job = finish(process)
        job.expect(job.code == 0)
        assert all(has_rested), (worker, has_rested)


@case
def so_it_does_from_the_jobs_first_moment():
    # On a busy machine, the job may run before the supervisor has come back from starting it.
    with subprocess.Popen(["./sim", "60", "12"]) as load:
        states = ""
        for _ in range(30):
            script = "timeout 80 sh -c 'echo $$; exec sleep 60'"
            process = start("-b 1h", script, preexec_fn=as_a_shells_job)
            worker = int(process.stdout.readline())
            suspend(process)
            states += resting_state(worker)
            os.kill(worker, signal.SIGKILL)
            os.killpg(process.pid, signal.SIGCONT)
            finish(process)
        load.kill()
    assert set(states) == {"T"}, states


@case
def so_it_does_for_ctrl_z_and_fg():
    shell = ["bash", "-mc", '"$@"; echo paused; read line; fg', "bash"]
    terminal = Terminal("sh", "-c", beating("setsid sh beat.sh & sh beat.sh"), shell=shell)
    wait_for_a_beat()
    os.write(terminal.master, b"\x1a")
    terminal.wait_for("paused")
    has_rested = is_still()
    os.write(terminal.master, b"\n")
    wait_for_a_beat()
    os.remove("beats")
    job = terminal.finish()
    job.expect(job.code == 0 and has_rested)


@case
def nothing_is_left_paused_if_no_shell_could_resume_it():
    terminal = Terminal("sh", "-c", beating("setsid sh beat.sh; true"))
    wait_for_a_beat()
    os.write(terminal.master, b"\x1a")
    time.sleep(0.5)
    wait_for_a_beat()
    os.remove("beats")
    job = terminal.finish()
    job.expect(job.code == 0)


@case
def nor_if_it_is_resumed_at_once():
    process = start("-b 1h --interval 1s", beating("setsid sh beat.sh"), preexec_fn=as_a_shells_job)
    wait_for_a_beat()
    for number in [signal.SIGTSTP, signal.SIGCONT]:
        time.sleep(0.1)
        os.killpg(process.pid, number)
    time.sleep(1.2)
    wait_for_a_beat()
    os.remove("beats")
    job = finish(process)
    job.expect(job.code == 0)


WITH_FINAL = "-b 1h -r 1m --finally"
SAVING = "'echo started; sleep 1.5; echo saw $ALLOWANCE_EXIT; exit 5'"


@case
def a_request_that_stopped_the_work_is_not_passed_on_to_the_final_command():
    job = finish(start(f"{WITH_FINAL} {SAVING}", "kill $PPID; exec sleep 5"))
    job.expect(job.code == 143 and job.output == "started\nsaw 143\n")
    job.expect("the final command exited with 5\n" in job.errors)


@case
def nor_is_a_fronts_late_copy_of_it():
    options = f"--interval 1s {WITH_FINAL} {SAVING}"
    process = start(options, "echo $PPID; exec sleep 60", preexec_fn=as_a_shells_job)
    if int(process.stdout.readline()) != process.pid:
        process.send_signal(signal.SIGSTOP)
    os.killpg(process.pid, signal.SIGTERM)
    assert process.stdout.readline() == "started\n"
    time.sleep(0.1)
    process.send_signal(signal.SIGCONT)
    job = finish(process)
    job.expect(job.code == 143 and job.output == "saw 143\n")


@case
def ctrl_z_as_the_work_ends_puts_it_off_and_a_request_meanwhile_is_not_for_it():
    # The orphan has gone by the next sample.
    options = f"--interval 1s {WITH_FINAL} ': > started; sleep 1.5; echo saved'"
    process = start(options, "(sleep 0.3; kill -TSTP $PPID) &", preexec_fn=as_a_shells_job)
    assert os.WIFSTOPPED(os.waitpid(process.pid, os.WUNTRACED)[1])
    time.sleep(0.2)
    has_started = os.path.exists("started")
    for number in [signal.SIGTERM, signal.SIGCONT]:
        os.killpg(process.pid, number)
    job = finish(process)
    job.expect(job.code == 0 and job.output == "saved\n" and not has_started)


@case
def a_later_request_reaches_its_whole_family():
    process = start(f"{WITH_FINAL} 'setsid ./sim 60 & echo ready; wait'", "true")
    process.stdout.readline()
    process.terminate()
    job = finish(process)
    job.expect(job.code == 143 and job.spent < 5)

    job = finish(start(f"{WITH_FINAL} 'kill $PPID; exec sleep 60'", "true"))
    job.expect("the final command was ended by signal 15\n" in job.errors)


@case
def ctrl_c_stops_the_work_and_the_first_one_after_that_kills_nothing():
    saving = "read line; (sleep 0.5; echo orphaned; sleep 1; echo saved $line) &"
    terminal = Terminal("-r", "10s", "-f", saving, "sh", "-c", "echo ready; exec sleep 60")
    terminal.wait_for("ready")
    os.write(terminal.master, b"\x03")
    terminal.wait_for("^C")
    os.write(terminal.master, b"typed\n")
    terminal.wait_for("orphaned")
    os.write(terminal.master, b"\x03")
    job = terminal.finish()
    job.expect(job.code == 130 and "saved typed\n" in job.errors)


@case
def sigusr1_and_sigusr2_are_not_passed_on_and_the_results_are_saved():
    script = "trap 'echo passed on' USR1 USR2; kill -USR1 $PPID; kill -USR2 $PPID; sleep 1; echo over"
    job = finish(start(f"{WITH_FINAL} 'echo saved'", script))
    job.expect(job.code == 0 and job.output == "over\nsaved\n")
    job.expect("the final command exited with 0\n" in job.errors)


@case
def so_they_are_if_a_script_signals_its_whole_group():
    script = "trap 'echo heard' USR1; kill -USR1 0; sleep 1; echo over"
    job = finish(start(f"{WITH_FINAL} 'echo saved'", script, preexec_fn=as_a_shells_job))
    job.expect(job.code == 0 and job.output == "heard\nover\nsaved\n")


USER_SIGNALS = [signal.SIGUSR1, signal.SIGUSR2]

# Prints its parent, and then how it has each of those signals. Either would end it, or be pending.
with open("inherited.py", "w") as script:
    script.write(
        "import os, signal as s, time\n"
        "both, blocked = {s.SIGUSR1, s.SIGUSR2}, s.pthread_sigmask(s.SIG_BLOCK, [])\n"
        "s.pthread_sigmask(s.SIG_BLOCK, both)\n"
        "print(os.getppid(), flush=True); time.sleep(0.3)\n"
        "print(*[s.getsignal(n).name for n in sorted(both)], len(blocked), len(s.sigpending()))\n")


@case
def neither_changes_anything_whenever_it_comes_and_however_the_program_was_started():
    for ignored in [[], USER_SIGNALS[:1], USER_SIGNALS]:
        for blocked in [[], USER_SIGNALS]:
            def prepare():
                for number in USER_SIGNALS:
                    signal.signal(number, signal.SIG_IGN if number in ignored else signal.SIG_DFL)
                signal.pthread_sigmask(signal.SIG_SETMASK, blocked)

            command = "exec python3 inherited.py"
            process = start(f"{WITH_FINAL} '{command}'", command, preexec_fn=prepare)
            targets = [os.pidfd_open(pid) for pid in [process.pid, int(process.stdout.readline())]]
            deadline = time.monotonic() + 60
            while process.poll() is None and time.monotonic() < deadline:
                for target, number in itertools.product(targets, USER_SIGNALS):
                    with contextlib.suppress(ProcessLookupError):
                        signal.pidfd_send_signal(target, number)
                time.sleep(0.0001)

            job = finish(process)
            ways = " ".join("SIG_IGN" if number in ignored else "SIG_DFL" for number in USER_SIGNALS)
            job.expect(job.code == 0 and job.output.splitlines()[::2] == [f"{ways} 0 0"] * 2)


@case
def ctrl_z_pauses_the_final_command():
    saving = beating("setsid sh beat.sh & sh beat.sh")
    process = start(f"{WITH_FINAL} '{saving}'", "true", preexec_fn=as_a_shells_job)
    wait_for_a_beat()
    suspend(process)
    has_rested = is_still()
    os.killpg(process.pid, signal.SIGCONT)
    wait_for_a_beat()
    os.remove("beats")
    job = finish(process)
    job.expect(job.code == 0 and has_rested)


@case
def it_dies_with_the_supervisor_or_is_never_started():
    waiting = "echo $PPID; exec sleep 100"
    for work in [waiting, "true"]:
        for is_sent_to_parent in [False, True]:
            process = start(f"{WITH_FINAL} '{waiting}'", work)
            parent = int(process.stdout.readline())
            os.kill(parent if is_sent_to_parent else process.pid, signal.SIGKILL)
            assert process.communicate(timeout=30) == ("", "") and process.returncode == -9
