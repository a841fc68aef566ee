#!/usr/bin/env python3
"""Checks when notice comes, who gets it, and what's said about it."""
import shlex
import subprocess

from harness import PROGRAM, WITH_OUTSIDER, build, case, run

GIVEN = "allowance: the work was given notice\nUsed by"
UNHEARD = "allowance: notice was due, but nothing was listening\nUsed by"
AFTER_HALF_A_SECOND = "-b 30s --notice 29500ms"

build("listen")

# Computes until it hears, and then for long enough to hear again.
with open("sim.sh", "w") as script:
    script.write("""
        n=0; trap 'n=$((n+1))' USR1
        while [ $n = 0 ]; do :; done
        ./sim 0.4; echo "saved after $n"
        """)


@case
def a_simulation_hears_notice_once():
    for wrapper in [[], WITH_OUTSIDER]:
        job = run(AFTER_HALF_A_SECOND, "exec sh sim.sh", wrapper)
        job.expect(job.code == 0 and job.output == "saved after 1\n" and GIVEN in job.errors)
        job.expect(job.used_by("sh") >= 0.49 and job.spent >= 0.88)


@case
def an_orphan_in_a_session_of_its_own_hears_notice():
    job = run("-b 30s --notice 28500ms", "trap : USR1; (setsid sh sim.sh &); sh sim.sh")
    job.expect(job.code == 0 and job.output == "saved after 1\n" * 2 and GIVEN in job.errors)


@case
def idle_and_paused_listeners_hear_notice():
    script = """
        sh -c 'trap "echo idle" USR1; sleep 60 & wait; kill $!' &
        sh -c 'trap "echo paused" USR1; kill -STOP $$' &
        sh sim.sh; kill -CONT $!; wait"""
    job = run(AFTER_HALF_A_SECOND, script)
    job.expect(job.code == 0 and job.output == "idle\nsaved after 1\npaused\n")


@case
def listeners_that_block_the_signal_and_collect_it_hear_notice():
    for way in ["sigwait", "thread", "signalfd", "poll"]:
        job = run(AFTER_HALF_A_SECOND, f"timeout -s KILL 30 ./listen {way} & ./sim 0.6; wait")
        job.expect(job.code == 0 and job.output == "heard 1\n")

    with open("waiter.py", "w") as script:
        script.write(
            "import signal as s, subprocess\n"
            "s.signal(s.SIGUSR1, lambda *_: None)\n"
            "busy = subprocess.Popen(['sh', '-c', 'while :; do :; done'])\n"
            "s.pthread_sigmask(s.SIG_BLOCK, {s.SIGUSR1})\n"
            "print('heard' if s.sigtimedwait({s.SIGUSR1}, 30) else 'missed')\n"
            "busy.kill(); busy.wait()\n")
    job = run("-b 30s --notice 29s", "exec python3 waiter.py")
    job.expect(job.code == 0 and job.output == "heard\n" and GIVEN in job.errors)


@case
def a_process_that_starts_later_gets_no_notice():
    late = """sh -c 'trap "echo late notice" USR1; ./sim 0.4; echo second over'"""
    job = run(AFTER_HALF_A_SECOND, f"trap 'echo script heard' USR1; sh sim.sh; {late}")
    job.expect(job.code == 0 and job.output == "saved after 1\nscript heard\nsecond over\n")
    job.expect(GIVEN in job.errors)


@case
def processes_that_are_not_listening_survive_notice():
    job = run(AFTER_HALF_A_SECOND, "timeout 60 sh sim.sh | cat; echo script over $?")
    job.expect(job.code == 0 and job.output == "saved after 1\nscript over 0\n")

    job = run(AFTER_HALF_A_SECOND, "./sim 1 && echo over")
    job.expect(job.code == 0 and job.output == "over\n" and UNHEARD in job.errors)


@case
def a_process_that_waits_for_another_signal_survives_notice():
    job = run(AFTER_HALF_A_SECOND, "./listen other & sh sim.sh; kill -ALRM $!; wait $!")
    job.expect(job.code == 0 and job.output == "saved after 1\nheard 1\n")


@case
def processes_that_only_block_the_signal_survive_notice():
    with open("threads.py", "w") as script:
        script.write(
            "import os, signal as s, threading, time\n"
            "def work():\n"
            "    while time.process_time() < 1.5: pass\n"
            "    print('results saved', flush=True); os.kill(os.getpid(), s.SIGTERM)\n"
            "s.pthread_sigmask(s.SIG_BLOCK, s.valid_signals())\n"
            "threading.Thread(target=work).start()\n"
            "s.pthread_sigmask(s.SIG_SETMASK, {s.SIGINT, s.SIGTERM})\n"
            "s.sigwait({s.SIGINT, s.SIGTERM})\n")
    with open("crit.py", "w") as script:
        script.write(
            "import signal as s, time\n"
            "held = {s.SIGUSR1, s.SIGTERM, s.SIGINT}\n"
            "s.pthread_sigmask(s.SIG_BLOCK, held)\n"
            "while time.process_time() < 1.5: pass\n"
            "s.pthread_sigmask(s.SIG_UNBLOCK, held)\n"
            "print('lived')\n")
    job = run(AFTER_HALF_A_SECOND, "python3 threads.py & python3 crit.py > out; wait; cat out")
    job.expect(job.code == 0 and job.output == "results saved\nlived\n" and UNHEARD in job.errors)


@case
def scripts_that_block_every_signal_as_they_start_a_command_survive_notice():
    script = """
        trap ': > finished' USR1
        for i in $(seq 20); do
          (while [ ! -e finished ]; do /bin/true; done; echo over) &
        done
        wait; wait"""
    job = run("-b 30s --notice 29s", script)
    job.expect(job.code == 0 and job.output == "over\n" * 20)


@case
def a_bash_script_that_cleans_up_on_exit_survives_notice():
    for other_traps in ["", "trap '' ABRT;"]:
        script = f"trap 'echo cleaned up' EXIT; {other_traps} sh sim.sh; echo script over"
        job = run(AFTER_HALF_A_SECOND, f"exec bash -c {shlex.quote(script)}")
        job.expect(job.code == 0 and job.output == "saved after 1\nscript over\ncleaned up\n")


@case
def commands_that_a_listener_is_just_starting_survive_notice():
    # Each has its shell's handler until its exec, which takes longer on a crowded machine.
    script = """
        rm -f over; trap 'sleep 0.05; : > over' USR1
        for i in $(seq 12); do
          (trap : USR1; while [ ! -e over ]; do /bin/true || echo killed; done) &
        done
        wait; true"""
    for _ in range(40):
        job = run("-b 30s --notice 29700ms --interval 20ms", script)
        job.expect(job.code == 0 and job.output == "")


@case
def an_allowance_inside_the_job_survives_notice():
    for launcher in [[], WITH_OUTSIDER]:
        inner = [*launcher, PROGRAM, "-b", "10s", "-r", "2s", "-f", "echo saved", "sh", "sim.sh"]
        result = subprocess.run(
            [PROGRAM, *AFTER_HALF_A_SECOND.split(), *inner], capture_output=True, text=True, timeout=60)
        assert result.returncode == 0 and result.stdout == "saved after 1\nsaved\n", result
        assert "the final command exited with 0\n" in result.stderr, result


@case
def time_that_is_only_granted_does_not_bring_notice():
    job = run("-b 2s --notice 1s", "trap 'echo notice' USR1; ./sim 0.8; sleep 1.5; echo done")
    job.expect(job.code == 0 and job.output == "done\n")
    job.expect("the job exited with 0\nUsed by" in job.errors)


@case
def there_is_no_notice_if_the_work_has_gone_when_it_falls_due():
    job = run("-b 30s --notice 29990ms --interval 1s", "sleep 0.2; exec ./sim 0.05")
    job.expect(job.spent > 0.01 and "the job exited with 0\nUsed by" in job.errors)


@case
def notice_was_not_given_if_the_only_listener_could_not_be_sent_it():
    build("refuse")
    job = run(AFTER_HALF_A_SECOND, "trap : USR1; ./sim 1; true", ["./refuse", "control"])
    job.expect(job.code == 0 and "not allowed to control" in job.errors and UNHEARD in job.errors)


@case
def notice_goes_by_the_common_time_and_leaves_the_exit_code_alone():
    options = "-b 32s -r 30s --notice 1500ms -f 'echo saw $ALLOWANCE_EXIT'"
    job = run(options, "trap 'echo notice; exit 3' USR1; while :; do :; done")
    job.expect(job.code == 3 and job.output == "notice\nsaw 3\n")
    job.expect(f"the final command exited with 0\n{GIVEN}" in job.errors)


@case
def work_that_carries_on_after_notice_is_stopped_as_usual():
    job = run("-b 1500ms --notice 1s", "trap 'echo notice' USR1; while :; do :; done")
    job.expect(job.code == 124 and job.output == "notice\n" and job.spent < 2)
    job.expect(f"stopped for lack of time: sh\n{GIVEN}" in job.errors)


@case
def notice_is_heard_even_if_the_same_sample_finds_the_time_gone():
    # Dash may run one trap in the middle of another, so these only count.
    script = """
        n=0; w=0; trap 'n=$((n+1))' USR1; trap 'w=1' XCPU
        while [ $w = 0 ]; do :; done; echo "warned after $n"
        """
    job = run("-b 500ms --notice 1ms", script)
    job.expect(job.code == 124 and job.output == "warned after 1\n")


@case
def the_final_command_never_gets_notice():
    saving = "trap 'echo notice' USR1; ./sim 1; echo saved"
    for budget in ["-b 30500ms -r 30s --notice 200ms", "-b 3s -r 200ms --notice 2500ms"]:
        job = run(f"{budget} -f {shlex.quote(saving)}", "true")
        job.expect(job.code == 0 and job.output == "saved\n")
        job.expect("the final command exited with 0\nUsed by" in job.errors)
