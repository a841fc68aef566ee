#!/usr/bin/env python3
"""Checks what the final command's family may use, and what it's charged."""
from harness import case, run


def final_row(job):
    """Its seconds, how many of those came from the reserve, and its overrun."""
    [row] = [row for row in job.rows if row[0].startswith("final command")]
    return [float(cell) for cell in row[1:]]


@case
def the_final_commands_short_helpers_and_orphans_add_no_overrun():
    with open("save.sh", "w") as script:
        script.write(
            "i=0\n"
            "while [ $i -lt 300 ]; do gzip -c data > data.gz || exit 1; i=$((i+1)); done\n"
            "echo saved $i\n"
            "(seq 2000000 | gzip | gunzip | tail -n 1) &\n")
    job = run("-b 30200ms -r 30s -f 'sh save.sh'", "seq 20000 > data")
    job.expect(job.code == 0 and job.output == "saved 300\n2000000\n")
    job.expect("budget 30.200 + overrun 0.000" in job.errors and "gzip" not in job.errors)


@case
def the_final_commands_family_is_charged_once_and_uses_the_common_time_first():
    saving = "./save 0.3; (setsid ./sim 0.5 &); for i in $(seq 40); do ./sim 0.01; done"
    job = run(f"-b 11s -r 10s -s save -f '{saving}'", "./sim 0.5")
    used, from_reserve, _ = final_row(job)
    job.expect(job.code == 0 and job.overrun == 0 and job.reserve_users() == ["final command"])
    job.expect(1.18 <= used <= 1.4 and abs(from_reserve - (job.spent - 1)) < 0.001)
    job.expect(job.used_by("save") == 0 and job.used_by("sim") <= 0.51)


@case
def none_of_the_works_last_moments_are_booked_to_the_final_command():
    job = run("-b 60s -r 30s --interval 1s -f true", "sleep 0.2; (./sim 0.3 &); ./sim 0.3; true")
    job.expect(job.code == 0 and job.spent >= 0.58 and job.used_by("final command") <= 0.02)


@case
def the_final_command_has_all_of_the_reserve_however_the_work_was_ended():
    stubborn = "trap '' XCPU; for i in 1 2 3; do ./sim 60 & done; wait"
    for saver in ["", "-s save"]:
        for work in [stubborn, "while :; do ./sim 60; done", "while :; do ./sim 0.002; done"]:
            job = run(f"-b 1100ms -r 1s {saver} -f './sim 0.9 && echo saved'", work)
            used, from_reserve, overrun = final_row(job)
            job.expect(job.code == 124 and job.output == "saved\n" and job.overrun > 0)
            job.expect(0.88 <= used == from_reserve and overrun == 0)


@case
def the_final_command_runs_after_a_series_of_savers_has_overrun_by_the_reserve():
    work = "seq 20000 > data; yes > /dev/null; while :; do gzip -c data > data.gz; done"
    job = run("-b 1500ms -r 1s -s gzip -f 'echo saw $ALLOWANCE_EXIT'", work)
    job.expect(job.code == 124 and job.output == "saw 124\n")
    job.expect("ended by signal 9\nallowance: the final command exited with 0\n" in job.errors)


@case
def the_final_commands_limit_is_raised_for_as_long_as_it_has_time():
    job = run("-b 1h -r 59m59.9s -f './sim 8 4 && echo saved'", "./sim 60")
    job.expect(job.output == "saved\n" and "lack of time: sim\n" in job.errors)


@case
def the_final_command_is_stopped_once_all_of_the_time_has_gone():
    saving = 'echo "saw $ALLOWANCE_EXIT"; yes > /dev/null; sleep 5; echo not reached'
    job = run(f"-b 1500ms -r 1s -f '{saving}'", "true")
    job.expect(job.code == 124 and job.output == "saw 0\n" and job.free == 0)
    job.expect("the final command was ended by signal 9\n" in job.errors)


@case
def the_final_command_is_stopped_whatever_it_keeps_starting():
    for saving in ["while :; do ./save 0.002; done", 'trap "" XCPU; while :; do ./save 60; done',
                   "setsid ./sim 60 &"]:
        job = run(f"-b 500ms -r 400ms -s save -f '{saving}'", "true")
        job.expect(job.code == 124 and job.free == 0 and job.overrun < 2)
        job.expect("stopped for lack of time" in job.errors)
