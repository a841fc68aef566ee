"""Helpers for the scripts that run the built program on real processes."""
import os
import re
import resource
import shlex
import subprocess
from decimal import Decimal

PROGRAM = os.environ["PROGRAM"]
LAUNCHER = []  # what `start` runs the program through, for all of a script's cases

# Leaves the program with a child of its own, which goes when the program has.
WITH_OUTSIDER = ["sh", "-c", 'tail --pid=$$ -f /dev/null > /dev/null 2>&1 & exec "$@"', "sh"]

# Options with plenty of time, for a final command to follow.
WITH_FINAL = "-b 1h -r 1m --finally"

BALANCE = re.compile(
    r"^Spent (\S+) \+ granted (\S+) \+ free (\S+) = budget (\S+) \+ overrun (\S+)$", re.M)
ENDING = re.compile(r"allowance: the job (exited with|was ended by signal) (\d+)$", re.M)
FINAL_ENDING = re.compile(
    r"allowance: the job .*\nallowance: the final command "
    r"(?:(exited with|was ended by signal) (\d+)|wasn't run: (.*))$", re.M)
ROW = re.compile(r"^(\S.*?) +([\d.]+) +([\d.]+|-) +([\d.]+|-)$", re.M)


def build(name, program=None):
    source = os.path.join(os.path.dirname(__file__), name + ".c")
    subprocess.run(["cc", "-pthread", "-o", program or name, source], check=True)


# The jobs go by processor time and not by the clock, so a busy machine doesn't change the results.
build("burn", "sim")
os.link("sim", "save")


def shell_code(how, number):
    return int(number) + (0 if how == "exited with" else 128)


class Outcome:
    """A finished run. Making one checks that its statement balances, and explains its exit code."""

    def __init__(self, code, output, errors):
        self.code, self.output, self.errors = code, output, errors
        balance = BALANCE.search(errors)
        assert balance, errors
        spent, granted, free, budget, overrun = map(Decimal, balance.groups())
        assert spent + granted + free == budget + overrun and granted == 0, errors
        self.spent, self.free, self.overrun = float(spent), float(free), float(overrun)

        self.rows = [
            (label, *(Decimal(cell.replace("-", "0")) for cell in cells))
            for label, *cells in ROW.findall(errors)]
        assert sum(row[1] for row in self.rows) == spent, errors
        assert sum(row[3] for row in self.rows) == overrun, errors

        [ending] = ENDING.findall(errors)
        own_code = shell_code(*ending)
        has_fitted = spent <= budget and "stopped for lack of time" not in errors
        for how, number, why_not in FINAL_ENDING.findall(errors):
            has_fitted = has_fitted and why_not != "no time was left"
            own_code = own_code or (126 if why_not else shell_code(how, number))
        self.expect(code == (own_code if has_fitted else 124))

    def used_by(self, name):
        return float(sum(row[1] for row in self.rows if row[0].split(",")[0] == name))

    def reserve_users(self):
        return [row[0].split(",")[0] for row in self.rows if row[2] > 0]

    def expect(self, condition):
        assert condition, f"exit code {self.code}\n{self.output}{self.errors}"


def start(options, script, wrapper=(), **more):
    return subprocess.Popen(
        [*LAUNCHER, *wrapper, PROGRAM, *shlex.split(options), "sh", "-c", script], text=True,
        stdin=subprocess.PIPE, stdout=subprocess.PIPE, stderr=subprocess.PIPE, **more)


def finish(process, typed=None):
    try:
        output, errors = process.communicate(typed, timeout=90)
    finally:
        process.kill()
    return Outcome(process.returncode, output, errors)


def run(options, script, wrapper=(), typed=None):
    return finish(start(options, script, wrapper), typed)


def children_time():
    """The kernel's own count for all that this script has waited for."""
    usage = resource.getrusage(resource.RUSAGE_CHILDREN)
    return usage.ru_utime + usage.ru_stime


def stolen_time(processor=""):
    """What one processor, or else the whole machine, has lost to interrupts and to a hypervisor."""
    with open("/proc/stat") as file:
        [row] = [line.split() for line in file if line.startswith(f"cpu{processor} ")]
    return sum(map(int, row[6:9])) / 100


def case(test):
    print(test.__name__, flush=True)
    test()


def case_with_clock(test):
    """A case that needs the job's clock. If Linux refuses that, the script is reported as skipped,
    though its other cases still run."""
    build("discard")
    if subprocess.run(["./discard", "can-count"]).returncode == 0:
        return case(test)

    with open(os.environ["SKIP_FILE"], "a") as reason:
        reason.write(f"{test.__name__} needs perf_event_open, which Linux refuses here\n")
