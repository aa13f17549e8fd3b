#!/usr/bin/env python3
# Runs years of production through the built program, and checks what it prints against the
# measurements that it was given. Levels are in hundredths of a dB.
import datetime
import itertools
import math
import os
import random
import re
import subprocess

FREQUENCIES = 40
LIMITS = {"PREMIUM": 50, "STANDARD": 100}


def run(*arguments):
    command = [os.environ["PROGRAM"], *arguments]
    return subprocess.run(command, check=True, stdout=subprocess.PIPE, text=True).stdout


def refusal(*arguments):
    ended = subprocess.run([os.environ["PROGRAM"], *arguments], capture_output=True, text=True)
    assert (ended.returncode, ended.stdout) == (1, ""), ended
    return ended.stderr


def make_curve():
    gain, tilt, ripple = (random.gauss(0, 50) for _ in range(3))
    places = (at / FREQUENCIES for at in range(FREQUENCIES))
    return [round(8800 + gain + tilt * (2 * x - 1) + ripple * math.sin(9 * x)) for x in places]


def write_measurements(curves):
    with open("day.csv", "w") as file:
        print("serial", *range(100, 100 + FREQUENCIES), sep=",", file=file)
        for serial, curve in curves.items():
            print(serial, *(level / 100 for level in curve), sep=",", file=file)


class Workshop:
    def __init__(self, shelf, wait_days):
        self.shelf, self.wait_days = shelf, wait_days
        self.curves, self.waiting, self.premium_pairs = {}, {}, []
        run("init", "--shelf", shelf, "--wait", str(wait_days))

    def gap(self, first, second):
        return max(abs(a - b) for a, b in zip(self.curves[first], self.curves[second]))

    def work(self, day, driver_count, *options):
        batch = {f"W{len(self.curves) + at}": make_curve() for at in range(driver_count)}
        self.curves.update(batch)
        self.waiting.update(dict.fromkeys(batch, day))
        write_measurements(batch)

        date = datetime.date(2015, 1, 1) + datetime.timedelta(day)
        report = run("pair", "day.csv", "--shelf", self.shelf, "--date", str(date), *options)
        for grade, first, second in re.findall(r"Ticket \d+  (\w+) .*\n  (\S+) \+ (\S+)", report):
            assert self.gap(first, second) <= LIMITS[grade], (first, second)
            if grade == "STANDARD" and "--premium-only" in options:
                assert day - max(self.waiting[first], self.waiting[second]) >= self.wait_days
            del self.waiting[first], self.waiting[second]  # This fails for one that's used twice.
            if grade == "PREMIUM":
                self.premium_pairs.append((first, second))

        assert report.endswith(f", {len(self.waiting)} waiting\n")
        overdue = [serial for serial, since in self.waiting.items() if day - since >= self.wait_days]
        for first, second in itertools.combinations(overdue, 2):
            assert self.gap(first, second) > LIMITS["STANDARD"], (first, second)
        if "--premium-only" in options:
            for first, second in itertools.combinations(self.waiting, 2):
                assert self.gap(first, second) > LIMITS["PREMIUM"], (first, second)


# Waiting has to be worth it: the same drivers make at least twice as many premium pairs.
patient, hasty = Workshop("patient.json", 14), Workshop("hasty.json", 0)
for workshop in patient, hasty:
    random.seed(1)
    for day in range(60):
        workshop.work(day, 20)
assert len(patient.premium_pairs) >= 2 * len(hasty.premium_pairs)

# Ten years and 50,000 drivers, in batches of 2,500.
large = Workshop("large.json", 14)
for half_year in range(20):
    large.work(182 * half_year, 2500)

assert run("waiting", "--shelf", "large.json").endswith(f"\n{len(large.waiting)} waiting\n")
assert run("tickets", "--shelf", "large.json").count("Ticket") * 2 == 50_000 - len(large.waiting)

# One more batch is paired for premium only, as it comes and again once it's overdue.
large.work(3640, 2500, "--premium-only")
large.work(3654, 0, "--premium-only")

# A driver from the first year fails, and its partner has drifted to match one on the shelf.
survivor, failed = large.premium_pairs[0]
spare, *others = large.waiting
write_measurements({survivor: large.curves[spare]})
ticket = run("replace", "--shelf", "large.json", "--failed", failed, "--remeasured", "day.csv")
assert f"{survivor} + {spare}  ({spare} replaces {failed})" in ticket
assert run("withdraw", "--shelf", "large.json", others[0]) == f"{others[0]} was withdrawn\n"

# The whole ten years are given again, with the survivor's first row and the withdrawn driver's.
write_measurements(large.curves)
report = run("pair", "day.csv", "--shelf", "large.json")
assert report.startswith(f"Skipped as withdrawn: {others[0]}\n\n")
assert ": 0 new drivers, " in report

# That file is no fresh measurement of the survivor, and is refused whole if it has a summary row.
stale = refusal("replace", "--shelf", "large.json", "--failed", spare, "--remeasured", "day.csv")
assert "retired" in stale
write_measurements({**large.curves, "Average": large.curves[spare]})
assert "AVERAGE" in refusal("pair", "day.csv", "--shelf", "large.json")

# Forty customers order a partner that's unlike any on the shelf, half of them with no record.
needs, spares = [], {}
for at, (survivor, failed) in enumerate(large.premium_pairs[1:41]):
    names = ["--failed", failed]
    if at % 2:
        survivor, failed = f"OLD{at}", f"GONE{at}"
        names = ["--failed", failed, "--survivor", survivor]
    spares[f"S{at}"] = [1000 + 150 * at] * FREQUENCIES
    write_measurements({survivor: spares[f"S{at}"]})
    line = run("replace", "--shelf", "large.json", *names, "--remeasured", "day.csv", "--order")
    assert line.startswith(f"Order {at + 1}  ")
    needs.append(f"  {survivor} + S{at}  (S{at} replaces {failed}, order {at + 1})")

assert run("orders", "--shelf", "large.json").endswith("\n40 open orders\n")
assert run("orders", "--shelf", "large.json", "--cancel", "40") == "Order 40 was cancelled\n"
del spares["S0"]
write_measurements(spares)
report = run("pair", "day.csv", "--shelf", "large.json")
assert [line for line in report.splitlines() if " replaces " in line] == needs[1:39]
assert report.endswith("; orders: 38 filled, 1 open\n")

# The order that's left is cancelled, so neither of its drivers can go by its record.
run("orders", "--shelf", "large.json", "--cancel", "1")
for failed in large.premium_pairs[1]:
    assert "--remeasured" in refusal("replace", "--shelf", "large.json", "--failed", failed)
