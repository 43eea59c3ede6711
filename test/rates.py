#!/usr/bin/env python3
"""Holds the built program's rates to 0.01% of the formulas, over many sets of coefficients.

Amounts are printed to two places. So one sweep stands for 130 years here, which gives `gauges`
about six more digits of each cell's rate.
"""
import csv
import itertools
import json
import math
import os
import random
import struct
import subprocess

SECONDS = 4102444800
PERIOD = ["--from", "1970-01-01T00:00:00Z", "--to", "2100-01-01T00:00:00Z"]
GATES = 1500
GATE_DEGREES = math.degrees(0.1 / 6378.137)  # east along the equator


def any_echo(noise):
    """Returns a class, and an echo that has it by README.md's profiles."""
    if noise.random() < 0.2:
        return "hail", (noise.randrange(6000, 8000), noise.randrange(-50, 400), 990)
    if noise.random() < 0.2:
        return "rain", (noise.randrange(4500, 5660), noise.randrange(150, 400), 990)
    return "rain", (noise.randrange(500, 4500), noise.randrange(-149, 600), 1000)


def plain_rate(formulas, kind, echo):
    z, zdr = 10 ** (echo[0] / 1000), 10 ** (echo[1] / 1000)
    if kind == "hail":
        law = formulas["hail"]
        return law["a"] * min(z, 10 ** (law["cap_dbz"] / 10)) ** law["b"]
    law = formulas["flat_drops"]
    if echo[0] / 100 >= law["from_dbz"] and echo[1] / 100 >= law["from_db"]:
        return law["a"] * z ** law["b"] * zdr ** law["c"]
    return formulas["round_drops"]["a"] * z ** formulas["round_drops"]["b"]


def all_formulas(noise):
    for a, b, c in itertools.product([0.000001, 10], [0.000001, 2], [-10, 10]):
        flat = {"a": a, "b": b, "c": c, "from_dbz": 0, "from_db": 0}
        yield {"round_drops": {"a": a, "b": b}, "flat_drops": flat, "hail": {"a": a, "b": b, "cap_dbz": 100}}
    law = lambda: {"a": 10 ** noise.uniform(-6, 1), "b": noise.uniform(0.01, 2)}
    for _ in range(60):
        limits = {"from_dbz": noise.randrange(5000) / 100, "from_db": noise.randrange(300) / 100}
        flat = {**law(), "c": noise.uniform(-10, 10), **limits}
        yield {"round_drops": law(), "flat_drops": flat, "hail": {**law(), "cap_dbz": noise.randrange(40, 90)}}


def run(*args):
    command = [os.environ["PROGRAM"], *args, "--site", "site.json", "one.sweep"]
    done = subprocess.run(command, capture_output=True, text=True)
    assert done.returncode == 0, done.stderr
    return list(csv.DictReader(done.stdout.splitlines()))


def check(formulas, cells):
    """Returns how many of the amounts had enough digits to show an error of 0.01%."""
    site = {"radar": {"latitude": 0, "longitude": 0}, "blocked": [], "formulas": formulas}
    with open("site.json", "w") as file:
        json.dump({**site, "sweep_holds_seconds": SECONDS}, file)
    with open("one.sweep", "wb") as file:
        file.write(struct.pack("<4sHHIq", b"RSW1", 1, GATES, 10000, 0))
        for row in range(3):
            file.write(struct.pack(f"<{GATES}H", *(echo[row] + 32768 for _, echo in cells)))

    listed, added = run("cells"), run("gauges", "--gauges", "gauges.csv", *PERIOD)
    assert len(listed) == len(added) == GATES
    exact = 0
    for (kind, echo), cell, gauge in zip(cells, listed, added):
        rate = plain_rate(formulas, kind, echo)
        mm = rate * SECONDS / 3600
        assert cell["class"] == kind, (echo, cell)
        assert abs(float(cell["mm_per_hour"]) - rate) <= 0.005 + rate / 10000, (formulas, echo, cell)
        assert abs(float(gauge["radar_mm"]) - mm) <= 0.005 + mm / 10000, (formulas, echo, gauge)
        exact += mm >= 500
    return exact


def main():
    with open("gauges.csv", "w") as file:
        file.write("name,latitude,longitude,mm\n")
        file.writelines(f"g{gate},0,{(gate + 0.5) * GATE_DEGREES},0\n" for gate in range(GATES))
    noise = random.Random(1)
    exact = [check(laws, [any_echo(noise) for _ in range(GATES)]) for laws in all_formulas(noise)]
    assert sum(exact) >= 0.75 * GATES * len(exact), exact


main()
