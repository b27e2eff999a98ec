#!/usr/bin/env python3
"""Compares the built program with a plain model of the README's rules, on random schemes.

It's in Python so that it shares nothing with the program, not even its fractions.
"""
import json
import math
import os
import random
import re
import subprocess
from fractions import Fraction
from functools import cache
from pathlib import Path

START = 2024
YEARS = range(2025, 2035)
ROUNDINGS = {"up": math.ceil, "down": math.floor, "nearest": lambda x: math.floor(x + Fraction(1, 2))}
BASES = ["rounded", "unrounded"]


class Amount:
    """A random rule, which may derive from the amounts named in `earlier`."""

    def __init__(self, rng, earlier):
        self.terms = [
            (rng.choice(["1", "0.35", "52/12"]), rng.choice(BASES), rng.choice(earlier))
            for _ in range(rng.choice([0, 0, 1, 2]) if earlier else 0)
        ]
        self.value = rng.choice(["0", "10", "99.95", "100", "12570"])
        self.base = rng.choice([self.value, f"{float(self.value) + 0.013:.3f}"])
        self.basis, self.index = rng.choice(BASES), rng.choice(["cpi", "pay"])
        self.direction, self.step = rng.choice(list(ROUNDINGS)), rng.choice(["0.01", "0.05", "1", "10"])
        self.is_protected = rng.random() < 0.5
        self.minimums = [(rise, rng.choice(YEARS)) for rise in ["2.5%", "0.3"] if rng.random() < 0.25]
        self.freezes = rng.sample(YEARS, rng.choice([0, 1, 3]))
        self.catch_ups = {
            year: rng.choice([30, 100])
            for year in YEARS
            if not self.terms and year not in self.freezes and rng.random() < 0.3
        }

    def lines(self):
        if self.terms:
            yield "derive " + " + ".join(f"{factor} * {basis} {name}" for factor, basis, name in self.terms)
        else:
            yield f"value {self.value} unrounded {self.base}"
            yield f"grow from {self.basis} by {self.index}"
        yield f"round {self.direction} {self.step}"
        yield "protected" if self.is_protected else ""
        yield from (f"minimum rise {rise} in {START}-{until}" for rise, until in self.minimums)
        yield from (f"freeze {year}" for year in self.freezes)
        yield from (f"catch up {share}% in {year}" for year, share in self.catch_ups.items())
        yield "paid 52 times to 10"

    def minimums_from(self, last, year):
        return [
            last + (last * Fraction(rise[:-1]) / 100 if "%" in rise else Fraction(rise))
            for rise, until in self.minimums
            if year <= until
        ]

    def lift(self, proposed, base, year):
        return max([proposed] + self.minimums_from(base, year) + ([base] if self.is_protected else []))


def model(amounts, changes, rounds):
    """Returns a function that gives any amount's figure in any year."""

    @cache
    def figure(name, year):
        amount = amounts[name]
        step = Fraction(amount.step)

        def to_step(exact, direction=amount.direction):
            return ROUNDINGS[direction](exact / step) * step if rounds else exact

        derived = sum(Fraction(factor) * figure(source, year)[basis] for factor, basis, source in amount.terms)
        if year == START and amount.terms:
            return dict(rounded=to_step(derived), unrounded=derived, shortfall=0)
        if year == START:
            value = Fraction(amount.value if rounds else amount.base)
            return dict(rounded=value, unrounded=Fraction(amount.base), shortfall=0)

        last = figure(name, year - 1)
        if amount.terms:
            base = last["unrounded"]
            exact = unfrozen = amount.lift(derived, base, year)
        else:
            base, factor = last[amount.basis], 1 + Fraction(changes[year][amount.index]) / 100
            exact = amount.lift(base * factor, base, year)
            unfrozen = amount.lift((base + last["shortfall"]) * factor, base + last["shortfall"], year)
        if year in amount.freezes:
            return dict(last, shortfall=unfrozen - base)

        exact += max(unfrozen - exact, 0) * Fraction(amount.catch_ups.get(year, 0), 100)
        promised = [last["rounded"]] if amount.is_protected else []
        promised += [to_step(least, "up") for least in amount.minimums_from(last["rounded"], year)]
        return dict(rounded=max([to_step(exact)] + promised), unrounded=exact, shortfall=unfrozen - exact)

    return figure


def uprate(*options):
    return subprocess.check_output([os.environ["PROGRAM"], "rules", "indices", *options], text=True)


def check(seed):
    rng = random.Random(seed)
    amounts = {}
    for number in range(12):
        amounts[f"a{number}"] = Amount(rng, list(amounts))
    changes = {year: {index: f"{rng.randint(-40, 90) / 10}" for index in ["cpi", "pay"]} for year in YEARS}
    names = rng.sample(list(amounts), len(amounts))

    lines = [f"start {START}", "order " + " < ".join(names)]
    for name in names:
        lines += [f"amount {name}", *amounts[name].lines()]
    Path("rules").write_text("\n".join(lines))
    rows = [f"{year},{row['cpi']},{row['pay']}" for year, row in changes.items()]
    Path("indices").write_text("\n".join(["year,cpi,pay"] + rows))

    real, never_rounded = model(amounts, changes, rounds=True), model(amounts, changes, rounds=False)
    reports, costs = "", dict.fromkeys(names, 0)
    for year in YEARS:
        resume = ["--from", f"{year - 1}.json"] if year - 1 > START else []
        report = uprate("--to", str(year), "--save", f"{year}.json", *resume)
        reports += report
        schedule, _, crossings, _ = report.split("\n\n")
        printed = {row.split()[0]: Fraction(row.split()[2]) for row in schedule.splitlines()[2:]}
        state = json.loads(Path(f"{year}.json").read_text())
        for name in names:
            where, expected = (seed, year, name), real(name, year)
            costs[name] += 520 * (expected["rounded"] - never_rounded(name, year)["rounded"])
            assert printed[name] == expected["rounded"], where
            assert Fraction(state["figures"][name]["unrounded"]) == expected["unrounded"], where
            assert Fraction(state["drift"]["cost_to_date"][name]) == costs[name], where

        crossed = [(low, high) for low, high in zip(names, names[1:]) if printed[low] >= printed[high]]
        assert re.findall(r"(a\d+) .* (a\d+) ", crossings) == crossed, (seed, year)

    assert uprate("--save", "all.json") == reports, seed
    assert json.loads(Path("all.json").read_text()) == state, seed


for seed in range(60):
    check(seed)
