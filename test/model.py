#!/usr/bin/env python3
"""Compares the built program with a plain model of the README's rules, on random schemes.

It's in Python so that it shares nothing with the program, not even its fractions.
"""
import json
import math
import os
import random
import re
import subprocess
from fractions import Fraction
from functools import cache
from pathlib import Path

START = 2024
YEARS = range(2025, 2035)
ROUNDINGS = {"up": math.ceil, "down": math.floor, "nearest": lambda x: math.floor(x + Fraction(1, 2))}
BASES = ["rounded", "unrounded"]
PAYMENTS = {"": 0, "paid 12 times": 12, "paid 52 times to 10": 520}


def number(text):
    """Reads a number as the rules or a report write it."""
    return Fraction(text[:-1]) / 100 if text.endswith("%") else Fraction(text.replace(",", ""))


def shown(exact, places):
    """Shortens a number as a report does, with a half going away from zero."""
    size = Fraction(ROUNDINGS["nearest"](abs(exact) * 10**places), 10**places)
    return size if exact >= 0 else -size


def some_span(rng, longest):
    first = rng.choice(YEARS)
    return range(first, first + rng.randint(1, longest))


def span_text(span):
    return f"{span[0]}-{span[-1]}" if len(span) > 1 else str(span[0])


class Amount:
    """A random rule, which may derive from the amounts named in `earlier`."""

    def __init__(self, rng, earlier):
        self.terms = [
            (rng.choice(["1", "0.35", "52/12", "160%"]), rng.choice(BASES), rng.choice(earlier))
            for _ in range(rng.choice([0, 0, 1, 2]) if earlier else 0)
        ]
        # These take away less than the rest adds, so no run is refused as below zero.
        if self.terms and rng.random() < 0.3:
            self.terms.append(("-12.5%", *self.terms[0][1:]))
        self.constants = rng.choice([[], [], ["7.5"], ["7.5", "-2"]])
        self.has_value = not self.terms or rng.random() < 0.3
        self.value = rng.choice(["0", "10", "99.95", "100", "12570"])
        self.base = rng.choice([self.value, f"{float(self.value) + 0.013:.3f}"])
        self.basis, self.index = rng.choice(BASES), rng.choice(["cpi", "pay"])
        self.direction, self.step = rng.choice(list(ROUNDINGS)), rng.choice(["0.01", "0.05", "1", "10"])
        self.is_protected = rng.random() < 0.5
        self.payments = rng.choice(list(PAYMENTS))
        self.minimums = [
            (rise, rng.choice([YEARS, some_span(rng, 6), some_span(rng, 6)]))
            for rise in ["2.5%", "0.3", "0%"]
            if rng.random() < 0.25
        ]
        self.freeze_spans = [some_span(rng, 2) for _ in range(rng.choice([0, 1, 3]))]
        self.freezes = {year for span in self.freeze_spans for year in span}
        self.catch_ups = {
            year: rng.choice([30, 100])
            for year in YEARS
            if not self.terms and year not in self.freezes and rng.random() < 0.3
        }

    def lines(self):
        if self.terms:
            parts = [f"{factor} * {basis} {name}" for factor, basis, name in self.terms] + self.constants
            yield "derive " + " + ".join(parts).replace("+ -", "- ")
        else:
            yield f"grow from {self.basis} by {self.index}"
        if self.has_value:
            yield f"value {self.value}" + (f" unrounded {self.base}" if self.base != self.value else "")
        if (self.direction, self.step) != ("nearest", "0.01"):
            yield f"round {self.direction} {self.step}"
        yield "protected" if self.is_protected else ""
        for rise, span in self.minimums:
            yield f"minimum rise {rise}" + ("" if span is YEARS else f" in {span_text(span)}")
        yield from (f"freeze {span_text(span)}" for span in self.freeze_spans)
        for year, share in self.catch_ups.items():
            yield f"catch up in {year}" if share == 100 else f"catch up {share}% in {year}"
        yield self.payments

    def minimums_from(self, last, year):
        return [
            last + number(rise) * (last if "%" in rise else 1) for rise, span in self.minimums if year in span
        ]

    def lift(self, proposed, base, year):
        return max([proposed] + self.minimums_from(base, year) + ([base] if self.is_protected else []))


def model(amounts, changes, rounds):
    """Returns a function that gives any amount's figure in any year."""

    @cache
    def figure(name, year, never_frozen=False):
        amount = amounts[name]
        step = Fraction(amount.step)

        def to_step(exact, direction=amount.direction):
            return ROUNDINGS[direction](exact / step) * step if rounds else exact

        derived = sum(number(factor) * figure(source, year)[basis] for factor, basis, source in amount.terms)
        derived += sum(map(number, amount.constants))
        if year == START and not amount.has_value:
            return dict(rounded=to_step(derived), unrounded=derived)
        if year == START:
            value = Fraction(amount.value if rounds else amount.base)
            return dict(rounded=value, unrounded=Fraction(amount.base))

        last = figure(name, year - 1, never_frozen)
        if year in amount.freezes and not never_frozen:
            return dict(last, is_caught_up=False)

        def publish(exact, is_caught_up=False):
            held = max(to_step(exact), last["rounded"]) if amount.is_protected else to_step(exact)
            owed = [to_step(least, "up") for least in amount.minimums_from(last["rounded"], year) if least > held]
            return dict(rounded=max([held] + owed), unrounded=exact, is_caught_up=is_caught_up)

        if amount.terms:
            return publish(amount.lift(derived, last["unrounded"], year))

        base, factor = last[amount.basis], 1 + Fraction(changes[year][amount.index]) / 100
        exact = amount.lift(base * factor, base, year)
        ordinary = publish(exact)
        if year in amount.catch_ups and not never_frozen:
            unfrozen = figure(name, year, never_frozen=True)[amount.basis]
            if ordinary[amount.basis] < unfrozen:
                return publish(exact + (unfrozen - exact) * amount.catch_ups[year] / 100, is_caught_up=True)
        return ordinary

    return figure


def uprate(*options):
    return subprocess.check_output([os.environ["PROGRAM"], "rules", "indices", *options], text=True)


def table(text):
    """Returns the cells of each row below a table's title and headings, by its first word."""
    return {name: cells for name, *cells in map(str.split, text.splitlines()[2:])}


def check(seed):
    rng = random.Random(seed)
    amounts = {}
    for at in range(12):
        amounts[f"a{at}"] = Amount(rng, list(amounts))
    changes = {year: {index: f"{rng.randint(-40, 90) / 10}" for index in ["cpi", "pay"]} for year in YEARS}
    names = rng.sample(list(amounts), len(amounts))
    signs = [rng.choice(["<", "<="]) for _ in names[1:]]
    orders = [
        (names[at], "<" if "<" in signs[at : at + gap] else "<=", names[at + gap])
        for gap in range(1, len(names))
        for at in range(len(names) - gap)
    ]

    chain = " ".join(f"{sign} {high}" for sign, high in zip(signs, names[1:]))
    lines = [f"start {START}", f"order {names[0]} {chain}"]
    for name in names:
        lines += [f"amount {name}", *amounts[name].lines()]
    Path("rules").write_text("\n".join(lines))
    rows = [f"{year},{row['cpi']},{row['pay']}" for year, row in changes.items()]
    Path("indices").write_text("\n".join(["year,cpi,pay"] + rows))

    real, never_rounded = model(amounts, changes, rounds=True), model(amounts, changes, rounds=False)
    reports, costs = "", dict.fromkeys(names, 0)
    for year in YEARS:
        resume = ["--from", f"{year - 1}.json"] if year - 1 > START else []
        report = uprate("--to", str(year), "--save", f"{year}.json", *resume)
        reports += report
        schedule, drifts, crossings, _ = report.split("\n\n")
        schedule, drifts = table(schedule), table(drifts.replace("all payments", "all"))
        assert list(schedule) == names and list(drifts) == names + ["all"], (seed, year)
        state = json.loads(Path(f"{year}.json").read_text())
        published, total = {}, 0
        for name in names:
            where, expected = (seed, year, name), real(name, year)
            before, now = real(name, year - 1)["rounded"], expected["rounded"]
            never = never_rounded(name, year)["rounded"]
            cost = PAYMENTS[amounts[name].payments] * (now - never)
            published[name] = now
            costs[name] += cost
            total += cost

            assert list(map(number, schedule[name][:3])) == [before, now, now - before], where
            assert (schedule[name][3] == "frozen") == (year in amounts[name].freezes), where
            ruled_out = "indexed" if expected["is_caught_up"] else "catch-up"
            assert schedule[name][3] != ruled_out, where
            row = [shown(exact, 4) for exact in [expected["unrounded"], never, now - never]]
            row += [shown(cost, 2), shown(costs[name], 2)] if amounts[name].payments else []
            assert list(map(number, drifts[name])) == row, where
            assert Fraction(state["figures"][name]["unrounded"]) == expected["unrounded"], where
            assert Fraction(state["drift"]["cost_to_date"][name]) == costs[name], where

        assert list(map(number, drifts["all"])) == [shown(total, 2), shown(sum(costs.values()), 2)], (seed, year)
        crossed = [
            (low, high)
            for low, sign, high in orders
            if published[low] > published[high] or (sign == "<" and published[low] == published[high])
        ]
        assert re.findall(r"(a\d+) .* (a\d+) ", crossings) == crossed, (seed, year)

    assert uprate("--save", "all.json") == reports, seed
    assert json.loads(Path("all.json").read_text()) == state, seed


for seed in range(60):
    check(seed)
