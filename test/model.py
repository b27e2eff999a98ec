#!/usr/bin/env python3
"""Compares the built program with a plain model of the README's rules, on random schemes.

It's in Python so that it shares nothing with the program, not even its fractions.
"""
import json
import math
import os
import random
import re
import subprocess
from fractions import Fraction
from functools import cache
from pathlib import Path

START = 2024
NO_END = 9999
YEARS = range(2025, 2035)
ROUNDINGS = {"up": math.ceil, "down": math.floor, "nearest": lambda x: math.floor(x + Fraction(1, 2))}
BASES = ["rounded", "unrounded"]
PAYMENTS = {"": 0, "paid 12 times": 12, "paid 52 times to 10": 520}


def number(text):
    """Reads a number as the rules or a report write it."""
    return Fraction(text[:-1]) / 100 if text.endswith("%") else Fraction(text.replace(",", ""))


def shown(exact, places):
    """Shortens a number as a report does, with a half going away from zero."""
    size = Fraction(ROUNDINGS["nearest"](abs(exact) * 10**places), 10**places)
    return size if exact >= 0 else -size


def some_span(rng, longest):
    first = rng.choice(YEARS)
    return range(first, first + rng.randint(1, longest))


def span_text(span):
    return f"{span[0]}-{span[-1]}" if len(span) > 1 else str(span[0])


class Amount:
    """A random rule, which may derive from the amounts in `earlier`."""

    def __init__(self, rng, earlier, has_budgets):
        self.terms = [
            (rng.choice(["1", "0.35", "52/12", "160%"]), rng.choice(BASES), rng.choice(list(earlier)))
            for _ in range(rng.choice([0, 0, 1, 2]) if earlier else 0)
        ]
        # These take away less than the rest adds, so no run is refused as below zero.
        if self.terms and rng.random() < 0.3:
            self.terms.append(("-12.5%", *self.terms[0][1:]))
        self.constants = rng.choice([[], [], ["7.5"], ["7.5", "-2"]])
        self.has_value = not self.terms or rng.random() < 0.3
        self.value = rng.choice(["0", "10", "99.95", "100", "12570"])
        self.base = rng.choice([self.value, f"{float(self.value) + 0.013:.3f}"])
        self.basis, self.index = rng.choice(BASES), rng.choice(["cpi", "pay"])
        self.direction, self.step = rng.choice(list(ROUNDINGS)), rng.choice(["0.01", "0.05", "1", "10"])
        self.is_protected = rng.random() < 0.5
        self.payments = rng.choice(list(PAYMENTS))
        self.minimums = [
            (rise, rng.choice([YEARS, some_span(rng, 6), some_span(rng, 6)]))
            for rise in ["2.5%", "0.3", "0%"]
            if rng.random() < 0.25
        ]
        self.freeze_spans = [some_span(rng, 2) for _ in range(rng.choice([0, 1, 3]))]
        self.freezes = {year for span in self.freeze_spans for year in span}
        self.catch_ups = {
            year: rng.choice([30, 100])
            for year in YEARS
            if not self.terms and year not in self.freezes and rng.random() < 0.3
        }
        self.first, self.last, self.sets, self.ceilings = START, NO_END, {}, []
        if has_budgets:
            self.add_budgets(rng, [earlier[source] for _, _, source in self.terms])

    def add_budgets(self, rng, sources):
        """Picks its years in force, and drops the lines that they rule out."""
        earliest = max([START] + [source.first for source in sources])
        latest = min([NO_END] + [source.last for source in sources])
        if latest < earliest:
            self.terms, earliest, latest = self.terms[:1], sources[0].first, sources[0].last
        self.first = min(earliest + rng.choice([0, 0, 0, 1, 2, 5]), latest)
        self.last = min(rng.choice([NO_END, self.first + rng.randint(0, 8)]), latest)
        later = range(self.first + 1, self.last + 1)
        self.minimums = [(rise, span) for rise, span in self.minimums if span is YEARS or span[0] in later]
        self.freeze_spans = [span for span in self.freeze_spans if span[0] in later]
        self.freezes = {year for span in self.freeze_spans for year in span}
        self.catch_ups = {year: share for year, share in self.catch_ups.items() if year in later}

    def is_in_force(self, year):
        return self.first <= year <= self.last

    def may_be_set(self, year):
        return self.first < year <= self.last and year not in self.freezes and year not in self.catch_ups

    def lines(self, through):
        """Leaves out an end, a set figure or a ceiling that takes effect after the year `through`."""
        yield f"begins {self.first}" if self.first > START else ""
        yield f"ends {self.last}" if self.last < through else ""
        yield from (f"set {figure} in {year}" for year, figure in self.sets.items() if year <= through)
        for limit, span in self.ceilings:
            if span[0] <= through:
                yield f"ceiling {limit}" + ("" if span is YEARS else f" in {span_text(span)}")
        if self.terms:
            parts = [f"{factor} * {basis} {name}" for factor, basis, name in self.terms] + self.constants
            yield "derive " + " + ".join(parts).replace("+ -", "- ")
        else:
            yield f"grow from {self.basis} by {self.index}"
        if self.has_value:
            yield f"value {self.value}" + (f" unrounded {self.base}" if self.base != self.value else "")
        if (self.direction, self.step) != ("nearest", "0.01"):
            yield f"round {self.direction} {self.step}"
        yield "protected" if self.is_protected else ""
        for rise, span in self.minimums:
            yield f"minimum rise {rise}" + ("" if span is YEARS else f" in {span_text(span)}")
        yield from (f"freeze {span_text(span)}" for span in self.freeze_spans)
        for year, share in self.catch_ups.items():
            yield f"catch up in {year}" if share == 100 else f"catch up {share}% in {year}"
        yield self.payments

    def minimums_from(self, last, year):
        return [
            last + number(rise) * (last if "%" in rise else 1) for rise, span in self.minimums if year in span
        ]

    def ceiling(self, year):
        return min([Fraction(limit) for limit, span in self.ceilings if year in span], default=math.inf)

    def lift(self, proposed, base, year):
        return max([proposed] + self.minimums_from(base, year) + ([base] if self.is_protected else []))


def model(amounts, changes, rounds):
    """Returns a function that gives any amount's figure in any year."""

    @cache
    def figure(name, year, never_frozen=False):
        amount = amounts[name]
        step = Fraction(amount.step)

        def to_step(exact, direction=amount.direction):
            return ROUNDINGS[direction](exact / step) * step if rounds else exact

        derived = sum(number(factor) * figure(source, year)[basis] for factor, basis, source in amount.terms)
        derived += sum(map(number, amount.constants))
        if year in amount.sets:
            return dict.fromkeys(BASES, Fraction(amount.sets[year]))
        if year == amount.first and not amount.has_value:
            return dict(rounded=to_step(derived), unrounded=derived)
        if year == amount.first:
            value = Fraction(amount.value if rounds else amount.base)
            return dict(rounded=value, unrounded=Fraction(amount.base))

        last = figure(name, year - 1, never_frozen)
        if year in amount.freezes and not never_frozen:
            return {basis: last[basis] for basis in BASES}

        def publish(exact, is_caught_up=False):
            held = max(to_step(exact), last["rounded"]) if amount.is_protected else to_step(exact)
            owed = [to_step(least, "up") for least in amount.minimums_from(last["rounded"], year) if least > held]
            return dict(rounded=max([held] + owed), unrounded=exact, is_caught_up=is_caught_up)

        ceiling = amount.ceiling(year)
        base = last["unrounded" if amount.terms else amount.basis]

        def settle(proposed, is_caught_up=False):
            lifted = amount.lift(min(proposed, ceiling), base, year)
            now = publish(lifted, is_caught_up)
            if max(proposed, now["rounded"]) > ceiling:
                if amount.lift(0, last["rounded"], year) <= ceiling:
                    return dict(rounded=ceiling, unrounded=ceiling, why=["ceiling"])
                now = dict(rounded=publish(0)["rounded"], why=["protected", "minimum"])
            return now | dict(unrounded=min(lifted, max(ceiling, now["rounded"])))

        if amount.terms:
            return settle(derived)

        ordinary = settle(base * (1 + Fraction(changes[year][amount.index]) / 100))
        exact = ordinary["unrounded"]
        if year in amount.catch_ups and not never_frozen:
            unfrozen = figure(name, year, never_frozen=True)[amount.basis]
            if ordinary[amount.basis] < unfrozen and exact < ceiling:
                return settle(exact + (unfrozen - exact) * amount.catch_ups[year] / 100, is_caught_up=True)
        return ordinary

    return figure


def add_some_ceilings(rng, amounts, changes):
    """Puts ceilings within a few steps of a published figure, where they meet the other provisions."""
    for name, amount in amounts.items():
        for span in [YEARS, some_span(rng, 1), some_span(rng, 4), some_span(rng, 4)]:
            near = rng.choice(YEARS) if span is YEARS else span[0] - rng.choice([0, 1])
            may_start = span is YEARS or amount.first < span[0] <= amount.last
            if may_start and amount.is_in_force(near) and rng.random() < 0.5:
                step = Fraction(amount.step)
                steps = model(amounts, changes, rounds=True)(name, near)["rounded"] // step
                cents = int(max(steps + rng.choice([-3, -1, 0, 0, 0, 1]), 0) * step * 100)
                amount.ceilings.append((f"{cents // 100}.{cents % 100:02}", span))


def set_some_figures(rng, amounts, changes):
    """Sets figures at the least that's allowed, to the thousandth, or above it."""
    for year in YEARS:
        real = model(amounts, changes, rounds=True)
        for name, amount in amounts.items():
            if amount.may_be_set(year) and rng.random() < 0.15:
                least = amount.lift(0, real(name, year - 1)["rounded"], year)
                thousandths = math.ceil(least * 1000) + rng.choice([0, 3, 120000])
                if Fraction(thousandths, 1000) <= amount.ceiling(year):
                    amount.sets[year] = f"{thousandths // 1000}.{thousandths % 1000:03}"


def uprate(*options):
    return subprocess.check_output([os.environ["PROGRAM"], "rules", "indices", *options], text=True)


def table(text):
    """Returns the cells of each row below a table's title and headings, by its first word."""
    return {name: cells for name, *cells in map(str.split, text.splitlines()[2:])}


def check(seed, has_budgets, has_ceilings):
    rng = random.Random(seed)
    amounts = {}
    for at in range(12):
        amounts[f"a{at}"] = Amount(rng, amounts, has_budgets)
    changes = {year: {index: f"{rng.randint(-40, 90) / 10}" for index in ["cpi", "pay"]} for year in YEARS}
    if has_ceilings:
        add_some_ceilings(rng, amounts, changes)
    if has_budgets:
        set_some_figures(rng, amounts, changes)
    names = rng.sample(list(amounts), len(amounts))
    signs = [rng.choice(["<", "<="]) for _ in names[1:]]
    orders = [
        (names[at], "<" if "<" in signs[at : at + gap] else "<=", names[at + gap])
        for gap in range(1, len(names))
        for at in range(len(names) - gap)
    ]

    chain = " ".join(f"{sign} {high}" for sign, high in zip(signs, names[1:]))

    def write_rules(through):
        lines = [f"start {START}", f"order {names[0]} {chain}"]
        for name in names:
            lines += [f"amount {name}", *amounts[name].lines(through)]
        Path("rules").write_text("\n".join(lines))

    rows = [f"{year},{row['cpi']},{row['pay']}" for year, row in changes.items()]
    Path("indices").write_text("\n".join(["year,cpi,pay"] + rows))

    real, never_rounded = model(amounts, changes, rounds=True), model(amounts, changes, rounds=False)

    def verbs(low, sign, high, year):
        """Returns the words for a pair that's newly and still out of order, or None if it isn't."""
        if not (amounts[low].is_in_force(year) and amounts[high].is_in_force(year)):
            return None
        gap = real(high, year)["rounded"] - real(low, year)["rounded"]
        if gap < 0:
            return "has crossed above", "is still above"
        return ("has met", "still equals") if gap == 0 and sign == "<" else None

    reports, costs = "", dict.fromkeys(names, 0)
    for year in YEARS:
        write_rules(through=year)
        resume = ["--from", f"{year - 1}.json"] if year - 1 > START else []
        report = uprate("--to", str(year), "--save", f"{year}.json", *resume)
        reports += report
        schedule, drifts, crossings, _ = report.split("\n\n")
        schedule, drifts = table(schedule), table(drifts.replace(" payments", "").replace(" amounts", ""))
        in_force = [name for name in names if amounts[name].is_in_force(year)]
        ended = [name for name in names if amounts[name].last < year]
        listed = [name for name in names if name in in_force or amounts[name].last == year - 1]
        assert list(schedule) == listed, (seed, year)
        assert list(drifts) == in_force + (["ended"] if ended else []) + ["all"], (seed, year)
        state = json.loads(Path(f"{year}.json").read_text())
        total = 0
        for name in in_force:
            where, expected = (seed, year, name), real(name, year)
            now = expected["rounded"]
            never = never_rounded(name, year)["rounded"]
            cost = PAYMENTS[amounts[name].payments] * (now - never)
            costs[name] += cost
            total += cost

            if year == amounts[name].first:
                before, figure, change, why = schedule[name]
                assert (before, number(figure), change, why) == ("-", now, "-", "new"), where
            else:
                before = real(name, year - 1)["rounded"]
                assert list(map(number, schedule[name][:3])) == [before, now, now - before], where
                if now > amounts[name].ceiling(year) and year not in amounts[name].freezes:
                    promised = amounts[name].lift(0, before, year)
                    assert amounts[name].ceiling(year) < promised > now - Fraction(amounts[name].step), where
            assert (schedule[name][3] == "set") == (year in amounts[name].sets), where
            assert (schedule[name][3] == "frozen") == (year in amounts[name].freezes), where
            why = schedule[name][3]
            assert why in expected["why"] if "why" in expected else why != "ceiling", where
            ruled_out = "indexed" if expected.get("is_caught_up") else "catch-up"
            assert schedule[name][3] != ruled_out, where
            row = [shown(exact, 4) for exact in [expected["unrounded"], never, now - never]]
            row += [shown(cost, 2), shown(costs[name], 2)] if amounts[name].payments else []
            assert list(map(number, drifts[name])) == row, where
            assert Fraction(state["figures"][name]["unrounded"]) == expected["unrounded"], where
            assert Fraction(state["drift"]["cost_to_date"][name]) == costs[name], where

        assert list(map(number, drifts["all"])) == [shown(total, 2), shown(sum(costs.values()), 2)], (seed, year)
        assert sum(map(Fraction, state["drift"]["cost_to_date"].values())) == sum(costs.values()), (seed, year)
        for name in set(listed) - set(in_force):
            before, *rest = schedule[name]
            assert [number(before), *rest] == [real(name, year - 1)["rounded"], "-", "-", "ended"], (seed, name)
        if ended:
            assert list(map(number, drifts["ended"])) == [shown(sum(map(costs.get, ended)), 2)], (seed, year)
        crossed = [
            (low, words[words == verbs(low, sign, high, year - 1)], high)
            for low, sign, high in orders
            if (words := verbs(low, sign, high, year))
        ]
        assert re.findall(r"(a\d+) \S+ (.*) (a\d+) ", crossings) == crossed, (seed, year)

    # This run knows every decision from the start, and those above heard of each in its own year.
    write_rules(through=NO_END)
    assert uprate("--save", "all.json") == reports, seed
    assert json.loads(Path("all.json").read_text()) == state, seed


for seed in range(200):
    check(seed, has_budgets=60 <= seed < 160, has_ceilings=seed >= 120)
