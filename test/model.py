#!/usr/bin/env python3
"""Compares the built program's findings with a model's, on generated plans and datasets.

The model works in exact fractions from the definitions of the formats, with no C conversions.
"""
import json
import operator
import os
import random
import re
import subprocess
from fractions import Fraction
from math import floor, inf

# Each storage type's width in bytes.
STORAGE = {"int8": 1, "uint16": 2, "int32": 4, "int64": 8, "float": 4, "double": 8,
           "decimal(5,2)": 3, "decimal(18,4)": 10, "text": inf}
EXPORTS = ["exact", "%.0f", "%.2f", "%.3e", "%.0g", "%.6g", "%.9g", "%.15g", "%.17g"]
OPERATORS = {"<": operator.lt, "<=": operator.le, "==": operator.eq,
             "!=": operator.ne, ">=": operator.ge, ">": operator.gt}
LANDMARKS = [0, 10, 128, 65536, 99995, 2**24, 2**31, 340282357, 2**53, 2**63]


def exponent(value, base):
    power = 0
    while abs(value) >= Fraction(base) ** (power + 1):
        power += 1
    while value and abs(value) < Fraction(base) ** power:
        power -= 1
    return power


def round_half_away(value, places):
    magnitude = Fraction(floor(abs(value) * 10**places + Fraction(1, 2)), 10**places)
    return magnitude if value >= 0 else -magnitude


def convert(value, name):
    """Returns a fraction, an infinity, or None for a rejected value."""
    if value is None or name in ("text", "exact"):
        return value
    numbers = [int(each) for each in re.findall(r"\d+", name)]
    if abs(value) == inf:
        return None if "int" in name or "decimal" in name else value
    if "int" in name:
        lowest = 0 if name[0] == "u" else -2 ** (numbers[0] - 1)
        whole = round_half_away(value, 0)
        return whole if lowest <= whole < lowest + 2 ** numbers[0] else None
    if "decimal" in name:
        rounded = round_half_away(value, numbers[1])
        return rounded if abs(rounded) < 10 ** (numbers[0] - numbers[1]) else None
    if name in ("float", "double"):
        bits, smallest, limit = (24, -149, 128) if name == "float" else (53, -1074, 1024)
        unit = Fraction(2) ** max(exponent(value, 2) - bits + 1, smallest)
        rounded = round(value / unit) * unit
        return rounded if abs(rounded) < 2**limit else inf if value > 0 else -inf
    double = convert(value, "double")
    if abs(double) == inf:
        return double
    if name[-1] == "f":
        return round(double, numbers[0])
    digits = numbers[0] + 1 if name[-1] == "e" else max(numbers[0], 1)
    return round(double, digits - 1 - exponent(double, 10))


def trail(text, chain):
    """Returns the original, and then what each stage holds."""
    values = [Fraction(text)]
    for name in chain:
        values.append(convert(values[-1], name))
    return values


def collide(a, b, chain):
    held_a, held_b = trail(a, chain), trail(b, chain)
    return a != b and any(
        held_a[count] is not None and held_a[count] == held_b[count]
        for count in range(1, len(chain) + 1) if set(chain[:count]) - {"text", "exact"})


def with_offer(offer, chain):
    storage, *export = offer.split()
    revised = [storage if name in STORAGE else (export or [name])[0] for name in chain]
    if storage not in revised:
        revised.insert(0, storage)
    return revised + [name for name in export if name not in revised]


def expected_findings(texts, chain, symbol, threshold, offers):
    def passes(revised):
        return (all(trail(text, revised)[-1] == Fraction(text) for text in texts)
                and not any(collide(a, b, revised) for a in texts for b in texts))

    def answers(values):
        return {OPERATORS[symbol](each, Fraction(threshold)) for each in values if each is not None}

    trails = {line: trail(text, chain) for line, text in enumerate(texts, 2)}
    passing = [offer for offer in offers if passes(with_offer(offer, chain))]
    return {
        "exit code": 0 if passes(chain) else 1,
        "damaged": {line for line, values in trails.items() if values[-1] != values[0]},
        "collisions": {(a, b) for a in texts for b in texts if a < b and collide(a, b, chain)},
        "crossings": {line for line, values in trails.items() if len(answers(values)) == 2},
        "narrowest": min(passing, key=lambda offer: STORAGE[offer.split()[0]], default=None),
    }


def reported_findings(texts, chain, symbol, threshold, offers):
    field = {"column": "x", "formats": chain, "identifier": True,
             "comparisons": [symbol + threshold]}
    with open("plan", "w") as plan:
        json.dump({"stages": list("abcd"[:len(chain)]), "fields": [field], "offered": offers}, plan)
    run = subprocess.run([os.environ["PROGRAM"], "plan", "-", "-n", "99"],
                         input="\n".join(["x", *texts]), capture_output=True, text=True)
    assert run.stderr == "", run.stderr

    def lists_under(heading):
        blocks = re.findall(heading + r".*:\n((?:    .*\n)+)", run.stdout)
        return [[int(line) for line in re.findall(r"line (\d+)", block)] for block in blocks]

    groups = [[texts[line - 2] for line in lines] for lines in lists_under("identifiers become")]
    narrowest = re.search(r"narrowest format: (.*) \(rehearsed", run.stdout)
    return {
        "exit code": run.returncode,
        "damaged": set().union(*lists_under("first damaged at")),
        "collisions": {(a, b) for group in groups for a in group for b in group if a < b},
        "crossings": set().union(*lists_under("changes its answer for")),
        "narrowest": narrowest and narrowest[1],
    }


def generate(rng):
    """Clusters the values near a format's limit, so that they often collide and cross."""
    center = rng.choice(LANDMARKS) * rng.choice([1, 1, -1])
    suffix = rng.choice(["", "", "", ".5", ".005", "e-2", "e-3", "e30", "e-46", "e300", "e-326"])
    *texts, threshold = [f"{center + rng.randint(-3, 3):0{rng.choice([1, 4])}}{suffix}"
                         for _ in range(rng.randint(2, 6))]
    chain = rng.choices([*STORAGE, *EXPORTS, "float", "double"], k=rng.randint(1, 4))
    offers = [name + rng.choice(["", " " + rng.choice(EXPORTS)])
              for name in rng.sample(list(STORAGE), 6)]
    return texts, chain, rng.choice(list(OPERATORS)), threshold, offers


for seed in range(500):
    case = generate(random.Random(seed))
    expected, reported = expected_findings(*case), reported_findings(*case)
    assert reported == expected, f"{case}\nexpected {expected}\nreported {reported}"
