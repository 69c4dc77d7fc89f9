#!/usr/bin/env python3
"""Compares the built program's whole report with a model's, on generated plans and datasets.

The model works in exact fractions from the definitions of the formats, with no C conversions.
"""
import difflib
import json
import operator
import os
import random
import re
import subprocess
from collections import defaultdict
from decimal import Decimal
from fractions import Fraction
from functools import lru_cache
from math import floor, inf

STORAGE = ["int8", "uint16", "int32", "int64", "float", "double",
           "decimal(5,2)", "decimal(18,4)", "text"]
EXPORTS = ["exact", "%.0f", "%.2f", "%.3e", "%.0g", "%.6g", "%.9g", "%.15g", "%.17g"]
OPERATORS = {"<": operator.lt, "<=": operator.le, "==": operator.eq,
             "!=": operator.ne, ">=": operator.ge, ">": operator.gt}
LANDMARKS = [0, 10, 128, 65536, 99995, 2**24, 2**31, 340282357, 2**53, 2**63]
USUAL_OFFERS = ["int8 exact", "int16 exact", "int32 exact", "float %.6g", "int64 exact",
                "double %.15g", "text exact"]


def is_export(name):
    return name == "exact" or name[0] == "%"


def width(storage):
    if storage in ("float", "double", "text"):
        return {"float": 4, "double": 8, "text": inf}[storage]
    size = int(re.search(r"\d+", storage)[0])
    return size // 8 if "int" in storage else size // 2 + 1


@lru_cache(maxsize=None)
def exponent(value, base):
    power = 0
    while abs(value) >= Fraction(base) ** (power + 1):
        power += 1
    while value and abs(value) < Fraction(base) ** power:
        power -= 1
    return power


def round_half_away(value, places):
    magnitude = Fraction(floor(abs(value) * 10**places + Fraction(1, 2)), 10**places)
    return magnitude if value >= 0 else -magnitude


@lru_cache(maxsize=None)
def convert(value, name):
    """Returns a fraction, an infinity, or None for a rejected value."""
    if value is None or name in ("text", "exact"):
        return value
    numbers = [int(each) for each in re.findall(r"\d+", name)]
    if abs(value) == inf:
        return None if "int" in name or "decimal" in name else value
    if "int" in name:
        lowest = 0 if name[0] == "u" else -2 ** (numbers[0] - 1)
        whole = round_half_away(value, 0)
        return whole if lowest <= whole < lowest + 2 ** numbers[0] else None
    if "decimal" in name:
        rounded = round_half_away(value, numbers[1])
        return rounded if abs(rounded) < 10 ** (numbers[0] - numbers[1]) else None
    if name in ("float", "double"):
        bits, smallest, limit = (24, -149, 128) if name == "float" else (53, -1074, 1024)
        unit = Fraction(2) ** max(exponent(value, 2) - bits + 1, smallest)
        rounded = round(value / unit) * unit
        return rounded if abs(rounded) < 2**limit else inf if value > 0 else -inf
    double = convert(value, "double")
    if abs(double) == inf:
        return double
    if name[-1] == "f":
        return round(double, numbers[0])
    digits = numbers[0] + 1 if name[-1] == "e" else max(numbers[0], 1)
    return round(double, digits - 1 - exponent(double, 10))


def trail(text, chain):
    """Returns the original, and then what each stage holds."""
    values = [Fraction(text)]
    for name in chain:
        values.append(convert(values[-1], name))
    return values


def keeps_spelling(chain):
    return set(chain) <= {"text", "exact"}


def last_place(value):
    """Returns the decimal place of a nonzero value's last significant digit."""
    places = -exponent(value, 10)
    while (value * Fraction(10) ** places).denominator != 1:
        places += 1
    return places


def blamed_stage(text, chain):
    """Follows the rule for blame in NOTES.md."""
    original, *held = trail(text, chain)
    if held[-1] == original:
        return None

    errors = [inf if value in (None, inf, -inf) else abs(value - original) for value in held]
    half = Fraction(10) ** -last_place(original) / 2
    while errors[-1] <= half:
        half /= 10
    stage = next(at for at, error in enumerate(errors) if all(errors[at:]) and error >= half)
    is_harmless = convert(original, chain[stage]) == original
    return blamed_stage(text, chain[:stage]) if is_harmless else stage


def collisions(cells, chain):
    """Yields each stage at which a group forms or grows, and the lines of the group's members."""
    def held(text, count):
        return text if keeps_spelling(chain[:count]) else trail(text, chain)[count]

    for stage in range(len(chain)):
        groups = defaultdict(list)
        for line, text in cells.items():
            groups[held(text, stage + 1)].append(line)
        for value, lines in groups.items():
            if value is not None and len({held(cells[line], stage) for line in lines}) > 1:
                yield stage, lines


def at_risk(text):
    """Returns the report's name for what a stage that reads this text as a number would lose."""
    if re.match(r"[+-]?0\d", text):
        return "leading zeros"
    if re.search(r"\+|[eE]|(?<!\d)\.|\.(?!\d)|\.\d*0$|^-0$", text):
        return "spelling"
    return None


def losses(what, cells, chain):
    """Yields the line and the trail of each preserved value that loses that."""
    for line, text in cells.items():
        if (at_risk(text) == what and not keeps_spelling(chain)
                and trail(text, chain)[-1] == Fraction(text)):
            yield f"line {line}: {show_trail(text, chain)}"


def digits_needed(texts):
    """Returns W and S."""
    whole = max(len(str(int(abs(Fraction(text)))).lstrip("0")) for text in texts)
    return whole, max(0, *(-Decimal(text).as_tuple().exponent for text in texts))


def has_room(name, texts, headroom):
    whole, places = digits_needed(texts)
    numbers = [int(each) for each in re.findall(r"\d+", name)]
    if "int" in name:
        lowest = 0 if name[0] == "u" else -2 ** (numbers[0] - 1)
        highest = lowest + 2 ** numbers[0] - 1
        return all(lowest <= Fraction(text) * 10**headroom <= highest for text in texts)
    if "decimal" in name:
        return numbers[0] - numbers[1] >= whole + headroom
    needed = whole + headroom + places
    if name[0] == "%":
        return needed <= 15 and needed <= {"f": inf, "g": numbers[0], "e": numbers[0] + 1}[name[-1]]
    return needed <= {"float": 6, "double": 15, "text": inf, "exact": inf}[name]


def with_offer(offer, chain, fixed):
    storage, *export = offer.split()
    revised = [(export or [name])[0] if is_export(name) else storage for name in chain]
    if fixed:
        return [chain[at] if at in fixed else name for at, name in enumerate(revised)]
    if storage not in revised:
        revised.insert(0, storage)
    return revised + [name for name in export if name not in revised]


@lru_cache(maxsize=None)
def significant_digits(value):
    return str(abs(value) * Fraction(10) ** last_place(value)) if value else ""


def show_number(value, max_digits):
    if value in (None, inf, -inf, 0):
        return "rejected" if value is None else str(value)
    digits, point = significant_digits(value), exponent(value, 10) + 1
    shown, cut = digits[:max_digits], "..." * (len(digits) > max_digits)
    if -20 <= point <= 0:
        text = "0." + "0" * -point + shown + cut
    elif 0 < point < len(shown):
        text = f"{shown[:point]}.{shown[point:]}{cut}"
    elif not cut and 0 <= point - len(shown) <= 20:
        text = shown.ljust(point, "0")
    else:
        text = f"{shown[0]}.{shown[1:]}".rstrip(".") + f"{cut}e{point - 1}"
    return "-" * (value < 0) + text


def show_held(text, chain):
    if keeps_spelling(chain):
        return text
    return show_number(trail(text, chain)[-1], max(24, len(significant_digits(Fraction(text)))))


def show_trail(text, chain):
    return " -> ".join(show_held(text, chain[:count]) for count in range(len(chain) + 1))


def split_comparison(comparison):
    return re.fullmatch(r"([<=>!]+) ?(.*)", comparison).groups()


def counted(count, noun):
    return f"{count:,} {noun}{'s' * (count != 1)}"


class Model:
    """Works out a report. `columns` has each column's cells that aren't empty, by their lines."""

    def __init__(self, plan, columns, max_examples, only):
        self.stages, self.fields = plan["stages"], plan["fields"]
        self.named = [field for field in self.fields if not only or field["column"] in only]
        self.offers = plan.get("offered")
        self.fixed = {self.stages.index(name) for name in plan.get("fixed", [])}
        self.chains = {field["column"]: field["formats"] for field in self.fields}
        self.columns, self.max_examples = columns, max_examples

    def report(self):
        for field in self.named:
            cells, chain = self.columns[field["column"]], field["formats"]
            yield f"{field['column']}: {' -> '.join(chain)}"
            if cells:
                yield from self.damage(cells, chain)
                if field["identifier"]:
                    yield from list(self.collisions(cells, chain)) or ["  no identifiers collide"]
                    yield from self.losses("leading zeros", cells, chain)
                    yield from self.losses("spelling", cells, chain)
                for comparison in field["comparisons"]:
                    yield from self.comparison(field["column"], comparison)
                yield from self.room(field)
                yield from self.advice(field)
            else:
                yield "  no values to rehearse"
            yield ""
        if self.named != self.fields:
            yield f"{counted(len(self.fields) - len(self.named), 'field')} left out"
        failed = self.failed()
        yield "FAILED: " + ", ".join(failed) if failed else "PASSED"

    def failed(self):
        return [field["column"] for field in self.named if self.obstacle(field, field["formats"])]

    def obstacle(self, field, chain):
        cells = self.columns[field["column"]]
        for line, text in cells.items():
            if trail(text, chain)[-1] != Fraction(text):
                return f"damages line {line}: {show_trail(text, chain)}"
        if field["identifier"] and any(collisions(cells, chain)):
            return "makes identifiers collide"
        for what, verb in ("leading zeros", "drops leading zeros on"), ("spelling", "respells"):
            if field["identifier"] and any(losses(what, cells, chain)):
                return f"{verb} {next(losses(what, cells, chain))}"
        return None

    def examples(self, lines):
        yield from (f"    {line}" for line in lines[:self.max_examples])
        if len(lines) > self.max_examples:
            yield f"    and {len(lines) - self.max_examples:,} more"

    def damage(self, cells, chain):
        blamed = defaultdict(list)
        for line, text in cells.items():
            stage = blamed_stage(text, chain)
            blamed[stage].append(f"line {line}: {show_trail(text, chain)}")
        yield f"  {len(blamed[None]):,} of {counted(len(cells), 'value')} preserved"
        for stage, name in enumerate(self.stages):
            if blamed[stage]:
                count = counted(len(blamed[stage]), "value")
                yield f"  {count} first damaged at {name} ({chain[stage]}):"
                yield from self.examples(blamed[stage])

    def collisions(self, cells, chain):
        for stage, members in collisions(cells, chain):
            spellings = defaultdict(list)
            for line in members:
                spellings[cells[line]].append(line)
            yield (f"  {len(spellings):,} identifiers become "
                   f"{show_held(cells[members[0]], chain[:stage + 1])} "
                   f"at {self.stages[stage]} ({chain[stage]}):")
            for text, lines in spellings.items():
                repeats = f" (in {len(lines):,} rows)" * (len(lines) > 1)
                yield f"    line {lines[0]}: {text}{repeats}"

    def losses(self, what, cells, chain):
        lost = list(losses(what, cells, chain))
        if lost:
            stage = next(at for at, name in enumerate(chain) if not keeps_spelling([name]))
            yield (f"  {what} lost at {self.stages[stage]} ({chain[stage]}) "
                   f"in {counted(len(lost), 'row')}:")
            yield from self.examples(lost)

    def comparison(self, column, comparison):
        symbol, operand = split_comparison(comparison)
        chain, changed, lost = self.chains[column], [], []
        for line, text in self.columns[column].items():
            if operand not in self.chains:
                others, against = [Fraction(operand)] * (len(chain) + 1), ""
            elif line in self.columns[operand]:
                other = self.columns[operand][line], self.chains[operand]
                others, against = trail(*other), f", against {show_trail(*other)}"
            else:
                continue
            was, *answers = [None if None in pair else OPERATORS[symbol](*pair)
                             for pair in zip(trail(text, chain), others)]
            if (not was) in answers:
                turn = f"turns {str(not was).lower()} at {self.stages[answers.index(not was)]}"
                ending = f", but ends {str(was).lower()}" * (answers[-1] == was)
                changed.append(f"line {line}: {turn}{ending}: {show_trail(text, chain)}{against}")
            elif None in answers:
                lapse = f"no answer at {self.stages[answers.index(None)]}"
                lost.append(f"line {line}: {lapse}: {show_trail(text, chain)}{against}")
        name = f"{column} {symbol} {operand}"
        if not changed and not lost:
            yield f"  {name} never changes its answer"
        for verb, rows in ("changes", changed), ("loses", lost):
            if rows:
                yield f"  {name} {verb} its answer for {counted(len(rows), 'row')}:"
                yield from self.examples(rows)

    def changed_answer(self, column, chain):
        """Tries all of the plan's comparisons, with only this column passing through the chain."""
        def values(side, line):
            text = self.columns[side].get(line) if side in self.chains else side
            return trail(text, chain if side == column else ["text"] * len(chain)) if text else []

        for field in self.fields:
            for comparison in field["comparisons"]:
                left, (symbol, right) = field["column"], split_comparison(comparison)
                for line, text in self.columns[column].items():
                    answers = map(OPERATORS[symbol], values(left, line), values(right, line))
                    judged = {answer for at, answer in enumerate(answers, -1)
                              if at not in self.fixed}  # The original is at -1.
                    if len(judged) > 1:
                        return (f"changes {left} {symbol} {right} on line {line}: "
                                f"{show_trail(text, chain)}")
        return None

    def reversals(self, column, chain):
        """Tries the comparisons with other fields, which follow their planned chains."""
        def held(side, line):
            """Returns the original, and then what each of the plan's stages holds."""
            original, *values = trail(self.columns[side][line], chains[side])
            if side == column and all(map(is_export, self.chains[column])):
                values.pop(0)  # The offer has added a stage for its type.
            return original, *values[:len(self.stages)]

        def turns(left, symbol, right):
            for line in sorted(self.columns[left].keys() & self.columns[right].keys()):
                was, *answers = [None if None in pair else OPERATORS[symbol](*pair)
                                 for pair in zip(held(left, line), held(right, line))]
                for at, answer in enumerate(answers):
                    if answer == (not was) and at not in self.fixed:
                        yield f"turns {str(answer).lower()} at {self.stages[at]} on line {line}"

        chains = {**self.chains, column: chain}
        for field in self.fields:
            for comparison in field["comparisons"]:
                left, (symbol, right) = field["column"], split_comparison(comparison)
                if right in chains and left != right and column in (left, right):
                    other = right if left == column else left
                    if turn := next(turns(left, symbol, right), None):
                        yield f"    but with {other} as planned, {left} {symbol} {right} {turn}"

    def lack_of_room(self, field, name):
        headroom, texts = field.get("headroom"), self.columns[field["column"]].values()
        if headroom and not has_room(name, texts, headroom):
            return f"no room for {counted(headroom, 'more digit')}"
        return None

    def room(self, field):
        for at, name in enumerate(field["formats"]):
            if self.lack_of_room(field, name):
                yield f"  {self.lack_of_room(field, name)} at {self.stages[at]} ({name})"

    def advice(self, field):
        whole, places = digits_needed(self.columns[field["column"]].values())
        offers = self.offers
        if offers is None:
            offers = ["decimal exact"] * (places > 0) + USUAL_OFFERS
        if self.fixed:
            changeable = [name for at, name in enumerate(field["formats"]) if at not in self.fixed]
            if all(map(is_export, changeable)):
                return ["  narrowest format: no storage type can change"]
            if not any(map(is_export, changeable)):
                offers = [offer.split()[0] for offer in offers]

        precision = max(whole + field.get("headroom", 0) + places, 1)

        def sized(offer):
            return re.sub(r"decimal(?!\()", f"decimal({precision},{places})", offer)

        choice, warnings, refusals = "none of those offered", [], []
        for listed in sorted(offers, key=lambda each: width(sized(each).split()[0])):
            offer = sized(listed)
            if offer != listed and precision > 38:
                refusals.append(f"    with {offer}, the type needs more than 38 digits")
                continue
            chain = with_offer(offer, field["formats"], self.fixed)
            obstacle = self.obstacle(field, chain) or self.changed_answer(field["column"], chain)
            lack = self.lack_of_room(field, offer.split()[0])
            if not obstacle and not lack:
                choice = f"{offer} (rehearsed as {' -> '.join(chain)})"
                warnings = self.reversals(field["column"], chain)
                break
            reason = f"the chain {obstacle}" if obstacle else f"the type has {lack}"
            refusals.append(f"    with {offer}, {reason}")
        return [f"  narrowest format: {choice}", *warnings, *refusals]


def needed_columns(plan, only):
    """Follows the list in README.md."""
    needed = set(only)
    for field in plan["fields"]:
        rights = {split_comparison(each)[1] for each in field["comparisons"]}
        if field["column"] in only:
            needed |= rights
        for other in plan["fields"]:
            can_change = not plan.get("fixed") or any(
                stage not in plan["fixed"] and not is_export(name)
                for stage, name in zip(plan["stages"], other["formats"]))
            if other["column"] in rights & set(only) and can_change and plan.get("offered") != []:
                needed.add(field["column"])
    return needed


def partial_extract(header, rows, needed):
    """Has no numbers in the columns that aren't needed, and lacks every other one's name."""
    names = [name if name in needed or at % 2 else "" for at, name in enumerate(header)]
    return [names, *([cell if name in needed else "NULL" for name, cell in zip(header, row)]
                     for row in rows)]


def check(plan, header, rows, max_examples, only=()):
    """With `only`, the program gets a partial extract, while the model still has every column."""
    with open("plan", "w") as file:
        json.dump(plan, file)
    table = partial_extract(header, rows, needed_columns(plan, only)) if only else [header, *rows]
    dataset = "\n".join(",".join(row) for row in table)
    options = [word for name in only for word in ("--only", name)]
    run = subprocess.run([os.environ["PROGRAM"], "plan", "-", "-n", str(max_examples), *options],
                         input=dataset, capture_output=True, text=True)
    case = f"{options}\n{plan}\n{dataset[:2000]}\n"

    columns = {name: {line: row[at] for line, row in enumerate(rows, 2) if row[at]}
               for at, name in enumerate(header)}
    model = Model(plan, columns, max_examples, only)
    if not any(columns[field["column"]] for field in model.named):
        refusal = (2, "", "rehearse: -: the dataset has no values to rehearse\n")
        assert (run.returncode, run.stdout, run.stderr) == refusal, f"{case}{run}"
        return

    assert run.stderr == "", case + run.stderr
    expected, reported = [*model.report(), ""], run.stdout.split("\n")
    assert reported == expected, case + "\n".join(
        difflib.unified_diff(expected, reported, "expected", "reported", lineterm=""))
    assert run.returncode == (1 if model.failed() else 0), f"{case}exit code {run.returncode}"


def cluster(rng):
    """Returns a source of values near a format's limit, which often collide and cross."""
    center = rng.choice(LANDMARKS) * rng.choice([1, 1, -1])
    suffix = rng.choice(["", "", "", ".5", ".005", "e-2", "e-3", "e30", "e-46", "e300", "e-326"])
    return lambda: f"{center + rng.randint(-3, 3):0{rng.choice([1, 4])}}{suffix}"


def random_offers(rng, storage):
    return [name + rng.choice(["", " " + rng.choice(EXPORTS)]) for name in storage]


def one_identifier(rng):
    number = cluster(rng)
    *texts, threshold = [number() for _ in range(rng.randint(2, 6))]
    chain = rng.choices([*STORAGE, *EXPORTS, "float", "double"], k=rng.randint(1, 4))
    offers = random_offers(rng, rng.sample(STORAGE, 6))
    field = {"column": "x", "formats": chain, "identifier": True,
             "comparisons": [rng.choice(list(OPERATORS)) + threshold]}
    plan = {"stages": list("abcd"[:len(chain)]), "fields": [field], "offered": offers}
    return plan, ["x"], [[text] for text in texts], 99


def whole_plan(rng):
    """Has several fields that are compared with each other, with empty cells and long numbers."""
    near = cluster(rng)
    zeros = "0" * rng.choice([0, 0, 0, 0, 5, 15, 40])

    def number():
        mantissa, e, power = near().partition("e")
        if zeros:
            mantissa += "." * ("." not in mantissa) + zeros + rng.choice("012")
        return mantissa + e + power

    storage = [*STORAGE, "int16", "uint8", "uint32", "uint64", "decimal(3,3)", "decimal(70,45)"]
    header = list("pqrstuv"[:rng.randint(2, 7)])
    names = rng.sample(header, rng.randint(1, len(header)))
    stages = list("abcdefgh"[:rng.choice([1, 2, 3, 8])])
    formats = rng.sample([*storage, *EXPORTS], 4) + ["text", "double"]
    fields = [{"column": name, "formats": rng.choices(formats, k=len(stages)),
               "identifier": rng.random() < 0.5,
               "comparisons": [f"{rng.choice(list(OPERATORS))} {rng.choice([number(), other])}"
                               for other in rng.choices(names, k=rng.randint(0, 6))]}
              for name in names]
    plan = {"stages": stages, "fields": fields}
    if rng.random() < 0.7:
        plan["offered"] = random_offers(rng, rng.choices(storage, k=rng.randint(0, 15)))
    rows = [[number() if rng.random() < 0.8 else "" for _ in header]
            for _ in range(rng.randint(0, 12))]
    return plan, header, rows, rng.choice([0, 2, 99])


def close_calls(rng):
    """Has a few short values that most chains preserve, and that often tie with each other."""
    texts = rng.sample(["0.1", "0.10", "0.7", "-0.7", "19.99", "0.5", "0", "7", "10",
                        "00", "007", "-01", "+02", "00.1", "0e1"], 3)
    names = rng.sample("pqr", 3)
    formats = ["text", "text", "exact", "float", "decimal(5,2)"]
    fields = [{"column": name,
               "formats": [*rng.choices(formats, k=2), rng.choice(["exact", "%.2f", "%.6g"])],
               "identifier": rng.random() < 0.4,
               "comparisons": [f"{rng.choice(list(OPERATORS))} {operand}"
                               for operand in rng.choices([*names, texts[0]], k=rng.randint(0, 3))]}
              for name in names]
    offers = random_offers(rng, ["int8", "double", "decimal(18,4)", "text"]) + ["float %.6g"]
    rows = [rng.choices([*texts, ""], k=3) for _ in range(rng.randint(1, 6))]
    plan = {"stages": list("abc"), "fields": fields, "offered": offers}
    return plan, list("pqr"), rows, rng.choice([0, 2, 99])


def two_hops(rng):
    """Has close calls in two systems, whose exports often undo a binary float's error."""
    plan, *rest = close_calls(rng)
    plan["stages"] = list("abcd")
    for field in plan["fields"]:
        field["formats"] = [rng.choice(names) for names in
                            [["float", "double"], ["%.2f", "%.6g", "exact"]] * 2]
    return plan, *rest


def constrained(rng):
    """Has one of the kinds of plan above, with fixed stages, headroom and plain decimal on offer."""
    plan, *rest = rng.choice([one_identifier, whole_plan, close_calls, two_hops])(rng)
    plan["fixed"] = rng.choices(plan["stages"], k=rng.choice([0, 1, 1, 2]))
    for field in plan["fields"]:
        if rng.random() < 0.6:
            field["headroom"] = rng.choice([1, 1, 2, 3, 4, rng.randint(1, 18)])
    if rng.random() < 0.2:
        plan.pop("offered", None)
    if "offered" in plan:
        plan["offered"] += random_offers(rng, ["decimal"] * rng.randint(0, 2))
        rng.shuffle(plan["offered"])
    return plan, *rest


def some_fields(rng):
    """Has one of the kinds of plan above, and names a few of its fields, perhaps twice."""
    plan, *rest = rng.choice([whole_plan, close_calls, two_hops, constrained])(rng)
    names = [field["column"] for field in plan["fields"]]
    return plan, *rest, rng.choices(names, k=rng.choice([1, 1, 2, 3]))


def linked_fields(rng):
    """Has fields that tie and are compared, in chains that an offer often adds a stage to."""
    texts = rng.sample(["0.1", "0.7", "-0.7", "19.99", "0.5", "7", "300"], 2)
    names, stages = rng.sample("pqr", 3), list("abc"[:rng.randint(1, 3)])
    storage = ["float", "double", "text", "int8", "decimal(5,2)"]
    exports = ["exact", "%.2f", "%.6g", "%.17g"]
    fields = [{"column": name, "identifier": False,
               "formats": rng.choices(rng.choice([storage, exports, storage + exports]),
                                      k=len(stages)),
               "comparisons": [f"{rng.choice(list(OPERATORS))} {other}"
                               for other in rng.choices(names, k=rng.randint(0, 3))]}
              for name in names]
    plan = {"stages": stages, "fields": fields,
            "fixed": rng.choices(stages, k=rng.choice([0, 0, 1])),
            "offered": random_offers(rng, ["float", "double", "decimal(18,4)", "text"])}
    rows = [rng.choices([*texts, *texts, ""], k=3) for _ in range(rng.randint(1, 6))]
    return plan, list("pqr"), rows, rng.choice([0, 2, 99]), rng.sample(names, rng.randint(0, 1))


def odd_spellings(rng):
    """Has close calls among identifiers that are spelled in every way that a number can be."""
    def spelling():
        sign, power = rng.choice(["", "", "", "-", "+"]), rng.choice(["", "", "", "", "e0", "E+1"])
        return sign + rng.choice(["0", "7", "70", "07", ".5", "6.", "0.5", "1.10", "0.0"]) + power

    plan, header, rows, max_examples = close_calls(rng)
    for field in plan["fields"]:
        field["identifier"] = rng.random() < 0.8
    return plan, header, [[cell and spelling() for cell in row] for row in rows], max_examples


def many_findings():
    """Has over a thousand of each kind of finding, all of which are listed."""
    fields = [{"column": "id", "formats": ["float", "%.0f"], "identifier": True,
               "comparisons": ["== copy"]},
              {"column": "copy", "formats": ["int32", "exact"], "identifier": True,
               "comparisons": []},
              {"column": "code", "formats": ["int16", "exact"], "identifier": True,
               "comparisons": ["> 0"]}]
    rows = [[str(2**24 + at), f"0{2**24 + at}", f"+{10 * at}"] for at in range(4400)]
    return {"stages": ["db", "export"], "fields": fields}, ["id", "copy", "code"], rows, 9999


def inherited_errors():
    """Has stages that only write out an earlier one's error, or that it pushes out of range."""
    chains = {"p": ["float", "decimal(18,4)", "int8"], "q": ["double", "%.17g", "text"],
              "r": ["double", "float", "int32"]}
    fields = [{"column": name, "formats": chain, "identifier": False, "comparisons": []}
              for name, chain in chains.items()]
    rows = [[f"{822100 + at}e-2", f"{at}e-2", str(2147483500 + at)] for at in range(200)]
    return {"stages": list("abc"), "fields": fields}, list(chains), rows, 999


for seed in range(500):
    check(*one_identifier(random.Random(seed)))
for seed in range(200):
    check(*whole_plan(random.Random(seed)))
    check(*close_calls(random.Random(seed)))
    check(*odd_spellings(random.Random(seed)))
for seed in range(300):
    check(*constrained(random.Random(seed)))
    check(*some_fields(random.Random(seed)))
    check(*linked_fields(random.Random(seed)))
check(*many_findings())
check(*inherited_errors())
