#!/usr/bin/env python3
"""Runs the built program, $PROGRAM, on a large made-up collection, in the current folder.

Every printed formula is evaluated as it's written, in exact arithmetic, and the places are compared
with a scan's. So is each line of `near`, whose choice of matches is compared with a slow model's.
What `show` prints is compared with the collection.
An argument sets the number of sequences: 400000 is about the size of the OEIS.
"""
import itertools
import math
import os
import pathlib
import random
import re
import subprocess
import sys
import time
from fractions import Fraction

KINDS = ["plain", "shifted", "scaled", "scaled+shifted"]
rng = random.Random(1)


def make_sequence():
    a, b, c = rng.randint(1, 99), rng.randint(-999, 999), rng.randint(-999, 999)
    size = rng.randint(20, 70)
    shape = rng.randrange(5)
    if shape == 0:
        return [rng.randrange(2 + a % 5) for _ in range(size)]
    if shape == 1:
        return [a * n ** (1 + a % 5) + b * n + c for n in range(size)]
    terms = [b, c]
    while len(terms) < size:
        if shape == 2:
            terms.append(terms[-1] + rng.randint(1, a))
        elif shape == 3:
            terms.append(terms[-1] * 3 // 2 + rng.randint(1, a))
        else:
            terms.append((1 + a % 2) * terms[-1] + terms[-2])  # Some of these overflow.
    return terms


def fits(term):
    return -2**63 <= term < 2**63


def overflow_count(sequences):
    return sum(not fits(term) for terms in sequences.values() for term in terms)


def run(*arguments):
    start = time.monotonic()
    done = subprocess.run([os.environ["PROGRAM"], *map(str, arguments)], capture_output=True)
    print(f"{time.monotonic() - start:.3f} s:", *arguments[:8])
    assert done.returncode == 0, done.stderr
    return done.stdout.decode(), done.stderr.decode()


def is_match(terms, start, query, other):
    """`other` is the position of a query term that differs from the first, or 0 if none does."""
    if len(query) < 3:
        return terms[start:start + len(query)] == query
    first = terms[start]
    run, rise = (terms[start + other] - first, query[other] - query[0]) if other else (1, 1)
    for n in range(len(query) - 1, 0, -1):
        if (terms[start + n] - first) * rise != (query[n] - query[0]) * run:
            return False
    return run != 0 and all(map(fits, terms[start:start + len(query)]))


def check_query(sequences, query):
    found, kinds = [], []
    output, warnings = run("find", "index", *query)
    assert f"leave out {overflow_count(sequences):,} terms" in warnings
    for line in output.splitlines():
        name, place, kind, equation = line.split("\t")
        terms, start = sequences[name], int(place.removeprefix("term ")) - 1
        q = eval("lambda n: " + equation.removeprefix("q(n) = "),
                 {"a": lambda n: Fraction(terms[n - 1])})
        assert [q(n + 1) for n in range(len(query))] == query, line
        assert (kind == "plain") == (terms[start:start + len(query)] == query), line
        found.append((name, start))
        kinds.append(KINDS.index(kind))

    other = next((n for n, term in enumerate(query) if term != query[0]), 0)
    assert kinds == sorted(kinds)
    assert sorted(found) == sorted(
        (name, start)
        for name, terms in sequences.items()
        for start in range(len(terms) - len(query) + 1)
        if is_match(terms, start, query, other))


def term_at(terms, at):
    return terms[at] if 0 <= at < len(terms) and fits(terms[at]) else None


def near_rank(scale, shift, k, exceptions):
    divisor = math.lcm(scale.denominator, shift.denominator)
    largest = divisor * max(abs(scale), abs(shift), 1)
    return len(exceptions), 2 * (scale != 1) + (shift != 0), largest, k, exceptions


def near_ranks(terms, query):
    """Sets aside every choice of exceptions, at every k, and fits a line through the rest."""
    known = [n for n, value in enumerate(query) if value != "_"]
    choices = [choice for count in range(3) if len(known) - count >= 5
               for choice in itertools.combinations(known, count)]
    for k, exceptions in itertools.product(range(-len(query), len(terms)), choices):
        points = {(term_at(terms, n + k), query[n]) for n in known if n not in exceptions}
        if any(x is None for x, _ in points):
            continue
        x0, y0 = points.pop()
        x1, y1 = points.pop() if points else (x0 + 1, y0 + 1)
        if x1 != x0 and y1 != y0 and all(
                (x - x0) * (y1 - y0) == (y - y0) * (x1 - x0) for x, y in points):
            scale = Fraction(y1 - y0, x1 - x0)
            yield near_rank(scale, y0 - scale * x0, k, exceptions)


def check_near_line(line, terms, query):
    """Works out the whole line again from its formula, as that's written, and returns its rank."""
    name, _, _, column = line.split("\t")[:4]
    equation = column.partition(", except ")[0]
    k = int(re.search(r"a\(n([-+]\d+)?\)", equation)[1] or 0)
    apply = eval("lambda a: " + re.sub(r"\(n[-+\d]*\)", "", equation.removeprefix("q(n) = ")))
    against = [term_at(terms, n + k) for n in range(len(query))]
    values = [None if term is None else apply(Fraction(term)) for term in against]
    others = [n for n, value in enumerate(query) if value != values[n]]
    agreeing = [n for n in range(len(query)) if n not in others]
    exceptions = tuple(n for n in others if query[n] != "_")
    assert len(agreeing) >= 5 and len(exceptions) <= 2, line

    shift = apply(Fraction(0))
    rank = near_rank(apply(Fraction(1)) - shift, shift, k, exceptions)
    kind = "nearly " * bool(exceptions) + KINDS[rank[1]]
    given = ", ".join(f"q({n + 1}) = {query[n]}" for n in exceptions)
    expected = ", ".join(f"q({n + 1}) = {values[n]}" for n in others if values[n] is not None)
    assert line == (f"{name}\tterm {agreeing[0] + k + 1}\t{kind}\t{equation}"
                    + (given and f", except {given}") + (expected and f"\texpected {expected}"))
    return rank


def check_near(sequences, query):
    """Checks every line, and compares a sample of sequences, listed or not, with the slow model."""
    output, warnings = run("near", "index", *query)
    assert f"leave out {overflow_count(sequences):,} terms" in warnings
    ranks = {}
    for line in output.splitlines():
        name = line.partition("\t")[0]
        assert name not in ranks, line
        ranks[name] = check_near_line(line, sequences[name], query)

    listed = [name for name in sequences if name in ranks]
    assert list(ranks) == sorted(listed, key=lambda name: ranks[name][:4])
    for name in rng.sample(list(sequences), 150) + rng.choices(listed, k=50):
        assert ranks.get(name) == min(near_ranks(sequences[name], query), default=None), name


def check_show(sequences, name, first):
    rest = sequences[name][first - 1:]
    terms = list(itertools.takewhile(fits, rest))
    output, warnings = run("show", "index", name, first)
    assert output == f"{name}: {', '.join(map(str, terms))}\n"
    if terms == rest:
        assert warnings == ""
    else:
        assert f"overflow: term {first + len(terms)} doesn't fit" in warnings


def check_late_mistake(line_count, line, message):
    """Earlier segments have been written by the time that the last line is refused."""
    pathlib.Path("mistaken").write_bytes(pathlib.Path("collection").read_bytes() + line)
    before = pathlib.Path("index").read_bytes(), sorted(os.listdir())
    done = subprocess.run([os.environ["PROGRAM"], "index", "mistaken", "index"],
                          capture_output=True, text=True)
    assert done.returncode == 2
    assert done.stderr == f"seqfind: line {line_count + 1}: {message}\n"
    assert (pathlib.Path("index").read_bytes(), sorted(os.listdir())) == before


def main():
    count = int(sys.argv[1]) if len(sys.argv) > 1 else 20_000
    sequences = {f"A{number:06}": make_sequence() for number in range(count)}
    sequences["extremes"] = [-2**63, 2**63 - 1] * 4
    with open("collection", "w") as file:
        for name, terms in sequences.items():
            file.write(f"{name} ,{','.join(map(str, terms))},\n")

    total = sum(map(len, sequences.values()))
    kept = sum(sum(map(fits, terms)) for terms in sequences.values())
    summary, warnings = run("index", "collection", "index")
    print(summary, end="")
    assert summary == f"indexed {kept:,} terms in {len(sequences):,} sequences\n"
    assert f"leave out {total - kept:,} terms" in warnings and len(warnings.splitlines()) == 11

    check_query(sequences, [7 - 3 * term for term in sequences["A000002"][9:15]])
    check_query(sequences, [2, 3, 5, 8, 13, 21])
    check_query(sequences, [1, 1, 2, 2, 4, 4])
    check_query(sequences, [0, 0, 0, 0, 0, 0])
    check_query(sequences, [1, 2, 3, 4, 5, 6])
    check_query(sequences, [2**63 - 1, 1 - 2**63] * 3)
    check_query(sequences, [3, 1])
    check_near(sequences, [5, "_"] + [7 - 3 * term for term in sequences["A000002"][:6]] + [0])
    check_near(sequences, [2, 3, 5, 9, 13, 21, "_", 55])
    check_near(sequences, [0, 0, 0, 0, 0, 0, 0, 0])
    check_near(sequences, ["_", 0, 3, 0, 0, 3, 1, "_", 3, 0])
    check_near(sequences, [1, 2, 3, 4, 5, 6, 7, 8])
    check_near(sequences, [2**63 - 1, -2**63] * 3 + ["_", 0])
    check_show(sequences, "extremes", 1)
    check_show(sequences, next(name for name in sequences if not fits(sequences[name][-1])), 1)
    for name in rng.sample(list(sequences)[:-1], 20):
        check_show(sequences, name, rng.randint(1, 20))
    check_late_mistake(len(sequences), b"A000000 1 2 3\n", "an earlier sequence has the same name")
    check_late_mistake(len(sequences), b"a=1,2,4\n",
                       "a sequence has to begin with a name, which can't be an integer or hide one, "
                       "so put a colon after the name")
    check_late_mistake(len(sequences), b"# more\ra 1 2 4\r",
                       "a carriage return is inside the line, which only a line feed can end")


main()
