#!/usr/bin/env python3
"""Gives the built program, $PROGRAM, long queries with few matches, against long regular sequences.

Each has to get the right places within a few seconds of processor time. Sequences and queries are
written here as their *steps*, the differences between their terms, with one in each byte.
"""
import itertools
import os
import random
import resource
import subprocess
import time

CPU_SECONDS = 5
rng = random.Random(1)


def terms_of(steps):
    return map(str, itertools.accumulate(steps, initial=1))


def index(sequences):
    text = "".join(f"s{number}: {' '.join(terms_of(steps))}\n"
                   for number, steps in enumerate(sequences))
    subprocess.run([os.environ["PROGRAM"], "index", "-", "index"], input=text.encode(), check=True)


def scan(steps, query):
    """Tries each scale that turns one of the sequence's steps into the query's first that isn't 0."""
    first = next(filter(None, query), 1)
    for step in range(1, 256):
        if step in steps and all(each * step % first == 0 for each in query):
            wanted = bytes(each * step // first for each in query)
            start = -1
            while (start := steps.find(wanted, start + 1)) >= 0:
                yield start


def check(label, sequences, query):
    start = time.monotonic()
    done = subprocess.run(
        [os.environ["PROGRAM"], "find", "index", *terms_of(query)], capture_output=True, text=True,
        preexec_fn=lambda: resource.setrlimit(resource.RLIMIT_CPU, (CPU_SECONDS, CPU_SECONDS)))
    places = sorted(tuple(line.split("\t")[:2]) for line in done.stdout.splitlines())
    print(f"{time.monotonic() - start:.3f} s, {len(places)} matches: {label}")
    assert done.returncode >= 0, f"{label}: stopped by signal {-done.returncode}, as if it's too slow"
    assert done.returncode == (0 if places else 1), done.stderr
    assert places == sorted({(f"s{number}", f"term {at + 1}")
                             for number, steps in enumerate(sequences) for at in scan(steps, query)})


def golden_steps(size):
    """The steps of floor(n * phi), which are the Fibonacci word."""
    shorter, longer = b"\2", b"\2\1"
    while len(longer) < size:
        shorter, longer = longer, longer + shorter
    return longer[:size]


def check_odd_steps(label, steps, sequence_count):
    """Each query is a piece of the steps with an odd one somewhere, and is planted in one place."""
    size, queries = 20_000, []
    for odd in [0, size - 1, *rng.sample(range(size), 3)]:
        start = rng.randrange(len(steps) - size)
        query = bytearray(steps[start:start + size])
        query[odd] = 0 if query[odd] > 1 or 0 not in query else 2  # A rarer step is easy to look up.
        queries.append((odd, query))

    share = len(steps) // sequence_count
    sequences = [bytearray(steps[at:at + share]) for at in range(0, share * sequence_count, share)]
    for _, query in queries:
        start = rng.choice([0, share - size, rng.randrange(share - size)])
        rng.choice(sequences)[start:start + size] = query

    index(sequences)
    for odd, query in queries:
        check(f"{label}, with step {odd} odd", sequences, query)


def check_all_kinds():
    size = 1_000_000
    period = bytes(rng.choices(range(1, 5), k=rng.randint(3, 7)))
    for label, steps in [
        ("equal steps", b"\1" * size),
        ("a short period", period * (size // len(period))),
        ("the Fibonacci word", golden_steps(size)),
        ("Thue-Morse", bytes(1 + n.bit_count() % 2 for n in range(size))),
        ("repeated terms, whose ratios lose the scale", b"\0\1" * (size // 2)),
    ]:
        check_odd_steps(label, steps, rng.choice([1, 10]))

    # Here it's the sequence that has the odd steps, and only its last run is long enough.
    for step in [b"\0", b"\1"]:
        runs = [(step * 15_000 + b"\2") * (size // 15_000) + step * 20_005]
        index(runs)
        check(f"short runs of {step[0]}", runs, step * 20_000)


def main():
    naturals = [b"\1" * 9_999_999]
    index(naturals)
    check("the naturals, with a term repeated", naturals, b"\1" * 999 + b"\0" + b"\1" * 999)

    golden = [golden_steps(9_999_999)]
    index(golden)
    check("floor(n * phi)", golden, golden_steps(9_999))
    check_all_kinds()


main()
