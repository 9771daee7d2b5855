#!/usr/bin/env python3
"""Gives the built program, $PROGRAM, long queries with few matches, against long regular sequences.

Each has to get the right places within a few seconds of processor time. Sequences and queries are
written here as their *steps*, the differences between their terms, with one in each byte.
"""
import itertools
import os
import resource
import subprocess
import time

CPU_SECONDS = 5


def terms_of(steps):
    return map(str, itertools.accumulate(steps, initial=1))


def index(sequences):
    text = "".join(f"s{number}: {' '.join(terms_of(steps))}\n"
                   for number, steps in enumerate(sequences))
    subprocess.run([os.environ["PROGRAM"], "index", "-", "index"], input=text.encode(), check=True)


def scan(steps, query):
    """Tries each scale that turns one of the sequence's steps into the query's first that isn't 0."""
    first = next(filter(None, query))
    for step in range(1, 256):
        if step in steps and all(each * step % first == 0 for each in query):
            wanted = bytes(each * step // first for each in query)
            start = -1
            while (start := steps.find(wanted, start + 1)) >= 0:
                yield start


def check(label, sequences, query):
    start = time.monotonic()
    done = subprocess.run(
        [os.environ["PROGRAM"], "find", "index", *terms_of(query)], capture_output=True, text=True,
        preexec_fn=lambda: resource.setrlimit(resource.RLIMIT_CPU, (CPU_SECONDS, CPU_SECONDS)))
    places = sorted(tuple(line.split("\t")[:2]) for line in done.stdout.splitlines())
    print(f"{time.monotonic() - start:.3f} s, {len(places)} matches: {label}")
    assert done.returncode >= 0, f"{label}: stopped by signal {-done.returncode}, as if it's too slow"
    assert done.returncode == (0 if places else 1), done.stderr
    assert places == sorted((f"s{number}", f"term {at + 1}")
                            for number, steps in enumerate(sequences) for at in scan(steps, query))


def golden_steps(size):
    """The steps of floor(n * phi), which are the Fibonacci word."""
    shorter, longer = b"\2", b"\2\1"
    while len(longer) < size:
        shorter, longer = longer, longer + shorter
    return longer[:size]


def main():
    naturals = [b"\1" * 9_999_999]
    index(naturals)
    check("the naturals, with a term repeated", naturals, b"\1" * 999 + b"\0" + b"\1" * 999)

    golden = [golden_steps(9_999_999)]
    index(golden)
    check("floor(n * phi)", golden, golden_steps(9_999))


main()
