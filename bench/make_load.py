"""Writes a made-up collection of about the OEIS's size and shape, and 300 queries.

usage: python3 bench/make_load.py FOLDER
"""
import itertools
import pathlib
import random
import sys

rng = random.Random(5)

COMMON = ["1 2 3 4 5 6", "0 0 0 0 0 0", "1 1 1 1 1 1", "2 4 6 8 10", "0 1 0 1 0 1", "1 0 0 0 0 0",
          "0 0 0 0 1", "1 3 5 7 9 11 13", "7 7 7 7 7 7 7 7", "0 0 1 0 0 0"]


def small():
    size, shape = rng.randint(85, 110), rng.randrange(10)
    top = rng.choice([2, 3, 4, 5, 8, 10, 10, 20])
    low = -(top // 2) if rng.randrange(8) == 0 else 0
    if shape == 0:
        return [rng.randint(1, top) if rng.randrange(12) == 0 else 0 for _ in range(size)]
    if shape <= 3:
        return (rng.choices(range(low, low + top), k=rng.randint(2, 16)) * size)[:size]
    return rng.choices(range(low, low + top), k=size)


def rising():
    step, mean = rng.choice([1, 2]), rng.choice([2, 3, 5, 10, 30])
    gaps = (step * (1 + int(rng.expovariate(1 / mean))) for _ in range(rng.randint(50, 80)))
    return list(itertools.accumulate(gaps, initial=rng.randint(1, 30)))


def polynomial():
    factors = [rng.randint(-20, 40) for _ in range(rng.randint(1, 4))] + [rng.randint(1, 12)]
    return [sum(factor * n ** power for power, factor in enumerate(factors))
            for n in range(rng.randint(35, 60))]


def growing():
    size, shape = rng.randint(15, 32), rng.randrange(4)
    a, b = rng.randint(1, 9), rng.randint(1, 9)
    terms = [rng.randint(0, 9), rng.randint(1, 30)]
    for n in range(2, size):
        if shape == 0:
            terms.append((n + a) * terms[-1] + b)
        elif shape == 1:
            terms.append(terms[-1] * (a + 3) // 2 + rng.randint(0, n))
        else:
            terms.append(a * terms[-1] + b * terms[-2])
    sign = -1 if rng.randrange(12) == 0 else 1
    return [term * sign ** n for n, term in enumerate(terms)]


def excerpt(sequences, is_transformed):
    while True:
        terms, size = rng.choice(sequences), rng.randint(5, 12)
        start = rng.randint(0, len(terms) - size)
        scale, shift = rng.choice([(1, 7), (3, 0), (-2, 5)]) if is_transformed else (1, 0)
        query = [scale * term + shift for term in terms[start:start + size]]
        is_common = len({b - a for a, b in zip(query, query[1:])}) == 1
        if not is_common and all(abs(term) < 2**63 for term in query):
            return query


def main():
    folder = pathlib.Path(sys.argv[1])
    folder.mkdir(parents=True, exist_ok=True)
    shapes = rng.choices([small, rising, polynomial, growing], [33, 25, 10, 32], k=400_000)
    sequences = [shape() for shape in shapes]
    with open(folder / "collection", "w") as file:
        for number, terms in enumerate(sequences):
            file.write(f"A{number:06} ,{','.join(map(str, terms))},\n")

    with open(folder / "queries", "w") as file:
        for number in range(230):
            print("inside", *excerpt(sequences, number % 2), file=file)
        for _ in range(60):
            print("absent", *rng.choices(range(1000), k=rng.randint(5, 12)), file=file)
        for query in COMMON:
            print("common", query, file=file)


main()
