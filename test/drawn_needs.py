#!/usr/bin/env python3
"""No needs may freeze the screen, with many parts that go together and a few strays.

It tries 60 kinds, since a development build is slow. To try more: drawn_needs.py KINDS CASES
"""
import random
import sys

from terminal import needs, parts, pick, plain_seconds

sizes = ["20DP", "32DP", "64DP", "M0.3", "M0.15", "#25", "#35"]
holes = ["1/2 hex", "1/2 hex", "6 mm d", "8 mm keyed"]

kinds, cases = map(int, sys.argv[1:] or [60, 12])
many = [10 + at * 100 // kinds for at in range(kinds)]
limit = 8 * plain_seconds(many) + 1  # The extra second is for noise in timing so short a run.

for seed in range(cases):
    rng = random.Random(seed)
    size, count = rng.choice(sizes), rng.randint(1, 2)
    strays = []
    for _ in range(rng.randrange(4)):
        teeth = rng.sample(range(10, rng.choice([30, 110])), rng.choice([1, 1, 2, 4]))
        strays += parts(rng.choice(sizes + [size]), rng.randint(1, 2), teeth, rng.choice(holes))

    target = f"{10 ** rng.uniform(-1.5, 3.3):.3f}"
    wanted = dict(
        motor=rng.randrange(2),
        output=rng.randrange(3),
        turns=rng.randrange(3),
        tight=rng.choice([0, 1, 1]),
        gearboxes=rng.randrange(count),
    )
    print(f"seed {seed}: {target} with {wanted}, from {size} and {strays}", flush=True)
    pick(parts(size, count, many) + strays, [("slower", f"{target}\r{needs(**wanted)}\r\rq")], limit)
