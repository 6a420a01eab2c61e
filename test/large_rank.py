#!/usr/bin/env python3
"""Times changes to 200 districts in one rank over 1,000 areas, and checks the export exactly."""
import csv
import json
import random
import time
from fractions import Fraction

import on_terminal

CAP, UNIT = 1000, Fraction(1, 10**6)
AREAS, AREA_VALUE = 1000, 10**8

# A change takes under 0.1 s. The rest is allowed for a slow and busy machine.
CHANGES, MOST_SECONDS_EACH = 10, 1


def change_and_export(districts):
    """Each district is the areas that it covers, the rate that it needs and its protected rate."""
    with open("county.json", "w") as file:
        json.dump(
            {
                "unit": float(UNIT),
                "areas": [{"name": str(area), "value": AREA_VALUE} for area in range(AREAS)],
                "districts": [
                    {
                        "name": f"District {at}",
                        "rank": 1,
                        "request": int(len(areas) * AREA_VALUE * needed / 1000),
                        "protected_rate": protected,
                        "areas": [str(area) for area in areas],
                    }
                    for at, (areas, needed, protected) in enumerate(districts)
                ],
                "homes": [],
            },
            file,
        )

    # Set the cap again and again, export over any earlier file, and quit.
    keys = "".join(f"c\x15{CAP - left}\r\r" for left in reversed(range(CHANGES)))
    started = time.monotonic()
    exit_code, drawn = on_terminal.run(["county.json", "--export", "rates.csv"], f"{keys}xyq")
    seconds = time.monotonic() - started
    assert exit_code == 0, drawn
    assert seconds < CHANGES * MOST_SECONDS_EACH, seconds
    with open("rates.csv", encoding="utf-8-sig", newline="") as file:
        return list(csv.DictReader(file))


def check(districts):
    rows = change_and_export(districts)
    rates = [Fraction(row["Rate per $1000"]) for row in rows]
    needed = [Fraction(row["Needed per $1000"]) for row in rows]
    protected = [min(entered, most) for (_, _, entered), most in zip(districts, needed)]
    covering = [[] for _ in range(AREAS)]
    for at, (areas, _, _) in enumerate(districts):
        for area in areas:
            covering[area].append(at)
    combined = [sum(rates[at] for at in over) for over in covering]
    assert max(combined) <= CAP and all(row["Trim order"] == "1" for row in rows)

    def progress(at, rate):
        """Returns the round that a rate falls in, and its fraction of the part for that round."""
        if rate <= protected[at]:
            return 1, rate / protected[at]
        return 2, (rate - protected[at]) / (needed[at] - protected[at])

    cut = [at for at in range(len(rows)) if rates[at] < needed[at]]
    assert len(cut) > len(rows) / 2, len(cut)
    for at in cut:
        named, _, below = rows[at]["Note"].removeprefix("Cut by the cap in ").partition(", ")
        assert bool(below) == (rates[at] < protected[at]), rows[at]
        assert at in covering[int(named)] and combined[int(named)] + UNIT > CAP, rows[at]
        refused = progress(at, rates[at] + UNIT)
        for other in covering[int(named)]:
            assert rates[other] == 0 or progress(other, rates[other]) <= refused, (at, other)


rng = random.Random(1)
for size in [5, 50, 500]:
    most = 32_000 / size
    check([
        (rng.sample(range(AREAS), size), rng.uniform(most / 8, most), rng.choice([0, 0, 8, 300]))
        for _ in range(200)
    ])

# The slowest kind that we know of. Its districts are cut one at a time, each for an area of its own,
# and all of them also cover 800 areas that never fill up.
check(
    [(range(800, AREAS), 2000, 0)]
    + [([*range(800), 800 + at], 1 + at / 100, 0) for at in range(1, 200)]
)
