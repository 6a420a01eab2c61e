#!/usr/bin/env python3
"""Changes and exports a county as large as any real one, and checks the export with exact fractions."""
import csv
import json
import random
from fractions import Fraction

import on_terminal

CAP, UNIT = Fraction(25), Fraction(1, 1000)

rng = random.Random(1)
values = {f"Area {at}": rng.randrange(10**6, 10**9) for at in range(5000)}
districts = []
for at in range(1500):
    areas = list(values) if at >= 1495 else rng.sample(list(values), rng.randrange(1, 50))
    request = sum(values[area] for area in areas) * rng.randrange(100, 4000) // 10**6
    districts.append({"name": f"District {at}", "request": request, "areas": areas})

with open("county.json", "w") as file:
    json.dump(
        {
            "unit": float(UNIT),
            "areas": [{"name": name, "value": value} for name, value in values.items()],
            "districts": districts,
            "homes": [{"name": "House", "value": 250_000, "area": name} for name in values],
        },
        file,
    )

# Set the cap, swap the first two districts, look at the other tabs, export and quit.
exit_code, drawn = on_terminal.run(["county.json", "--export", "rates.csv"], f"c{CAP}\r\r]23xq")
assert exit_code == 0, drawn
districts[0], districts[1] = districts[1], districts[0]
with open("county.json") as file:
    saved = json.load(file)
assert saved["cap"] == CAP and saved["districts"][0]["name"] == "District 1"

with open("rates.csv", encoding="utf-8-sig", newline="") as file:
    rows = list(csv.DictReader(file))
assert [row["District"] for row in rows] == [district["name"] for district in districts]

rates = [Fraction(row["Rate per $1000"]) for row in rows]
covering = {area: [] for area in values}
for at, district in enumerate(districts):
    for area in district["areas"]:
        covering[area].append(at)
assert all(sum(rates[at] for at in over) <= CAP for over in covering.values())

cuts = 0
for at, (district, row, rate) in enumerate(zip(districts, rows, rates)):
    base = sum(values[area] for area in district["areas"])
    needed = Fraction(district["request"] * 1000, base) // UNIT * UNIT
    raised = Fraction(base * rate / 1000 * 100 // 1, 100)
    assert rate % UNIT == 0 and 0 <= rate <= needed == Fraction(row["Needed per $1000"]), row
    assert Fraction(row["Raises"]) == raised, row
    assert Fraction(row["Shortfall"]) == district["request"] - raised, row
    if rate < needed:
        cuts += 1
        over = covering[row["Note"].removeprefix("Cut by the cap in ")]
        assert at in over and sum(rates[other] for other in over) + UNIT > CAP, row
        assert all(rates[other] == 0 for other in over if other < at), row
assert 100 < cuts < 1400, cuts
