#!/usr/bin/env python3
"""Settles a district of fields with crooked edges, and checks the settlement against its map.

The optional argument is the number of fields along each side.
"""
import json
import math
import os
import random
import subprocess
import sys
from decimal import Decimal

SIZE = int(sys.argv[1]) if len(sys.argv) > 1 else 100
STANDARDS = {"wire": 9.75, "rail": 24.99, "stone": 81.5}
GRANT, CAP, VOUCHER = 5 * SIZE * SIZE, 40, 15
rng = random.Random(1)

corners = {
    (x, y): (500_000 + 80 * x + rng.uniform(-20, 20), 6_000_000 + 80 * y + rng.uniform(-20, 20))
    for x in range(SIZE + 1)
    for y in range(SIZE + 1)
}
owner_of = {(x, y): f"owner {x // 2}-{y}" for x in range(SIZE) for y in range(SIZE)}


def measured(a, b, fraction):
    """A point on the line between two corners, as a surveyor who's up to 1 cm out would give it."""
    pairs = zip(corners[a], corners[b])
    return [round(p + (q - p) * fraction + rng.uniform(-0.01, 0.01), 2) for p, q in pairs]


def outline(x, y):
    """Each side has a point of its own, which the neighbor's outline lacks."""
    ring = [(x, y), (x + 1, y), (x + 1, y + 1), (x, y + 1)]
    sides = zip(ring, ring[1:] + ring[:1])
    return [measured(a, b, at) for a, b in sides for at in (0, rng.uniform(0.1, 0.4))]


shared, fences = [], []
for (x, y), owner in owner_of.items():
    for beyond, a in ((x + 1, y), (x + 1, y)), ((x, y + 1), (x, y + 1)):
        if owner_of.get(beyond, owner) == owner:
            continue
        b = (x + 1, y + 1)
        shared.append(math.dist(corners[a], corners[b]))
        fences.append({
            "line": [measured(a, b, 0), measured(a, b, rng.uniform(0.1, 1))],
            "standard": rng.choice(list(STANDARDS)),
            "damage_percent": rng.randrange(101),
            "urgency": rng.choice(["urgent", "soon", "routine"]),
            "paid_by": rng.choice([owner, None]),
        })

village = {
    "standards": [{"name": name, "price": price} for name, price in STANDARDS.items()],
    "owners": [
        {
            "name": name,
            "household": f"household {i // 3}",
            "requires": rng.choice(["wire", "rail"]),
            "wants": rng.choice([None, None, "stone"]),
        }
        for i, name in enumerate(sorted(set(owner_of.values())))
    ],
    "plots": [{"owner": owner, "outline": outline(x, y)} for (x, y), owner in owner_of.items()],
    "terrain": [
        {"outline": [measured(c, c, 0) for c in ((x, y), (x + 3, y + 1), (x + 1, y + 3))],
         "cost_percent": rng.randrange(80, 400)}
        for x in range(0, SIZE - 3, 2)
        for y in range(0, SIZE - 3, 5)
    ],
    "fences": fences,
    "rules": {"grant": {"total": GRANT, "household_cap": CAP}},
}
with open("village.json", "w") as file:
    json.dump(village, file)

output = subprocess.check_output([os.environ["PROGRAM"], "village.json", "--json"])
settlement = json.loads(output, parse_float=Decimal)
statements = [one for household in settlement["households"] for one in household["statements"]]
stretches = [stretch for statement in statements for stretch in statement["stretches"]]

# Each side was measured to within a few centimeters, and the errors mostly cancel. Missing just one
# would lose 40 m.
assert abs(float(sum(stretch["length"] for stretch in stretches)) - sum(shared)) < 10 + len(shared) / 5000
assert settlement["gaps"] == [] and settlement["owners_without_boundary"] == []
assert len(statements) == len(village["owners"])
assert sum(job["cost"] for stretch in stretches for job in stretch["jobs"]) == settlement["cost"]
assert sum(one["contribution"] + one["grant"] for one in statements) == settlement["cost"]
assert sum(one["grant"] for one in statements) == GRANT
assert all(household["grant"] <= CAP for household in settlement["households"])

payments = {(one["owner"], to): amount for one in statements for to, amount in one["balancing"].items()}
assert all(payments[to, owner] == -amount for (owner, to), amount in payments.items())

# The nearest vouchers would take many households past the cap. Nothing but the grants may move.
with open("vouchers.json", "w") as file:
    json.dump({**village, "rules": {"grant": {**village["rules"]["grant"], "voucher": VOUCHER}}}, file)

output = subprocess.check_output([os.environ["PROGRAM"], "vouchers.json", "--json"])
rounded = json.loads(output, parse_float=Decimal)
in_vouchers = [one for household in rounded["households"] for one in household["statements"]]
assert rounded["granted"] == sum(one["grant"] for one in in_vouchers) <= GRANT
assert all(household["grant"] <= CAP for household in rounded["households"])
for was, now in zip(statements, in_vouchers, strict=True):
    change = now["grant"] - was["grant"]
    assert now["grant"] % VOUCHER == 0 and abs(change) < VOUCHER and now["grant"] <= now["repairs"]
    assert now == {**was, "grant": now["grant"], "contribution": was["contribution"] - change}

# Given its own assignments, the district keeps its stretches, though the difficult ground is gone.
printed = subprocess.check_output([os.environ["PROGRAM"], "village.json", "--assignments"])
with open("later.json", "w") as file:
    json.dump({**village, "terrain": [], "assignments": json.loads(printed)}, file)

later = json.loads(subprocess.check_output([os.environ["PROGRAM"], "later.json", "--json"]))
kept = [stretch for household in later["households"] for one in household["statements"] for stretch in one["stretches"]]
assert later["assignments_without_boundary"] == []
assert len(kept) == len(stretches)
for was, now in zip(stretches, kept):
    assert now["neighbor"] == was["neighbor"] and now["assigned"] == now["length"]
    assert all(math.dist(was["path"][end], now["path"][end]) <= 0.1 for end in (0, -1))
