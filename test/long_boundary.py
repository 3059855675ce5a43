#!/usr/bin/env python3
"""Settles one boundary with very many corners, and a bog that just misses each of its pieces."""
import json
import os
import subprocess

PIECES = 100_000
line = [[50 + i % 2 / 10, 20 * i] for i in range(PIECES + 1)]
north = 20 * PIECES
village = {
    "standards": [{"name": "wire", "price": 10}],
    "owners": [{"name": name, "requires": "wire"} for name in ("Ann", "Bob")],
    "plots": [
        {"owner": "Ann", "outline": line + [[0, north], [0, 0]]},
        {"owner": "Bob", "outline": line + [[100, north], [100, 0]]},
    ],
    "terrain": [
        {"outline": [[50.5, y + 4], [60, y + 4], [60, y + 16], [50.5, y + 16]], "cost_percent": 300}
        for y in range(0, north, 20)
    ],
}

# It takes about a second, but minutes if the boundary is walked again for each bog.
run = subprocess.run(
    [os.environ["PROGRAM"], "--json"],
    input=json.dumps(village), capture_output=True, text=True, check=True, timeout=45,
)
settlement = json.loads(run.stdout)
assert settlement["cost"] == 10 * north
assert [miss["zone"] for miss in settlement["near_misses"]] == list(range(1, PIECES + 1))
assert [round(miss["place"][1]) for miss in settlement["near_misses"]] == list(range(10, north, 20))
assert [warning.split()[3] for warning in run.stderr.splitlines()] == [str(i + 1) for i in range(PIECES)]
