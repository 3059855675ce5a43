#!/usr/bin/env python3
"""Settles one long boundary that both neighbors measured, with a fence and a bog all along it."""
import json
import os
import subprocess

PIECES = 50_000
NORTH = 2 * PIECES


def run(village, option):
    """It takes a second or two, but minutes if each of Bob's points is compared with the others."""
    done = subprocess.run(
        [os.environ["PROGRAM"], option],
        input=json.dumps(village), capture_output=True, text=True, check=True, timeout=45,
    )
    assert done.stderr == ""
    return json.loads(done.stdout)


# Bob's line wavers. Ann's has a point between each two of his, and then only has its ends.
bobs = [[50.9, 0]] + [[50.9 - i % 2 / 2, 2 * i + 1] for i in range(PIECES)] + [[50.9, NORTH]]
for step in 2, NORTH:
    anns = [[50, y] for y in range(0, NORTH + 1, step)]
    bobs_land = bobs + [[100, NORTH], [100, 0]]
    village = {
        "standards": [{"name": "wire", "price": 10}],
        "owners": [{"name": name, "requires": "wire"} for name in ("Ann", "Bob")],
        "plots": [
            {"owner": "Ann", "outline": anns + [[0, NORTH], [0, 0]]},
            {"owner": "Bob", "outline": bobs_land},
        ],
        "terrain": [{"outline": bobs_land, "cost_percent": 300}],
        "fences": [{"line": bobs, "standard": "wire", "damage_percent": 50}],
        "rules": {"tolerance": 1},
    }
    assert run(village, "--json")["cost"] == 15 * NORTH

    village["assignments"] = run(village, "--assignments")
    assert run(village, "--assignments") == village["assignments"]
