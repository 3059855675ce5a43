#!/usr/bin/env python3
"""Divides one boundary that has very many assignments, and gives the village its own list."""
import json
import os
import subprocess

PIECES = 100_000
NORTH = 20 * PIECES


def run(village, option):
    """It takes a second or two, but hours if each way of dividing walks the whole boundary."""
    done = subprocess.run(
        [os.environ["PROGRAM"], option],
        input=json.dumps(village), capture_output=True, text=True, check=True, timeout=45,
    )
    return json.loads(done.stdout)


def statements(village):
    return [household["statements"][0] for household in run(village, "--json")["households"]]


# The boundary is first one straight edge, and then has a corner every 20 m.
for step in NORTH, 20:
    line = [[50, y] for y in range(0, NORTH + 1, step)]
    village = {
        "standards": [{"name": "wire", "price": 10}],
        "owners": [{"name": name, "requires": "wire"} for name in ("Ann", "Bob")],
        "plots": [
            {"owner": "Ann", "outline": line + [[0, NORTH], [0, 0]]},
            {"owner": "Bob", "outline": line + [[100, NORTH], [100, 0]]},
        ],
        "assignments": [
            {"owner": ("Ann", "Bob")[i % 2], "line": [[50, y + 4], [50, y + 8]], "at_own_cost": i % 2 == 0}
            for i, y in enumerate(range(0, NORTH, 20))
        ],
    }

    # Ann has 2 m in every 20 at her own cost, and they share the other 18.
    before = statements(village)
    assert [one["contribution"] for one in before] == [110 * PIECES, 90 * PIECES]
    assert [sum(stretch["assigned"] for stretch in one["stretches"]) for one in before] == [2 * PIECES] * 2

    village["assignments"] = run(village, "--assignments")
    for was, now in zip(before, statements(village)):
        assert now["contribution"] == was["contribution"]
        assert [one["path"] for one in now["stretches"]] == [one["path"] for one in was["stretches"]]
