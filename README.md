# Boundary Fence Shares

A library, with a small command, that helps a village clerk settle who pays for which stretch of
boundary fence. From plot outlines, terrain, existing fences and the village's rules, it finds the
common boundaries, cuts each into two stretches of equal upkeep, and shares out a repair grant.
Each owner gets a statement of their stretches, their grant and any balancing payments.

## Running it

    stet build
    tmp/main examples/village.json               # every statement, as in examples/village.txt
    tmp/main examples/village.json --owner Cy    # just one
    tmp/main examples/village.json --json

With no file, it reads standard input. It exits with 1 if the village is refused, 2 for a wrong
option or a file that can't be read, and 3 if output was lost. Warnings go to standard error.

## Describing a village

[examples/village.json](examples/village.json) is a small one. A point is `[east, north]` in meters,
within 10,000 km of the origin. Meters and money have up to two decimal places. An outline may go
either way around, and is refused if it crosses itself or encloses nothing. If two owners' plots face
each other within 1 m for more than 2 m without meeting, the gap is listed and warned of.

| Field | What it holds |
|-|-|
| `standards` | Kinds of fence, each with a `name` and a `price` per meter. Dearer means better. |
| `owners` | A `name`, and the standard that they `requires`. Optionally a `household`, a better standard that they `wants`, and `wants_beside`, which gives a standard for each neighbor named. |
| `plots` | An `owner` and an `outline`. An owner may have several. For a plot inside another, take the outer outline in, around the hole the opposite way, and back out along the same line. |
| `terrain` | Optional. An `outline`, and a `cost_percent`, where ordinary ground is 100. Zones may overlap, and may have a hole that's drawn as a plot's is. |
| `fences` | Optional. A `line` and a `standard`. Optionally `damage_percent` (0), `urgency` (`urgent`, `soon` or by default `routine`), and `paid_by`, if one neighbor paid for it alone. |

All of the `rules` are optional:

| Rule | Default | What it says |
|-|-|-|
| `shared_standard` | `"higher"` | Which of two neighbors' required standards they share the cost of. With `"lower"`, the one who requires more pays the difference as an upgrade. |
| `agreements` | none | Each has an `owner`, a `neighbor`, and the `percent` of the cost and upkeep that the owner bears in place of half. |
| `credit_earlier_work` | `true` | Whether a neighbor owes their share of a fence that the other paid for. |
| `grant` | none | Its `total`, and the `household_cap`. |
| `tolerance` | `0.05` | How many meters apart two measurements of the same place may be. |

Each owner pays for the work on their own stretches. Balancing payments then bring each to their
share of the cost at the required standard, plus their upgrades, less any credit. The grant goes
straight to the owner. [NOTES.md](NOTES.md) has the finer rules.

## Using the library

`settle`, in src/settlement.stet, takes a `Village` and returns a `Settlement`, or fails with a
`Problem`. It reads and writes nothing. As examples/two_fields.stet, this prints `Ann: 50.00 m for
500.00`, and then `Bob: 50.00 m for 2000.00`.

```stet
import /src/geometry { Coordinate, Point }
import /src/sections { Standard }
import /src/settlement
import /src/survey { Plot }
import /src/village { Owner, Village }

fn field(owner: Str, west: Coordinate, east: Coordinate) -> Plot {
  corners = [(west, 0), (east, 0), (east, 100), (west, 100)]
  Plot { owner, outline: corners.map(((x, y)) => Point { x, y: Coordinate(y) }) }
}

fn main() {
  village = Village {
    standards: [Standard { name: "wire", price: 10 }, Standard { name: "rail", price: 25 }],
    owners: [
      Owner { name: "Ann", requires: "wire" },
      Owner { name: "Bob", requires: "wire", wants: "rail" },
    ],
    plots: [field("Ann", 0, 50), field("Bob", 50, 90)],
  }

  for statement in settlement.settle(village).statements() {
    length = statement.stretches.sum(stretch => stretch.length)
    Console.print("{statement.owner}: {length} m for {statement.contribution}")
  }
}
```

## What's proved, and what's only tested

Proved of every settlement that `settle` returns:
- The owners' contributions and grants add up to the cost of their stretches, to the cent. Each
  owner's contribution is their work plus their payments, less their grant.
- On each statement, the grant is at most the repairs, and those are at most the share at the
  required standard, which leaves none of the grant for upgrades.
- The grants total no more than the village has, and no household in it gets more than the cap.
  Putting owners in the right households is only tested.

Proved of each boundary, given its sections and its two owners' standards:
- The lengths of the two stretches add up to the boundary's. Their upkeep is as agreed, to within
  half a centimeter of the hardest ground.
- The two shares add up to the cost at the required standard, whatever anybody wants, and each is
  the agreed part of it to the nearest cent.
- The upgrades add up to the whole difference in cost. Nobody pays more than the difference for the
  standard that they asked for, so one who wants nothing better pays none.
- What one neighbor pays to balance it, the other gets.

Only tested:
- All of the geometry: finding the boundaries, refusing overlaps, placing terrain and fences, and
  drawing each stretch's path. A slow model checks on generated villages that every shared
  centimeter is in exactly one stretch, and that each owner owes the right amount.
- Finding gaps, and refusing outlines that cross themselves or enclose nothing. Each is compared
  with a slow model on generated outlines.
- That the grant goes by urgency across households, and the amounts of repairs and credit.
- Looking up each boundary's terms, and carrying its amounts to the right lines of the right
  owners' statements.
- That no input makes it panic, reading the JSON, and writing the statements. Arithmetic is checked
  as it runs, so it can't wrap around.

A district of 10,000 plots is settled in under a second, and one of 160,000 in about 8 seconds.
