# Boundary Fence Shares

A library, with a small command, that helps a village clerk settle who pays for which stretch of
boundary fence. From plot outlines, terrain, existing fences and the village's rules, it finds the
common boundaries, cuts each into two stretches of equal upkeep, and shares out a repair grant.
Each owner gets a statement of their stretches, their grant and any balancing payments.

## Running it

    stet build
    tmp/main examples/village.json               # every statement, as in examples/village.txt
    tmp/main examples/village.json --owner Cy    # just one
    tmp/main examples/village.json --json

With no file, it reads standard input. It exits with 1 if the village is refused, 2 for a wrong
option or a file that can't be read, and 3 if output was lost. Warnings go to standard error.

## Describing a village

[examples/village.json](examples/village.json) is a small one. A point is `[east, north]` in meters,
within 10,000 km of the origin. Meters and money have up to two decimal places. An outline may go
either way around, and is refused if it crosses itself or encloses nothing.

| Field | What it holds |
|-|-|
| `standards` | Kinds of fence, each with a `name` and a `price` per meter. Dearer means better. |
| `owners` | A `name`, and the standard that they `requires`. Optionally a `household`, a better standard that they `wants`, and `wants_beside`, which gives a standard for each neighbor named. |
| `plots` | An `owner` and an `outline`. An owner may have several. For a plot inside another, take the outer outline in, around the hole the opposite way, and back out along the same line. |
| `terrain` | Optional. An `outline`, and a `cost_percent`, where ordinary ground is 100. Zones may overlap, and may have a hole that's drawn as a plot's is. |
| `fences` | Optional. A `line` and a `standard`. Optionally `damage_percent` (0), `urgency` (`urgent`, `soon` or by default `routine`), and `paid_by`, if one neighbor paid for it alone. |

All of the `rules` are optional:

| Rule | Default | What it says |
|-|-|-|
| `shared_standard` | `"higher"` | Which of two neighbors' required standards they share the cost of. With `"lower"`, the one who requires more pays the difference as an upgrade. |
| `agreements` | none | Each has an `owner`, a `neighbor`, and the `percent` of the cost and upkeep that the owner bears in place of half. |
| `credit_earlier_work` | `true` | Whether a neighbor owes their share of a fence that the other paid for. |
| `grant` | none | Its `total`, and the `household_cap`. |
| `tolerance` | `0.05` | How many meters apart two measurements of the same place may be. |

Each owner pays for the work on their own stretches. Balancing payments then bring each to their
share of the cost at the required standard, plus their upgrades, less any credit. The grant goes
straight to the owner. [NOTES.md](NOTES.md) has the finer rules.

## What to check

The settlement lists these, and the command warns of them. They change no amount.
- `gaps`: two owners' plots face each other within 1 m for more than 2 m without meeting.
- `near_misses`: along more than 10 m between two owners, a zone's rim is within 1 m of the boundary
  but the zone doesn't cover it. That length isn't priced as its ground. Zones are numbered from 1.
- `owners_without_boundary`: an owner shares no boundary with anybody, or has no plot. But a slip
  that loses only some of an owner's boundaries, and leaves no gap, isn't noticed.

Households' names are compared without regard to case or surrounding spaces, and any run of white
space inside one, including tabs and no-break spaces, counts as one space. Any other difference, as
in "Mill Form" or "MillFarm" for "Mill Farm", makes two households, with a cap each. So check the
households that are listed under the grants, at the end of the statements.

Where several corners crowd within a few times the tolerance, at a junction or along a thin tip, a
sound map's plots or fences can still be refused, or a boundary be lost with a warning of a gap. The
message gives the place, so leave some of those corners out.

## Using the library

`settle`, in src/settlement.stet, takes a `Village` and returns a `Settlement`, or fails with a
`Problem`. It reads and writes nothing. As examples/two_fields.stet, this prints `Ann: 50.00 m for
500.00`, and then `Bob: 50.00 m for 2000.00`.

```stet
import /src/geometry { Coordinate, Point }
import /src/sections { Standard }
import /src/settlement
import /src/survey { Plot }
import /src/village { Owner, Village }

fn field(owner: Str, west: Coordinate, east: Coordinate) -> Plot {
  corners = [(west, 0), (east, 0), (east, 100), (west, 100)]
  Plot { owner, outline: corners.map(((x, y)) => Point { x, y: Coordinate(y) }) }
}

fn main() {
  village = Village {
    standards: [Standard { name: "wire", price: 10 }, Standard { name: "rail", price: 25 }],
    owners: [
      Owner { name: "Ann", requires: "wire" },
      Owner { name: "Bob", requires: "wire", wants: "rail" },
    ],
    plots: [field("Ann", 0, 50), field("Bob", 50, 90)],
  }

  for statement in settlement.settle(village).statements() {
    length = statement.stretches.sum(stretch => stretch.length)
    Console.print("{statement.owner}: {length} m for {statement.contribution}")
  }
}
```

## What's proved, and what's only tested

The proofs start from the map once its outlines have been fitted together, and from the ground and
the old fences that were found along each boundary. Given those, this is proved of every settlement
that `settle` returns:
- Every edge that two owners' plots have in common is in exactly one unbroken boundary between those
  two. Each boundary is cut into two stretches, end to end, with its ground and fences in order. The
  cut is at the centimeter that brings their upkeep closest to the agreed shares.
- Each owner has exactly one statement. It has their stretch of each of their boundaries, unless
  none of it fell to them, and no other. So the stretches add up to the shared length.
- Each job's cost, and each owner's share, upgrade, credit, repairs and payment to each neighbor,
  are as [NOTES.md](NOTES.md) says, to the cent. The prices, wishes and agreements behind them are
  the village's own.
- An owner who asks for nothing better than is required pays for no upgrade. One whose neighbors ask
  for nothing better pays the whole difference. Two who want the same pay half each, to the cent.
- The owners' contributions and grants add up to the cost of their stretches, to the cent. Each
  owner's contribution is their work plus their payments, less their grant.
- On each statement, the grant is at most the repairs, and those are at most the share at the
  required standard, which leaves none of the grant for upgrades.
- The grants total no more than the village has. Each owner is in the household that they named,
  and no household gets more than the cap. Which spellings are the same name is only tested.
- While an owner is short for a repair, a less urgent one only gets money if it's in another
  household, and that owner's own is at the cap. Some of the grant is only left over if every
  household is at the cap or has all of its repairs paid.
- The settlement lists every gap and near miss that was found. It lists each owner who has none of
  the boundaries, and nobody else.

Only tested:
- The rest of the geometry: fitting outlines together, refusing overlaps, placing terrain and
  fences, carrying a boundary on as far as it goes, and drawing the points of each stretch's path.
- That an old fence's standard, damage, urgency and payer are those on record, and that nobody is
  credited if `credit_earlier_work` is off.
- That a grant that runs out within one urgency is shared in proportion, and who gets an odd cent.
- That a sound village is accepted, and a mistaken one refused. The proofs don't say which are.
- Finding gaps, finding and adding up near misses, and refusing outlines that cross themselves or
  enclose nothing. Each is compared with a slow model on generated outlines.
- That no input makes it panic, reading the JSON, writing the statements and the warnings, and the
  order of the warnings.

A slow model settles generated villages of nine plots a centimeter at a time, and has to agree on
every job, payment and grant. They have shared households, amounts that need rounding, fences and
terrain along parts of an edge, and corners that disagree. When every point is a little off, only
the lengths of each kind of work are compared. The same is done for edges that another plot's corner
has moved, and for 1,000 junctions of up to five plots, with their terrain and fences.

Checked as it runs: arithmetic, so it can't wrap around.

A district of 10,000 plots is settled in under a second, and one of 160,000 in about 12 seconds.
