# Boundary Fence Shares

A library, with a small command, that helps a village clerk settle who pays for which stretch of
boundary fence. From plot outlines, terrain, existing fences and the village's rules, it finds the
common boundaries, divides each into stretches of equal upkeep around what's already assigned, and
shares out a repair grant. Each owner gets a statement of their stretches, their grant and any
balancing payments.

## Running it

    stet build
    tmp/main examples/village.json               # every statement, as in examples/village.txt
    tmp/main examples/village.json --owner Cy    # just one
    tmp/main examples/village.json --json
    tmp/main examples/village.json --assignments # the stretches, to record for next year

With no file, it reads standard input. It exits with 1 if the village is refused, 2 for a wrong
option or a file that can't be read, and 3 if output was lost. Warnings go to standard error.

## Describing a village

[examples/village.json](examples/village.json) is a small one. A point is `[east, north]` in meters,
within 10,000 km of the origin. Meters and money have up to two decimal places. An outline may go
either way around, and is refused if it crosses itself or encloses nothing.

| Field | What it holds |
|-|-|
| `standards` | Kinds of fence, each with a `name` and a `price` per meter. Dearer means better. |
| `owners` | A `name`, and the standard that they `requires`. Optionally a `household`, a better standard that they `wants`, and `wants_beside`, which gives a standard for each neighbor named. |
| `plots` | An `owner` and an `outline`. An owner may have several. For a plot inside another, take the outer outline in, around the hole the opposite way, and back out along the same line. |
| `terrain` | Optional. An `outline`, and a `cost_percent`, where ordinary ground is 100. Zones may overlap, and may have a hole that's drawn as a plot's is. |
| `fences` | Optional. A `line` and a `standard`. Optionally `damage_percent` (0), `urgency` (`urgent`, `soon` or by default `routine`), and `paid_by`, if one neighbor paid for it alone. |
| `assignments` | Optional. An `owner`, and a `line` that's already theirs to keep. Optionally `at_own_cost` (false). |

All of the `rules` are optional:

| Rule | Default | What it says |
|-|-|-|
| `shared_standard` | `"higher"` | Which of two neighbors' required standards they share the cost of. With `"lower"`, the one who requires more pays the difference as an upgrade. |
| `agreements` | none | Each has an `owner`, a `neighbor`, and the `percent` of the cost and upkeep that the owner bears in place of half. |
| `credit_earlier_work` | `true` | Whether a neighbor owes their share of a fence that the other paid for. |
| `grant` | none | Its `total`, and the `household_cap`. Optionally a `voucher`, which is the value of one. |
| `tolerance` | `0.05` | How many meters apart two measurements of the same place may be. |

Each owner pays for the work on their own stretches. Balancing payments then bring each to their
share of the cost at the required standard, plus their upgrades, less any credit. The grant goes
straight to the owner. [NOTES.md](NOTES.md) has the finer rules.

Record each length of fence once. A fence that lies wholly on others is refused, so for a damaged
panel, end the sound fence on each side of it.

## When both neighbors measured a boundary

Two outlines that agree within the tolerance are fitted to one line, which goes by way of the points
of both. If that's more than half a percent longer than the shorter of the neighbors' own lines, as
it is when it zigzags between them, **the boundary follows that shorter line instead,** with its
bends. This is decided from each end or junction with another plot to the next, and junctions stay
where they are. The plots' order makes no difference, and outlines that agree exactly aren't
changed. A fence, a rim or an assignment along either line counts.

So a boundary is no longer than the longer line plus 1%, plus the tolerance for each end and each
junction. There are three limits:
- Each straight piece is rounded to the centimeter, whoever measured it. On a slant, with points
  less than half a meter apart, that can add more than 1% by itself.
- If the lines are nearly the tolerance apart, and their points are about as close together, they
  may not be fitted to each other at all. That's warned of as a gap, so raise the tolerance.
- Where points crowd within a few times the tolerance of an end or a junction, a boundary may stop a
  little short there, and a fence or an assignment may miss about the tolerance of it.

## Paying the grant in vouchers

If the village hands out its grant as vouchers, all of one value, give that value as the `voucher`.
It has to be more than zero, with up to two decimal places.

    "rules": {"grant": {"total": 200.00, "household_cap": 1000.00, "voucher": 10.00}}

Each owner's grant is worked out as usual, and then rounded to the nearest whole number of vouchers.
So 74.00 becomes 70.00, and 126.00 becomes 130.00. Exactly halfway goes up, and a small grant may
round to nothing. The owner's contribution makes up the difference, and no stretch, cost or payment
between neighbors changes. What's left of the grant stays with the village, even if an urgent repair
was rounded down. The statements, the households and the totals all show the rounded amounts.

**A grant is rounded down instead** if going up would take it past the owner's share of the repairs,
their household past the cap, or the village past its total. If there's room for only some to go up,
the more urgent repairs come first, then the largest remainder, and then the household and the owner
whose names sort first. So if Ann and Bob would each get 25.00 of a total of 50.00, in vouchers of
10.00 she gets 30.00 and he gets 20.00.

## Who already keeps what

A boundary with nothing assigned is cut once, into a stretch for each neighbor. If a deed or an
earlier settlement has already given a length to one of them, list it in `assignments`. It then
stays theirs, whatever happens to the ground, prices or agreements. Say that Ann and Bob share 100 m
from (50, 0) to (50, 100), with wire at 10.00, and that Ann has to keep up and pay for the first 30:

    "assignments": [{"owner": "Ann", "line": [[50, 0], [50, 30]], "at_own_cost": true}]

They share the other 70 m. Bob gets 35 m for 350.00, and Ann's statement begins:

    Ann
      Beside Bob: 65.00 m of wire
        from (50.00, 0.00) to (50.00, 65.00)
        assigned 30.00 m, 30.00 m of it at your own cost
        build  30.00 m  300.00
        build  35.00 m  350.00

In JSON, each stretch has those two lengths as `assigned` and `at_own_cost`. A boundary's stretches
are listed in order along it.

**Recording.** A line is drawn as a fence's is, and may cross several boundaries. What's on the
outer edge, or between one owner's plots, is left out. An assignment is refused, by its number from
1, if its owner is unknown, or its line has no length or follows no plot's edge. So is one that
overlaps another, or runs between two other owners, for more than three times the tolerance. In a
smaller overlap, the one that's listed first counts. But an assignment that's longer than the
tolerance is refused if it lies wholly on others, in any order, as a fence of any length is. The
message gives its number, and then one that it overlaps. A free part between two assignments that's
no longer than the tolerance also joins the one that's listed first.

**Dividing what's free.** One neighbor takes free ground onward from a starting point, skipping
what's assigned, and going back to the boundary's beginning on reaching its end. They stop as close
as they can to their share of the upkeep, counting their assignments, and the other takes the rest.
The start is the beginning or an assignment's far end, and either neighbor may go first. The way
that makes the fewest stretches is used. In a tie it's the earliest start, and then the name that
sorts first goes first. So an owner may have several stretches, and more or less than their share.

**Paying.** An ordinary assignment decides only who does the work, and balancing payments still even
out the cost. A length that's `at_own_cost` is its owner's alone, whatever the neighbors' agreement:
- They bear all of its cost at the required standard, and only they can get a grant for its repairs.
- They owe the whole credit if the neighbor paid for its fence, and get none for their own fence.
- Whoever wants a better standard there pays the difference, as they do anywhere.
- It counts toward neither neighbor's share of the rest of the boundary, in upkeep or cost.

**Next year.** `--assignments` prints a JSON list, in place of the statements, that assigns every
stretch to its owner, in the statements' order. Lengths at own cost stay so, as separate entries.
With `--owner` it lists only theirs, and `--json` makes no difference. Put the whole list in place
of the village's `assignments`, and no stretch's end moves by more than twice the tolerance. For Ann
and Bob, it's this, on one line:

    [{"owner":"Ann","line":[[50.00,0.00],[50.00,30.00]],"at_own_cost":true},
     {"owner":"Ann","line":[[50.00,30.00],[50.00,65.00]],"at_own_cost":false},
     {"owner":"Bob","line":[[50.00,65.00],[50.00,100.00]],"at_own_cost":false}]

## What to check

The settlement lists these, and the command warns of them. They change no amount.
- `gaps`: two owners' plots face each other within 1 m for more than 2 m without meeting.
- `near_misses`: along more than 10 m between two owners, a zone's rim is within 1 m of the boundary
  but the zone doesn't cover it. That length isn't priced as its ground. Zones are numbered from 1.
- `owners_without_boundary`: an owner shares no boundary with anybody, or has no plot. But a slip
  that loses only some of an owner's boundaries, and leaves no gap, isn't noticed.
- `assignments_without_boundary`: an assignment has no length along any shared boundary, so all of
  it is left out. They're numbered from 1. A fence on no shared boundary isn't warned of.

Households' names are compared without regard to case or surrounding spaces, and any run of white
space inside one, including tabs and no-break spaces, counts as one space. Also:
- I, i, ı and İ are one letter, and "Groß" and "Gross" are one name.
- The apostrophes ', ‘ and ’ are the same.
- The invisible U+200B, U+2060, U+FEFF and U+00AD are ignored.

Two owners whose names differ only in those ways are refused. Any other difference makes two
households, with a cap each. That includes another accent, as in "Muller" for "Müller", and a slip
such as "Mill Form" or "MillFarm" for "Mill Farm". So check the households that are listed under the
grants, at the end of the statements.

Where several corners crowd within a few times the tolerance, at a junction or along a thin tip, a
sound map's plots or fences can still be refused, or a boundary be lost with a warning of a gap. The
message gives the place, so leave some of those corners out.

Records that contradict each other aren't noticed along a plot's thin tip between two other plots,
since both of its sides are taken for one line. There, fences or assignments may overlap by any
length, or lie wholly on others, and the one that's listed first counts. A third owner's assignment
or `paid_by` is left out. They're refused wherever else an outline goes back along a boundary, as on
the way to a hole, or where two points are out of order. The outline itself is accepted.

Lines are drawn to the centimeter, which limits the printed assignments in two ways. A stretch of a
single centimeter, on a slant or among crowded corners, may go to the assignment beside it. And if
one owner has two thin tips so close that a stretch ends within a centimeter of both, it may be read
back on the wrong one, or be refused as an overlap.

## Using the library

`settle`, in src/settlement.stet, takes a `Village` and returns a `Settlement`, or fails with a
`Problem`. It reads and writes nothing. As examples/two_fields.stet, this prints `Ann: 50.00 m for
500.00`, and then `Bob: 50.00 m for 2000.00`.

```stet
import /src/geometry { Coordinate, Point }
import /src/sections { Standard }
import /src/settlement
import /src/survey { Plot }
import /src/village { Owner, Village }

fn field(owner: Str, west: Coordinate, east: Coordinate) -> Plot {
  corners = [(west, 0), (east, 0), (east, 100), (west, 100)]
  Plot { owner, outline: corners.map(((x, y)) => Point { x, y: Coordinate(y) }) }
}

fn main() {
  village = Village {
    standards: [Standard { name: "wire", price: 10 }, Standard { name: "rail", price: 25 }],
    owners: [
      Owner { name: "Ann", requires: "wire" },
      Owner { name: "Bob", requires: "wire", wants: "rail" },
    ],
    plots: [field("Ann", 0, 50), field("Bob", 50, 90)],
  }

  for statement in settlement.settle(village).statements() {
    length = statement.stretches.sum(stretch => stretch.length)
    Console.print("{statement.owner}: {length} m for {statement.contribution}")
  }
}
```

`assignments`, in src/next_year.stet, takes a `Village` too, and returns the list that
`--assignments` prints.

## What's proved, and what's only tested

The proofs begin once the map has been read: its outlines fitted together, and the ground, old
fences and assignments found along each boundary. That reading is only tested, and a mistake in it
would reach the bills. From there on, this is proved of every settlement that `settle` returns.

Stretches
- Every edge that two owners' plots have in common is in exactly one unbroken boundary between them.
- A boundary's stretches are end to end, and have each centimeter once, with its ground and its
  fence. Two that follow each other are never one owner's, even across a ring's start.
- A boundary with nothing assigned has at most one stretch for each neighbor. It's cut at the
  centimeter that brings their upkeep closest to the agreed shares.
- What's assigned is in its owner's stretch. Free ground takes nobody past their share of the upkeep
  by more than half a centimeter of the hardest ground that they're given.
- Each owner has exactly one statement, with all of their stretches, in order, and no others. So the
  stretches add up to the shared length.

Costs
- Each job's cost, and each owner's share, upgrade, credit, repairs and payment to each neighbor,
  are as [NOTES.md](NOTES.md) says, to the cent. The prices, wishes and agreements behind them are
  the village's own.
- A length at one owner's own cost adds nothing to their neighbor's share or repairs, or to what the
  neighbor owes for earlier work.
- An owner who neither wants nor requires more than the shared standard pays for no upgrade. If only
  one neighbor does, they pay the whole difference. Two who want the same pay half each, to the
  cent.
- The owners' contributions and grants add up to the cost of their stretches, to the cent. Each
  owner's contribution is their work plus their payments, less their grant.

The grant
- An owner's grant is at most their repairs, and those are at most their share at the required
  standard. That leaves none of it for upgrades.
- The grants total no more than the village has. Each owner is in the household that they named,
  and no household gets more than the cap.
- Without vouchers, urgent repairs come first. While an owner is short for a repair, no less urgent
  one gets money, except that other households can once that owner's is at the cap.
- Without vouchers, some of the grant is only left over if every household is at the cap or has all
  of its repairs paid.
- With vouchers, each grant is a whole number of them.

Warnings
- The settlement lists every gap, near miss and assignment on no boundary that was found. It lists
  each owner who has no boundary, and nobody else.

The other rules for vouchers are proved only of the steps that work out and round the grants. It's
only tested that `settle` gives those steps the village's own total, cap and repairs, the same as
without vouchers, and uses their answers.
- Each grant is less than one voucher away from what it would be without them. The contribution
  makes up the difference, and the rest of the statement is the same.
- Each owner gets the nearest number of vouchers, or one fewer if their repairs, the cap or the
  total has no room for it.
- If the cap or the total keeps an owner from rounding up for a repair, nobody is rounded up just
  for less urgent ones. Other households can be, though, if the cap has no room for that owner.
  This is only about rounding up: a routine repair keeps the whole vouchers that it already had,
  even if an urgent one is left with none.

Only tested:
- Reading the map: fitting outlines together, straightening zigzags, refusing overlaps, placing
  terrain, fences and assignments, carrying a boundary on as far as it goes, and telling whether
  it's a ring.
- That what's found there is what's on record: a zone's cost, an old fence's standard, damage,
  urgency and payer, and whose an assignment is and whether it's at their own cost. Also that nobody
  is credited if `credit_earlier_work` is off.
- The points of each stretch's path, and the names of its standards.
- That free ground is taken in the way that makes the fewest stretches, how ties are broken, and who
  gets the odd centimeter. These are compared with a slow model that tries every way.
- The printed assignments, and that a village accepts its own and keeps its stretches.
- Which spellings of a household's name are the same, and so share a cap.
- That a grant that runs out within one urgency is shared in proportion, and who gets an odd cent.
  With vouchers, the rest of the order in which grants are rounded up.
- That a sound village is accepted, and a mistaken one refused. The proofs don't say which are.
- Finding gaps, finding and adding up near misses, and refusing outlines that cross themselves or
  enclose nothing. Each is compared with a slow model on generated outlines.
- Finding the assignments that are on no shared boundary.
- That no input makes it panic, reading the JSON, writing the statements and the warnings, and the
  order of the warnings.

A slow model settles generated villages of nine plots a centimeter at a time, and has to agree on
every job, payment and grant. They have shared households, amounts that need rounding, vouchers,
fences, terrain and assignments along parts of an edge, and corners that disagree. When every point
is a little off, only the lengths of each kind of work are compared. The same is done for edges that
another plot's corner has moved, and for 1,000 junctions of up to five plots, with their terrain and
fences. 300 boundaries that both neighbors measured are compared with the lengths of their lines.

Checked as it runs: arithmetic, so it can't wrap around.

A district of 10,000 plots is settled in under a second, and one of 160,000 in about 12 seconds.
`--assignments` takes about twice as long.
