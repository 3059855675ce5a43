# Boundary Fence Shares

This program helps a village clerk settle who pays for which stretch of boundary fence. You describe
the village's plots, its difficult ground, the fences that are already there and its rules. The
program finds the boundaries that neighbors share, divides each into stretches that are equally
hard to keep up, and shares out a repair grant. Every owner then gets a statement of what they keep
and what they pay. It's a library, with a small command that drives it.

## Settling a village

[examples/village.json](examples/village.json) describes three neighbors in a row. Ann and Bob share
100 m, part of which crosses a bog, and Ann paid for an old fence there that now needs urgent
repair. Bob and Cy share 30 m, where Cy wants a stone wall. The village has a grant of 320.00.

Build the command from the top of this project, and give it that file:

    stet build
    tmp/main examples/village.json

It prints a statement for each owner, and then the village's totals:

    Ann
      Beside Bob: 60.00 m of wire
        from (50.00, 0.00) to (50.00, 60.00)
        repair  40.00 m  200.00
        build   20.00 m  200.00
      Work on your stretches                  400.00
      Your grant                             -100.00
      Your contribution, made up of           300.00
        your share at the required standard   500.00
        credit for your earlier work         -100.00
        the grant                            -100.00

    Bob
      Beside Ann: 40.00 m of wire
        from (50.00, 60.00) to (50.00, 100.00)
        build  20.00 m  200.00
        build  20.00 m  400.00  on ground at 200%
      Beside Cy: 15.00 m of stone (rail is required)
        from (100.00, 0.00) to (100.00, 15.00)
        replace  15.00 m  1,200.00
      Work on your stretches                  1,800.00
      Cy pays you                            -1,050.00
      Your grant                               -160.00
      Your contribution, made up of             590.00
        your share at the required standard     650.00
        your neighbors' earlier work            100.00
        the grant                              -160.00

    Cy
      Beside Bob: 15.00 m of stone (rail is required)
        from (100.00, 15.00) to (100.00, 30.00)
        replace  15.00 m  1,200.00
      Work on your stretches                 1,200.00
      You pay Bob                            1,050.00
      Your grant                               -60.00
      Your contribution, made up of          2,190.00
        your share at the required standard    150.00
        your upgrades                        2,100.00
        the grant                              -60.00

    The whole village
      Cost of all the work   3,400.00
      Owners' contributions  3,080.00
      Grants                   320.00
        to Bob                 160.00
        to Mill Farm           160.00

Each owner pays for the work on their own stretches. Balancing payments then bring each to their
share of the cost at the required standard, plus their upgrades, less any credit for earlier work.
The grant goes straight to the owner. Here Bob's stretch is shorter than Ann's because it crosses
the bog, and Cy pays him for the stone that Bob didn't ask for. [NOTES.md](NOTES.md) has the finer
rules.

You can ask for other output with these options:

    tmp/main examples/village.json --owner Cy     # just one statement
    tmp/main examples/village.json --json         # the settlement as JSON
    tmp/main examples/village.json --assignments  # the stretches, to record for next year

With no file, the command reads standard input. Warnings go to standard error. It exits with 1 if
the village is refused, or if `--owner` isn't an owner's name exactly. It exits with 2 for a wrong
option or a file that can't be read, and with 3 if output was lost.

## What's proved, and what's only tested

The proofs begin once the map has been read: its outlines fitted together, and the ground, old
fences and assignments found along each boundary. That reading is only tested, and a mistake in it
would reach the bills. From there on, this is proved of every settlement that `settle` returns.

Stretches
- Every edge that two owners' plots have in common is in exactly one unbroken boundary between them.
- A boundary's stretches are end to end, and have each centimeter once, with its ground and its
  fence. Two that follow each other are never one owner's, even across a ring's start.
- A boundary with nothing assigned has at most one stretch for each neighbor. It's cut at the
  centimeter that brings their upkeep closest to the agreed shares.
- What's assigned is in its owner's stretch. Free ground takes nobody past their share of the upkeep
  by more than half a centimeter of the hardest ground that they're given.
- Each owner has exactly one statement, with all of their stretches, in order, and no others. So the
  stretches add up to the shared length.

Costs
- Each job's cost, and each owner's share, upgrade, credit, repairs and payment to each neighbor,
  are as this page and [NOTES.md](NOTES.md) say, to the cent. The prices, wishes and agreements
  behind them are the village's own.
- A length at one owner's own cost adds nothing to their neighbor's share or repairs, or to what the
  neighbor owes for earlier work.
- An owner who neither wants nor requires more than the shared standard pays for no upgrade. If only
  one neighbor does, they pay the whole difference. Two who want the same pay half each, to the
  cent.
- The owners' contributions and grants add up to the cost of their stretches, to the cent. Each
  owner's contribution is their work plus their payments, less their grant.

The grant
- An owner's grant is at most their repairs, and those are at most their share at the required
  standard. That leaves none of it for upgrades.
- The grants total no more than the village has. Each owner is in the household that they named,
  and no household gets more than the cap.
- Without vouchers, urgent repairs come first. While an owner is short for a repair, no less urgent
  one gets money, except that other households can once that owner's is at the cap.
- Without vouchers, some of the grant is only left over if every household is at the cap or has all
  of its repairs paid.
- With vouchers, each grant is a whole number of them.

Warnings
- The settlement lists every gap, near miss and assignment on no boundary that was found. It lists
  each owner who has no boundary, and nobody else.

The other rules for vouchers are proved only of the steps that work out and round the grants. It's
only tested that `settle` gives those steps the village's own total, cap and repairs, the same as
without vouchers, and uses their answers.
- Each grant is less than one voucher away from what it would be without them. The contribution
  makes up the difference, and the rest of the statement is the same.
- Each owner gets the nearest number of vouchers, or one fewer if their repairs, the cap or the
  total has no room for it.
- If the cap or the total keeps an owner from rounding up for a repair, nobody is rounded up just
  for less urgent ones. Other households can be, though, if the cap has no room for that owner.
  This is only about rounding up: a routine repair keeps the whole vouchers that it already had,
  even if an urgent one is left with none.

These are only tested:
- Reading the map: fitting outlines together, straightening zigzags, refusing overlaps, placing
  terrain, fences and assignments, carrying a boundary on as far as it goes, and telling whether
  it's a ring.
- That what's found there is what's on record: a zone's cost, an old fence's standard, damage,
  urgency and payer, and whose an assignment is and whether it's at their own cost. Also that nobody
  is credited if `credit_earlier_work` is off.
- The points of each stretch's path, and the names of its standards.
- That free ground is taken in the way that makes the fewest stretches, how ties are broken, and who
  gets the odd centimeter. These are compared with a slow model that tries every way.
- The printed assignments, and that a village accepts its own and keeps its stretches.
- Which spellings of a household's name are the same, and so share a cap.
- That a grant that runs out within one urgency is shared in proportion, and who gets an odd cent.
  With vouchers, the rest of the order in which grants are rounded up.
- That a sound village is accepted, and a mistaken one refused. The proofs don't say which are.
- Finding gaps, finding and adding up near misses, and refusing outlines that cross themselves or
  enclose nothing. Each is compared with a slow model on generated outlines.
- Finding the assignments that are on no shared boundary.
- That no input makes it panic, reading the JSON, writing the statements and the warnings, and the
  order of the warnings.

A slow model settles generated villages of nine plots a centimeter at a time, and has to agree on
every job, payment and grant. They have shared households, amounts that need rounding, vouchers,
fences, terrain and assignments along parts of an edge, and corners that disagree. When every point
is a little off, only the lengths of each kind of work are compared. The same is done for edges that
another plot's corner has moved, and for 1,000 junctions of up to five plots, with their terrain and
fences. Another test compares 300 boundaries that both neighbors measured with their own lines.

Arithmetic is checked as the program runs, so it can't wrap around.

## Describing a village

[examples/village.json](examples/village.json) is a small one. A point is `[east, north]` in meters,
within 10,000 km of the origin. Meters and money have up to two decimal places. An outline may go
either way around, and is refused if it crosses itself or encloses nothing. Plots may not overlap.

| Field | What it holds |
|-|-|
| `standards` | Kinds of fence, each with a `name` and a `price` per meter. Dearer means better. |
| `owners` | A `name`, and the standard that they `requires`. Optionally a `household`, a better standard that they `wants`, and `wants_beside`, which gives a standard for each neighbor named. |
| `plots` | An `owner` and an `outline`. An owner may have several. For a plot inside another, take the outer outline in, around the hole the opposite way, and back out along the same line. |
| `terrain` | Optional. An `outline`, and a `cost_percent`, where ordinary ground is 100. Zones may overlap, and may have a hole that's drawn as a plot's is. |
| `fences` | Optional. A `line` and a `standard`. Optionally `damage_percent` (0), `urgency` (`urgent`, `soon` or by default `routine`), and `paid_by`, if one neighbor paid for it alone. |
| `assignments` | Optional. An `owner`, and a `line` that's already theirs to keep. Optionally `at_own_cost` (false). |

All of the `rules` are optional:

| Rule | Default | What it says |
|-|-|-|
| `shared_standard` | `"higher"` | Which of two neighbors' required standards they share the cost of. With `"lower"`, the one who requires more pays the difference as an upgrade. |
| `agreements` | none | Each has an `owner`, a `neighbor`, and the `percent` of the cost and upkeep that the owner bears in place of half. |
| `credit_earlier_work` | `true` | Whether a neighbor owes their share of a fence that the other paid for. |
| `grant` | none | Its `total`, and the `household_cap`. Optionally a `voucher`, which is the value of one. |
| `tolerance` | `0.05` | How many meters apart two measurements of the same place may be. |

Record each length of fence once. A fence that lies wholly on others is refused, so for a damaged
panel, end the sound fence on each side of it.

### Households

Households' names are compared without regard to case or surrounding spaces, and any run of white
space inside one, including tabs and no-break spaces, counts as one space. Also:
- I, i, ı and İ are one letter, and "Groß" and "Gross" are one name.
- The apostrophes ', ‘ and ’ are the same.
- The invisible U+200B, U+2060, U+FEFF and U+00AD are ignored.

Two owners whose names differ only in those ways are refused. Any other difference makes two
households, with a cap each. That includes another accent, as in "Muller" for "Müller", and a slip
such as "Mill Form" or "MillFarm" for "Mill Farm". So check the households that are listed under the
grants, at the end of the statements.

### When both neighbors measured a boundary

Two outlines that agree within the tolerance are fitted to one line, which goes by way of the points
of both. If that's more than half a percent longer than the shorter of the neighbors' own lines, as
it is when it zigzags between them, **the boundary follows that shorter line instead,** with its
bends. This is decided from each end or junction with another plot to the next, and junctions stay
where they are. The plots' order makes no difference, and outlines that agree exactly aren't
changed. A fence, a rim or an assignment along either line counts.

So a boundary is no longer than the longer line plus 1%, plus the tolerance for each end and each
junction. [Limits](#limits) gives the exceptions.

## Paying the grant in vouchers

If the village hands out its grant as vouchers, all of one value, give that value as the `voucher`.
It has to be more than zero, with up to two decimal places.

    "rules": {"grant": {"total": 200.00, "household_cap": 1000.00, "voucher": 10.00}}

Each owner's grant is worked out as usual, and then rounded to the nearest whole number of vouchers.
So 74.00 becomes 70.00, and 126.00 becomes 130.00. Exactly halfway goes up, and a small grant may
round to nothing. The owner's contribution makes up the difference, and no stretch, cost or payment
between neighbors changes. What's left of the grant stays with the village, even if an urgent repair
was rounded down. The statements, the households and the totals all show the rounded amounts.

**A grant is rounded down instead** if going up would take it past the owner's share of the repairs,
their household past the cap, or the village past its total. If there's room for only some to go up,
the more urgent repairs come first, then the largest remainder, and then the household and the owner
whose names sort first. So if Ann and Bob would each get 25.00 of a total of 50.00, in vouchers of
10.00 she gets 30.00 and he gets 20.00.

## Who already keeps what

A boundary with nothing assigned is cut once, into a stretch for each neighbor. If a deed or an
earlier settlement has already given a length to one of them, list it in `assignments`. It then
stays theirs, whatever happens to the ground, prices or agreements. Say that Ann and Bob share 100 m
from (50, 0) to (50, 100), with wire at 10.00, and that Ann has to keep up and pay for the first 30:

    "assignments": [{"owner": "Ann", "line": [[50, 0], [50, 30]], "at_own_cost": true}]

They share the other 70 m. Bob gets 35 m for 350.00, and Ann's statement begins:

    Ann
      Beside Bob: 65.00 m of wire
        from (50.00, 0.00) to (50.00, 65.00)
        assigned 30.00 m, 30.00 m of it at your own cost
        build  30.00 m  300.00
        build  35.00 m  350.00

In JSON, each stretch has those two lengths as `assigned` and `at_own_cost`. A boundary's stretches
are listed in order along it.

**Recording.** A line is drawn as a fence's is, and may cross several boundaries. What's on the
outer edge, or between one owner's plots, is left out. An assignment is refused, by its number from
1, if its owner is unknown, or its line has no length or follows no plot's edge. So is one that
overlaps another, or runs between two other owners, for more than three times the tolerance. In a
smaller overlap, the one that's listed first counts. But an assignment that's longer than the
tolerance is refused if it lies wholly on others, in any order, as a fence of any length is. The
message gives its number, and then one that it overlaps. A free part between two assignments that's
no longer than the tolerance also joins the one that's listed first.

**Dividing what's free.** One neighbor takes free ground onward from a starting point, skipping
what's assigned, and going back to the boundary's beginning on reaching its end. They stop as close
as they can to their share of the upkeep, counting their assignments, and the other takes the rest.
The start is the beginning or an assignment's far end, and either neighbor may go first. The way
that makes the fewest stretches is used. In a tie it's the earliest start, and then the name that
sorts first goes first. So an owner may have several stretches, and more or less than their share.

**Paying.** An ordinary assignment decides only who does the work, and balancing payments still even
out the cost. A length that's `at_own_cost` is its owner's alone, whatever the neighbors' agreement:
- They bear all of its cost at the required standard, and only they can get a grant for its repairs.
- They owe the whole credit if the neighbor paid for its fence, and get none for their own fence.
- Whoever wants a better standard there pays the difference, as they do anywhere.
- It counts toward neither neighbor's share of the rest of the boundary, in upkeep or cost.

**Next year.** `--assignments` prints a JSON list, in place of the statements, that assigns every
stretch to its owner, in the statements' order. Lengths at own cost stay so, as separate entries.
With `--owner` it lists only theirs, and `--json` makes no difference. Put the whole list in place
of the village's `assignments`, and no stretch's end moves by more than twice the tolerance. For Ann
and Bob, it's this, on one line:

    [{"owner":"Ann","line":[[50.00,0.00],[50.00,30.00]],"at_own_cost":true},
     {"owner":"Ann","line":[[50.00,30.00],[50.00,65.00]],"at_own_cost":false},
     {"owner":"Bob","line":[[50.00,65.00],[50.00,100.00]],"at_own_cost":false}]

## What to check

The settlement lists these, and the command warns of them. They change no amount.
- `gaps`: two owners' plots face each other within 1 m for more than 2 m without meeting.
- `near_misses`: along more than 10 m between two owners, a zone's rim is within 1 m of the boundary
  but the zone doesn't cover it. That length isn't priced as its ground. Zones are numbered from 1.
- `owners_without_boundary`: an owner shares no boundary with anybody, or has no plot.
- `assignments_without_boundary`: an assignment has no length along any shared boundary, so all of
  it is left out. They're numbered from 1.

## Limits

Grants and names
- A grant that pays all of an owner's repairs never rounds up to a voucher, since it would then pay
  for more than the repairs. With repairs of 49.00 and vouchers of 50.00, the owner gets nothing.
- A voucher that's worth more than the cap gives nobody anything, and there's no warning.
- Names don't sort alphabetically, but by their characters' Unicode numbers, so "Zoe" comes before
  "Émile". Case counts in owners' names, where "Evans" comes before "de Vries", but not in
  households'. That order breaks ties, so it can decide who gets a whole voucher.
- Naming an owner as your household doesn't join the one that they named. If Ann's household is
  "Bob", and Bob's is "Farm", they get a cap each. They share one only if he names none, or "Bob".

Terrain
- An extra point in an outline can change how much of a nearby rim is priced, though the plot's
  shape is the same. Say that a rim runs from (50, 0) to (50.06, 100), beside a boundary on x = 50.
  None of the boundary is priced as that zone, but 80 m are if an outline also lists (50, 80).
- A marsh that's drawn in small pieces isn't warned of if it narrowly misses a boundary, since each
  zone has to miss more than 10 m by itself.

Measuring
- Each straight piece is rounded to the centimeter, whoever measured it. On a slant, with points
  less than half a meter apart, that can add more than 1% to a boundary.
- If two neighbors' lines are nearly the tolerance apart, and their points are about as close
  together, they may not be fitted to each other. That's warned of as a gap, so raise the tolerance.
- Where points crowd within a few times the tolerance of an end or a junction, a boundary may stop a
  little short there, and a fence or an assignment may miss about the tolerance of it.
- Where several corners crowd like that, at a junction or along a thin tip, a sound map's plots or
  fences can still be refused, or a boundary be lost with a warning of a gap. The message gives the
  place, so leave some of those corners out.
- Lines are drawn to the centimeter, which limits the printed assignments in two ways. A stretch of
  a single centimeter, on a slant or among crowded corners, may go to the assignment beside it. And
  if one owner has two thin tips so close that a stretch ends within a centimeter of both, it may be
  read back on the wrong one, or be refused as an overlap.

Mistakes that aren't noticed
- Records may contradict each other along a plot's thin tip between two other plots, since both of
  its sides are taken for one line. There, fences or assignments may overlap by any length, or lie
  wholly on others, and the one that's listed first counts. A third owner's `paid_by` is left out.
  Such records are refused wherever else an outline goes back along a boundary, as on the way to a
  hole, or where two points are out of order. The outline itself is accepted.
- An assignment that's on a shared boundary only between two other owners is left out with no
  warning. That can happen along a thin tip, or within the allowance for an overlap.
- A fence that's on no shared boundary is left out with no warning.
- A slip that loses only some of an owner's boundaries, and leaves no gap, isn't noticed.

Speed, as measured on a machine with four cores
- A district of 10,000 plots is settled in about a second. One of 160,000 takes 18 to 20 seconds,
  and a little over 1 GB of memory. `--assignments` takes about as long.
- A tolerance that's far too large is slow to be refused. For 10,000 plots that are 10 m across, a
  tolerance of 100 takes 13 seconds, 200 takes over two minutes, and 500 was stopped after five.

The library
- It can only be imported from inside this project. `stet add` doesn't accept it as a package, and
  it has no exports for other languages.

## Using the library

`settle`, in src/settlement.stet, takes a `Village` and returns a `Settlement`, or fails with a
`Problem`. It reads and writes nothing. As examples/two_fields.stet, this prints `Ann: 50.00 m for
500.00`, and then `Bob: 50.00 m for 2000.00`.

```stet
import /src/geometry { Coordinate, Point }
import /src/sections { Standard }
import /src/settlement
import /src/survey { Plot }
import /src/village { Owner, Village }

fn field(owner: Str, west: Coordinate, east: Coordinate) -> Plot {
  corners = [(west, 0), (east, 0), (east, 100), (west, 100)]
  Plot { owner, outline: corners.map(((x, y)) => Point { x, y: Coordinate(y) }) }
}

fn main() {
  village = Village {
    standards: [Standard { name: "wire", price: 10 }, Standard { name: "rail", price: 25 }],
    owners: [
      Owner { name: "Ann", requires: "wire" },
      Owner { name: "Bob", requires: "wire", wants: "rail" },
    ],
    plots: [field("Ann", 0, 50), field("Bob", 50, 90)],
  }

  for statement in settlement.settle(village).statements() {
    length = statement.stretches.sum(stretch => stretch.length)
    Console.print("{statement.owner}: {length} m for {statement.contribution}")
  }
}
```

Run it with `stet run examples/two_fields.stet`. A settlement's `warnings()` has the four lists to
check. `assignments`, in src/next_year.stet, takes a `Village` too, and returns the list that
`--assignments` prints.

To read the code, start at `inspect`, in src/inspection.stet, which goes from the map to divided
boundaries. `settle` then bills those and shares out the grant. To check a change, run `stet prove`
and `stet test --scripts`.
