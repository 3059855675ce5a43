# Notes

## Rules that must always hold
1. Every length of fence that two neighbors share has exactly one responsible owner.
2. If I want more than the required standard, I pay the whole difference, and my neighbor pays none.
3. What the owners contribute and the grants add up to the cost, to the cent.
4. A grant never pays for an upgrade, or for more than my own share of the repairs.
5. The village never gives out more than its grant, and no household gets more than the cap, however
   its name is spaced or capitalized.
6. A less urgent repair gets nothing while a more urgent one could still be given more. But rounding
   to vouchers can leave an urgent repair short, or with nothing.
7. If the grant is paid in vouchers, mine is a whole number of them, and is less than one voucher
   away from what I'd get without them. Only my contribution makes up the difference.
8. On a boundary with nothing assigned, my stretch is in one piece, and is my share of the upkeep,
   to the centimeter.
9. What's assigned to me stays mine, whatever happens to the ground, prices or agreements.
10. My neighbor pays nothing toward the required work on a length that's at my own cost.
11. A village that's given its own printed assignments is accepted, and no stretch's end moves by
    more than twice the tolerance. README.md gives two limits, where a centimeter is too coarse.
12. No bill is worked out from an outline, of a plot or of terrain, that crosses itself or encloses
    nothing.
13. Measuring our boundary at different points from my neighbor doesn't add fence to our bill,
    beyond the allowance that README.md gives.
14. Except along a thin tip, a fence, or an assignment longer than the tolerance, is never wholly
    lost under others without a refusal.
15. The clerk is warned, with no change to any amount, if my plot and a neighbor's face each other
    within 1 m for more than 2 m without meeting, if a zone narrowly misses more than 10 m of my
    fence with a neighbor, or if I have no boundary at all.

## Other rules
The map
- A boundary is an unbroken line between two owners, across any number of their plots. Two owners
  who meet in several places have several, and each is divided separately.
- Where two owners' plots meet at a point, like the squares of a checkerboard, a boundary may go on
  either way. One that goes around in a ring starts at its westernmost corner.
- Fences on the village's outer edge, or between one owner's plots, are left out.
- Plots' corners that are within the tolerance of each other are all taken to be at the westernmost.
  A fence's point that's within the tolerance of a plot's corner is taken to be at that corner.
- A plot's side bends to each corner that's within the tolerance of it, as they were drawn or once
  they've been moved. Every side that passes the same two corners takes the same way between them.
- The neighbor's own line that replaces a zigzag has one of their points for each corner, and leaves
  out one that would step back. Where no other boundary meets its end, it goes on to their last
  point there that's beside the other plot.
- Fences, rims and assignments are found along the zigzag, and are at the same places on that line.
  An assignment that's right on the line doesn't move to the zigzag's corners.
- A plot's tip that's narrower than the tolerance, or in places up to three times that, is taken for
  one line. The owners on either side of it share the fence there.
- It's still a tip if it opens out again further on, to no more than three times the tolerance on
  average. A line or a neck that leads to a hole, or to wider ground, isn't one.
- An outline may meet itself at a corner, so long as it goes around its ground once and one way. A
  line that's drawn out and back, as to a hole, may not cross another side between corners. It's
  no edge of a plot, and no rim of a zone.
- A zone may be narrower than the tolerance, though a plot may not. One whose corners are on one
  line, to the centimeter, has no area. Either may cross itself by less than the tolerance.
- Plots that are further apart than the tolerance share no fence. Where two owners' unshared edges
  face each other, the part within 1 m is a gap, however far apart they are elsewhere. It's measured
  along the edges of the owner whose name sorts first, with no part counted twice.
- A place on such an edge faces a neighbor's edge that's straight out from it, and turned toward it
  at less than a right angle. Edges that are back to back don't face each other.
- Two owners have one gap, with their total, even if it's only made of several corners. Its place is
  on the longest narrow part.
- A boundary along the rim of a terrain zone is in it. Where zones overlap, the dearest counts.
- A rim or a fence follows an edge if it's within the tolerance, plus as much as fitting the plots
  together moved that edge.
- A fence that follows no plot's edge is refused. So are two that overlap by more than three times
  the tolerance in all, not counting a thin tip between other plots. Where two are on the same
  centimeters, the one that's listed first counts. A fence may step back over itself by that
  much each time.
- Whether a line lies wholly on others is judged once its points have moved, and counts the outer
  edge too. It still does if it was drawn on others, and only seems to turn off the boundary, within
  the allowance for an overlap. A thin tip excuses a line that's all on it, or that's on it for more
  than that allowance, and off it for no more.
- Whether an assignment is longer than the tolerance is judged as it was drawn.

Warnings
- A zone narrowly misses a place on a boundary if it doesn't cover it, by its inside or by its rim,
  and the rim is straight out from it within 1 m, on either side. A side at a right angle to the
  boundary doesn't count, nor does a line that's drawn out and back. Other zones make no difference.
- Those places are added up for each zone and pair of owners, with no part counted twice. The
  warning's place is on the longest part, which goes on around corners for as long as it's unbroken.
- An owner who has a boundary, but no stretch of it by agreement, isn't warned of.
- The command warns of gaps first, then of zones by number and owners' names, then of owners by
  name, and then of assignments by number. The run still succeeds, and the statements don't mention
  any of them.

Stretches and costs
- Upkeep is length times the ground's cost. Today's damage affects the payments, and not the cut.
- With nothing assigned, each owner gets the stretch on their right, as they stand on their own land
  and face the fence. So a boundary begins at the right-hand end of the name that sorts first.
- If two cuts are equally fair, the owner whose name sorts first gets the odd centimeter.
- A fence that meets the standard costs its damage percentage of that standard's price to mend, even
  if it's a better kind. Any other is replaced at the full price.
- So a better fence that nobody asks for is patched to the required standard, at that price. Whoever
  wants it mended in kind says so, and pays the difference.
- Wanting a better fence that's already there and sound costs nothing extra.
- Standards with the same price are equally good. Wanting less than is required changes nothing.
- Neighbors pay half each for as much of an upgrade as they both want, whatever their agreement.
- "The whole difference" is in today's work, and not in the later upkeep of a better fence. A later
  repair is a new settlement, in which the owner who still wants more pays the difference again.
- Each job's cost is rounded to the nearest cent. When a share is split, half a cent falls to the
  owner whose name sorts first.
- Credit for earlier work is the neighbor's share of the required work that the fence saves today.
  Remove `paid_by` once it's been paid, or the next settlement will credit it again.
- While earlier work is credited, a fence is refused if it's `paid_by` one owner and runs between
  two others, with the same allowance as for an overlap. Within that, nobody is credited.

Assignments
- An assignment's line has the same allowances as a fence's. But its points don't move to other
  lines' points, so where two overlap, the one that's listed first has all that it was drawn with.
- A line that's too short to be a fence is accepted if it ends exactly where another assignment
  does. Its points then don't move to a corner, in any assignment. So a list that was printed with
  `--owner` can be refused if it's given without the others.
- A line whose every piece is within a centimeter of an edge of its owner's boundaries is on those
  edges, whatever else is near. At a thin tip, where a piece is on both sides, it's on the one that
  has the owner's land on its left. A line that needs it is printed that way around.
- One that runs between two other owners is refused, whether or not earlier work is credited. Within
  the allowance for an overlap, that part is free, unless another assignment has it.
- A free sliver that joins an assignment is at own cost if that one is.
- An owner's parts of a boundary that touch are one stretch, even across a ring's start. Stretches
  are listed in order of where they begin, so that one comes last.
- A job ends where a length at own cost begins or ends, but not at an ordinary assignment or where
  its stretch crosses a ring's start. An owner's lengths at own cost that touch are one length.
- The printed assignments leave out a single centimeter on a slant whose two ends round to the same
  point.

The grant
- It never pays for a new fence, only toward the damage to one that's on record. A fence that has
  fallen down can be recorded as 100% damaged.
- If an upgrade replaces a damaged fence, there's still a grant for what mending it would have cost.
- A repair is the damage to a fence, priced at its own standard or the required one, whichever is
  lower. Both neighbors may get a grant for their shares of it, whoever has the stretch, unless it's
  at one's own cost.
- A boundary's repairs are split between its neighbors as running totals, from the most urgent, so
  that odd cents don't pile up on one of them.
- A household asks for its most urgent repairs, up to the cap. If the grant runs out within one
  urgency, each household gets the same fraction of what it asked for, and so does each member.
- An odd cent goes to the largest remainder, and in a tie to the name that sorts first.
- An owner with no household is in the one with their own name. A household is listed as it's
  spelled by the member whose name sorts first.
- In a household's or an owner's name, an accented letter is the same whether it was typed as one
  character or two.
- In rounding to vouchers, just enough grants are rounded down to keep within the limits, and room
  that others leave by rounding down counts.
- Of the grants that could round up, the most urgent is the one whose extra voucher pays most toward
  urgent repairs, and then toward those that are needed soon. An owner's vouchers are taken to pay
  for their most urgent repairs first.

The file
- An unknown field or name, something listed twice, and a wish or an agreement between owners who
  aren't neighbors are refused.
- So is a village whose fences would cost more than about 2 × 10^16 to build new, or whose terrain
  costs are too large to add up.
- Only one mistake is reported. Unknown and repeated names come first, and then plots, terrain,
  fences and assignments. An unknown `--owner` comes last, and is refused with no warnings.
