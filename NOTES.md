# Notes

## Open questions
- **What is "similar" in "continuous stretches of similar upkeep"?** It's read as the stretches
  being similar to each other: each neighbor gets one unbroken stretch of a boundary, and the two
  take the same effort to keep up.
- **May a "repair grant" pay for a new fence?** It's read as no. It only pays toward the damage to
  a fence that's on record. A fence that has fallen down can be recorded as 100% damaged.
- **Does "the whole difference" include the later upkeep of a better fence?** Only today's work is
  priced. A later repair is a new settlement, in which the owner who still wants more pays the
  difference again.

## Rules that must always hold
1. Every length of fence that two neighbors share has exactly one responsible owner.
2. If I want more than the required standard, I pay the whole difference, and my neighbor pays none.
3. What the owners contribute and the grants add up to the cost, to the cent.
4. A grant never pays for an upgrade, or for more than my own share of the repairs.
5. The village never gives out more than its grant, and no household gets more than the cap.
6. A less urgent repair gets nothing while a more urgent one could still be given more.
7. My stretch is in one piece, and is no more than my share of the upkeep, to the centimeter.
