# Reviews

## 2027-01-09, after vouchers (927cc56)

Two bugs, both on uncommon input. Every result below is from the built program.

Unless a case says otherwise, Ann has (0,0) to (50,100), Bob has (50,0) to (100,100), and both
require wire at 10.00. A length such as "20 to 80" is the line from (50,20) to (50,80).

### What I tried
- Files that are empty, cut short, doubled, linked or in another encoding, repeated keys, the
  program's own output, a full disk, odd names, and the edges of the voucher, the prices, the
  ground's cost and the tolerance. Nothing panicked.
- 3,000 villages of four fields, straight or curved, with each outline, fence, rim and assignment
  measured separately, at tolerances from 0.05 to 1. The lengths were close to the true ones, and
  each village kept its stretches when given its own list. But five were refused as overlapping, all
  at a junction with points every 0.5 m and a tolerance of 1, which is the limit that README.md
  gives.
- 30,000 sets of random outlines. None that overlapped or crossed itself was accepted.
- 20,000 random villages, many with crowded corners. In the 13,715 that were accepted, vouchers were
  the nearest that the limits allow and changed nothing else, and the printed list was accepted and
  kept every stretch.
- 20,000 fences or zones on one edge, strips on a slant, plots along one road, corners in a ring,
  and owners in one household. Each took under two seconds.

### Bugs
**1. Where an outline steps back along a boundary, records that contradict each other are accepted,
and one is dropped without a word.** Ann's outline has two points on her east side in the wrong
order:

    {"standards": [{"name": "wire", "price": 10}],
     "owners": [{"name": "Ann", "requires": "wire"}, {"name": "Bob", "requires": "wire"}],
     "plots": [{"owner": "Ann", "outline": [[0,0], [50,0], [50,80], [50,20], [50,100], [0,100]]},
               {"owner": "Bob", "outline": [[50,0], [100,0], [100,100], [50,100]]}],
     "assignments": [{"owner": "Ann", "line": [[50,20], [50,80]], "at_own_cost": true},
                     {"owner": "Bob", "line": [[50,20], [50,80]], "at_own_cost": true}]}

- Right: it's refused, since README.md refuses assignments that overlap by more than three times the
  tolerance, and these do by 60 m. With those two points in order, the program says "assignments 1
  and 2 overlap". NOTES.md excuses only a plot's thin tip, and there's none here.
- Seen: exit 0, and no warning. Ann contributes 800.00 and Bob 200.00, and his statement has nothing
  assigned, against rule 13. With the assignments listed the other way, it's 200.00 and 800.00.

On the same map, these too are accepted in place of the assignments, and should be refused. Each is
refused once the points are in order.
- Two wire fences from 20 to 80, one sound and one 100% damaged. The work costs 400.00 or 1,000.00,
  by which is listed first.
- With Cy at (100,0) to (150,100), an assignment to Cy from 20 to 80, or a fence there that's
  `paid_by` Cy. The assignment and the credit are dropped.

**2. A household with a Turkish name gets a second cap if it's written in capitals.** Ann's
household is "Yılmaz" and Bob's is "YILMAZ". The wire from 0 to 100 is 100% damaged, the grant's
total is 1,000.00, and the cap is 200.00.
- Right: one household, with 200.00 in all. The names differ only in case, which README.md says is
  disregarded, and rule 5 allows one cap.
- Seen: two households, with 200.00 each. "Işık" and "IŞIK", or "İnce" and "ince", do the same. Both
  are listed under the grants, so a clerk could notice.

### For the owner to decide
These look deliberate, or are gaps that README.md or NOTES.md names, but could hurt someone.

1. **With vouchers, an urgent repair can get nothing while a routine one is paid.** Ann has 0 to 10
   at her own cost, and Bob has 10 to 100. Her repairs are 45.00 urgent and 10.00 routine, and his
   are 900.00 routine. A voucher is 50.00, and the cap is 1,000.00. With a total of 95.00, she gets
   the one voucher. With 99.00, he does, though her 45.59 is nearest to 50.00 and her repairs allow
   it. The ticket forces this, since his 53.41 may not fall to nothing. It goes further than the
   open question on rule 6, as she doesn't have her nearest number.
2. **A grant that pays all of an owner's repairs never rounds up,** though the ticket says to take
   the nearest. With urgent repairs of 49.00 each, vouchers of 50.00 and 1,000.00 to give, both get
   nothing. So where the grant is ample, every odd amount goes down. And if a voucher is worth more
   than the cap, nobody gets any, with no warning.
3. **Two assignments can contradict each other along a real thin tip too.** Where Cy's tip runs
   between Ann and Bob for 60 m, and is at most 4 cm wide, both can be assigned all of it at their
   own cost. The first listed pays the 600.00, with no warning. NOTES.md allows this, but README.md
   says that it's refused.
4. **A fence or an assignment that's on no shared boundary at all is dropped without a word.** Ann's
   30 m at her own cost, typed at x = 100 in place of 50, is on Bob's outer edge, so Bob pays 500.00
   in place of 350.00. And in a row of four such fields, if the third starts at x = 101.01, its
   boundary with Bob is lost, with its fence and its assignment, and there's no warning.
5. **A point that changes no plot's shape can change the bill.** A zone at 300% on Bob's land has
   its rim from (50,0) to (50.06,100), so it's within the tolerance for 83 m. The work costs
   1,000.00, or 2,600.00 if the outlines also list (50,80). Both get a warning, but a rim from
   (50,0) to (50.06,10) is unpriced and gets none.
6. **Names that look alike make two households,** as "O'Neil" and "O’Neil" do, or "Mill Farm" with
   and without a zero-width space after it. Each pair got 400.00 under a cap of 200.00.
7. **"Groß" and "Gross" are taken for one name.** Two such families share one cap, and two such
   owners are refused. That's a usual way to disregard case, but README.md says that any other
   difference makes two households.

## 2027-01-09, a second look at the same code (fdb6757)

One new bug, and a sound map on which the last review's bug 1 happens. That review's two bugs are
still open. Ann, Bob and the lengths are as above, and every result is from the built program.

### What I tried
- 60,000 villages cut at random slants, with no sharp tips, some near the limit of the coordinates.
  I worked out each length, share, upgrade, credit and repair from the true shapes, and allowed for
  the tolerance. Two differed, where a zone's rim ran close along a boundary, as in case 5 above.
  Shuffling the plots and owners, and reversing every line, changed nothing. Of 12,000 with sharp
  tips, about 100 differed and two were refused. I put those down to the tips, and didn't trace each.
- 15,000 of those villages a year later, given last year's list in another order, with more points
  on the outlines, twice the tolerance, or every corner measured again. Each owner kept their length.
- 12,000 maps with rings, checkerboard corners, and holes in plots and zones. The lengths, upkeep
  and assignments were right. 72 were warned of a gap where plots meet at corners, as NOTES.md allows.
- Odd JSON numbers and types, control characters in names, other kinds of space, and wrong options.
- A boundary of 50,000 points, a common with 10,000 holes, a checkerboard of 22,500 plots, and 250
  nested zones each took under two seconds. The 160,000-plot district took 12, as README.md says.

### Bugs
**1. A straight boundary that both neighbors measured, at different points, is billed as a zigzag.**
The tolerance is 1. Ann's east side is on x = 50, with a point at y = 0, 2, 4 and so on to 100.
Bob's west side is on x = 50.9, with a point at y = 0, at 1, 3, 5 and so on to 99, and at 100.

    python3 -c 'import json; print(json.dumps({
      "standards": [{"name": "wire", "price": 10}], "rules": {"tolerance": 1},
      "owners": [{"name": "Ann", "requires": "wire"}, {"name": "Bob", "requires": "wire"}],
      "plots": [
        {"owner": "Ann", "outline": [[0,0], *([50,y] for y in range(0,101,2)), [0,100]]},
        {"owner": "Bob", "outline": [[100,0], *([50.9,y] for y in [0,*range(1,100,2),100]), [100,100]]}
      ]}))' | tmp/main

- Right: about 100 m, for 1,000.00. Both outlines say that it's straight and 100 m long, and they
  agree within the tolerance. It is 1,000.00 if Bob's points are level with Ann's, or if both list
  only their corners. NOTES.md says that a side bends to nearby corners, but no owner would accept
  paying for a third more fence than either of them measured.
- Seen: 132.30 m, for 1,323.00, with exit 0 and no warning. Each is told to build 66.15 m, "from
  (50.90, 1.00) to (50.00, 2.00) to (50.90, 3.00)" and so on.
- It reaches the grant. With a straight fence from 0 to 100 on record, 100% damaged, and an ample
  grant and cap, the village pays out 1,323.00 for repairs that cost 1,000.00.
- It needs points that are only a few tolerances apart, as on a walked GPS track. With one every 5 m
  it's 1,064.00, and every 10 m, 1,016.00. At a tolerance of 0.5, with sides 0.4 m apart and a point
  every meter, it's 1,267.20. At the default, with sides 4 cm apart, it's 1,000.00 with a point
  every meter, and 1,198.80 with one every 10 cm.

**2. The last review's bug 1 needs no mistake in an outline.** It also happens where the line to a
plot's second hole runs along the side of its first, which is a natural way to draw a row of them.

    {"standards": [{"name": "wire", "price": 10}],
     "owners": [{"name": "Ann", "requires": "wire"}, {"name": "Bob", "requires": "wire"},
                {"name": "Cy", "requires": "wire"}],
     "plots": [{"owner": "Ann", "outline": [[0,0], [140,0], [140,80], [0,80], [0,20],
                  [20,20], [20,60], [60,60], [60,20], [20,20],
                  [80,20], [80,60], [120,60], [120,20], [80,20], [0,20]]},
               {"owner": "Bob", "outline": [[20,20], [60,20], [60,60], [20,60]]},
               {"owner": "Cy", "outline": [[80,20], [120,20], [120,60], [80,60]]}],
     "assignments": [{"owner": "Ann", "line": [[20,20], [60,20]], "at_own_cost": true},
                     {"owner": "Bob", "line": [[20,20], [60,20]], "at_own_cost": true}]}

- Right: "assignments 1 and 2 overlap", as it says if Cy's hole is reached from (80,0) instead. The
  outline is drawn as README.md says, so refusing such outlines wouldn't be right here.
- Seen: exit 0, and no warning. Bob contributes 600.00, or 1,000.00 if his is listed first. On that
  side, an assignment to Cy is accepted too. So are a sound fence and a 100% damaged one together,
  and the work then costs 2,800.00 or 3,200.00, by which is listed first.

### For the owner to decide
1. **No other project can use the library.** `stet add` refuses the project's folder, and refuses
   src/ because "nothing in it could be imported". It has no exports for other languages either.
   README.md's example works, but only from inside this project. SPEC.md asks for a library.
2. **At a wide tolerance, damaged panels that are recorded over a sound fence are lost.** The
   tolerance is 1, a sound fence runs from 0 to 100, and twenty urgent panels of 2.5 m, each 100%
   damaged, are listed after it. Each overlap is within the allowance, so the work costs 0.00, with
   no warning. With the panels listed first, it's 500.00.
3. **A marsh that's drawn in small pieces gets no warning of a near miss.** One zone from (50.5,0)
   to (70,100) is warned of. The same ground as ten zones of 10 m isn't, and is just as unpriced.
4. **"The name that sorts first" isn't alphabetical, and can decide a whole voucher.** With equal
   repairs and one voucher, "Zoe" gets it ahead of "Émile". "de Vries" gets it ahead of "Evans",
   unless they share a household, and then Evans does. The statements list both pairs backward.
5. **Naming an owner as your household doesn't join theirs.** If Ann's household is "Bob", and his
   is "Farm", they get a cap each. If he gives none, they share one.
6. **A tolerance that's far too large is slow to be refused.** For 10,000 plots of 10 m, a tolerance
   of 100 is refused in 8 seconds. With 500, I stopped it after 400 seconds.
