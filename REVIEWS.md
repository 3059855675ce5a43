# Reviews

## 2027-01-09, after vouchers (927cc56)

Two bugs, both on uncommon input. Every result below is from the built program.

Unless a case says otherwise, Ann has (0,0) to (50,100), Bob has (50,0) to (100,100), and both
require wire at 10.00. A length such as "20 to 80" is the line from (50,20) to (50,80).

### What I tried
- Files that are empty, cut short, doubled, linked or in another encoding, repeated keys, the
  program's own output, a full disk, odd names, and the edges of the voucher, the prices, the
  ground's cost and the tolerance. Nothing panicked.
- 3,000 villages of four fields, straight or curved, with each outline, fence, rim and assignment
  measured separately, at tolerances from 0.05 to 1. The lengths were close to the true ones, and
  each village kept its stretches when given its own list. But five were refused as overlapping, all
  at a junction with points every 0.5 m and a tolerance of 1, which is the limit that README.md
  gives.
- 30,000 sets of random outlines. None that overlapped or crossed itself was accepted.
- 20,000 random villages, many with crowded corners. In the 13,715 that were accepted, vouchers were
  the nearest that the limits allow and changed nothing else, and the printed list was accepted and
  kept every stretch.
- 20,000 fences or zones on one edge, strips on a slant, plots along one road, corners in a ring,
  and owners in one household. Each took under two seconds.

### Bugs
**1. Where an outline steps back along a boundary, records that contradict each other are accepted,
and one is dropped without a word.** Ann's outline has two points on her east side in the wrong
order:

    {"standards": [{"name": "wire", "price": 10}],
     "owners": [{"name": "Ann", "requires": "wire"}, {"name": "Bob", "requires": "wire"}],
     "plots": [{"owner": "Ann", "outline": [[0,0], [50,0], [50,80], [50,20], [50,100], [0,100]]},
               {"owner": "Bob", "outline": [[50,0], [100,0], [100,100], [50,100]]}],
     "assignments": [{"owner": "Ann", "line": [[50,20], [50,80]], "at_own_cost": true},
                     {"owner": "Bob", "line": [[50,20], [50,80]], "at_own_cost": true}]}

- Right: it's refused, since README.md refuses assignments that overlap by more than three times the
  tolerance, and these do by 60 m. With those two points in order, the program says "assignments 1
  and 2 overlap". NOTES.md excuses only a plot's thin tip, and there's none here.
- Seen: exit 0, and no warning. Ann contributes 800.00 and Bob 200.00, and his statement has nothing
  assigned, against rule 13. With the assignments listed the other way, it's 200.00 and 800.00.

On the same map, these too are accepted in place of the assignments, and should be refused. Each is
refused once the points are in order.
- Two wire fences from 20 to 80, one sound and one 100% damaged. The work costs 400.00 or 1,000.00,
  by which is listed first.
- With Cy at (100,0) to (150,100), an assignment to Cy from 20 to 80, or a fence there that's
  `paid_by` Cy. The assignment and the credit are dropped.

**2. A household with a Turkish name gets a second cap if it's written in capitals.** Ann's
household is "Yılmaz" and Bob's is "YILMAZ". The wire from 0 to 100 is 100% damaged, the grant's
total is 1,000.00, and the cap is 200.00.
- Right: one household, with 200.00 in all. The names differ only in case, which README.md says is
  disregarded, and rule 5 allows one cap.
- Seen: two households, with 200.00 each. "Işık" and "IŞIK", or "İnce" and "ince", do the same. Both
  are listed under the grants, so a clerk could notice.

### For the owner to decide
These look deliberate, or are gaps that README.md or NOTES.md names, but could hurt someone.

1. **With vouchers, an urgent repair can get nothing while a routine one is paid.** Ann has 0 to 10
   at her own cost, and Bob has 10 to 100. Her repairs are 45.00 urgent and 10.00 routine, and his
   are 900.00 routine. A voucher is 50.00, and the cap is 1,000.00. With a total of 95.00, she gets
   the one voucher. With 99.00, he does, though her 45.59 is nearest to 50.00 and her repairs allow
   it. The ticket forces this, since his 53.41 may not fall to nothing. It goes further than the
   open question on rule 6, as she doesn't have her nearest number.
2. **A grant that pays all of an owner's repairs never rounds up,** though the ticket says to take
   the nearest. With urgent repairs of 49.00 each, vouchers of 50.00 and 1,000.00 to give, both get
   nothing. So where the grant is ample, every odd amount goes down. And if a voucher is worth more
   than the cap, nobody gets any, with no warning.
3. **Two assignments can contradict each other along a real thin tip too.** Where Cy's tip runs
   between Ann and Bob for 60 m, and is at most 4 cm wide, both can be assigned all of it at their
   own cost. The first listed pays the 600.00, with no warning. NOTES.md allows this, but README.md
   says that it's refused.
4. **A fence or an assignment that's on no shared boundary at all is dropped without a word.** Ann's
   30 m at her own cost, typed at x = 100 in place of 50, is on Bob's outer edge, so Bob pays 500.00
   in place of 350.00. And in a row of four such fields, if the third starts at x = 101.01, its
   boundary with Bob is lost, with its fence and its assignment, and there's no warning.
5. **A point that changes no plot's shape can change the bill.** A zone at 300% on Bob's land has
   its rim from (50,0) to (50.06,100), so it's within the tolerance for 83 m. The work costs
   1,000.00, or 2,600.00 if the outlines also list (50,80). Both get a warning, but a rim from
   (50,0) to (50.06,10) is unpriced and gets none.
6. **Names that look alike make two households,** as "O'Neil" and "O’Neil" do, or "Mill Farm" with
   and without a zero-width space after it. Each pair got 400.00 under a cap of 200.00.
7. **"Groß" and "Gross" are taken for one name.** Two such families share one cap, and two such
   owners are refused. That's a usual way to disregard case, but README.md says that any other
   difference makes two households.
