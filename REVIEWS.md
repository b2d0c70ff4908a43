# Reviews

## 2027-01-08, of 179c1de
I found one bug, a minor one. Everything was tried through the Python build.

### What I tried
- 280,000 random studies against a separate checker, with ties, decimals, strata, limits, reuse,
  several partners and both kinds of target. It checked the distances, the numbers of members and
  pairs, the standardized differences after matching, that no helpful swap or trade is left, and that
  the study's target is the same as one on each feature. None failed.
- 34,000 random studies of odd shapes, looking for a hang, and about 150 timed ones of up to 55,000
  items. All the random ones ended within 6 s. The slowest timed ones are in question 5.
- Control characters in names, empty ids, wrong Python types, pickling, threads and forked workers.
  All were fine.
- The gaps that README.md and NOTES.md name. Those that could hurt a user are the questions below.

### Bug: a feature that varies only by rounding gets a large, false standardized difference
- **Input:** The one feature is rate, and the study's target is 0.1. Of 100 members, 51 have `0.3`
  and 49 have `0.1 + 0.2`. Of 100 comparison items, 49 have `0.3` and 51 have `0.1 + 0.2`.
- **Right answer:** The target is met. The difference is 0 if rate is a constant, as the distance
  and the warnings take it to be. It's -0.04 by NOTES.md's formula on the exact floats.
- **What it did:** It shows means of 0.3 and 0.3, a difference of -1.42 before and after, and
  `Missed rate: its standardized difference is -1.42 (target 0.1).` The figure is the same without a
  target.
- **How a user gets there:** A flat 7% fee, worked out as `sales * 7 / 100 / sales`, was off by more
  than 0.5 before matching in 20 of 40 studies of 80 stores against 900.

The owner accepted that the rule on swaps holds only to the rounding of the balance shown. I don't
take that to cover a figure that's this far out.

### For the owner to decide
Each of these follows the rules as they're written, so I don't call it a bug.

1. **Should such a feature be able to cancel the other targets?** NOTES.md says that it may, and the
   study's target now reaches it unasked. Take README.md's p and q, with a study's target of 0.1, and
   add a rate of `0.3` for p, q and a, and `0.1 + 0.2` for b and c. Sales then misses at 0.49, where
   it was met at -0.08. With those two rates given at random, 4 of 40 store studies fell back to the
   plain result and missed real targets. Nothing says that rate is the cause.
2. **Should common placeholders get a warning?** They get none once they're over half of a feature's
   values, or outnumber its other values that differ from the median. Members with sales of 90, 95
   and 99999999, against 10, 15 and five of 99999999, give 90 with 10 and 95 with 15. The report has
   distances of 0.00, `Met 1 of 1 target` and no warning. So does a flag that's 1 for two members,
   against five 0s and three 999s. README.md says only that *milder* outliers pass.
3. **Should a study with more features than items get a warning?** With 52 weeks of sales and 32
   stores, the last 21 weeks are named as adding nothing to the distance, whatever they hold. In 19
   of 20 such studies, a member got a store that sold nothing in the last 12 weeks, over one that was
   close all year. The balance table does show the gap.
4. **Should a target that's out of reach be chased with replacement?** With 1,000 members, unlimited
   uses and one feature five standard deviations apart, a study's target of 0.1 cut the different
   partners from 283 to 13. One served 385 members. The target was still missed, at 1.59, and the
   report doesn't say how few stores the comparison rests on.
5. **Is three minutes acceptable for ten partners each?** 5,000 ordinary stores against 50,000, with
   no targets, took 0.9 s for three partners each, 6 s for five and 182 s for ten, which uses every
   item. With no cap on partners, I stopped it after 100 s. README.md does warn that members that
   compete are slow.
6. **Should `max_distance` get the allowance that limits do?** A member with 0.1, against 0.2 and
   0.3, is left out at a `max_distance` of 1, since `its distance is 1.0000000000000002 (limit 1)`.
7. **Should the search try two swaps at once?** Members with 20 and 10, against 17, 6, 25 and 10,
   miss a target of 0.1 at 0.19, though 25 and 6 would meet it. That happened in 61 of 1,058 studies
   of this size whose target was reachable. The owner has said that the best matching isn't needed.
8. **Should a copy take the study's target?** That's NOTES.md's open question. An exact copy of sales
   changed the pairs in 29 of 40 store studies.

## 2027-01-08, of bfdfc68
I looked where the review above didn't, and found two bugs.

### What I tried
- 20,000 random studies, with values scaled from 1e-150 to 1e150, against exact fractions. I checked
  the standardized differences and variance ratios, before and after, and which features get
  warnings. I also checked that neither using one thread nor adding a copy of a feature changes the
  pairs. None failed.
- A Stet program that adds the package. Both of README.md's examples print what it shows. Wide
  letters, an empty name and commas in exact fields were fine. All else went through Python.
- Items that share their values, planted near twins, and one far value in the smaller group.
- About 40 timed studies: all ties, sorted values, 768 features, 200,000 strata, a million items,
  and far more members than items. Only bug 2's took over a minute.

### Bug 1: when items share their values, a far item is chosen over a near twin
- **Input:** The features are income and rent. Member p has (50, 20). Comparison item near has
  (51, 21), and far1, far2 and far3 each have (80, 40).
- **Right answer:** p gets near, which is 30 times closer on income and 20 times closer on rent.
  SPEC.md asks for similar members. Without far3, p does get near, at a distance of 0.07.
- **What it did:** p gets far1, at 2.31, with no warning and no redundant feature. The standardized
  differences grow from -1.57 and -1.61 to -2.07 and -2.11. With a `max_distance` of 1, p is left out,
  since `the nearest is far1`.
- **How a user gets there:** Stores take their features from their town. I drew 40 studies of seven
  towns with six such features. The 40 members were in one town, and the other towns had 50 to 200
  stores each. One of those was a near twin of the members' town. In 25 studies, no member got a
  store from the twin, and the town with the most stores was chosen instead. Some feature was then
  off by 2.4 standard deviations or more. With each town listed once, the twin won in all 40.
- **How far it goes:** The twin was passed over in 3 of 40 studies with eight towns, and in none with
  ten or twelve. With a study's target of 0.1, it got used in each of the studies that had failed.

This is the textbook's distance, and the balance table does show the gap. I still call it a bug, since
it's the harm that ae93180 mended for small studies, and these studies have the "more than two items
for each feature" that README.md asks for.

### Bug 2: a reachable target takes minutes when many members share a few items, with replacement
- **Input:** With `rng = random.Random(1)` and `six_feature_stores` from hosts/test_python.py, draw
  50,000 members with a shift of 0.7, and then 100 comparison items with a shift of 0.
  `partners_each` is 3, `max_uses` is `2**63 - 1`, and the study's target is 0.1.
- **Right answer:** Seconds. It takes 0.4 s without the target. With the target, the same number of
  members take 18 s against 5,000 items, which is 50 times as many possible pairs. README.md's
  warning about members that compete doesn't apply, since no item can run out. The owner accepted the
  time of targets that are far out of reach, but these are all met, for 2% more distance.
- **What it did:** It took 244 s on four cores. Seed 3 took 143 s, and I stopped seed 2 after 300 s.
  With 10,000 members it took 1 s, and with 20,000 it took 27 s.

### For the owner to decide
These follow the rules as they're written. The numbers go on from the review above.

9. **Should a far value in the smaller group get a warning?** The warning's test pools all the items,
   but the balance counts each group's variance equally. Take members with 70, 72 and 74, against 50
   items at each whole number from 40 to 60, with a limit of 20 and a target of 0.1. It's missed, at
   2.66. Add a member with 999, which is left out. The pairs are the same, with means of 72 and 60,
   but the report now shows 0.04, `Met 1 of 1 target` and no warning. One 999 among 80 members against
   900 likewise turned 0.82 into 0.11, with no warning.
10. **Should a coarser copy of a feature get a warning?** A copy that's rounded by just over a
    hundredth of its spread counts as a whole feature, and nothing says so. In 40 studies of 80 stores
    against 900 on sales and area, I added the area again to the nearest 10. In the median study, 69
    pairs changed, and the pairs were twice as far apart in sales. To the nearest 5, it was the same.
11. **Should gaps that are only rounding count toward the usual gap?** A fee is 7% in most stores, and
    5% or 9% in a fifth of them. Typed in, it got no warning in 40 studies. Worked out as
    `sales * percent / 100 / sales`, it got one in all 40, naming a far value such as
    0.04999999999999999. README.md then tells the user to mend or remove a sound store.
