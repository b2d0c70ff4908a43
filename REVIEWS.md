# Reviews

## 2027-01-08, of 179c1de
I found one bug, a minor one. Everything was tried through the Python build.

### What I tried
- 280,000 random studies against a separate checker, with ties, decimals, strata, limits, reuse,
  several partners and both kinds of target. It checked the distances, the numbers of members and
  pairs, the standardized differences after matching, that no helpful swap or trade is left, and that
  the study's target is the same as one on each feature. None failed.
- 34,000 random studies of odd shapes, looking for a hang, and about 150 timed ones of up to 55,000
  items. All the random ones ended within 6 s. The slowest timed ones are in question 5.
- Control characters in names, empty ids, wrong Python types, pickling, threads and forked workers.
  All were fine.
- The gaps that README.md and NOTES.md name. Those that could hurt a user are the questions below.

### Bug: a feature that varies only by rounding gets a large, false standardized difference
- **Input:** The one feature is rate, and the study's target is 0.1. Of 100 members, 51 have `0.3`
  and 49 have `0.1 + 0.2`. Of 100 comparison items, 49 have `0.3` and 51 have `0.1 + 0.2`.
- **Right answer:** The target is met. The difference is 0 if rate is a constant, as the distance
  and the warnings take it to be. It's -0.04 by NOTES.md's formula on the exact floats.
- **What it did:** It shows means of 0.3 and 0.3, a difference of -1.42 before and after, and
  `Missed rate: its standardized difference is -1.42 (target 0.1).` The figure is the same without a
  target.
- **How a user gets there:** A flat 7% fee, worked out as `sales * 7 / 100 / sales`, was off by more
  than 0.5 before matching in 20 of 40 studies of 80 stores against 900.

The owner accepted that the rule on swaps holds only to the rounding of the balance shown. I don't
take that to cover a figure that's this far out.

### For the owner to decide
Each of these follows the rules as they're written, so I don't call it a bug.

1. **Should such a feature be able to cancel the other targets?** NOTES.md says that it may, and the
   study's target now reaches it unasked. Take README.md's p and q, with a study's target of 0.1, and
   add a rate of `0.3` for p, q and a, and `0.1 + 0.2` for b and c. Sales then misses at 0.49, where
   it was met at -0.08. With those two rates given at random, 4 of 40 store studies fell back to the
   plain result and missed real targets. Nothing says that rate is the cause.
2. **Should common placeholders get a warning?** They get none once they're over half of a feature's
   values, or outnumber its other values that differ from the median. Members with sales of 90, 95
   and 99999999, against 10, 15 and five of 99999999, give 90 with 10 and 95 with 15. The report has
   distances of 0.00, `Met 1 of 1 target` and no warning. So does a flag that's 1 for two members,
   against five 0s and three 999s. README.md says only that *milder* outliers pass.
3. **Should a study with more features than items get a warning?** With 52 weeks of sales and 32
   stores, the last 21 weeks are named as adding nothing to the distance, whatever they hold. In 19
   of 20 such studies, a member got a store that sold nothing in the last 12 weeks, over one that was
   close all year. The balance table does show the gap.
4. **Should a target that's out of reach be chased with replacement?** With 1,000 members, unlimited
   uses and one feature five standard deviations apart, a study's target of 0.1 cut the different
   partners from 283 to 13. One served 385 members. The target was still missed, at 1.59, and the
   report doesn't say how few stores the comparison rests on.
5. **Is three minutes acceptable for ten partners each?** 5,000 ordinary stores against 50,000, with
   no targets, took 0.9 s for three partners each, 6 s for five and 182 s for ten, which uses every
   item. With no cap on partners, I stopped it after 100 s. README.md does warn that members that
   compete are slow.
6. **Should `max_distance` get the allowance that limits do?** A member with 0.1, against 0.2 and
   0.3, is left out at a `max_distance` of 1, since `its distance is 1.0000000000000002 (limit 1)`.
7. **Should the search try two swaps at once?** Members with 20 and 10, against 17, 6, 25 and 10,
   miss a target of 0.1 at 0.19, though 25 and 6 would meet it. That happened in 61 of 1,058 studies
   of this size whose target was reachable. The owner has said that the best matching isn't needed.
8. **Should a copy take the study's target?** That's NOTES.md's open question. An exact copy of sales
   changed the pairs in 29 of 40 store studies.
