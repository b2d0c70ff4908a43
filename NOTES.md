# Notes
These rules are written from a user's side. README.md defines their terms.

## Rules that must always hold
1. Every pair agrees on the exact fields and stays within every limit. A feature's difference that
   equals its limit on paper is never refused, and none passes its limit by more than the allowance.
   That's what "within a limit" means in every rule and reason.
2. No comparison item is used more often than I allowed, or twice for the same member.
3. A member is left unmatched, or short of partners, only when it has no eligible partner still
   available.
4. Every member comes back exactly once: in a matched set, or left out with a reason that's true.
5. Exchanges and targets never make my study worse. No fewer members are matched, and the same number
   of pairs is never farther apart in total, unless that makes the total miss smaller. The sets
   differ from the plain result's only if the total miss is smaller.
6. A feature doesn't count for more because of its units, or because I supplied it twice. Listing a
   copy after it, with no limit or target of its own, changes no pair, whatever the study's target.
   The copy may be rounded, if the rounding's sample standard deviation is under a hundredth of the
   copy's spread. The one exception is that a copy can make a later feature a copy. If B is a rounded
   copy of A, and C is within a hundredth of B but not of A, then listing B stops C from counting.
7. The balance that I'm shown is that of the sets that I was given, on the same scale before and
   after. A target is called met exactly when that balance meets it.
8. A feature whose balance is measured in more than five of its usual gaps always gets a warning,
   unless it's a constant. A warning changes no pair, reason or balance figure, and a study without
   one prints no extra line.
9. A target never costs me a member or a partner. The same members are matched as in the plain
   result, each with as many partners. Rules 1 to 4 outrank targets.
10. With targets, no swap is left that would lower the total miss by more than 1e-9. No swap or trade
    is left that would shorten the total distance by more than 1e-9 without making some miss larger.
11. The study's target never overrides a feature's own, whether that's tighter or looser. Each other
    feature takes it, and that's then its target in every rule here. But on a copy, it adds no miss
    in rules 5 and 10.
12. A feature that varies only by rounding is a constant. With no limit, it changes no pair, and
    misses no target once somebody is matched. Rounding is judged against the feature's own values,
    so around zero it counts as a real difference. A mix of 0 and `0.1 + 0.2 - 0.3` is a real
    feature, and such gaps from a median of 0 count in the usual gap.

## Other rules
**The study**
- Ids are unique across both groups, so that no store is its own comparison.
- Exact fields are compared letter for letter, so "North" and "north" are different strata.
- A limit may be infinite.
- Floats under about 1e-308 have fewer digits, so the allowance may not cover their rounding.
- Either group may be empty, and a study may have exact fields and no features.
- A negative or NaN study's target is refused even if no feature would take it.

**The distance**
- A feature varies only by rounding if its standard deviation over both groups together is under
  about 1e-14 of its largest value.
- The earlier features that count explain a feature together, a redundant one only by itself, and a
  constant not at all. So a small part of a redundant total still counts if it's listed. Besides
  README.md's hundredth, a feature is redundant if what's left is under about 1e-14 of its largest
  value, or of a feature's that it follows from. It's also a copy if what one earlier feature leaves
  is under both about 1e-14 of its largest value and a hundredth of its standard deviation, as can
  happen beside a far value.
- Equal items count as one toward having few items, even if their groups or exact fields differ.

**The pairs**
- The hardest cases choose first, but an exchange may then hand a scarce partner to a nearer member,
  and leave out an unusual one, such as Elgin in the demo.
- An exchange has to save more than 1e-9 standard deviations.
- The same study always gives the same result. Equal computed distances go by the order of the
  lists, but two that are equal on paper often differ in their last digit. So reordering the lists,
  or changing units, may settle a tie another way and change the pairs.
- Only members get reasons. An unused comparison item is simply in no set.

**Balance and targets**
- A standardized difference is divided by the root of the mean of the two whole groups' variances,
  leaving out a group of one. If nothing varies, it's 0 for equal means and infinite otherwise.
- A variance after matching is weighted as the mean is, and corrected as a sample's is.
- An infinite target is met by any difference, even an infinite one, as long as somebody is matched.
- Total misses are compared feature by feature, so a huge but finite miss doesn't stop the other
  features from being balanced.
- Rule 10 holds to within the rounding of the balance shown. That passes 1e-9 only if a feature's
  values are over about a million times its standard deviation. Rules 5, 7 and 9 hold even there, so
  a target on a feature that varies by little more than rounding may leave me with the plain result.
- The report gives a missed target's difference to the fewest decimals, from two up, at which the
  printed number itself misses the target by more than 1e-9.
- A study with no features gets no paragraph on targets, even if it has a study's target.
- A study without targets has both total distances too, and they're equal.

**Warnings**
- A redundant feature can get a warning, but a constant never does. A study with more features than
  items gets no warning for that.
- Warnings come in the features' order. Of items whose computed gaps from the median are equal, the
  earliest is named, with members first. The report prints its value in full.
