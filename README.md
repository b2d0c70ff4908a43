# comparable
This package finds fair comparisons. To judge a change that was made in some stores, you need
untouched stores that looked the same beforehand. You give it both groups, the features that should
be similar, the fields that must agree exactly and the largest differences that you accept. It finds
partners for each member of the first group, says why any were left out, and reports how alike the
groups are before and after matching. You can call it from Stet or from Python.

## A first study
In your program's folder, run `stet add PATH/TO/THIS/FOLDER local/comparable`. Put this in its main
file, and `stet run` prints the report below it.

```stet
import local/comparable { Feature, Item, Study }

fn main() {
  matching = comparable.match_groups(Study {
    features: [Feature { name: "sales", limit: 8.0 }, Feature { name: "area" }],
    exact_fields: ["region"],
    members: [
      Item { id: "Ashford", values: [61.0, 940.0], exact: ["south"] },
      Item { id: "Bexley", values: [54.0, 820.0], exact: ["south"] },
      Item { id: "Carlisle", values: [48.0, 760.0], exact: ["north"] },
    ],
    comparisons: [
      Item { id: "Hove", values: [55.0, 850.0], exact: ["south"] },
      Item { id: "Ilford", values: [63.0, 990.0], exact: ["south"] },
      Item { id: "Ripon", values: [27.0, 410.0], exact: ["north"] },
    ],
  })

  Console.print("{matching}")
}
```
```text
Matched 2 of 3 members.

Member   Partner  Distance
Ashford  Ilford       1.49
Bexley   Hove         1.14

Left out  Reason
Carlisle  the nearest is Ripon, but sales differs by 21 (limit 8)

Feature  When    Members  Comparisons  Std. difference  Variance ratio
sales    before    54.33        48.33             0.42            0.12
         after      57.5           59            -0.11            0.77
area     before      840          750             0.40            0.09
         after       880          920            -0.18            0.73
```
demo/main.stet is a longer example.

For Python, run `stet release --lib python comparable.stet -o dist` in this folder, and install the
wheel that it writes. hosts/test_python.py shows the same call from there.

## The study
A `Study` has these fields.

| Field | Meaning | Default |
|-|-|-|
| `features` | The numbers to be similar on. Each may have a `limit` on the difference within a pair, in its own units, and a balance `target` | |
| `members` | The group that needs partners. An item has an `id`, a value for each feature and a text for each exact field | |
| `comparisons` | The group that partners come from | |
| `exact_fields` | The fields on which a pair has to agree | none |
| `max_distance` | A limit on a pair's distance, over all the features | none |
| `partners_each` | How many partners a member should get | 1 |
| `max_uses` | How many members one comparison item may serve. `Int.max_value()` matches with replacement | 1 |
| `target` | The balance target of each feature that has none of its own | none |

A pair is *eligible* if it agrees on the exact fields and is within every limit. The items that agree
on the exact fields make up a *stratum*.

`match_groups` fails with a `Problem` if an item has the wrong number of values or texts, a value
isn't finite, an id or a name is repeated, a limit or a target is negative or NaN, or a count is
under 1.

## The result
A `Matching` prints as a report, and has these fields.
- `sets` has each matched member with its `partners`, nearest first. Both have an `id`, and an
  `index` into the list that you passed. A set may have fewer than `partners_each`.
- `left_out` has the other members, each with a `reason`: `no_exact_match`, `outside_limits` (with
  the nearest item that agrees on the exact fields, and the limits that it breaks) or
  `partners_taken`.
- `balance` has each feature's means, standardized difference and variance ratio, `before` and
  `after`. The *standardized difference* is the members' mean less the comparisons', in standard
  deviations, and one under 0.1 is usually called balanced. Afterward, a member's partners share one
  member's weight, so weigh outcomes in the same way. If the feature has a target, its own or the
  study's, `target` gives its `value` and whether it `is_met`.
- `total_distance` is the sum over all the pairs, and `plain_total_distance` is what it would be
  without targets.
- `redundant_features` names those that add nothing to the distance, because they're constant or
  follow from earlier ones.
- `warnings` lists the features that have far values, such as a placeholder of 99999999. Each has
  the `feature`, and the `id` and `value` of the item that's farthest from its median. The report
  ends with a line for each.

"Awkward data" below says more about the last two.

## Asking for balance
A feature's `target` is the largest standardized difference after matching that you accept, ignoring
its sign. It may be 0 or infinite. Here p's nearest item is a, which would leave a difference of 0.49:

```stet
import local/comparable { Feature, Item, Study }

fn main() {
  matching = comparable.match_groups(Study {
    features: [Feature { name: "sales", target: 0.1 }],
    members: [Item { id: "p", values: [10.0] }, Item { id: "q", values: [20.0] }],
    comparisons: [
      Item { id: "a", values: [7.0] },
      Item { id: "b", values: [14.0] },
      Item { id: "c", values: [17.0] },
    ],
  })

  Console.print("{matching}")
}
```
```text
Matched 2 of 2 members.

Member  Partner  Distance
p       b            0.77
q       c            0.57

Feature  When    Members  Comparisons  Std. difference  Variance ratio
sales    before       15        12.67             0.38            1.90
         after        15         15.5            -0.08           11.11

Met 1 of 1 target, for a total distance of 1.34 (1.15 without targets).
```
In Python, write `Feature(name="sales", target=0.1)`, and read `matching.balance[0].target.is_met`.

To say it once for all the features, write `Study { …, target: 0.1 }`, or `Study(…, target=0.1)` in
Python. A feature's own target wins, so an infinite one lets it off.

A target is *met* if the difference passes it by no more than 1e-9. Otherwise its *miss* is the
amount by which the difference passes it, and the *total miss* is the sum of those. An infinite
difference misses any finite target, but stays out of the total. If nobody is matched, every target
is missed.

- Targets only change who the partners are. The same members are matched as in the *plain result*,
  which is that of the study without targets, and each has as many partners. Exact fields, limits and
  `max_uses` outrank targets.
- The sets differ from the plain result's only if the total miss is smaller. One feature's miss may
  still grow, and a feature without a target may lose its balance.
- A missed target doesn't refuse the study, so look at `is_met`. The report has a line for each, such
  as `Missed sales: its standardized difference is -0.08 (target 0.05).`
- **A missed target may still be reachable.** The search stops when no change of a single partner
  helps, and doesn't look for the best possible matching.
- With replacement, a target that's out of reach can put many members on a few items.

In 200 made-up studies of 80 stores against 900, with a target of 0.1 on six features, every target
was met. That added 1.7% to the total distance in the median study, and 6.1% at most.

## How it matches
1. **Distance** is the Mahalanobis distance, by the covariance of both groups together. Units don't
   matter, and correlated features don't count twice. With one feature, it's a number of standard
   deviations. It needs more than two items for each feature that isn't redundant, or all pairs
   come out about equally far apart. So in a smaller study, each feature counts only for the part
   that the earlier ones don't explain, in standard deviations of the whole feature. There, list the
   most important features first. In deciding whether a study is that small, and nowhere else, items
   with equal values on every feature that isn't redundant count as one, such as stores that take
   theirs from their town. Items that differ at all on such a feature count separately, so among
   tight clusters a far item can still be chosen over a near twin.
2. **The hardest cases choose first:** those with the fewest eligible partners, and then those whose
   nearest one is farthest. Everyone gets a first partner before anyone gets a second.
3. **Chains of exchanges make room** for members whose partners were taken, so that as many are
   matched as the limits allow.
4. **Exchanges between one or two members shorten the total distance,** until none helps. In a *swap*,
   a member takes an eligible item that has a use to spare, in place of one of its partners. In a
   *trade*, two members each take one of the other's partners. A member may also take an item from
   another that can do without it. The result isn't always the least possible total. On the
   benchmark's shapes with 500 members, it was within 5%, and on two like groups of 500 with limits,
   it was 8% over.
5. **Swaps lower the total miss,** if a target is missed. Those that add the least distance for the
   miss that they remove come first, until none would lower the total miss by more than 1e-9. At the
   end, no swap or trade would shorten the total distance by more than 1e-9 without making some miss
   larger.

## How long it takes
Time grows with the two groups' sizes multiplied, within each stratum. On four cores, 5,000 members
and 50,000 comparison items take about a second in one stratum, and ten times as many of each take
40 s and 400 MB in 20 strata. Members that compete for the same few items take longer: 5,000 that
barely overlap the other group took 15 s, or up to 100 s with three partners each. bench/main.stet
times such studies. When they compete, it's the number of pairs that counts, and time grows faster
than its square: 10,000 members that shared ten items, with 1,000 uses each, took 1 s, and 20,000
with 2,000 uses took 7 s.

Targets that the plain result misses take longer, since each round of step 5 tries every swap. With
5,000 members and 50,000 comparison items in one stratum, a target of 0.02 on six features took 10 s,
or 30 s with three partners each. Targets of 0 took 20 s, and ones far out of reach 50 to 70 s. Very
large sets that compete are slow either way: ten members with 1,000 partners each, from 30,000 items,
took 50 s without targets and 190 s with ones that were out of reach.

With replacement, 50,000 members with three partners each met a target of 0.1 in 6 to 16 s against
100 items, and in about 22 s against 5,000. With ten partners each from 100 items, they took two
minutes.

## Awkward data
### Far values
A far value inflates its feature's standard deviation, so that the feature barely counts in the
distance, and still looks balanced. You get a warning, but that changes no pair or figure, so mend or
remove the item and match again.

A feature's *usual gap* is the median of its values' gaps from their median, over the two groups
together, leaving out any gap of no more than about 1e-14 of that median. Signs are ignored, and of
two middle values, a median is the lower.

A feature gets a warning if either of two standard deviations is more than five usual gaps. One is
its sample standard deviation over the two groups together. The other is the one that its
standardized difference is divided by. Each group counts equally in that, so a far value in a small
group inflates it more.

Two kinds of far value get no warning, so check for them yourself. A milder outlier can still make a
feature count for less. So can a common placeholder, once it's over half of a feature's values or
most of those off its median.

### Redundant features and copies
A feature's *spread* is the lesser of its standard deviation and its usual gap. A feature is
*redundant* if it's constant, or if earlier features explain all but a hundredth of its spread. That
covers a total, a rounded repeat in other units, and a real feature with that little to add. It adds
nothing to the distance, but its limit and its target still apply.

A *copy* is a redundant feature that one earlier feature explains by itself. If a copy has no target
of its own, it shows the study's, with a true verdict. But its miss then stays out of the total miss,
and plays no part in choosing partners.

A repeat that's rounded by over a hundredth of its spread counts as a whole feature. It gets no
warning, so check for that yourself too.

### Rounding
A feature's difference is *within* its limit if it passes the limit by no more than 1e-15 times the
larger of the two values, ignoring their signs. That *allowance* covers floating point's rounding, so
4.3 and 4.4 are within a limit of 0.1. A limit of 0 needs equal values, and `max_distance` gets no
allowance.

A feature that varies only by rounding, such as a mix of `0.3` and `0.1 + 0.2`, counts as a constant.
Its standardized difference is 0, and it has no variance ratio. Its limit still applies.

## What's proved and what's tested
The proofs go by the numbers that the package computes: distances, differences, allowances and
balance figures. That those are the right numbers is only tested.

**These are proved** of `match_groups`, for every study:
- It never panics, short of running out of memory. It refuses a study exactly when it has one of the
  problems listed under "The study".
- Every pair agrees on the exact fields and stays within every limit. So none passes a feature's
  limit by more than the allowance, or `max_distance` at all.
- No item is used more than `max_uses` times or twice in a set, and no set is larger than
  `partners_each`.
- A member is left out, or short of partners, only if each item that's eligible for it is already
  its partner or has been used `max_uses` times.
- Every member comes back exactly once, in a set or left out, with its own id and position.
- Each reason is true. `no_exact_match` means that no item agrees on the exact fields, and
  `partners_taken` gives the number of eligible items. `outside_limits` means that none is eligible.
  It names the nearest item that agrees, or the earliest of a tie, and lists just the limits that it
  breaks, each with its difference.
- The result gives each feature's target, which is its own if it has one, and otherwise the study's.
  A target is called met exactly when the result's standardized difference after matching meets it.
- A feature that's found to vary only by rounding shows a standardized difference of 0 and no
  variance ratio, and meets any target once somebody is matched.
- Targets cost no member or partner: each member has as many partners as in the plain result, which
  in the proofs is what steps 1 to 4 give.
- Step 5's pairs are checked on every call, and you get the plain result unless they pass. They must
  leave no eligible item available to a member that's left out or short of partners. They must also
  have a smaller total miss, by the balance that you're shown, adding up each feature's change in
  floating point. A miss is left out of that as a copy's only if its feature is redundant and has no
  target of its own.
- The chains of step 3 never leave a member with fewer partners, and change nothing unless they make
  more pairs.
- The exchanges of step 4 keep the number of pairs, and never lower the number of matched members,
  though they may change which members those are. If they change anything, the total distance is
  shorter, with each distance cut to ten decimal places. That last part assumes that distances are
  between 0 and 100,000, which on paper holds in any study of under five billion items.
- Steps 2 and 3 come to an end, and so does each sweep of step 4 over the members. There's another
  sweep only if the last one shortened the total, on the same assumption.

**These are only tested,** by examples and on random studies against plain versions:
- Step 5 comes to an end, and so does the whole call.
- A refused study's `Problem` names the right fault.
- The allowance is enough for any difference that equals its limit on paper, with decimals from
  1e-307 up.
- The distance is as step 1 says, and a feature counts no more for its units or for being supplied
  twice, even in a copy that's rounded by under a hundredth of its spread. Rounding in a float's
  last digits isn't taken for a feature, and near twins are matched even when features outnumber
  items. But the last features are then redundant, so a twin may differ on those by any amount.
- Computed distances stay in the range that the proof of step 4 assumes.
- The hardest cases choose first, and each takes its nearest available item.
- Steps 3, 4 and 5 help at all, since they would meet their claims by doing nothing.
- As many members as possible are matched, and no exchange that would help is missed. Some of these
  studies have hundreds of items, with members that must pass over their nearest 128.
- Steps 1 to 4 ignore targets.
- Step 5 leaves no swap or trade that would help, and meets targets at little cost in distance.
- The study's target gives the same result as typing it on each feature that has none, except a
  copy. The right features are taken for copies, and listing one changes no pair, unless it makes a
  later feature a copy.
- Sets and partners come in order, and both total distances are right.
- The balance figures are right, before and after, for ordinary values.
- A feature that varies only by rounding is found, and with no limit, it changes no pair.
- The right features get warnings, each names the right item, and they change nothing else. That
  includes each one whose balance is measured in more than five usual gaps.

The printed report and the calls from Python are tested by examples.

## Working on the package
comparable.stet has the public call and its claims, and core/ has the code behind it. The tests of
a module are beside it, those through the public call are in comparable.tests and tests/, and the
helpers and plain models that they share are in tests/helpers/. NOTES.md has the rules that a change
has to keep. To check one, run `stet prove --thorough` and then `stet test --thorough --scripts`,
which also runs the Python tests and the timed studies in hosts/.
