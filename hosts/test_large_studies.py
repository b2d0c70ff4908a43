"""Runs large studies through the built package, and times some of them."""

import collections
import math
import random
import time
import unittest

from stet_comparable import Feature, Item, Study, match_groups

WITH_REPLACEMENT = 2**63 - 1


def two_feature_stores(rng, prefix, count, shift, regions=10):
    items = []
    for number in range(count):
        size = rng.gauss(shift, 1)
        values = [50 + 10 * size + rng.gauss(0, 3), 800 + 150 * size + rng.gauss(0, 60)]
        region = str(rng.randrange(regions))
        items.append(Item(id=f"{prefix}{number}", values=values, exact=[region]))
    return items


def six_feature_stores(rng, prefix, count, shift):
    items = []
    for number in range(count):
        size = rng.gauss(shift, 1)
        items.append(Item(id=f"{prefix}{number}", values=[
            50 * math.exp(0.35 * size + rng.gauss(0, 0.12)),
            800 + 150 * size + rng.gauss(0, 70),
            3000 * math.exp(0.3 * size + rng.gauss(0, 0.2)),
            2 + shift + rng.gauss(0, 3),
            rng.randint(0, 6),
            40 + 6 * shift + rng.gauss(0, 9),
        ]))
    return items


def shared_study(*, seed, item_count, partners_each, max_uses=WITH_REPLACEMENT):
    """A study with a target, in which 20,000 members share `item_count` comparison items."""
    rng = random.Random(seed)
    return Study(
        features=[Feature(name=f"f{at}") for at in range(6)],
        members=six_feature_stores(rng, "changed ", 20_000, 0.7),
        comparisons=six_feature_stores(rng, "untouched ", item_count, 0),
        partners_each=partners_each,
        max_uses=max_uses,
        target=0.1,
    )


def timed(study):
    """Returns the matching, and the processor seconds that it took over all cores."""
    start = time.process_time()
    matching = match_groups(study)
    return matching, time.process_time() - start


class LargeStudies(unittest.TestCase):
    def test_a_large_chain_meets_tight_targets(self):
        rng = random.Random(1)
        names = ["sales", "area", "footfall", "growth", "rivals", "income"]
        matching = match_groups(Study(
            features=[Feature(name=name, target=0.02) for name in names],
            members=six_feature_stores(rng, "changed ", 5_000, 0.7),
            comparisons=six_feature_stores(rng, "untouched ", 50_000, 0),
        ))

        self.assertEqual(len(matching.sets), 5_000)
        self.assertTrue(all(row.target.is_met for row in matching.balance))
        self.assertTrue(1 < matching.total_distance / matching.plain_total_distance < 1.01)

    def test_a_target_is_met_quickly_when_many_members_share_a_few_items(self):
        matching, seconds = timed(shared_study(seed=1, item_count=100, partners_each=3))
        self.assertTrue(all(row.target.is_met for row in matching.balance))

        # It takes about four seconds.
        self.assertLess(seconds, 15)

    def test_a_target_takes_no_longer_for_having_fewer_items_to_share(self):
        _, longest = timed(shared_study(seed=1, item_count=2_000, partners_each=3))
        shapes = [
            dict(seed=2, item_count=30, partners_each=2),
            dict(seed=3, item_count=50, partners_each=3),
            dict(seed=4, item_count=100, partners_each=1),
            # One use fewer than there are members, so that this isn't matching with replacement.
            dict(seed=6, item_count=60, partners_each=3, max_uses=19_999),
        ]
        for shape in shapes:
            with self.subTest(**shape):
                matching, seconds = timed(shared_study(**shape))
                self.assertTrue(all(row.target.is_met for row in matching.balance))

                # Each takes about a fifth as long, or less.
                self.assertLess(seconds, longest)

    def test_a_large_chain_is_matched_and_balanced(self):
        rng = random.Random(1)
        members = two_feature_stores(rng, "changed ", 5_000, 0.6)
        comparisons = two_feature_stores(rng, "untouched ", 50_000, 0)
        matching = match_groups(Study(
            features=[Feature(name="sales", limit=3), Feature(name="area", limit=50)],
            members=members,
            comparisons=comparisons,
            exact_fields=["region"],
            partners_each=3,
            max_uses=2,
        ))

        uses = collections.Counter()
        for matched in matching.sets:
            for partner in matched.partners:
                ours, theirs = members[matched.index], comparisons[partner.index]
                self.assertEqual(ours.exact, theirs.exact)
                self.assertLessEqual(abs(ours.values[0] - theirs.values[0]), 3)
                self.assertLessEqual(abs(ours.values[1] - theirs.values[1]), 50)
                uses[partner.id] += 1

        self.assertEqual(max(uses.values()), 2)
        self.assertEqual(len(matching.sets) + len(matching.left_out), len(members))
        self.assertGreater(len(matching.sets), 4_900)
        for row in matching.balance:
            self.assertGreater(row.before.standardized_difference, 0.5)
            self.assertLess(abs(row.after.standardized_difference), 0.02)

    def test_listing_all_eligible_pairs_is_quick_for_groups_of_any_shape(self):
        rng = random.Random(1)
        pair_count = 300_000
        for member_count in [100_000, 30_000, 500, 10, 1]:
            study = Study(
                features=[Feature(name="sales"), Feature(name="area")],
                members=two_feature_stores(rng, "changed ", member_count, 0.6, regions=1),
                comparisons=two_feature_stores(rng, "untouched ", pair_count // member_count, 0, regions=1),
                exact_fields=["region"],
                partners_each=pair_count,
                max_uses=pair_count,
            )
            matching, seconds = timed(study)

            # Each takes about a second.
            self.assertLess(seconds, 15, f"{member_count} members")
            self.assertEqual(sum(len(matched.partners) for matched in matching.sets), pair_count)


unittest.main()
