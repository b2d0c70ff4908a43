import collections
import math
import random
import time
import unittest

from stet_comparable import Feature, Item, Study, match_groups


def stores(rng, prefix, count, shift, regions=10):
    items = []
    for number in range(count):
        size = rng.gauss(shift, 1)
        values = [50 + 10 * size + rng.gauss(0, 3), 800 + 150 * size + rng.gauss(0, 60)]
        region = str(rng.randrange(regions))
        items.append(Item(id=f"{prefix}{number}", values=values, exact=[region]))
    return items


def six_feature_stores(rng, prefix, count, shift):
    items = []
    for number in range(count):
        size = rng.gauss(shift, 1)
        items.append(Item(id=f"{prefix}{number}", values=[
            50 * math.exp(0.35 * size + rng.gauss(0, 0.12)),
            800 + 150 * size + rng.gauss(0, 70),
            3000 * math.exp(0.3 * size + rng.gauss(0, 0.2)),
            2 + shift + rng.gauss(0, 3),
            rng.randint(0, 6),
            40 + 6 * shift + rng.gauss(0, 9),
        ]))
    return items


def shared_study(seed, item_count, partners_each, max_uses=2**63 - 1):
    rng = random.Random(seed)
    return Study(
        features=[Feature(name=f"f{at}") for at in range(6)],
        members=six_feature_stores(rng, "changed ", 20_000, 0.7),
        comparisons=six_feature_stores(rng, "untouched ", item_count, 0),
        partners_each=partners_each,
        max_uses=max_uses,
        target=0.1,
    )


def timed(study):
    start = time.process_time()
    matching = match_groups(study)
    return matching, time.process_time() - start


class Matching(unittest.TestCase):
    def test_the_options_can_be_left_out(self):
        matching = match_groups(Study(
            features=[Feature(name="sales")],
            members=[Item(id="a", values=[1])],
            comparisons=[Item(id="x", values=[9]), Item(id="y", values=[2])],
        ))
        self.assertEqual([partner.id for partner in matching.sets[0].partners], ["y"])

    def test_a_malformed_study_says_why(self):
        with self.assertRaisesRegex(Exception, "max_uses has to be 1 or more"):
            match_groups(Study(features=[], members=[], comparisons=[], max_uses=0))

    def test_a_far_value_is_warned_of(self):
        sales = {"a": 48, "b": 52, "c": 55, "web": 5000}
        [warning] = match_groups(Study(
            features=[Feature(name="sales")],
            members=[Item(id="m", values=[50])],
            comparisons=[Item(id=name, values=[value]) for name, value in sales.items()],
        )).warnings
        self.assertEqual((warning.feature, warning.id, warning.value), ("sales", "web", 5000))

    def test_a_target_is_met_or_said_to_be_missed(self):
        for target, is_met in [(0.1, True), (0.05, False)]:
            matching = match_groups(Study(
                features=[Feature(name="sales", target=target)],
                members=[Item(id="p", values=[10]), Item(id="q", values=[20])],
                comparisons=[Item(id=name, values=[x]) for name, x in zip("abc", [7, 14, 17])],
            ))
            [row] = matching.balance
            self.assertEqual([matched.partners[0].id for matched in matching.sets], ["b", "c"])
            self.assertEqual((row.target.value, row.target.is_met), (target, is_met))
            self.assertAlmostEqual(matching.total_distance, 1.34, places=2)
            self.assertAlmostEqual(matching.plain_total_distance, 1.15, places=2)

    def test_a_feature_takes_the_study_target_unless_it_has_its_own(self):
        for own, shown, partners in [(None, 0.1, ["b", "c"]), (0.5, 0.5, ["a", "c"])]:
            matching = match_groups(Study(
                features=[Feature(name="sales", target=own)],
                members=[Item(id="p", values=[10]), Item(id="q", values=[20])],
                comparisons=[Item(id=name, values=[x]) for name, x in zip("abc", [7, 14, 17])],
                target=0.1,
            ))
            [row] = matching.balance
            self.assertEqual([matched.partners[0].id for matched in matching.sets], partners)
            self.assertEqual((row.target.value, row.target.is_met), (shown, True))

    def test_a_bad_study_target_says_why(self):
        for target in [-0.1, math.nan]:
            with self.assertRaisesRegex(Exception, "the study's target has to be 0 or more"):
                match_groups(Study(features=[], members=[], comparisons=[], target=target))

    def test_options_given_by_position_keep_their_meaning(self):
        study = Study([], [], [], ["region"], 1.5, 2, 3)
        self.assertEqual(
            (study.max_distance, study.partners_each, study.max_uses, study.target),
            (1.5, 2, 3, None),
        )

    def test_a_large_chain_meets_tight_targets(self):
        rng = random.Random(1)
        names = ["sales", "area", "footfall", "growth", "rivals", "income"]
        matching = match_groups(Study(
            features=[Feature(name=name, target=0.02) for name in names],
            members=six_feature_stores(rng, "changed ", 5_000, 0.7),
            comparisons=six_feature_stores(rng, "untouched ", 50_000, 0),
        ))

        self.assertEqual(len(matching.sets), 5_000)
        self.assertTrue(all(row.target.is_met for row in matching.balance))
        self.assertTrue(1 < matching.total_distance / matching.plain_total_distance < 1.01)

    def test_a_target_is_met_quickly_when_many_members_share_a_few_items(self):
        matching, seconds = timed(shared_study(seed=1, item_count=100, partners_each=3))
        self.assertTrue(all(row.target.is_met for row in matching.balance))

        # It takes about four seconds.
        self.assertLess(seconds, 15)

    def test_a_target_takes_no_longer_for_having_fewer_items_to_share(self):
        _, longest = timed(shared_study(seed=1, item_count=2_000, partners_each=3))
        for shape in [(2, 30, 2), (3, 50, 3), (4, 100, 1), (6, 60, 3, 19_999)]:
            with self.subTest(shape):
                matching, seconds = timed(shared_study(*shape))
                self.assertTrue(all(row.target.is_met for row in matching.balance))

                # Each takes about a fifth as long, or less.
                self.assertLess(seconds, longest)

    def test_a_large_chain_is_matched_and_balanced(self):
        rng = random.Random(1)
        members = stores(rng, "changed ", 5_000, 0.6)
        comparisons = stores(rng, "untouched ", 50_000, 0)
        matching = match_groups(Study(
            features=[Feature(name="sales", limit=3), Feature(name="area", limit=50)],
            members=members,
            comparisons=comparisons,
            exact_fields=["region"],
            partners_each=3,
            max_uses=2,
        ))

        uses = collections.Counter()
        for matched in matching.sets:
            for partner in matched.partners:
                ours, theirs = members[matched.index], comparisons[partner.index]
                self.assertEqual(ours.exact, theirs.exact)
                self.assertLessEqual(abs(ours.values[0] - theirs.values[0]), 3)
                self.assertLessEqual(abs(ours.values[1] - theirs.values[1]), 50)
                uses[partner.id] += 1

        self.assertEqual(max(uses.values()), 2)
        self.assertEqual(len(matching.sets) + len(matching.left_out), len(members))
        self.assertGreater(len(matching.sets), 4_900)
        for row in matching.balance:
            self.assertGreater(row.before.standardized_difference, 0.5)
            self.assertLess(abs(row.after.standardized_difference), 0.02)

    def test_listing_all_eligible_pairs_is_quick_for_groups_of_any_shape(self):
        rng = random.Random(1)
        pair_count = 300_000
        for member_count in [100_000, 30_000, 500, 10, 1]:
            study = Study(
                features=[Feature(name="sales"), Feature(name="area")],
                members=stores(rng, "changed ", member_count, 0.6, regions=1),
                comparisons=stores(rng, "untouched ", pair_count // member_count, 0, regions=1),
                exact_fields=["region"],
                partners_each=pair_count,
                max_uses=pair_count,
            )
            start = time.process_time()
            sets = match_groups(study).sets

            # Each takes about a second.
            self.assertLess(time.process_time() - start, 15, f"{member_count} members")
            self.assertEqual(sum(len(matched.partners) for matched in sets), pair_count)


unittest.main()
