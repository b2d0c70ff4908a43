"""Tests how the package is called from Python."""

import math
import unittest

from stet_comparable import Feature, Item, Study, match_groups


class Calls(unittest.TestCase):
    def test_the_options_can_be_left_out(self):
        matching = match_groups(Study(
            features=[Feature(name="sales")],
            members=[Item(id="a", values=[1])],
            comparisons=[Item(id="x", values=[9]), Item(id="y", values=[2])],
        ))
        self.assertEqual([partner.id for partner in matching.sets[0].partners], ["y"])

    def test_a_malformed_study_says_why(self):
        with self.assertRaisesRegex(Exception, "max_uses has to be 1 or more"):
            match_groups(Study(features=[], members=[], comparisons=[], max_uses=0))

    def test_a_far_value_is_warned_of(self):
        sales = {"a": 48, "b": 52, "c": 55, "web": 5000}
        [warning] = match_groups(Study(
            features=[Feature(name="sales")],
            members=[Item(id="m", values=[50])],
            comparisons=[Item(id=name, values=[value]) for name, value in sales.items()],
        )).warnings
        self.assertEqual((warning.feature, warning.id, warning.value), ("sales", "web", 5000))

    def test_a_target_is_met_or_said_to_be_missed(self):
        for target, is_met in [(0.1, True), (0.05, False)]:
            matching = match_groups(Study(
                features=[Feature(name="sales", target=target)],
                members=[Item(id="p", values=[10]), Item(id="q", values=[20])],
                comparisons=[Item(id=name, values=[x]) for name, x in zip("abc", [7, 14, 17])],
            ))
            [row] = matching.balance
            self.assertEqual([matched.partners[0].id for matched in matching.sets], ["b", "c"])
            self.assertEqual((row.target.value, row.target.is_met), (target, is_met))
            self.assertAlmostEqual(matching.total_distance, 1.34, places=2)
            self.assertAlmostEqual(matching.plain_total_distance, 1.15, places=2)

    def test_a_feature_takes_the_study_target_unless_it_has_its_own(self):
        for own, shown, partners in [(None, 0.1, ["b", "c"]), (0.5, 0.5, ["a", "c"])]:
            matching = match_groups(Study(
                features=[Feature(name="sales", target=own)],
                members=[Item(id="p", values=[10]), Item(id="q", values=[20])],
                comparisons=[Item(id=name, values=[x]) for name, x in zip("abc", [7, 14, 17])],
                target=0.1,
            ))
            [row] = matching.balance
            self.assertEqual([matched.partners[0].id for matched in matching.sets], partners)
            self.assertEqual((row.target.value, row.target.is_met), (shown, True))

    def test_a_bad_study_target_says_why(self):
        for target in [-0.1, math.nan]:
            with self.assertRaisesRegex(Exception, "the study's target has to be 0 or more"):
                match_groups(Study(features=[], members=[], comparisons=[], target=target))

    def test_options_given_by_position_keep_their_meaning(self):
        study = Study([], [], [], ["region"], 1.5, 2, 3)
        self.assertEqual(
            (study.max_distance, study.partners_each, study.max_uses, study.target),
            (1.5, 2, 3, None),
        )


unittest.main()
