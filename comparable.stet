// Matches each member of one group to similar members of another, under distance limits and exact
// strata, and reports how balanced the matched groups are.

pub module

import ./core/study as input

pub type Study = input.Study
pub type Feature = input.Feature
pub type Item = input.Item
pub type Problem = input.Problem
pub type BadValue = input.BadValue
