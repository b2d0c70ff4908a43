// Balance targets on made-up studies of a chain's stores, where the changed ones tend to be larger.

import random

import comparable { Feature, Item, Study, match_groups }

fn random_stores(edit rng: random.Rng, prefix: Str, count: Size, shift: F64) -> List<Item> {
  List.filled_by(count, at => {
    size = shift + rng.normal()
    Item {
      id: "{prefix} {at}",
      values: [
        50.0 * (0.35 * size + 0.12 * rng.normal()).exp(),
        800.0 + 150.0 * size + 70.0 * rng.normal(),
        3000.0 * (0.3 * size + 0.2 * rng.normal()).exp(),
        2.0 + shift + 3.0 * rng.normal(),
        F64(rng.between(0, 6)),
        40.0 + 6.0 * shift + 9.0 * rng.normal(),
      ],
      exact: ["region {rng.below(5)}"],
    }
  })
}

fn chain_study(seed: Int) -> Study {
  var rng = random.new(seed)
  names = ["sales", "area", "footfall", "growth", "rivals", "income"]
  Study {
    features: names.map(name => Feature { name, target: 0.1 }),
    exact_fields: ["region"],
    members: random_stores(edit rng, "changed", 80, 0.7),
    comparisons: random_stores(edit rng, "untouched", 900, 0.0),
  }
}

test "of 20 studies, at least 18 meet every target, and half add under 5% to the distance" {
  first_seed = 20 * each(0..5)
  matchings = List.filled_by(20, at => match_groups(chain_study(first_seed + at)))
  expect matchings.count(found => found.balance.all(row => row.target?.is_met == true)) >= 18
  expect matchings.count(found => found.total_distance <= 1.05 * found.plain_total_distance) >= 10
}

test "a study's target gives the same result and report as a target on each feature" {
  study = chain_study(each(0..5))
  features = study.features.map(feature => Feature { name: feature.name })
  (said_once, on_each) =
    (match_groups(Study { ..study, features, target: 0.1 }), match_groups(study))
  expect said_once == on_each
  expect "{said_once}" == "{on_each}"
}
