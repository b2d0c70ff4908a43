// Times the matching on made-up studies of several shapes. It takes the number of members.

import math
import random

import comparable { Feature, Item, Study }

// `comparisons_each` is the number of comparison items for each member, and `shift` is how far the
// members are from them on average. It and `limit` are in standard deviations, on every feature.
table Shape | comparisons_each: Int | features: Size | regions: Int | shift: F64 | limit: F64? {
  typical   | 10                    | 6              | 20           | 0.5        | 1.0
  unlimited | 10                    | 6              | 1            | 0.5        | none
  crowded   | 1                     | 6              | 1            | 0.5        | none
  narrow    | 1                     | 2              | 1            | 0.2        | 0.2
  line      | 1                     | 1              | 1            | 0.5        | 0.2
  distant   | 2                     | 3              | 1            | 5.0        | none
}

// The features are correlated, and `shift` moves them all.
fn group(edit rng: random.Rng, shape: Shape, prefix: Str, count: Size, shift: F64) -> List<Item> {
  List.filled_by(count, at => {
    common = rng.normal()
    Item {
      id: "{prefix}{at}",
      values: List.filled_by(shape.features, _ => shift + 0.7 * common + 0.7 * rng.normal()),
      exact: ["{rng.below(shape.regions)}"],
    }
  })
}

fn study_of(shape: Shape, member_count: Size) -> Study {
  var rng = random.new(1)
  Study {
    features: List.filled_by(shape.features, at => Feature { name: "f{at}", limit: shape.limit }),
    exact_fields: ["region"],
    members: group(edit rng, shape, "m", member_count, shape.shift),
    comparisons: group(edit rng, shape, "c", member_count * shape.comparisons_each, 0.0),
  }
}

fn time(label: Str, study: Study) {
  start = Clock.monotonic()
  sets = comparable.match_groups(study).sets
  elapsed = (Clock.monotonic() - start).float_seconds()
  total = math.sum_of(sets, set => math.sum_of(set.partners, partner => partner.distance))
  Console.print(
    "{label}: {sets.size} sets, total distance {total.to_fixed(3)}, {elapsed.to_fixed(2)} s"
  )
  _ = Stdout.flush()
}

fn main() -> u8 {
  member_count = Env.args().first()?.to_int() else 0
  if not 1 <= member_count <= 1_000_000 {
    Log.line("give a number of members, from 1 to 1000000")
    return 2
  }

  for shape in Shape.all {
    study = study_of(shape, member_count)
    time("{shape.name}", study)
    time("{shape.name}, three each", Study { ..study, partners_each: 3, max_uses: 2 })

    features = study.features.map(feature => Feature { ..feature, target: 0.005 })
    time("{shape.name}, with targets", Study { ..study, features, max_uses: 2 })
  }

  all = Int.max_value()
  time("typical, all that are eligible", Study {
    ..study_of(:typical, member_count),
    partners_each: all,
    max_uses: all,
  })

  0
}
