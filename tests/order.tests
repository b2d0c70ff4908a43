// Tries the order of choosing through the public call.

import comparable { Study, match_groups }
import ./helpers/model { Model }
import ./helpers/samples { random_study }

// Chains and exchanges change nothing unless they help, so the first choices then have to stand.
test "the hardest cases choose first, and each takes its nearest available item" (seed: u32) {
  var compared = 0
  for at in 0..50 {
    study = random_study(50 * Int(seed) + at, 8, 10)
    found = Model.of(study, match_groups(study))
    plain = first_choices(study, found)
    if could_be_improved(study, plain) { continue }

    expect found.partners == plain.partners
    compared += 1
  }

  expect compared >= 10
}

// Starts the model's pairs afresh. Each member's partners come nearest first, and then earliest.
fn first_choices(study: Study, take model: Model) -> Model {
  model.partners = model.partners.map(_ => List<Size>())
  model.uses = model.uses.map(_ => 0)
  order = List.filled_by(study.members.size, member => Size(member)).sorted_by(member => {
    distances = model.distances[member].filter_map(distance => distance)
    (distances.size, -(distances.min() else 0.0))
  })

  for _ in 0..study.partners_each {
    for member in order {
      item = model.available(member).min_by(item => model.distance(member, item)) else continue
      model.partners[member].push(item)
      model.uses[item] += 1
    }
  }

  model
}

fn could_be_improved(study: Study, model: Model) -> Bool {
  for set_size in 1..=study.partners_each {
    pairs = model.partners.sum(items => min(items.size, set_size))
    if pairs < model.most_pairs(set_size) { return true }
  }

  for member, items in model.partners {
    if items.any(item => model.best_saving(member, item) > 1e-10) { return true }
  }

  false
}
