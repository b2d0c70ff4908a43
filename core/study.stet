// What a caller supplies, and the checks that it has to pass before any matching starts.

// A number that describes each item, such as a store's weekly sales.
pub data Feature {
  name: Text,

  // The largest acceptable difference within a pair, in the feature's own units.
  limit: F64? = none,

  // The largest acceptable standardized difference after matching, ignoring its sign. If it's
  // none, the feature takes the study's target.
  target: F64? = none,
}

// One of the things in a group, such as a store.
pub data Item {
  id: Text,

  // A number for each of the study's features, in their order.
  values: List<F64>,

  // A text for each of the study's exact fields, in their order.
  exact: List<Text> = [],
}

pub data Study {
  features: List<Feature>,

  // The group that needs partners, such as the stores that were changed.
  members: List<Item>,

  // The group that the partners come from, such as the untouched stores.
  comparisons: List<Item>,

  // The names of the fields on which a pair has to agree exactly.
  exact_fields: List<Text> = [],

  // The largest acceptable distance within a pair, over all the features together.
  max_distance: F64? = none,

  // How many partners each member should get.
  partners_each: Int = 1,

  // How many members one comparison item may serve.
  max_uses: Int = 1,

  // The balance target of each feature that has none of its own. It's last, and not beside
  // `features`, because Python callers may pass these fields by position. So don't reorder them.
  target: F64? = none,
}

pub fn target_of(study: Study, feature: Feature) -> F64? { feature.target else study.target }

// Why a study was refused.
pub type Problem =
  | repeated_name(Text)
  | bad_limit(Text)
  | bad_max_distance
  | bad_partners_each
  | bad_max_uses
  | repeated_id(Text)
  | wrong_value_count(Text)
  | wrong_exact_count(Text)
  | not_finite(BadValue)
  | bad_target(Text)
  | bad_study_target

pub data BadValue { id: Text, feature: Text }

pub Problem is Shown {
  fn text(self) -> Text {
    match self {
      :repeated_name(name) => "two features or exact fields are both named {name}"
      :bad_limit(feature) => "the limit on {feature} has to be 0 or more"
      :bad_max_distance => "max_distance has to be 0 or more"
      :bad_partners_each => "partners_each has to be 1 or more"
      :bad_max_uses => "max_uses has to be 1 or more"
      :repeated_id(id) => "two items both have the id {id}"
      :wrong_value_count(id) => "{id} needs exactly one value for each feature"
      :wrong_exact_count(id) => "{id} needs exactly one text for each exact field"
      :not_finite(bad) => "{bad.id} has no finite value for {bad.feature}"
      :bad_target(feature) => "the target for {feature} has to be 0 or more"
      :bad_study_target => "the study's target has to be 0 or more"
    }
  }
}

pub spec fn is_well_formed(study: Study) -> Bool {
  are_distinct(study.features.map(feature => feature.name) + study.exact_fields)
    and are_distinct(study.members.map(item => item.id) + study.comparisons.map(item => item.id))
    and (every feature in study.features { (feature.limit else 0.0) >= 0.0 })
    and (every feature in study.features { (feature.target else 0.0) >= 0.0 })
    and (study.target else 0.0) >= 0.0
    and (study.max_distance else 0.0) >= 0.0
    and study.partners_each >= 1
    and study.max_uses >= 1
    and has_complete_items(study)
}

pub spec fn has_complete_items(study: Study) -> Bool {
  (every item in study.members { is_complete(study, item) })
    and every item in study.comparisons { is_complete(study, item) }
}

spec fn is_complete(study: Study, item: Item) -> Bool {
  item.values.size == study.features.size
    and item.exact.size == study.exact_fields.size
    and every value in item.values { value.is_finite() }
}

spec fn are_distinct(texts: [Text]) -> Bool {
  every later in 0..texts.size {
    every earlier in 0..later { texts[earlier] != texts[later] }
  }
}

// Fails with the first thing that's wrong with the study.
pub fn validate(study: Study) fails Problem {
  claim never panics
  claim succeeds == is_well_formed(study)

  names = study.features.map(feature => feature.name) + study.exact_fields
  if first_repeat(names) is some(name) { fail :repeated_name(name) }

  for feature in study.features {
    if not is_valid_limit(feature.limit) { fail :bad_limit(feature.name) }
    if not is_valid_limit(feature.target) { fail :bad_target(feature.name) }
  }

  if not is_valid_limit(study.target) { fail :bad_study_target }
  if not is_valid_limit(study.max_distance) { fail :bad_max_distance }
  if study.partners_each < 1 { fail :bad_partners_each }
  if study.max_uses < 1 { fail :bad_max_uses }

  // An item that's listed twice could be used too often, and one that's in both groups would be
  // its own best partner.
  ids = study.members.map(item => item.id) + study.comparisons.map(item => item.id)
  if first_repeat(ids) is some(id) { fail :repeated_id(id) }

  for item in study.members { validate_item(study, item) }
  for item in study.comparisons { validate_item(study, item) }
}

fn validate_item(study: Study, item: Item) fails Problem {
  claim succeeds == is_complete(study, item)

  if item.values.size != study.features.size { fail :wrong_value_count(item.id) }
  if item.exact.size != study.exact_fields.size { fail :wrong_exact_count(item.id) }
  if item.values.find_where(value => not value.is_finite()) is some(at) {
    fail :not_finite(BadValue { id: item.id, feature: study.features[at].name })
  }
}

// A NaN isn't valid, since it compares false with everything.
fn is_valid_limit(limit: F64?) -> Bool {
  if limit is some(largest) { largest >= 0.0 } else { true }
}

fn first_repeat(texts: [Text]) -> Text? {
  claim (result is none) == are_distinct(texts)

  var seen = Set<Text>()
  for at, text in texts {
    invariant every earlier in seen { texts[..at].has(earlier) }

    if seen.has(text) { return text }
    seen.add(text)
  }

  none
}
