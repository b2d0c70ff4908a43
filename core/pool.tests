import ../tests/helpers/samples { study_of }

fn candidate_items(study: Study) -> List<Size> {
  pool = Pool.new(study)
  items = pool.candidates(0, _ => true).map(candidate => candidate.item)
  expect every item in 0..study.comparisons.size { pool.is_eligible(0, item) == items.has(item) }
  items
}

test "candidates come nearest first" {
  expect candidate_items(study_of([[5.0]], [[9.0], [4.0], [7.0]])) == [1, 2, 0]
}

test "a difference may equal its limit, on either side, but not pass it" {
  var study = study_of([[5.0]], [[7.0], [7.000001], [3.0], [2.999999]])
  study.features[0].limit = 2.0
  expect candidate_items(study).sorted() == [0, 2]
}

test "every limit applies, even one on a redundant feature" {
  var study = study_of([[0.0, 0.0]], [[1.0, 10.0], [2.0, 20.0], [3.0, 30.0]])
  study.features[0].limit = 2.0
  study.features[1].limit = 10.0
  expect candidate_items(study) == [0]
}

test "max_distance limits the distance" {
  study = study_of([[10.0]], [[20.0], [30.0]])
  expect candidate_items(Study { ..study, max_distance: 1.5 }) == [0]
  expect candidate_items(Study { ..study, max_distance: 0.5 }) == []
}

test "exact fields agree one by one, letter for letter" {
  var study = study_of([[0.0]], [[0.0], [0.0], [0.0], [0.0]])
  study.exact_fields = ["first", "second"]
  study.members[0].exact = ["a", "bc"]
  study.comparisons[0].exact = ["ab", "c"]
  study.comparisons[1].exact = ["bc", "a"]
  study.comparisons[2].exact = ["a", "bc"]
  study.comparisons[3].exact = ["A", "bc"]
  expect candidate_items(study) == [2]

  study.members[0].exact = ["a", ""]
  expect candidate_items(study) == []
}

test "the nearest wanted item is found, and a tie goes to the earlier one" {
  var study = study_of([[5.0]], [[9.0], [6.0], [6.0], [5.0]])
  study.features[0].limit = 2.0
  pool = Pool.new(study)
  expect pool.nearest(0, _ => true)?.item == 3
  expect pool.nearest(0, item => item != 3)?.item == 1
  expect pool.nearest(0, item => item == 0) is none
}
