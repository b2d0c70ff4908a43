test "it keeps what a stable sort would put first" (distances: List<u8?>, size: u8) {
  capacity = 1 + size % 5
  items = List.filled_by(distances.size, item => Size(item))
  all = items.filter_map(item => distances[item].map(distance => Candidate {
    item,
    distance: F64(distance),
  }))

  var shortlist = Shortlist.new()
  for candidate in all { shortlist.offer(candidate, capacity) }
  shortlist.finish(capacity)

  expect shortlist.total == all.size
  expect shortlist.nearest == all.sorted_by(candidate => candidate.distance).first_items(capacity)
}
