import ./percentile { billed_height }

test "readings are ranked by their totals, and not by any one part" {
  var readings = List.filled_by(40, at => Reading(at, 10, 0, 0))
  readings[5] = Reading(5, 60, 0, 0)
  readings[9] = Reading(9, 30, 30, 30)
  readings[30] = Reading(30, 10, 40, 20)
  ranking = Ranking(readings)
  expect ranking.discarded().map(it => it.at) == [9, 30]
  expect ranking.billed().at == 5
  expect [9, 5, 0, 39].map(at => ranking.rank_of(readings[at])) == [1, 3, 4, 40]
}

test "sorting and quickselect bill the same height" (first: u8, rest: List<u8>) {
  heights = ([first] + rest).flat_map(it => [Int(it), Int(it) / 2, Int(it) % 7])
  readings = List.filled_by(heights.size, at => Reading(at, heights[at], 0, 0))
  expect Ranking(readings).billed().height == billed_height(heights)
}
