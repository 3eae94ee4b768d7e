test "each length of month has its own number of discarded readings" {
  expect [8064, 8352, 8640, 8928].map(count => discard_count(count)) == [403, 417, 432, 446]
}

test "a burst is free up to the last discarded reading, and one more is billed" {
  expect billed_height(List.filled(432, 900) + List.filled(8208, 100)) == 100
  expect billed_height(List.filled(433, 900) + List.filled(8207, 100)) == 900
}

test "the billed height is the one that sorting finds" (first: u8, rest: List<u8>) {
  heights = ([first] + rest).flat_map(it => [Int(it), Int(it) / 2, Int(it) % 7])
  expect billed_height(heights) == heights.sorted().reversed()[heights.size * 5 / 100]
}
