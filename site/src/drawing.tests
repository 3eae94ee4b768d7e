test "an axis ends at a round number that the data fits under" {
  labels = Axis(1100 * 300, 300).ticks().map(tick => tick.label)
  expect labels == ["0", "500", "1,000", "1,500"]
  expect [0, 1, 1000, 1001].map(largest => Axis(largest, 1).top) == [1, 1, 1000, 1500]
}

test "any axis fits its data with a few ticks" (largest: u32) {
  axis = Axis(largest, 300)
  expect axis.top >= largest and 2 <= axis.ticks().size <= 6
}

test "a column shows its tallest reading, and the last column may be short" {
  heights = [1, 9, 2, 4, 4, 3, 7]
  readings = List.filled_by(7, at => Reading(at, heights[at], 0, 0))
  expect tallest_in_columns(readings, 3).map(it => it.at) == [1, 3, 6]
}

test "a skyline only turns where the height changes" {
  expect skyline([5, 5, 10, 0], Axis(10, 1)) == "M0 1000H0V500H2V0H3V1000H4V1000"
}

test "a pointer beyond either edge is on the nearest column" {
  expect [-0.2, 0.0, 0.29, 0.3, 1.0, 7.0].map(at => column_at(at, 10)) == [0, 0, 2, 3, 9, 9]
}
