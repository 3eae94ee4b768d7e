fn by_month(typed: Size, growth: Growth, length: Size) -> List<Int> {
  List.filled_by(length, at => compounded(typed, growth, at))
}

test "each month is compounded from the typed number, and not from the month before" {
  expect by_month(100, 10.0, 12) == [100, 110, 121, 133, 146, 161, 177, 195, 214, 236, 259, 285]
  expect by_month(180, 10.0, 4) == [180, 198, 218, 240]
  expect by_month(100, -20.0, 4) == [100, 80, 64, 51]
  expect by_month(1, 20.0, 7) == [1, 1, 1, 2, 2, 2, 3]
}

test "a half goes up, though a float would fall just short of it" {
  expect by_month(100, 0.5, 4) == [100, 101, 101, 102]
  expect compounded(5000, 1.0, 2) == 5101 and compounded(50, -10.0, 2) == 41
}

test "the longest term is exact at both limits" {
  expect compounded(400_000, 20.0, 35) == 236_267_292 and compounded(400_000, -20.0, 35) == 162
}

test "a number is only held once it would pass its limit" {
  expect first_held(300_000, 20.0, 4, 400_000) == 2
    and first_held(300_000, 20.0, 2, 400_000) is none
  expect first_held(400_000, 0.0, 36, 400_000) is none
  expect grown(300_000, 20.0, 3, 400_000) == 400_000
}
