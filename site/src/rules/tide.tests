test "the tide rises and falls by twelfths" {
  heights = List.filled_by(13, hour => height(234 + 62 * hour))
  expect heights == [0, 4, 12, 24, 36, 44, 48, 44, 36, 24, 12, 4, 0]
}

test "between the hours, it's rounded to the nearest inch" {
  // From 07:00 it gains 12 inches in 62 minutes, which is 0.39 in two minutes and 0.58 in three.
  expect [height(420), height(422), height(423)] == [24, 24, 25]
}

test "it repeats, and moves by at most an inch a minute, the way it says" (start: u32) {
  minute = Int(start)
  change = height(minute + 1) - height(minute)
  expect change == 0 or change == (if is_rising(minute) { 1 } else { -1 })
  expect height(minute + 12 * 60 + 24) == height(minute)
}

test "at high water, the next high water is a whole tide away" {
  expect clock(next_high_water(420)) == "10:06"
  expect clock(next_high_water(606)) == "22:30"
  expect clock(next_low_water(420)) == "16:18"
}

test "a new day begins at midnight" {
  expect (day(1439), clock(1439)) == (1, "23:59")
  expect (day(1440), clock(1440)) == (2, "00:00")
}
