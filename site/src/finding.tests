test "a lead of 30 is clear, and one of 29 is a hunch" {
  expect judge([44, 14, 6, 6], 2) == :clear([:high_bounce])
  expect judge([44, 15, 6, 6], 2) == :hunch([:high_bounce], 29)
}

test "the first gap of 30 from the top decides who's named, in the usual order" {
  expect judge([43, 13, 6, 44], 2) == :clear([:high_bounce, :slow_fall])
  expect judge([40, 100, 160, 130], 8) == :clear([:early_turn])
  expect judge([100, 70, 158, 129], 8) == :clear([:high_bounce, :early_turn, :slow_fall])
}

test "the hail keeps its secrets up to 2 points a storm, even after eight watches" {
  expect judge([3, 3, 3, 6], 1) == :secrets
  expect judge([3, 3, 3, 7], 1) == :hunch([:slow_fall], 4)
  expect judge([48, 24, 48, 30], 8) == :secrets
  expect judge([49, 24, 48, 30], 8) == :alike
}

test "four kinds are alike only after eight watches, and fewer than 30 points apart" {
  expect judge([194, 194, 194, 194], 7) == :hunch(Kind.all, 0)
  expect judge([129, 100, 110, 120], 8) == :alike
  expect judge([130, 100, 110, 120], 8) == :hunch([:high_bounce], 10)
}

test "kinds that tie for the most points lead the best of the rest" {
  expect judge([8, 3, 5, 8], 1) == :hunch([:high_bounce, :slow_fall], 3)
  expect judge([9, 9, 4, 9], 1) == :hunch([:high_bounce, :wrong_angle, :slow_fall], 5)
}
