import ./helpers { two_waves }

test "the news covers just one turn" {
  expect news_lines(two_waves(), 2) == []
  expect news_lines(two_waves(), 4)
    == ["  Bo ran into your wave 1, from turn 1.", "  Cy cut in, and started wave 2."]
  expect news_lines(two_waves(), 6) == ["  Cy ran into their own wave 2, from turn 3."]
  expect news_lines(two_waves(), 7)[0] == "  You ran into your own wave 1, from turn 1."
}

expect owner(1, 0) == "Ada's"
