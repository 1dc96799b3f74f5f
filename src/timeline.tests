import ./helpers { inner, solo, solo_road }

test "a timeline keeps every road, and adds up distances past the end of the ring" {
  var timeline = Timeline(solo_road(inner(55), []))
  expect timeline.now().cars[0].square == 55 and timeline.distance(0) == 0

  timeline.play(solo(:faster))
  timeline.play(solo(:faster))
  expect [0, 1, 2].map(played => timeline.road_at(played).cars[0].square) == [55, 59, 4]
  expect timeline.distance(0) == 9 and timeline.distance(1) == 0
}
