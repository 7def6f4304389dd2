test "a leg has its distance and its direction" {
  expect step_between(409_375, 412_379).text() == "500 m northeast"
  expect step_between(409_375, 410_355).text() == "2.0 km south"
  expect step_between(409_375, 400_376).text() == "900 m west"
  expect step_between(998_000, 2_997).text() == "500 m southeast"
  expect step_between(409_375, 409_375).text() == "in the same square"
}

test "stops are centered, with north at the top" {
  expect Sketch([]).points.is_empty()
  expect Sketch([409_375]).points == [Point { x: 150.0, y: 150.0 }]
  expect Sketch([409_375, 413_377]).points
    == [Point { x: 36.0, y: 207.0 }, Point { x: 264.0, y: 93.0 }]
  expect Sketch([409_375, 413_377]).square == 1 and Sketch([409_375, 409_400]).square == 10
}
