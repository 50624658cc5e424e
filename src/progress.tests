import ./suite { suite_with }

test "a story is next on the dot of its airtime, and missed a moment after" {
  var on_the_dot = suite_with([(100, 60), (160, 30)])
  var just_after = copy on_the_dot
  expect start(edit on_the_dot, 2, clock.moment(100)) fails Obstacle.out_of_turn(_)
  expect start(edit on_the_dot, 1, clock.moment(100)) succeeds
  expect start(edit just_after, 1, clock.moment(100) + 1ms) fails Obstacle.missed(_)
  expect start(edit just_after, 2, clock.moment(100) + 1ms) succeeds
}
