import ./runs/harness { play }

test "the same seed gives the same run" {
  lines = "loss * - * 50%\njitter * - * 300ms\ncut A - B\nrun 8s"
  expect play(lines, 5, 4).timeline == play(lines, 5, 4).timeline
  expect play(lines, 5, 4).timeline != play(lines, 6, 4).timeline
}
