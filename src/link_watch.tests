import ./helpers { reports_without }

test "a pair is timed from when it last connected or came apart, whichever end is named first" {
  (a, b) = each((0, 1), (1, 0))
  var watch = LinkWatch.new()
  expect watch.connected_since(a, b) is none and watch.apart_since(a, b) is none
  for now in [1s, 2s] { watch.observe(reports_without([]), now) }
  expect watch.connected_since(a, b) == 1s and watch.apart_since(a, b) is none
  for now in [3s, 4s] { watch.observe(reports_without([(0, 1)]), now) }
  expect watch.connected_since(a, b) is none and watch.apart_since(a, b) == 3s
  expect watch.connected_since(a, 2) == 1s
}
