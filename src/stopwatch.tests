import tasks

test "regular readings add up, and a long gap barely counts" {
  var stopwatch = Stopwatch()
  for _ in 0..40 {
    _ = tasks.sleep(tick)
    _ = stopwatch.read()
  }

  expect stopwatch.read() == 10s
  _ = tasks.sleep(1h)
  expect stopwatch.read() == 10.5s
}
