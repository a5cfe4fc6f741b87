test "a full window opens again a minute and a second after its oldest submission ended" {
  start = Clock.monotonic()
  var pace = Pace.new(2)
  expect pace.delay(start) is none
  pace.count(start + 5s)
  expect pace.delay(start + 5s) is none
  pace.count(start + 20s)
  expect pace.delay(start + 20s) == 46s
  expect pace.delay(start + 65s) == 1s
  expect pace.delay(start + 66s) is none
}

// Above 4,096, the window groups the submissions that it tracks.
test "a large limit can be used in full, and isn't exceeded" {
  limit = each(4096, 5000)
  var pace = Pace.new(limit), now = Clock.monotonic(), ends = List<MonotonicTime>()
  for at in 0..2 * limit {
    while pace.delay(now) is some(delay) {
      expect at >= limit
      now += delay
    }

    if at >= limit { expect 1m < now - ends[at - limit] < 62s }
    now += 1ms
    pace.count(now)
    ends.push(now)
  }
}
