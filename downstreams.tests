import cores

const mild = Cutoff.at(:ordinary(0, 40))
const severe = Cutoff.at(:ordinary(2, 7))

test "work is held to the strictest of the services that it needs" {
  now = Clock.monotonic()
  var downstreams = Downstreams.new()
  downstreams.record("stock", mild, now)
  downstreams.record("payments", severe, now)
  expect downstreams.cutoff_for(["stock", "payments", "unknown"], now) == severe
  expect downstreams.cutoff_for(["stock", "unknown"], now) == mild
  expect downstreams.cutoff_for([], now) == Cutoff.open()
}

test "a new report replaces a stricter one" {
  now = Clock.monotonic()
  var downstreams = Downstreams.new()
  downstreams.record("stock", severe, now)
  downstreams.record("stock", mild, now)
  expect downstreams.cutoff_of("stock", now) == mild
}

test "a report with an earlier time is ignored, and one with the same time isn't" {
  start = Clock.monotonic()
  var downstreams = Downstreams.new(max_age: 3s)
  downstreams.record("stock", Cutoff.at(:ordinary(1, 2)), start + 2s)
  downstreams.record("stock", Cutoff.open(), start + 1.9s)
  expect downstreams.cutoff_of("stock", start + 2s) == Cutoff.at(:ordinary(1, 2))
  downstreams.record("payments", Cutoff.at(:ordinary(0, 7)), start + 1s)
  expect downstreams.cutoff_of("payments", start + 2s) == Cutoff.at(:ordinary(0, 7))
  downstreams.record("stock", Cutoff.at(:ordinary(0, 9)), start + 2s)
  expect downstreams.cutoff_of("stock", start + 2s) == Cutoff.at(:ordinary(0, 9))
}

test "an earlier report of the same cutoff doesn't make it expire sooner" {
  start = Clock.monotonic()
  cutoff = Cutoff.at(:ordinary(1, 2))
  var downstreams = Downstreams.new(max_age: 3s)
  downstreams.record("stock", cutoff, start + 5s)
  downstreams.record("stock", cutoff, start + 1s)
  expect downstreams.cutoff_of("stock", start + each(5s, 7.999s)) == cutoff
  expect downstreams.cutoff_of("stock", start + 8s) == Cutoff.open()
}

test "a report from far ahead keeps out the others until the clock gets there" {
  start = Clock.monotonic()
  var downstreams = Downstreams.new(max_age: 3s)
  downstreams.record("stock", Cutoff.at(:ordinary(1, 2)), start + 1h)
  downstreams.record("stock", Cutoff.at(:ordinary(0, 7)), start + 1s)
  downstreams.forget_expired(start + 10s)
  expect downstreams.cutoff_of("stock", start + 10s) == Cutoff.at(:ordinary(1, 2))
  downstreams.record("stock", Cutoff.at(:ordinary(0, 7)), start + 1h)
  expect downstreams.cutoff_of("stock", start + 1h) == Cutoff.at(:ordinary(0, 7))
}

test "a service that refused everyone is tried again when its report expires" {
  now = Clock.monotonic()
  var downstreams = Downstreams.new(max_age: 5s)
  downstreams.record("stock", Cutoff.at(:exempt), now)
  expect downstreams.cutoff_of("stock", now + 5s - 1us) == Cutoff.at(:exempt)
  expect downstreams.cutoff_of("stock", now + 5s) == Cutoff.open()
}

test "a report lasts three seconds by default, from when it was last heard" {
  now = Clock.monotonic()
  var downstreams = Downstreams.new()
  downstreams.record("stock", severe, now)
  downstreams.record("stock", severe, now + 2s)
  expect downstreams.cutoff_for(["stock"], now + 5s - 1us) == severe
  expect downstreams.cutoff_for(["stock"], now + 5s) == Cutoff.open()
}

test "only expired reports are forgotten" {
  now = Clock.monotonic()
  var downstreams = Downstreams.new()
  downstreams.record("gone", severe, now)
  downstreams.record("stock", mild, now + 1s)
  downstreams.forget_expired(now + 3s)
  expect downstreams.reports.keys() == ["stock"]
}

locked port Heard = Downstreams

test "cores can record and read at the same time" {
  now = Clock.monotonic()
  simulate(only: [], () => with Heard = Downstreams.new() {
    _ = cores.map([1, 2, 3], number => {
      cutoff = Cutoff.at(:ordinary(u8(number), 0))
      Heard.record("service {number}", cutoff, now)
      expect Heard.cutoff_of("service {number}", now) == cutoff
      number
    })

    combined = Heard.cutoff_for(["service 1", "service 2", "service 3"], now)
    expect combined == Cutoff.at(:ordinary(3, 0))
  })
}

test "cores that record one service at once leave its newest report" {
  start = Clock.monotonic()
  simulate(only: [], () => with Heard = Downstreams.new() {
    _ = cores.map([1, 2, 3], number => {
      Heard.record("stock", Cutoff.at(:ordinary(u8(number), 0)), start + 1ms * number)
      number
    })

    expect Heard.cutoff_of("stock", start + 3ms) == Cutoff.at(:ordinary(3, 0))
  })
}
