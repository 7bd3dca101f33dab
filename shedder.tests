import cores

// One request arrives from each group, and `started` requests report the same delay.
fn Shedder.run_interval(edit self, started: Size, delay: Delay) -> Rank {
  for group in 0..256 { _ = @admit(:ordinary(0, u8(group))) }
  for _ in 0..started { @report_delay(delay) }
  _ = @end_interval()
  @cutoff().lowest_admitted()
}

test "an interval reports its own traffic, and none of the last one's" {
  var shedder = Shedder.new()
  _ = shedder.run_interval(200, 21ms)
  expect not shedder.admit(:ordinary(0, 0))
  expect shedder.admit(:ordinary(1, 0)) and shedder.admit(:exempt)
  for delay in [1ms, 2ms, 3ms, 10ms] { shedder.report_delay(delay) }
  expect shedder.end_interval() == Traffic { arrived: 3, admitted: 2, started: 4, delay: 4ms }
}

test "an interval counts its own drops, and a refusal isn't one" {
  var shedder = Shedder.new()
  _ = shedder.run_interval(200, 21ms)
  expect not shedder.admit(:ordinary(0, 0))
  for _ in 0..3 { shedder.report_drop() }
  expect shedder.end_interval().dropped == 3
  expect shedder.end_interval().dropped == 0
}

test "delays that are too long to add up still count as overload" {
  var shedder = Shedder.new()
  endless = Duration.from_seconds(Int.max_value())
  expect shedder.run_interval(200, endless) == :ordinary(0, 128)
}

test "overload moves the cutoff to what the service can take, and leaves it there" {
  var shedder = Shedder.new()
  expect shedder.run_interval(200, 20ms) == :ordinary(0, 0)
  expect shedder.run_interval(200, 220ms) == :ordinary(0, 256 - 180)
  expect shedder.run_interval(200, 120ms) == :ordinary(0, 256 - 180)
}

test "calm intervals loosen faster and faster, until the next overload" {
  var shedder = Shedder.new()
  expect shedder.run_interval(200, 21ms) == :ordinary(0, 56)
  for group in [55, 53, 50] {
    expect shedder.run_interval(200, 1ms) == :ordinary(0, u8(group))
  }

  expect shedder.run_interval(200, 21ms) == :ordinary(0, 56)
  expect shedder.run_interval(200, 1ms) == :ordinary(0, 55)
}

test "a stalled service isn't mistaken for a calm one" {
  var shedder = Shedder.new()
  expect shedder.run_interval(200, 21ms) == :ordinary(0, 56)
  expect shedder.run_interval(0, 0s) == :ordinary(0, 56)
}

// The cutoff admits 200, and all but the prompt ones wait a second more than the target.
test "a long delay is an overload unless more started promptly than the service fell behind by" {
  (prompt, late, group) = each(
    (0, 200, 156),  // There's a standing queue.
    (1, 199, 55),   // It got through them all.
    (1, 250, 55),
    (11, 179, 56),  // It's 10 behind, which may or may not be a burst.
    (10, 180, 155),
  )

  var shedder = Shedder.new()
  expect shedder.run_interval(200, 21ms) == :ordinary(0, 56)
  for _ in 0..prompt { shedder.report_delay(20ms) }
  expect shedder.run_interval(late, 1020ms) == :ordinary(0, u8(group))
}

test "when drops show an overload, an excused delay still adds its share for the backlog" {
  var shedder = Shedder.new()
  for lowest_group in [0, 2] {
    for n in 0..100 { _ = shedder.admit(:ordinary(0, u8(n / 10))) }
    for delay in [0s, 240ms] {
      for _ in 0..45 { shedder.report_delay(delay) }
    }

    for _ in 0..10 { shedder.report_drop() }
    traffic = shedder.end_interval()
    expect traffic.delay == 120ms and traffic.is_delay_excused and not traffic.is_loss_excused
    expect shedder.settings.amount_to_shed(traffic) == 14
    expect shedder.cutoff() == Cutoff.at(:ordinary(0, u8(lowest_group)))
  }
}

test "the known capacity is the most that started in any interval of an overload" {
  var shedder = Shedder.new()
  for (started, known) in [(150, 150), (200, 200), (90, 200)] {
    _ = shedder.run_interval(started, 1s)
    expect shedder.controller.known_capacity == known
  }
}

test "a stall doesn't split an overload in two" {
  var shedder = Shedder.new()
  _ = shedder.run_interval(200, 1s)
  _ = shedder.run_interval(0, 0s)
  _ = shedder.run_interval(90, 1s)
  expect shedder.controller.known_capacity == 200
}

test "calm intervals keep the known capacity, however many start" {
  var shedder = Shedder.new()
  _ = shedder.run_interval(200, 1s)
  _ = shedder.run_interval(each(10, 300), 0s)
  expect shedder.controller.known_capacity == 200
}

test "a new overload replaces the known capacity, even if it begins with a stall" {
  var shedder = Shedder.new()
  _ = shedder.run_interval(200, 1s)
  _ = shedder.run_interval(200, 0s)
  for _ in 0..each(0, 1, 2) { _ = shedder.run_interval(0, 0s) }
  _ = shedder.run_interval(90, 1s)
  expect shedder.controller.known_capacity == 90
}

test "a lossy interval that counts as stalled doesn't carry on the last overload" {
  var shedder = Shedder.new()
  _ = shedder.run_interval(200, 1s)
  _ = shedder.run_interval(200, 0s)
  for (started, known) in [(150, 200), (90, 90)] {
    for _ in 0..50 { shedder.report_drop() }
    _ = shedder.run_interval(started, 0s)
    expect shedder.controller.known_capacity == known
  }
}

test "a service that stalls and comes back slower isn't flooded for its old capacity" {
  var shedder = Shedder.new()
  _ = shedder.run_interval(250, 21ms)
  _ = shedder.run_interval(250, 0s)
  _ = shedder.run_interval(0, 0s)
  for _ in 0..3 { _ = shedder.run_interval(40, 21ms) }
  expect shedder.cutoff().lowest_admitted() == :ordinary(0, 256 - 40)

  // It has room for a twentieth more each time, which is two requests.
  for admitted in [41, 43, 45, 47] {
    expect shedder.run_interval(40, 0s) == :ordinary(0, u8(256 - admitted))
  }
}

test "a flood of exempt requests pushes out all the others, who get back in afterward" {
  var shedder = Shedder.new()
  for _ in 0..1000 { expect shedder.admit(:exempt) }
  expect shedder.run_interval(100, 1s) == :ordinary(1, 0)
  expect shedder.run_interval(0, 0s) == :ordinary(0, 255)
  for _ in 0..90 { _ = shedder.run_interval(1, 0s) }
  expect shedder.cutoff() == Cutoff.open()
}

locked port Gate = Shedder

test "cores that share a shedder lose none of its counts" {
  simulate(only: [], () => with Gate = Shedder.new() {
    var intervals = cores.map([0, 1, 2], group => {
      _ = Gate.admit(:ordinary(0, u8(group)))
      expect Gate.admit(:exempt)
      Gate.report_delay(1s)
      Gate.report_drop()
      Gate.end_interval()
    })

    intervals.push(Gate.end_interval())
    expect intervals.sum(traffic => traffic.arrived) == 6
    expect intervals.sum(traffic => traffic.started) == 3
    expect intervals.sum(traffic => traffic.dropped) == 3
  })
}
