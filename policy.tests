const defaults = Settings {}

fn traffic_of(admitted: Size, started: Size, delay: Delay?) -> Traffic {
  Traffic { arrived: admitted, admitted, started, delay }
}

test "only a delay above the target is overload" {
  expect defaults.load(traffic_of(100, 100, 20ms)) == :calm
  expect defaults.load(traffic_of(100, 100, 20_001us)) == :overloaded
}

test "silence is calm only if nothing was admitted" {
  expect defaults.load(traffic_of(0, 0, none)) == :calm
  expect defaults.load(traffic_of(1, 0, none)) == :stalled
}

test "only drops above the tolerance make an interval lossy" {
  expect not defaults.is_lossy(dropped: 2, started: 98)
  expect defaults.is_lossy(dropped: 2, started: 97)
  expect not Settings { tolerance_percent: 0 }.is_lossy(dropped: 0, started: 0)
  expect Settings { tolerance_percent: 0 }.is_lossy(dropped: 1, started: 1 << 56)
  expect not Settings { tolerance_percent: 100 }.is_lossy(dropped: 1 << 56, started: 0)
}

test "drops that are excused don't make an interval lossy" {
  expect defaults.is_lossy(dropped: 3, started: 97)
  expect not defaults.is_lossy(dropped: 3, started: 97, is_excused: true)
}

test "traffic that says its loss is sustained is overloaded only if it's lossy" {
  traffic = Traffic { ..traffic_of(100, 97, 5ms), is_loss_sustained: true }
  expect defaults.load(traffic) == :calm
  expect defaults.load(Traffic { ..traffic, dropped: 3 }) == :overloaded
  expect defaults.load(Traffic { ..traffic, dropped: 3, is_loss_excused: true }) == :calm
}

test "it sheds the surplus, and a share for the backlog" {
  // An excess of 200ms is a tenth of the drain time.
  expect defaults.amount_to_shed(traffic_of(1300, 1000, 220ms)) == 300 + 100
}

test "a delay that's barely over the target sheds only the surplus" {
  expect defaults.amount_to_shed(traffic_of(1000, 1000, 20_001us)) == 0
  expect defaults.amount_to_shed(traffic_of(1300, 1000, 20_001us)) == 300
  expect defaults.amount_to_shed(traffic_of(1000, 1000, 21_999us)) == 0
  expect defaults.amount_to_shed(traffic_of(1000, 1000, 22ms)) == 1
}

test "it sheds no more while a backlog drains fast enough" {
  expect defaults.amount_to_shed(traffic_of(900, 1000, 220ms)) == 0
  expect defaults.amount_to_shed(traffic_of(500, 1000, 1h)) == 0
  expect defaults.amount_to_shed(traffic_of(501, 1000, 1h)) == 1
}

test "one interval sheds no more than its limit" {
  paused = traffic_of(1000, 10, 900ms)
  expect defaults.amount_to_shed(paused) == 500
  expect Settings { max_shed_percent: 100 }.amount_to_shed(paused) == 994
}

test "a small limit still lets a small service shed" {
  expect Settings { max_shed_percent: 1 }.amount_to_shed(traffic_of(10, 5, 1s)) == 1
}

test "one slow request in a quiet interval sheds nothing" {
  expect defaults.amount_to_shed(traffic_of(1, 1, 1h)) == 0
}

test "growth is careful near the known capacity, and quick well below it" {
  busy = traffic_of(1000, 1000, 0s)
  expect defaults.room_to_grow(busy, known_capacity: 1000) == 50
  expect next_stride(4, busy, known_capacity: 1000) == 5

  half_idle = traffic_of(500, 500, 0s)
  expect defaults.room_to_grow(half_idle, known_capacity: 1000) == 250
  expect next_stride(4, half_idle, known_capacity: 1000) == 8
  expect next_stride(200, half_idle, known_capacity: 1000) == 256
}
