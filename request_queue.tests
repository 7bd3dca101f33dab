import cores
import ./shedder { Load }
import /test/helpers { at }

// Time stands still in a test that doesn't wait.
fn after(elapsed: Duration) -> MonotonicTime { Clock.monotonic() + elapsed }

fn describe(turned_away: [TurnedAway<Text>]) -> Text {
  turned_away.map(away => "{away.request} {away.reason}").join(", ")
}

// Each step returns what it handed back, as text.
type Scene { queue: RequestQueue<Text> }

fn Scene.new(limit: Limit) -> Scene { Scene { queue: RequestQueue.new(limit, longest_wait: 1s) } }

fn Scene.offer(edit self, name: Str, rank: Rank, time: Duration = 0s) -> Text {
  describe(@queue.offer(name, rank, after(time)))
}

// Takes a request at a time when nobody is late.
fn Scene.take(edit self, time: Duration = 0s) -> Text {
  (request, late) = @queue.take(after(time))
  expect late.is_empty()
  request else "none"
}

fn Scene.end_interval(edit self, time: Duration) -> (Traffic, Text) {
  (traffic, late) = @queue.end_interval(after(time))
  (traffic, describe(late))
}

fn Scene.set_limit(edit self, limit: Limit, time: Duration = 0s) -> Text {
  describe(@queue.set_limit(limit, after(time)))
}

// Offers each at 0/0, at a time when there's room for them all.
fn Scene.fill(edit self, names: [Str], time: Duration = 0s) {
  for name in names { expect @offer(name, at(0, 0), time) == "" }
}

test "a full queue drops its lowest rank, and the newest among equals" {
  var scene = Scene.new(limit: 3)
  for (name, group) in [("a", 5), ("b", 9), ("c", 5)] {
    expect scene.offer(name, at(0, u8(group))) == ""
  }

  expect scene.offer("d", at(1, 0)) == "c full"
  expect scene.offer("e", at(0, 5)) == "e full"
  expect scene.offer("f", at(0, 6)) == "a full"
  for name in ["b", "d", "f", "none"] { expect scene.take() == name }
}

test "exempt requests count toward the limit, but are never dropped" {
  var scene = Scene.new(limit: 2)
  expect scene.offer("a", at(255, 255)) == ""
  expect scene.offer("x", :exempt) == ""
  expect scene.offer("y", :exempt) == "a full"
  expect scene.offer("z", :exempt) == ""
  expect scene.queue.size() == 3
  expect scene.offer("b", at(255, 255)) == "b full"
  for name in ["x", "y", "z"] { expect scene.take(1h) == name }
}

test "a request is late only after the longest wait, and time never goes back" {
  var scene = Scene.new(limit: 2)
  expect scene.offer("a", at(0, 0), 0ms) == ""
  expect scene.offer("b", at(0, 0), 400ms) == ""
  expect scene.offer("c", at(0, 0), 1000ms) == "c full"
  expect scene.offer("d", at(0, 0), 1001ms) == "a late"
  expect scene.take(900ms) == "b"
  (traffic, late) = scene.end_interval(3s)
  expect late == "d late"
  expect traffic == Traffic { arrived: 4, admitted: 4, started: 1, dropped: 3, delay: 601ms }
}

test "moving the cutoff removes nobody, and a refusal comes after the late ones" {
  var scene = Scene.new(limit: 10)
  for name in ["a", "b", "c", "d"] { expect scene.offer(name, at(0, 0)) == "" }
  expect scene.take(100ms) == "a"
  expect scene.end_interval(100ms).1 == ""
  expect scene.queue.cutoff() == Cutoff.at(at(0, 1))
  expect scene.take(200ms) == "b"
  expect scene.offer("e", at(0, 0), 1001ms) == "c late, d late, e refused"
  (traffic, _) = scene.end_interval(1001ms)
  expect (traffic.arrived, traffic.admitted, traffic.started, traffic.dropped) == (1, 0, 1, 2)
}

test "a take hands back the late ones, whether or not anyone is left" {
  var scene = Scene.new(limit: 10)
  _ = scene.offer("a", at(0, 0), 0s)
  _ = scene.offer("b", at(0, 0), 1s)
  (time, taken, expected) = each((2s, "b", "a late"), (3s, "none", "a late, b late"))
  (request, late) = scene.queue.take(after(time))
  expect (request else "none") == taken and describe(late) == expected
}

test "raising the limit makes room at once" {
  var scene = Scene.new(limit: 2)
  scene.fill(["a", "b"])
  expect scene.set_limit(4) == ""
  expect scene.queue.limit == 4
  scene.fill(["c", "d"])
  expect scene.offer("e", at(0, 0)) == "e full"
  for name in ["a", "b", "c", "d"] { expect scene.take() == name }
}

test "cutting the limit drops equal ranks from the back, and counts the drops" {
  var scene = Scene.new(limit: 5)
  scene.fill(["a", "b", "c", "d", "e"])
  expect scene.set_limit(2) == "e full, d full, c full"
  expect scene.offer("f", at(0, 0)) == "f full"
  for name in ["a", "b", "none"] { expect scene.take() == name }
  (traffic, _) = scene.end_interval(0s)
  expect (traffic.arrived, traffic.admitted, traffic.started, traffic.dropped) == (6, 6, 2, 4)
  expect scene.queue.cutoff() == Cutoff.at(at(0, 0))
}

test "a limit that everyone fits drops nobody" {
  var scene = Scene.new(limit: 5)
  scene.fill(["a", "b", "c"])
  for limit in [5, 3] { expect scene.set_limit(limit) == "" }
  expect scene.offer("d", at(0, 0)) == "d full"
}

test "setting the limit drops the late ones first, and waits still count from their offers" {
  var scene = Scene.new(limit: 5)
  scene.fill(["a"], 0ms)
  scene.fill(["b"], 500ms)
  scene.fill(["c", "d"], 600ms)
  expect scene.set_limit(2, 1001ms) == "a late, d full"
  expect scene.take(900ms) == "b"
  (traffic, late) = scene.end_interval(1601ms)
  expect late == "c late"
  expect traffic == Traffic { arrived: 4, admitted: 4, started: 1, dropped: 3, delay: 501ms }
}

test "setting the limit keeps the cutoff, and those who are waiting below it" {
  var scene = Scene.new(limit: 10)
  scene.fill(["a", "b", "c", "d"])
  expect scene.take(100ms) == "a"
  expect scene.end_interval(100ms).1 == ""
  expect scene.queue.cutoff() == Cutoff.at(at(0, 1))
  for limit in [20, 3] { expect scene.set_limit(limit, 100ms) == "" }
  expect scene.queue.cutoff() == Cutoff.at(at(0, 1)) and scene.queue.size() == 3
  expect scene.offer("e", at(0, 0), 100ms) == "e refused"
  expect scene.take(100ms) == "b"
}

test "a cut passes over a higher rank at the back, and drops the lowest, newest first" {
  var scene = Scene.new(limit: 5)
  for (name, group) in [("a", 5), ("b", 1), ("c", 5), ("d", 3), ("e", 9)] {
    expect scene.offer(name, at(0, u8(group))) == ""
  }

  expect scene.set_limit(2) == "d full, c full, b full"
  for name in ["a", "e", "none"] { expect scene.take() == name }
}

test "a cut drops straight from the back if that keeps no lower rank" {
  var scene = Scene.new(limit: 3)
  for (name, group) in [("a", 5), ("b", 1), ("c", 2)] {
    expect scene.offer(name, at(0, u8(group))) == ""
  }

  expect scene.set_limit(1) == "c full, b full"
}

test "a cut keeps every exempt request, even over the limit" {
  var scene = Scene.new(limit: 3)
  expect scene.offer("a", at(255, 255)) == ""
  for name in ["x", "y"] { expect scene.offer(name, :exempt) == "" }
  expect scene.set_limit(1) == "a full"
  expect scene.set_limit(1, 1h) == ""
  for name in ["x", "y", "none"] { expect scene.take(1h) == name }
}

test "one sharp cut sheds nobody, but another in the next interval does" {
  var scene = Scene.new(limit: 1)
  for group in [0, 1] {
    expect scene.set_limit(3) == ""
    scene.fill(["a", "b", "c"])
    expect scene.set_limit(1) == "c full, b full"
    expect scene.take() == "a"
    expect scene.end_interval(0s).1 == ""
    expect scene.queue.cutoff() == Cutoff.at(at(0, u8(group)))
  }
}

// Overflows a queue of 1, which then stays empty from a take at `taken_at` until 1s.
fn is_loss_excused(taken_at: Duration, finds_it_empty: Bool) -> Bool {
  var scene = Scene.new(limit: 1)
  scene.fill(["a"])
  expect scene.offer("b", at(0, 0), taken_at) == "b full"
  expect scene.take(taken_at) == "a"
  if finds_it_empty { expect scene.take(taken_at) == "none" }
  scene.end_interval(1s).0.is_loss_excused
}

test "drops are excused only if the queue was idle for over 60% of the interval" {
  expect is_loss_excused(400ms - 1us, finds_it_empty: true)
  expect not is_loss_excused(400ms, finds_it_empty: true)
}

test "until a take finds it empty, a queue isn't idle for the target delay after it overflows" {
  expect is_loss_excused(380ms - 1us, finds_it_empty: false)
  expect not is_loss_excused(380ms, finds_it_empty: false)
}

test "an idle queue doesn't excuse its drops if nothing started" {
  var scene = Scene.new(limit: 1)
  scene.fill(["a"])
  expect scene.end_interval(2s).1 == "a late"
  scene.fill(["b"], 10s)
  (traffic, late) = scene.end_interval(12s)
  expect late == "b late" and not traffic.is_loss_excused and traffic.is_loss_sustained
}

test "time to spare excuses a delay with no prompt start, but a queue that grew is stalled" {
  (has_grown, load) = each((false, Load.calm), (true, Load.stalled))
  var scene = Scene.new(limit: 10)
  scene.fill(["a"])
  expect scene.take(100ms) == "a"
  if has_grown { scene.fill(["b"], 900ms) }
  (traffic, _) = scene.end_interval(1s)
  expect traffic.delay == 100ms and traffic.is_delay_excused
  expect Settings {}.load(traffic) == load
  expect scene.queue.cutoff() == Cutoff.at(at(0, 0))
}

test "a cut in the limit isn't an overflow, so the queue is idle as soon as it's empty" {
  (is_cut, group) = each((true, 0), (false, 1))
  var scene = Scene.new(limit: if is_cut { 2 } else { 1 })
  scene.fill(["a"])
  if is_cut {
    scene.fill(["b"], 399ms)
    expect scene.set_limit(1, 399ms) == "b full"
  } else {
    expect scene.offer("b", at(0, 0), 399ms) == "b full"
  }

  expect scene.take(399ms) == "a"
  (traffic, _) = scene.end_interval(1s)
  expect traffic.is_delay_excused == is_cut and traffic.is_loss_excused == is_cut
  expect scene.queue.cutoff() == Cutoff.at(at(0, u8(group)))
}

test "the first interval is timed from the first call, even if that finds the queue empty" {
  (takes_first, group) = each((false, 1), (true, 0))
  var scene = Scene.new(limit: 1)
  if takes_first { expect scene.take(9s) == "none" }
  scene.fill(["a"], 10s)
  expect scene.offer("b", at(0, 0), 10s) == "b full"
  expect scene.take(10.5s) == "a"
  (traffic, _) = scene.end_interval(11s)
  expect traffic.is_delay_excused == takes_first and traffic.is_loss_excused == takes_first
  expect scene.queue.cutoff() == Cutoff.at(at(0, u8(group)))
}

test "one time that's far ahead stops the queue's clock" {
  var scene = Scene.new(limit: 10)
  expect scene.take(1h) == "none"
  scene.fill(["a"], 0s)
  expect scene.take(10m) == "a"
  (traffic, late) = scene.end_interval(10m)
  expect late == "" and traffic.started == 1 and traffic.delay == 0s
}

test "the earliest and latest times can be passed" {
  var queue = RequestQueue<Text>.new(limit: Int.max_value(), longest_wait: 1h)
  _ = queue.offer("a", at(0, 0), MonotonicTime.distant_past())
  _ = queue.offer("x", :exempt, MonotonicTime.distant_past())
  (request, late) = queue.take(MonotonicTime.distant_future())
  expect request == "x" and describe(late) == "a late"
}

unique type Reply { id: Int }

test "it holds values that can't be copied" {
  var queue = RequestQueue<Reply>.new(limit: 1, longest_wait: 1s)
  _ = queue.offer(Reply { id: 1 }, at(0, 0), after(0s))
  expect queue.offer(Reply { id: 2 }, at(0, 1), after(0s))[0].request.id == 1
  expect queue.set_limit(2, after(0s)).is_empty()
  _ = queue.offer(Reply { id: 3 }, at(0, 0), after(0s))
  expect queue.set_limit(1, after(0s))[0].request.id == 3
  expect queue.take(after(0s)).0?.id == 2
}

locked port Requests = RequestQueue<Int>

test "cores that share a queue get each request back exactly once" {
  simulate(only: [], () => with Requests = RequestQueue<Int>.new(limit: 2, longest_wait: 1s) {
    by_core = cores.map([0, 1, 2], core => {
      now = after(600ms * core)
      var turned_away = Requests.offer(core, at(0, u8(core)), now)
      turned_away.append(Requests.offer(core + 3, at(1, 0), now))
      (taken, late) = Requests.take(now)
      turned_away.append(late)
      turned_away.append(Requests.end_interval(now).1)
      var back = turned_away.map(away => away.request)
      if taken is some(request) { back.push(request) }
      back
    })

    left = Requests.end_interval(after(1h)).1.map(away => away.request)
    expect (by_core.flat_map(back => back) + left).sorted() == [0, 1, 2, 3, 4, 5]
    expect Requests.size() == 0
  })
}

test "a shared queue's limit reads as it was last set" {
  with Requests = RequestQueue<Int>.new(limit: 2, longest_wait: 1s) {
    expect Requests.current_limit() == 2
    for limit in [Int.max_value(), 1] {
      expect Requests.set_limit(limit, after(0s)).is_empty()
      expect Requests.current_limit() == limit
    }
  }
}

test "cores that set a shared queue's limit as others use it lose no request" {
  simulate(only: [], () => with Requests = RequestQueue<Int>.new(limit: 6, longest_wait: 1s) {
    by_core = cores.map([0, 1, 2], core => {
      now = after(600ms * core)
      var turned_away = Requests.offer(core, at(0, u8(core)), now)
      turned_away.append(Requests.offer(core + 3, at(1, 0), now))
      turned_away.append(Requests.set_limit(core + 1, now))
      expect Requests.current_limit() <= 3 and Requests.size() <= 3
      (taken, late) = Requests.take(now)
      var back = (turned_away + late).map(away => away.request)
      if taken is some(request) { back.push(request) }
      back
    })

    expect Requests.size() <= Requests.current_limit()
    (traffic, late) = Requests.end_interval(after(1h))
    left = late.map(away => away.request)
    expect (by_core.flat_map(back => back) + left).sorted() == [0, 1, 2, 3, 4, 5]
    expect traffic.arrived == 6 and traffic.started + traffic.dropped == 6
  })
}
