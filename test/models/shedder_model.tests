// Compares a shedder with a plain model of the rules in RULES.md, over long drawn runs of calls.
// The model keeps lists where the shedder keeps totals, and shares no code with it.

import random
import shedder { Cutoff, Settings, Shedder, Traffic }
import /test/helpers { pick }
import ./model_rank { Place, exempt, rank_of }

const lowest: Place = (0, 0)

fn just_above(place: Place) -> Place {
  if place.1 == 255 { (place.0 + 1, 0) } else { (place.0, place.1 + 1) }
}

type Model {
  settings: Settings,
  lowest_admitted: Place = lowest,
  arrivals: List<Place> = [],
  delays: List<Int> = [],
  drops: Int = 0,
  importances: Set<Int> = Set(),

  // The arrivals of each group from the last interval that admitted it.
  last_admitted: List<Place> = [],

  // How many requests started in each interval of the latest overload.
  latest_overload: List<Int> = [],
  calm_intervals: Int = 0,

  // For each interval since the last calm one, whether it was lossy or overloaded.
  troubles: List<Bool> = [],
  stride: Int = 1,

  // Where the latest calm interval moved the cutoff from, and to.
  calm_move: (Place, Place) = (lowest, lowest),

  // The group that was held last, how many holds in a row it has had, and how many calm intervals
  // have passed since the last of those began.
  remembered: Place? = none,
  times_held: Int = 0,
  time_served: Int = 0,
  is_released_early: Bool = false,
}

fn Model.admit(edit self, place: Place) -> Bool {
  @arrivals.push(place)
  if place != exempt { @importances.add(place.0) }
  place >= @lowest_admitted
}

fn Model.end_interval(edit self) -> Traffic {
  cutoff = @lowest_admitted
  admitted = @arrivals.count(place => place >= cutoff)
  started = @delays.size
  delay: Duration? = if started == 0 { none } else { @delays.sum() / started * 1us }
  is_lossy = @drops * 100 > @settings.tolerance_percent * (@drops + started)
  is_loss_sustained = is_lossy and @troubles.has(true)
  @troubles.push(is_lossy)
  excess = max((delay else 0s) - @settings.target_delay, 0s)
  prompt = @delays.count(micros => micros * 1us <= @settings.target_delay)
  is_delay_excused = excess > 0s and prompt > 0 and started + prompt > admitted
  is_burst_left_over = is_delay_excused and started + @drops < admitted
  if (excess > 0s and not is_delay_excused) or (is_loss_sustained and started > 0) {
    @shed(admitted, started, excess)
  } else if not is_lossy and not is_burst_left_over and (started > 0 or admitted == 0) {
    @let_back_in(admitted)
  }

  traffic = Traffic {
    arrived: @arrivals.size,
    admitted,
    started,
    delay,
    dropped: @drops,
    is_loss_sustained,
    is_delay_excused,
  }

  @last_admitted.retain(place => place < cutoff)
  @last_admitted.extend(@arrivals.filter(place => place >= cutoff))
  @arrivals.clear()
  @delays.clear()
  @drops = 0
  traffic
}

fn Model.shed(edit self, admitted: Int, started: Int, excess: Duration) {
  drain = @settings.drain_time
  for_backlog = started * min(excess, drain / 2).micros() / drain.micros()
  var needed = 0
  while admitted - needed > started - for_backlog
      and needed * 100 < admitted * @settings.max_shed_percent {
    needed += 1
  }

  candidates = @arrivals.filter(place => @lowest_admitted <= place and place < exempt).sorted()
  if candidates.first_items(needed).last() is some(last) { @lowest_admitted = just_above(last) }

  flooding = candidates.filter(place => {
    sent = @arrivals.count(other => other == place)
    was_let_in = @calm_move.1 <= place and place < @calm_move.0
    was_let_in and place < @lowest_admitted and sent >= 50 and F64(sent) > F64(admitted) / 4.0
  })

  if flooding.last() is some(highest) {
    @times_held = if @remembered == highest { @times_held + 1 } else { 1 }
    @remembered = highest
    @time_served = 0
    @is_released_early = false
  }

  if @calm_intervals > 0 { @latest_overload.clear() }
  @latest_overload.push(started)
  @troubles.push(true)
  @calm_intervals = 0
  @stride = 1
}

fn Model.is_held(self, place: Place) -> Bool {
  length = [8, 16, 32, 64].get(@times_held - 1) else 128
  @remembered == place and @time_served < length and not @is_released_early
}

fn Model.let_back_in(edit self, admitted: Int) {
  capacity = @latest_overload.max() else 0
  unused = capacity - admitted
  room = max(admitted * @settings.growth_percent / 100, unused / 2)
  if 1 <= @arrivals.count(place => @remembered == place) <= room { @is_released_early = true }

  // The groups that are waiting to get back in, with the next in line last.
  var line = List<Place>()
  for importance in @importances.keys().sorted() {
    for group in 0..256 {
      if (importance, group) < @lowest_admitted { line.push((importance, group)) }
    }
  }

  var expected = 0
  for turn in 0..@stride {
    next = line.last() else break
    if @is_held(next) { break }
    arrived = @arrivals.count(place => place == next)
    last_size = @last_admitted.count(place => place == next)
    expected += max(arrived, if @is_near(next) { @cut_to_size(last_size) } else { last_size })
    if turn > 0 and expected > room { break }
    _ = line.pop()
  }

  before = @lowest_admitted
  @lowest_admitted = if line.last() is some(next) { just_above(next) } else { lowest }
  @calm_move = (before, @lowest_admitted)
  @time_served += 1
  if @remembered is some(place) and place >= before { @remembered = none }
  @troubles.clear()
  @calm_intervals += 1
  @stride = min(if unused * 10 > capacity { @stride * 2 } else { @stride + 1 }, 256)
}

// Whether letting in a refused group would at most double, plus one, the groups that are in of the
// importance just below the cutoff.
fn Model.is_near(self, place: Place) -> Bool {
  (importance, group) = @lowest_admitted
  if group == 0 { return place == (importance - 1, 255) }
  place.0 == importance and 256 - place.1 <= 2 * (256 - group) + 1
}

// What a near group's last size counts for, given how its importance is doing now.
fn Model.cut_to_size(self, last_size: Int) -> Int {
  (importance, group) = @lowest_admitted
  if group == 0 { return 0 }
  sent = @arrivals.filter(place => place.0 == importance)
  if sent.is_empty() { return last_size }
  min(last_size, sent.count(place => place.1 >= group) / (256 - group))
}

type Weather = overloaded | borderline | calm | stalled | silent

// The shape of the traffic for a stretch of intervals.
type Spell { weather: Weather, arrivals: Int, capacity: Int, refuses_early: Bool, drops: Int = 0 }

// Makes each call on both the shedder and the model, and expects the same answer.
type Run { gate: Shedder, model: Model, importances: List<Int>, rng: random.Rng }

fn Run.new(seed: u64) -> Run {
  var rng = random.new(seed)
  settings = Settings {
    target_delay: pick(edit rng, [0s, 20ms, 20ms, 1s]),
    drain_time: pick(edit rng, [1us, 333_333us, 2s, 2s, 1h]),
    max_shed_percent: pick(edit rng, [1, 33, 50, 50, 100]),
    growth_percent: pick(edit rng, [1, 5, 5, 40, 100]),
    tolerance_percent: pick(edit rng, [0, 2, 2, 50, 100]),
  }

  importances = rng.sample([0, 1, 2, 100, 254, 255], rng.between(1, 4))
  Run { gate: Shedder.new(settings), model: Model { settings }, importances, rng }
}

// Requests gather around the cutoff and in the end groups, where the ties and the edges are.
fn Run.draw_place(edit self) -> Place {
  importance = pick(edit @rng, @importances)
  match @rng.below(10) {
    0 => exempt
    1 => (importance, pick(edit @rng, [0, 255]))
    2 | 3 => (importance, (@model.lowest_admitted.1 + @rng.between(-3, 2)).floor_mod(256))
    else => (importance, @rng.below(256))
  }
}

fn Run.draw_delay(edit self, weather: Weather) -> Int {
  target = @gate.settings.target_delay.micros()
  match weather {
    :overloaded => target + @rng.below(pick(edit @rng, [10, 100_000, 3_000_000]))
    :borderline => max(target + @rng.between(-1, 3), 0)
    :calm | :stalled | :silent => @rng.between(0, target)
  }
}

fn Run.arrive(edit self, place: Place, spell: Spell) {
  if spell.refuses_early and place < @model.lowest_admitted { return }
  expect @gate.admit(rank_of(place)) == @model.admit(place)
}

fn Run.interval(edit self, spell: Spell) {
  var arrivals = if spell.weather is :silent { 0 } else { spell.arrivals }
  var starts = if spell.weather is :stalled | :silent { 0 } else { @rng.between(1, spell.capacity) }
  while arrivals + starts > 0 {
    if @rng.below(arrivals + starts) < arrivals {
      arrivals -= 1
      @arrive(@draw_place(), spell)
    } else {
      starts -= 1
      micros = @draw_delay(spell.weather)
      @gate.report_delay(micros * 1us)
      @model.delays.push(micros)
    }
  }

  for _ in 0..@rng.between(0, spell.drops) {
    @gate.report_drop()
    @model.drops += 1
  }

  expect @gate.end_interval() == @model.end_interval()
  expect @gate.cutoff() == Cutoff.at(rank_of(@model.lowest_admitted))
}

// Each spell has up to one of `drops` in each of its intervals.
fn Run.sixty_spells(edit self, drops: [Int]) {
  for _ in 0..60 {
    spell = Spell {
      weather: pick(edit @rng, Weather.all),
      arrivals: @rng.below(pick(edit @rng, [4, 30, 120])),
      capacity: pick(edit @rng, [1, 10, 100]),
      refuses_early: @rng.chance(0.3),
      drops: pick(edit @rng, drops),
    }

    for _ in 0..pick(edit @rng, [1, 1, 1, 2, 3, 12]) { @interval(spell) }
  }
}

test "a shedder agrees with a plain model through 60 spells of traffic" (seed: u64) {
  var run = Run.new(seed)
  run.sixty_spells(drops: [0])
}

test "a shedder agrees with the model when some of those spells drop requests" (seed: u64) {
  var run = Run.new(seed)
  run.sixty_spells(drops: [0, 0, 1, 3, 100])
}

// Up to three groups send a number of requests that's near the limits for a hold. An interval that
// admits one of them is mostly overloaded, and any other is mostly calm.
test "a shedder agrees with the model while hot groups come and go" (seed: u64) {
  var run = Run.new(seed)
  importance = pick(edit run.rng, run.importances)
  hot_groups = run.rng.sample([0, 1, 2, 3, 128, 254, 255], run.rng.between(1, 3))
  for _ in 0..6 {
    hot = hot_groups.map(group => ((importance, group), pick(edit run.rng, [2, 49, 50, 60, 90])))
    arrivals = pick(edit run.rng, [0, 20, 100, 150])
    capacity = pick(edit run.rng, [10, 100, 400])
    refuses_early = run.rng.chance(0.5)
    for _ in 0..pick(edit run.rng, [5, 40, 200]) {
      is_flooded = hot.any(((place, sent)) => sent > 2 and place >= run.model.lowest_admitted)
      usual: Weather = if is_flooded { :overloaded } else { :calm }
      weather = if run.rng.chance(0.05) { pick(edit run.rng, Weather.all) } else { usual }
      spell = Spell { weather, arrivals, capacity, refuses_early }
      for (place, sent) in hot {
        for _ in 0..sent { run.arrive(place, spell) }
      }

      run.interval(spell)
    }
  }
}
