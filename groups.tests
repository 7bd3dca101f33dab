const on_the_hour = Moment.from_seconds(500_000 * 3600)

fn deal(groups: Groups, now: Moment, user_count: Size = 100) -> List<Group> {
  List.filled_by(user_count, n => groups.group_of("user {n}", now))
}

// These come from a separate implementation of the hash. If they change, old and new releases will
// disagree while they run side by side.
test "groups are the same on every machine and in every release" {
  groups = Groups.new("secret")
  users = ["ann", "bob", ""]
  expect users.map(user => groups.group_of(user, on_the_hour)) == [81, 70, 97]
  expect users.map(user => groups.group_of(user, on_the_hour + 1h)) == [201, 154, 97]
}

test "groups change exactly at the reshuffle, even before 1970" {
  period = each(1h, 10m)
  start = each(on_the_hour, Moment.epoch(), Moment.epoch() - period)
  groups = Groups.new("secret", period)
  end = start + period
  expect groups.next_reshuffle(start) == end and groups.next_reshuffle(end - 1us) == end
  expect deal(groups, end - 1us) == deal(groups, start)
  expect deal(groups, end) != deal(groups, start)
}

test "a period that outlasts the calendar never reshuffles" {
  groups = Groups.new("secret", Duration.from_seconds(Int.max_value()))
  end = groups.next_reshuffle(on_the_hour)
  expect end.micros() == last_micros
  expect deal(groups, end) == deal(groups, on_the_hour)
}

test "another secret deals other groups" {
  expect deal(Groups.new("one"), on_the_hour) != deal(Groups.new("two"), on_the_hour)
}

test "groups are of about the same size" {
  var sizes = List.filled(256, 0)
  for group in deal(Groups.new("secret"), on_the_hour, 25_600) { sizes[group] += 1 }
  expect sizes.all(size => 60 <= size <= 140)
}

test "a low group in one period says nothing about the next" {
  before = deal(Groups.new("secret"), on_the_hour, 16_000)
  after = deal(Groups.new("secret"), on_the_hour + 1h, 16_000)
  var unlucky_twice = 0
  for user, group in before {
    if group < 64 and after[user] < 64 { unlucky_twice += 1 }
  }

  expect 900 <= unlucky_twice <= 1100  // Chance alone gives a sixteenth.
}

test "a user has one group for requests of any importance" (importance: Importance, user: Text) {
  groups = Groups.new("secret")
  group = groups.group_of(user, on_the_hour)
  expect groups.rank(importance, user, on_the_hour) == :ordinary(importance, group)
}
