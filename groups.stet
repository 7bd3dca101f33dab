must not panic

import sha256
import siphash
import ./rank { Group, Importance, Rank }

pub type Period = Duration where it > 0s

// The last Moment, some 18,000 years after 1970. Any later time is clamped to it.
const last_micros = 1 << 59

// Deals users into groups, and deals them again each period, so that nobody stays last in line.
// Machines with the same secret and period agree on the groups without talking to each other.
pub type Groups { key: [u8; 16], pub readonly period: Period }

// Anyone who knows the secret can pick a user name that lands in a high group.
pub fn Groups.new(secret: [u8], period: Period = 1h) -> Groups {
  claim result.period == period

  digest = sha256.sha256(secret)
  var key: [u8; 16] = [0; 16]
  key.copy_from(digest[..16])
  Groups { key, period }
}

pub fn Groups.rank(self, importance: Importance, user: [u8], now: Moment) -> Rank {
  claim result == :ordinary(importance, @group_of(user, now))

  :ordinary(importance, @group_of(user, now))
}

pub fn Groups.group_of(self, user: [u8], now: Moment) -> Group {
  round = now.micros().floor_div(@period.micros())
  u8.wrap(siphash.siphash13(@key, u64.wrap(round), user))
}

// The first reshuffle after `now`. There's one at each multiple of the period since 1970.
pub fn Groups.next_reshuffle(self, now: Moment) -> Moment {
  claim result - now <= @period
  claim (now < result and result.micros().floor_mod(@period.micros()) == 0)
    or result.micros() == last_micros

  elapsed = now.micros().floor_mod(@period.micros()) * 1us
  now + (@period - elapsed)
}

pub proof fn group_lasts_until_the_reshuffle(
  groups: Groups,
  importance: Importance,
  user: [u8],
  now: Moment,
  later: Moment,
) {
  require now <= later < groups.next_reshuffle(now)

  claim groups.group_of(user, later) == groups.group_of(user, now)
  claim groups.rank(importance, user, later) == groups.rank(importance, user, now)
}

// This states the timetable for itself, so that it doesn't depend on `next_reshuffle`.
pub proof fn rank_lasts_for_a_whole_period(
  groups: Groups,
  importance: Importance,
  user: [u8],
  start: Moment,
  later: Moment,
) {
  require start.micros().floor_mod(groups.period.micros()) == 0
  require start <= later and later - start < groups.period

  claim groups.rank(importance, user, later) == groups.rank(importance, user, start)
}
