// Sends a crowd's requests to a simulated service, at an uneven pace.

import random
import shedder { Cutoff, Groups, Rank, Traffic }
import /test/helpers { draw_rank }
import ./queues { Queue }
import ./services { Service, ticks_per_second }

// Who sends the requests. A hot group stands for one user who sends most of them. A mix gives
// the weight of each importance from 0 up, which is spread evenly over its groups.
pub type Crowd = even | hot_group | hot_lowest_group | mix(List<F64>) | runaway(Runaway)

// One group at importance 1, and the requests a second from it and from those above and below it.
// The others are spread evenly, over the rest of that importance and the ones on either side.
pub data Runaway { group: Int, rate: Size, above: Size, below: Size }

pub fn Runaway.total_rate(self) -> Size { @below + @rate + @above }

pub fn Runaway.position(self) -> Int { 256 + @group }

pub fn rank_at(position: Int) -> Rank { :ordinary(u8(position / 256), u8(position % 256)) }

fn Runaway.draw_rank(self, edit rng: random.Rng) -> Rank {
  drawn = rng.below(@total_rate())
  if drawn < @below { return rank_at(rng.below(@position())) }
  if drawn < @below + @rate { return rank_at(@position()) }
  rank_at(rng.between(@position() + 1, 3 * 256 - 1))
}

pub data Simulation<Q: Queue> {
  service: Service<Q>,
  crowd: Crowd = :even,
  groups: Groups = Groups.new("secret"),
  rng: random.Rng = random.new(1),
}

pub fn Simulation.cutoff(self) -> Cutoff { @service.queue.cutoff() }

// Runs one interval a second, in each of which about `rate` requests are made.
pub fn Simulation.run(edit self, seconds: Size, rate: Size) -> List<Traffic> {
  List.filled_by(seconds, _ => @service.run_interval(ticks_per_second, elapsed => {
    count = rate / ticks_per_second + @rng.below(7) - 3
    List.filled_by(count, _ => @crowd.draw_rank(edit @rng, @groups, Moment.epoch() + elapsed))
  }))
}

fn Crowd.draw_rank(self, edit rng: random.Rng, groups: Groups, now: Moment) -> Rank {
  match self {
    // A tenth of the requests are important.
    :even => {
      importance: u8 = if rng.below(10) == 0 { 200 } else { 10 }
      groups.rank(importance, "user {rng.below(5000)}", now)
    }
    :hot_group => if rng.below(100) < 60 { :ordinary(10, 200) } else { draw_rank(edit rng, 10) }
    :hot_lowest_group => match rng.below(21) {
      0..=11 => :ordinary(10, 0)
      12 | 13 => draw_rank(edit rng, 10)
      else => draw_rank(edit rng, 200)
    }
    :mix(weights) => {
      importance = rng.weighted(weights) else panic("a mix has some weight")
      draw_rank(edit rng, u8(importance))
    }
    :runaway(runaway) => runaway.draw_rank(edit rng)
  }
}
