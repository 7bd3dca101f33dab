must not panic

import ./rank { Position, Rank }

// A line through the ranks. Requests below it are refused. There's no line above the exempt rank,
// so no cutoff can refuse that one.
pub type Cutoff { internal position: Position }

pub Cutoff is Equal

// The cutoff that admits everything.
pub fn Cutoff.open() -> Cutoff {
  claim every rank: Rank { result.admits(rank) }

  Cutoff { position: 0 }
}

// The cutoff that admits `lowest` and all that's above it.
pub fn Cutoff.at(lowest: Rank) -> Cutoff {
  claim every rank: Rank { result.admits(rank) == not rank.is_below(lowest) }

  Cutoff { position: lowest.position() }
}

pub fn Cutoff.lowest_admitted(self) -> Rank {
  claim Cutoff.at(result) == self

  Rank.at_position(@position)
}

pub fn Cutoff.admits(self, rank: Rank) -> Bool {
  claim if rank is :exempt { result }

  rank.position() >= @position
}

// The cutoff for work that needs both of two services.
pub fn Cutoff.stricter(self, other: Cutoff) -> Cutoff {
  claim every rank: Rank {
    result.admits(rank) == (@admits(rank) and other.admits(rank))
  }

  Cutoff { position: max(@position, other.position) }
}

// The cutoff for work that can use either of two services, such as replicas.
pub fn Cutoff.looser(self, other: Cutoff) -> Cutoff {
  claim every rank: Rank { result.admits(rank) == (@admits(rank) or other.admits(rank)) }

  Cutoff { position: min(@position, other.position) }
}

// A cutoff is written as the lowest rank that it admits.
pub Cutoff is Shown, FromText {
  fn text(self) -> Text { @lowest_admitted().text() }

  fn read(text: Str) -> Cutoff? { Cutoff.at(try Rank.read(text)) }
}

pub proof fn lower_ranks_are_refused_first(cutoff: Cutoff, lower: Rank, higher: Rank) {
  require lower.is_below(higher)

  claim if cutoff.admits(lower) { cutoff.admits(higher) }
}

pub proof fn only_ranks_below_the_cutoff_are_refused(cutoff: Cutoff, rank: Rank) {
  claim cutoff.admits(rank) == not rank.is_below(cutoff.lowest_admitted())
}
