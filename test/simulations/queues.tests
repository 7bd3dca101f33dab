// Lets a simulation run on either kind of queue.

import request_queue { RequestQueue, TurnedAway }
import shedder { Cutoff, Rank, Shedder, Traffic }

pub data Request { rank: Rank, sent_at: MonotonicTime }

// These work as a RequestQueue's calls do.
pub trait Queue {
  cutoff(self) -> Cutoff
  size(self) -> Size
  offer(edit self, rank: Rank, now: MonotonicTime) -> List<TurnedAway<Request>>
  take_oldest(edit self, now: MonotonicTime) -> (Request?, List<TurnedAway<Request>>)
  end_interval(edit self, now: MonotonicTime) -> (Traffic, List<TurnedAway<Request>>)
}

pub type PackageQueue { queue: RequestQueue<Request> }

pub fn PackageQueue.new(limit: Int) -> PackageQueue {
  PackageQueue { queue: RequestQueue.new(limit, longest_wait: 1s) }
}

pub PackageQueue is Queue {
  fn cutoff(self) -> Cutoff { @queue.cutoff() }

  fn size(self) -> Size { @queue.size() }

  fn offer(edit self, rank: Rank, now: MonotonicTime) -> List<TurnedAway<Request>> {
    @queue.offer(Request { rank, sent_at: now }, rank, now)
  }

  fn take_oldest(edit self, now: MonotonicTime) -> (Request?, List<TurnedAway<Request>>) {
    @queue.take(now)
  }

  fn end_interval(edit self, now: MonotonicTime) -> (Traffic, List<TurnedAway<Request>>) {
    @queue.end_interval(now)
  }
}

// A plain shedder, in front of a queue that drops newcomers when it's full and doesn't report that.
pub data OwnQueue {
  gate: Shedder = Shedder.new(),
  limit: Size? = none,
  waiting: Deque<Request> = Deque(),
}

pub OwnQueue is Queue {
  fn cutoff(self) -> Cutoff { @gate.cutoff() }

  fn size(self) -> Size { @waiting.size }

  fn offer(edit self, rank: Rank, now: MonotonicTime) -> List<TurnedAway<Request>> {
    request = Request { rank, sent_at: now }
    if not @gate.admit(rank) { return [TurnedAway { request, rank, reason: :refused }] }
    if @waiting.size == @limit { return [TurnedAway { request, rank, reason: :full }] }
    @waiting.push_back(request)
    []
  }

  fn take_oldest(edit self, now: MonotonicTime) -> (Request?, List<TurnedAway<Request>>) {
    oldest = @waiting.pop_front()
    if oldest is some(request) { @gate.report_delay(now - request.sent_at) }
    (oldest, [])
  }

  fn end_interval(edit self, _now: MonotonicTime) -> (Traffic, List<TurnedAway<Request>>) {
    (@gate.end_interval(), [])
  }
}
