// A sender's queue of bursts and bare headers that are waiting for the link. It keeps a burst as
// one run, and its newest run inline, so a lone burst needs no allocation.

import ./wire { Address, Kind, MessageId, no_grant }

pub data Queued {
  kind: Kind,
  destination: Address,
  message: MessageId,
  segment: u32 = 0,
  grant: u64 = no_grant,
  is_protected: Bool = false,
}

// The `count` packets that end with `last`. Their segments rise by one.
type Run { last: Queued, count: Size }
  claim @count <= @last.segment + 1

pub type Outbox { newest: Run, earlier: Deque<Run> = Deque() }
  claim every run in @earlier { run.count > 0 and @newest.count > 0 }

pub fn Outbox.new() -> Outbox {
  claim result.is_empty() and every queued: Queued { not result.holds(queued) }

  Outbox { newest: Run { last: Queued { kind: :probe, destination: 0, message: 0 }, count: 0 } }
}

pub fn Outbox.is_empty(self) -> Bool { @newest.count == 0 }

pub fn Outbox.push(edit self, queued: Queued) {
  claim never panics
  claim every other: Queued {
    @holds(other) == ((old self).holds(other) or other == queued)
  }

  @start(Run { last: queued, count: 1 })
}

// Queues a message's first `count` segments.
pub fn Outbox.push_burst(edit self, destination: Address, message: MessageId, count: u32) {
  require count > 0

  claim never panics
  claim every other: Queued {
    is_in_burst = other.segment < count
      and other == Queued { kind: :payload, destination, message, segment: other.segment }
    @holds(other) == ((old self).holds(other) or is_in_burst)
  }

  @start(Run { last: Queued { kind: :payload, destination, message, segment: count - 1 }, count })
}

pub inline fn Outbox.pop(edit self) -> Queued {
  require not @is_empty()

  claim never panics
  claim every queued: Queued {
    (old self).holds(queued) == (@holds(queued) or queued == result)
  }

  claim every id: MessageId {
    every segment: u32 {
      @permits(id, segment) == (old self).permits(id, segment) - Int(result.carries(id, segment))
    }
  }

  var first = @earlier.pop_front() else return @newest.pop()
  queued = first.pop()
  if first.count > 0 { @earlier.push_front(first) }
  queued
}

inline fn Outbox.start(edit self, run: Run) {
  proved require run.count > 0

  if @newest.count > 0 { @earlier.push_back(@newest) }
  @newest = run
}

inline fn Run.pop(edit self) -> Queued {
  proved require @count > 0
  claim never panics
  claim @count == old @count - 1 and @last == old @last
  claim every queued: Queued {
    (old self).holds(queued) == (@holds(queued) or queued == result)
  }

  claim every id: MessageId {
    every segment: u32 {
      Int(@carries(id, segment))
        == Int((old self).carries(id, segment)) - Int(result.carries(id, segment))
    }
  }

  @count -= 1
  Queued { ..@last, segment: u32(@last.segment - @count) }
}

// How many times a segment's payload is queued.
pub spec fn Outbox.permits(self, message: MessageId, segment: u32) -> Int {
  @earlier.count(run => run.carries(message, segment)) + Int(@newest.carries(message, segment))
}

pub spec fn Queued.carries(self, message: MessageId, segment: u32) -> Bool {
  @kind == :payload and @message == message and @segment == segment
}

spec fn Run.carries(self, message: MessageId, segment: u32) -> Bool {
  @last.kind == :payload and @last.message == message and 0 <= @last.segment - segment < @count
}

pub spec fn Outbox.holds(self, queued: Queued) -> Bool {
  @newest.holds(queued) or any run in @earlier { run.holds(queued) }
}

spec fn Run.holds(self, queued: Queued) -> Bool {
  0 <= @last.segment - queued.segment < @count
    and queued == Queued { ..@last, segment: queued.segment }
}
