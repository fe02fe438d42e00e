// Times the grants of a paced receiver.

import incast { Header, Rate, Receiver, Settings }
import ../src/helpers { at }
import ./collector { Collector, opening }

// A full segment costs 1,000 bits, each microsecond earns 100, and the cap is 1,100.
const paced = Settings {
  segment_size: 84,
  burst_segments: 1,
  oldest_every: 3,
  timeout: 1ms,
  pace: 100,
}

// Notes when a collector sends each packet. Its times are in microseconds.
type Caller {
  collector: Collector,
  // Otherwise it asks for packets every microsecond.
  sleeps_until_deadline: Bool,
  now: Int = 0,
  grants: List<Header> = [],
  grant_times: List<Int> = [],
  receipt_times: List<Int> = [],
}

// Starts with the burst of a message of five segments from sender 1.
fn Caller.new(settings: Settings = paced) -> Caller {
  var collector = Collector.new(settings)
  collector.hear(opening(1, 420))
  Caller { collector, sleeps_until_deadline: each(true, false) }
}

fn Caller.ask(edit self, time: Int) {
  for sent in @collector.drain(time * 1us) {
    if sent.kind == :grant {
      @grants.push(sent)
      @grant_times.push(time)
    } else {
      @receipt_times.push(time)
    }
  }
}

// Asks for packets from now until just before `end`.
fn Caller.run_to(edit self, end: Int) {
  while @now < end {
    @ask(@now)
    expect @deadline() > @now
    @now = if @sleeps_until_deadline { min(@deadline(), end) } else { @now + 1 }
  }
}

fn Caller.set_pace_at(edit self, time: Int, rate: Rate?) {
  @run_to(time)
  @collector.receiver.set_pace(at(time * 1us), rate)
  expect @collector.receiver.pace() == rate
}

fn Caller.deadline(self) -> Int {
  deadline = @collector.receiver.next_deadline() else panic("a message is unfinished")
  (deadline - at(0s)).micros()
}

fn Caller.segments(self) -> List<u32> { @grants.map(grant => grant.segment) }

test "each grant goes at the first microsecond that the credit covers a segment" {
  var caller = Caller.new()
  for (time, deadline) in [(0, 9), (9, 19), (19, 29), (29, 1000)] {
    caller.run_to(time + 1)
    expect caller.deadline() == deadline
  }

  expect caller.grant_times == [0, 9, 19, 29] and caller.segments() == [1, 2, 3, 4]
}

test "a longer slack lets more grants go at once" {
  var caller = Caller.new(Settings { ..paced, slack: 25us })
  caller.run_to(100)
  expect caller.grant_times == [0, 0, 0, 5]
}

test "a receiver at its limit isn't woken for credit, and saves up no more than the cap" {
  var caller = Caller.new(Settings { ..paced, grant_limit: 2 })
  caller.run_to(10)
  expect caller.deadline() == 1000

  caller.run_to(500)
  for position in 0..2 { caller.collector.answer(caller.grants[position]) }
  caller.run_to(600)
  expect caller.grant_times == [0, 9, 500, 509]
}

test "a small grant costs less but waits for a full segment's credit, and no turn is used up" {
  var caller = Caller.new()
  for source in 2..=5 { caller.collector.hear(opening(u32(source), 9, :trimmed)) }
  caller.run_to(100)
  expect caller.grants.map(grant => grant.destination) == [2, 3, 1, 4, 5, 1, 1, 1]
  expect caller.grant_times == [0, 3, 7, 17, 21, 25, 35, 45]
}

test "a trim isn't refunded, and an arrival and its receipt are free" {
  var caller = Caller.new()
  caller.run_to(2)
  caller.collector.answer(caller.grants[0], :trimmed)
  caller.run_to(3)
  expect caller.collector.hear(opening(2, 9)) is not none
  caller.run_to(100)
  expect caller.receipt_times == [3]
  expect caller.grant_times == [0, 9, 19, 29, 39] and caller.segments() == [1, 1, 2, 3, 4]
}

test "a pace can be changed, paused and removed" {
  var caller = Caller.new()
  caller.set_pace_at(4, 10)
  caller.set_pace_at(100, 0)
  caller.run_to(200)
  expect caller.deadline() == 1000

  caller.set_pace_at(300, 100)
  caller.set_pace_at(307, none)
  caller.run_to(400)
  expect caller.grant_times == [0, 54, 306, 307]
}

test "setting the same rate again changes nothing" {
  var caller = Caller.new()
  for time in 0..100 { caller.set_pace_at(time, 100) }
  expect caller.grant_times == [0, 9, 19, 29]
}

test "a grant lapses during a pause, and its trial waits for credit and is paid for" {
  var caller = Caller.new()
  caller.set_pace_at(1, 0)
  caller.run_to(1000)
  expect caller.collector.receiver.lapsed_grants == 0
  caller.run_to(1001)
  expect caller.collector.receiver.lapsed_grants == 1

  caller.set_pace_at(2000, 100)
  caller.run_to(2010)
  caller.collector.answer(caller.grants[1])
  caller.run_to(2100)
  expect caller.grant_times == [0, 2008, 2018, 2028, 2038] and caller.segments() == [1, 1, 2, 3, 4]
}

test "an earlier time earns nothing, and no stretch of time earns twice" {
  var caller = Caller.new()
  for (time, granted) in [(0, 1), (9, 2), (0, 2), (18, 2), (19, 3)] {
    caller.ask(time)
    expect caller.grants.size == granted
  }
}

test "the highest rate and the longest slack survive a century of idleness" {
  most = Int.max_value()
  var caller = Caller.new(Settings { ..paced, pace: most, slack: most * 1us })
  caller.ask(0)
  expect caller.grant_times == [0, 0, 0, 0]
  caller.ask((36_525 * 24h).micros())
  expect caller.collector.receiver.lapsed_grants == 4
}

expect Receiver.new(0).pace() is none
