// A receiver's credit for grants, which it earns at the rate of its pace, up to a cap.

import ./settings { Count, Rate, Slack }
import ./wire { header_size }

// The highest rate earns less than 2^123 bits in the longest Duration.
type Bits = i128

pub type Pacer {
  pub readonly rate: Rate? = none,
  // The latest time that has been given. It's kept without a pace too, since one may be set later.
  pub readonly clock: MonotonicTime = MonotonicTime.distant_past(),
  pub readonly credit: Bits = 0,
  pub readonly segment_size: Count,
  pub readonly slack: Slack,
  // The grants that have been paid for since the rate last changed.
  pub readonly expenses: ProofOnly<List<Expense>> = proof_only([]),
}
  claim if @rate is some(rate) { 0 <= @credit <= @budget(rate, 0s) } else { @expenses.is_empty() }
  // No run of grants costs more than the cap, plus what's earned from its first to its last.
  claim if @rate is some(rate) {
    every last in 0..@expenses.size {
      every first in 0..=last {
        total(@expenses[first..last + 1])
          <= @budget(rate, @expenses[last].time - @expenses[first].time)
      }
    }
  }
  // That would still be so if all the credit were spent now.
  claim if @rate is some(rate) {
    every first, expense in @expenses {
      total(@expenses[first..]) + @credit <= @budget(rate, @clock - expense.time)
    }
  }

// A grant for a segment of `length` bytes.
pub data Expense { time: MonotonicTime, length: Int }

pub fn Pacer.new(rate: Rate?, segment_size: Count, slack: Slack) -> Pacer {
  claim never panics
  claim result.rate == rate and result.segment_size == segment_size and result.slack == slack
  claim result.clock == MonotonicTime.distant_past() and result.expenses.is_empty()
  claim if rate is some(first) { result.credit == result.budget(first, 0s) }

  var pacer = Pacer { segment_size, slack }
  pacer.set_rate(pacer.clock, rate)
  pacer
}

pub fn Pacer.set_rate(edit self, now: MonotonicTime, rate: Rate?) {
  claim has_changed_rate(old self, self, now, rate)

  @earn_until(now)
  if rate is some(new_rate) {
    @credit = if @rate is none { @cap(new_rate) } else { min(@credit, @cap(new_rate)) }
  }

  @expenses = proof_only(if rate == @rate { @expenses } else { [] })
  @rate = rate
}

pub inline fn Pacer.earn_until(edit self, now: MonotonicTime) {
  claim has_earned(old self, self, now)

  if now <= @clock { return }
  if @rate is some(rate) {
    @credit = min(@credit + earnings(rate, now - @clock), @cap(rate))
  }

  @clock = now
}

pub inline fn Pacer.allows_grant(self) -> Bool {
  claim result == @is_ready_at(@clock)

  rate = @rate else return true
  rate > 0 and @credit >= cost(@segment_size)
}

// Pays for a grant of a segment that has this many bytes.
pub fn Pacer.pay(edit self, length: Int) {
  proved require @rate is not none and @allows_grant() and 0 <= length <= @segment_size
  claim has_paid(old self, self, length)

  @credit -= cost(length)
  @expenses = proof_only(@expenses + [Expense { time: @clock, length }])
}

// Returns when the credit will allow a grant, or none if it already does or waiting won't help.
pub fn Pacer.ready_time(self) -> MonotonicTime? {
  claim if result is some(time) { @becomes_ready_at(time) } else { @rate == 0 or @allows_grant() }

  rate = try @rate
  if rate == 0 or @allows_grant() { return none }
  shortfall = cost(@segment_size) - @credit
  wait = Int.of((shortfall + rate - 1) / rate) else return MonotonicTime.distant_future()
  @clock + wait * 1us
}

fn Pacer.cap(self, rate: Rate) -> Bits { cost(@segment_size) + earnings(rate, @slack) }

fn cost(length: Int) -> Bits { (i128(length) + header_size) * 8 }

fn earnings(rate: Rate, span: Duration) -> Bits { i128(rate) * span.micros() }

spec fn packet_bits(length: Int) -> Int { 8 * (header_size + length) }

spec fn total(expenses: [Expense]) -> Int { expenses.sum(expense => packet_bits(expense.length)) }

// The cap, plus what a span of time earns.
pub spec fn Pacer.budget(self, rate: Rate, span: Duration) -> Int {
  packet_bits(@segment_size) + rate * @slack.micros() + rate * span.micros()
}

// What the credit will be at a time, if none is spent first.
spec fn Pacer.credit_at(self, rate: Rate, time: MonotonicTime) -> Int {
  min(@credit + rate * max(0, (time - @clock).micros()), @budget(rate, 0s))
}

// Whether the pace will allow a grant at a time, if none is sent first.
pub spec fn Pacer.is_ready_at(self, time: MonotonicTime) -> Bool {
  if @rate is some(rate) {
    rate > 0 and @credit_at(rate, time) >= packet_bits(@segment_size)
  } else {
    true
  }
}

// A grant has to wait for credit until just this time. It's the end of time if that comes first.
pub spec fn Pacer.becomes_ready_at(self, time: MonotonicTime) -> Bool {
  @rate != 0
    and not @is_ready_at(@clock)
    and (@is_ready_at(time) or time == MonotonicTime.distant_future())
    and every sooner: MonotonicTime { sooner >= time or not @is_ready_at(sooner) }
}

pub spec fn has_earned(before: Pacer, after: Pacer, now: MonotonicTime) -> Bool {
  has_same_settings(before, after)
    and after.rate == before.rate
    and after.clock == max(before.clock, now)
    and after.expenses == before.expenses
    and if before.rate is some(rate) { after.credit == before.credit_at(rate, now) }
}

pub spec fn has_paid(before: Pacer, after: Pacer, length: Int) -> Bool {
  has_same_settings(before, after)
    and after.rate == before.rate
    and after.clock == before.clock
    and after.credit == before.credit - packet_bits(length)
    and 0 <= length <= before.segment_size
    and after.expenses == before.expenses + [Expense { time: before.clock, length }]
}

// Credit is earned at the old rate and cut to the new cap, or starts there if there was no pace.
pub spec fn has_changed_rate(before: Pacer, after: Pacer, now: MonotonicTime, rate: Rate?) -> Bool {
  has_same_settings(before, after)
    and after.rate == rate
    and after.clock == max(before.clock, now)
    and (if rate == before.rate {
      after.expenses == before.expenses
    } else {
      after.expenses.is_empty()
    })
    and if rate is some(new_rate) {
      cap = before.budget(new_rate, 0s)
      after.credit
        == if before.rate is some(was) { min(before.credit_at(was, now), cap) } else { cap }
    }
}

spec fn has_same_settings(before: Pacer, after: Pacer) -> Bool {
  after.segment_size == before.segment_size and after.slack == before.slack
}
