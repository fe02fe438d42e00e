// A receiver's credit for grants, which it earns at the rate of its pace, up to a cap.

import ./settings { Count, Rate, Slack }
import ./wire { header_size }

// The highest rate earns less than 2^123 bits in the longest Duration.
type Bits = i128

pub type Pacer {
  pub readonly rate: Rate? = none,
  // The latest time that has been given. It's kept without a pace too, since one may be set later.
  pub readonly clock: MonotonicTime = MonotonicTime.distant_past(),
  pub readonly credit: Bits = 0,
  pub readonly segment_size: Count,
  pub readonly slack: Slack,
}

pub fn Pacer.new(rate: Rate?, segment_size: Count, slack: Slack) -> Pacer {
  var pacer = Pacer { segment_size, slack }
  pacer.set_rate(pacer.clock, rate)
  pacer
}

pub fn Pacer.set_rate(edit self, now: MonotonicTime, rate: Rate?) {
  @earn_until(now)
  if rate is some(new_rate) {
    @credit = if @rate is none { @cap(new_rate) } else { min(@credit, @cap(new_rate)) }
  }

  @rate = rate
}

pub inline fn Pacer.earn_until(edit self, now: MonotonicTime) {
  if now <= @clock { return }
  if @rate is some(rate) {
    @credit = min(@credit + earnings(rate, now - @clock), @cap(rate))
  }

  @clock = now
}

pub inline fn Pacer.allows_grant(self) -> Bool {
  rate = @rate else return true
  rate > 0 and @credit >= cost(@segment_size)
}

// Pays for a grant of a segment that has this many bytes.
pub fn Pacer.pay(edit self, length: Int) { @credit -= cost(length) }

// Returns when the credit will allow a grant, or none if it already does or waiting won't help.
pub fn Pacer.ready_time(self) -> MonotonicTime? {
  rate = try @rate
  if rate == 0 or @allows_grant() { return none }
  shortfall = cost(@segment_size) - @credit
  wait = Int.of((shortfall + rate - 1) / rate) else return MonotonicTime.distant_future()
  @clock + wait * 1us
}

fn Pacer.cap(self, rate: Rate) -> Bits { cost(@segment_size) + earnings(rate, @slack) }

fn cost(length: Int) -> Bits { (i128(length) + header_size) * 8 }

fn earnings(rate: Rate, span: Duration) -> Bits { i128(rate) * span.micros() }
