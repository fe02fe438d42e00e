// A receiver's credit, as the rules word it. It finds the end of a wait by searching.

import incast { Rate, Settings, header_size }

pub type Pacer {
  settings: Settings,
  pub readonly rate: Rate?,
  credit: i128 = 0,
  latest: MonotonicTime = MonotonicTime.distant_past(),
}

pub fn Pacer.new(settings: Settings) -> Pacer {
  pacer = Pacer { settings, rate: settings.pace }
  Pacer { ..pacer, credit: pacer.cap() }
}

pub fn Pacer.pass_time(edit self, now: MonotonicTime) {
  (@credit, @latest) = (@credit_at(now), max(@latest, now))
}

pub fn Pacer.change(edit self, now: MonotonicTime, rate: Rate?) {
  @pass_time(now)
  had_a_pace = replace(edit @rate, rate) is not none
  if not had_a_pace or @credit > @cap() { @credit = @cap() }
}

pub fn Pacer.charge(edit self, payload_size: Int) { @credit -= packet_bits(payload_size) }

pub fn Pacer.is_open(self) -> Bool { @is_open_at(@latest) }

// Returns the first later microsecond at which a grant can go, or else the end of time.
pub fn Pacer.opening_time(self) -> MonotonicTime {
  var closed = @latest, open = MonotonicTime.distant_future()
  while open - closed > 1us {
    middle = closed + (open - closed) / 2
    if @is_open_at(middle) { open = middle } else { closed = middle }
  }

  open
}

fn Pacer.is_open_at(self, time: MonotonicTime) -> Bool {
  @rate is none or (@rate != 0 and @credit_at(time) >= packet_bits(@settings.segment_size))
}

fn Pacer.credit_at(self, time: MonotonicTime) -> i128 {
  min(@cap(), @credit + @earned_in(max(0s, time - @latest)))
}

fn Pacer.cap(self) -> i128 {
  packet_bits(@settings.segment_size) + @earned_in(@settings.slack)
}

fn Pacer.earned_in(self, span: Duration) -> i128 { i128(span.micros()) * (@rate else 0) }

fn packet_bits(payload_size: Int) -> i128 { 8 * header_size + 8 * i128(payload_size) }
