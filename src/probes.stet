// A sender's timers for probing. There's usually just one, which then needs no heap.

import ./wire { Address, MessageId }

pub data ProbeTimer { due: MonotonicTime, destination: Address, message: MessageId }

pub type Probes = unset | single(ProbeTimer) | several(Heap<ProbeTimer>)

pub inline fn Probes.next_due(self) -> MonotonicTime? {
  match self {
    :unset => none
    :single(timer) => timer.due
    :several(timers) => timers.peek()?.due
  }
}

pub fn Probes.add(edit self, timer: ProbeTimer) {
  match edit self {
    :unset => self = :single(timer)
    :single(first) => {
      var timers = Heap<ProbeTimer>()
      timers.push(first, is_sooner)
      timers.push(timer, is_sooner)
      self = :several(timers)
    }
    :several(timers) => timers.push(timer, is_sooner)
  }
}

// Removes and returns the first timer, if its time has come.
pub fn Probes.pop_due(edit self, now: MonotonicTime) -> ProbeTimer? {
  if (try @next_due()) > now { return none }
  if edit self is :several(timers) { return timers.pop(is_sooner) }
  if replace(edit self, :unset) is :single(timer) { timer } else { none }
}

fn is_sooner(a: ProbeTimer, b: ProbeTimer) -> Bool { a.due < b.due }
