// A sender's timers for probing. There's usually just one, which then needs no heap.

import ./wire { MessageId }

// About this many stay in the processor's cache.
const cached_timers = 16_384

pub data ProbeTimer { due: MonotonicTime, message: MessageId }

pub type Probes = unset | single(ProbeTimer) | several(Heap<ProbeTimer>)

pub inline fn Probes.next_due(self) -> MonotonicTime? {
  match self {
    :unset => none
    :single(timer) => timer.due
    :several(timers) => timers.peek()?.due
  }
}

pub fn Probes.add(edit self, timer: ProbeTimer) {
  match edit self {
    :unset => self = :single(timer)
    :single(first) => {
      var timers = Heap<ProbeTimer>()
      timers.push(first, is_sooner)
      timers.push(timer, is_sooner)
      self = :several(timers)
    }
    :several(timers) => timers.push(timer, is_sooner)
  }
}

// Removes and returns the first timer, if its time has come.
pub fn Probes.pop_due(edit self, now: MonotonicTime) -> ProbeTimer? {
  if (try @next_due()) > now { return none }
  if edit self is :several(timers) {
    if timers.size > cached_timers { prefetch_for_pop(timers.unordered()) }
    return timers.pop(is_sooner)
  }

  if replace(edit self, :unset) is :single(timer) { timer } else { none }
}

// A pop follows the sooner child down the heap, and would wait for memory at each level. So this
// goes that way first, and asks for what's four levels below. It numbers the nodes from 1.
fn prefetch_for_pop(heap: [ProbeTimer]) {
  claim never panics

  var node = 1
  while 16 * node < heap.size {
    for line in 0..=4 { heap.prefetch(16 * node - 1 + 4 * line) }
    node = 2 * node + Int(is_sooner(heap[2 * node], heap[2 * node - 1]))
  }
}

fn is_sooner(a: ProbeTimer, b: ProbeTimer) -> Bool { a.due < b.due }
