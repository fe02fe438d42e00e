// Chooses the message that gets each grant, among those that want one.

import ./ranking { Entry, Ranking, Slot }
import ./seniority { Seniority }
import ./settings { Count }

pub type Scheduler {
  oldest_every: Count,
  since_oldest_turn: Int = 0,
  by_remaining: Ranking = Ranking.new(),
  by_age: Seniority = Seniority.new(),
}
  claim every slot: Slot {
    (@by_age.arrival_of(slot) is none) == (@by_remaining.get(slot) is none)
  }

pub fn Scheduler.new(oldest_every: Count) -> Scheduler { Scheduler { oldest_every } }

pub fn Scheduler.is_empty(self) -> Bool { @by_remaining.first() is none }

// Says that a message wants a grant, or that the bytes it still lacks have changed. `arrival` is
// its place in the order in which messages were first heard of.
pub fn Scheduler.offer(edit self, slot: Slot, remaining: u32, arrival: Int) {
  entry = Entry { score: remaining, arrival, slot }
  if @by_remaining.has(slot) {
    @by_remaining.update(entry)
  } else {
    @by_remaining.add(entry)
    @by_age.add(slot, arrival)
  }
}

// Says that a message wants no grant for now.
pub fn Scheduler.withdraw(edit self, slot: Slot) {
  if not @by_remaining.has(slot) { return }
  @by_remaining.remove(slot)
  @by_age.remove(slot)
}

// Returns the message that's closest to finishing, or on every `oldest_every`th turn, the oldest.
pub fn Scheduler.choose(edit self) -> Slot? {
  closest = try @by_remaining.first()
  @since_oldest_turn += 1
  if @since_oldest_turn < @oldest_every { return closest.slot }
  @since_oldest_turn = 0
  @by_age.oldest()
}
