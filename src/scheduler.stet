// Chooses the message that gets each grant, among those that want one.

import ./counters { narrow }
import ./ranking { Entry, Ranking, Slot }
import ./seniority { Seniority }
import ./settings { Count }

// A message that wants a grant. It lacks `remaining` bytes, and `arrival` is its place in the order
// in which messages were first heard of.
pub data Bid { slot: Slot, remaining: u32, arrival: Int, is_urgent: Bool }

pub type Scheduler {
  pub readonly oldest_every: Count,
  pub readonly since_oldest_turn: Int = 0,
  by_remaining: Ranking = Ranking.new(),
  by_age: Seniority = Seniority.new(),
  // Urgent messages are here as well. A flag would widen each Entry, and slow every grant.
  urgent: Ranking = Ranking.new(),
}
  claim 0 <= @since_oldest_turn < @oldest_every
  claim every slot: Slot { @by_age.arrival_of(slot) == @by_remaining.get(slot)?.arrival }
  claim every slot: Slot {
    if @urgent.get(slot) is some(entry) { @by_remaining.get(slot) == entry }
  }

pub fn Scheduler.new(oldest_every: Count) -> Scheduler {
  claim result.oldest_every == oldest_every and result.since_oldest_turn == 0
  claim every slot: Slot { result.offer_of(slot) is none }

  Scheduler { oldest_every }
}

pub fn Scheduler.is_empty(self) -> Bool {
  claim result == every slot: Slot { @offer_of(slot) is none }

  @by_remaining.first() is none
}

pub fn Scheduler.find(self, slot: Slot) -> Bid? {
  claim never panics
  claim result == @offer_of(slot) and if result is some(bid) { bid.slot == slot }

  entry = try @by_remaining.find(slot)
  Bid { slot, remaining: entry.score, arrival: entry.arrival, is_urgent: @urgent.has(slot) }
}

// Says that a message wants a grant, or that its bid has changed.
pub inline fn Scheduler.offer(edit self, bid: Bid) {
  proved require if @offer_of(bid.slot) is some(earlier) { earlier.arrival == bid.arrival }
  claim never panics except [narrow]
  claim has_offered(old self, self, bid.slot, bid)

  Bid { slot, remaining, arrival, is_urgent } = bid
  entry = Entry { score: remaining, arrival, slot }
  if @by_remaining.has(slot) {
    @by_remaining.update(entry)
  } else {
    @by_remaining.add(entry)
    @by_age.add(slot, arrival)
  }

  if @urgent.has(slot) {
    if is_urgent { @urgent.update(entry) } else { @urgent.remove(slot) }
  } else if is_urgent {
    @urgent.add(entry)
  }
}

// Says that a message wants no grant for now.
pub fn Scheduler.withdraw(edit self, slot: Slot) {
  claim never panics except [narrow]
  claim has_offered(old self, self, slot, none)

  if not @by_remaining.has(slot) { return }
  @by_remaining.remove(slot)
  @by_age.remove(slot)
  if @urgent.has(slot) { @urgent.remove(slot) }
}

// Returns the message with the best bid, or on every `oldest_every`th turn, the oldest.
pub fn Scheduler.choose(edit self) -> Slot? {
  claim never panics
  claim @oldest_every == old @oldest_every
  claim every slot: Slot { @offer_of(slot) == (old self).offer_of(slot) }
  claim @since_oldest_turn == (old @since_oldest_turn + Int(result is not none)) % @oldest_every
  claim if result is some(slot) { @offer_of(slot) is not none }
  claim every other: Slot {
    if @offer_of(other) is some(rival) {
      result is some(slot)
        and @offer_of(slot) is some(chosen)
        and if @since_oldest_turn == 0 {
          chosen.arrival <= rival.arrival
        } else {
          not outranks(rival, chosen)
        }
    }
  }

  best = @urgent.first() else try @by_remaining.first()
  @since_oldest_turn += 1
  if @since_oldest_turn < @oldest_every { return best.slot }
  @since_oldest_turn = 0
  @by_age.oldest()
}

// Whether a message that was first heard of before this arrival wants a grant.
pub inline fn Scheduler.has_older(self, arrival: Int) -> Bool {
  claim never panics
  claim result == any slot: Slot { @offer_of(slot) is some(bid) and bid.arrival < arrival }

  @by_age.has_older(arrival)
}

// What was last offered for a slot, unless it has been withdrawn.
pub spec fn Scheduler.offer_of(self, slot: Slot) -> Bid? {
  entry = try @by_remaining.get(slot)
  is_urgent = @urgent.get(slot) is not none
  Bid { slot, remaining: entry.score, arrival: entry.arrival, is_urgent }
}

// An urgent message comes first, then the one that's closer to finishing, and then the older.
pub spec fn outranks(a: Bid, b: Bid) -> Bool {
  if a.is_urgent != b.is_urgent { return a.is_urgent }
  a.remaining < b.remaining or (a.remaining == b.remaining and a.arrival < b.arrival)
}

// This slot now has this offer, and nothing else has changed.
pub spec fn has_offered(before: Scheduler, after: Scheduler, slot: Slot, offer: Bid?) -> Bool {
  after.oldest_every == before.oldest_every
    and after.since_oldest_turn == before.since_oldest_turn
    and every other: Slot {
      after.offer_of(other) == if other == slot { offer } else { before.offer_of(other) }
    }
}
