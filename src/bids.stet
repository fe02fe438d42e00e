// One sender's messages that want a grant, in both of the orders that grants go by. A Ranking would
// take room for every slot, whoever's it is.

import sorted { SortedMap }
import ./ranking { Slot }
import ./scheduler { Bid, outranks }

type Rank = (Bool, u32, Int, Slot)

pub type Bids {
  by_slot: Map<Slot, Bid> = Map(),
  by_rank: SortedMap<Rank, ()> = SortedMap.new(),
  by_age: SortedMap<(Int, Slot), ()> = SortedMap.new(),
}
  claim @by_rank.is_valid() and @by_age.is_valid()
  claim @by_rank.size == @by_slot.size and @by_age.size == @by_slot.size
  claim every slot, bid in @by_slot {
    bid.slot == slot and @by_rank.has(rank_of(bid)) and @by_age.has((bid.arrival, slot))
  }
  claim every row in @by_rank.entries() { @get(row.key.3) is some(bid) and rank_of(bid) == row.key }
  claim every row in @by_age.entries() { @get(row.key.1)?.arrival == row.key.0 }

pub fn Bids.new() -> Bids {
  claim every slot: Slot { result.get(slot) is none }

  Bids {}
}

pub fn Bids.get(self, slot: Slot) -> Bid? { @by_slot.get(slot) }

pub fn Bids.is_empty(self) -> Bool {
  claim result == every slot: Slot { @get(slot) is none }

  @by_slot.is_empty()
}

pub fn Bids.add(edit self, bid: Bid) {
  proved require @get(bid.slot) is none
  claim never panics
  claim every slot: Slot {
    @get(slot) == if slot == bid.slot { some(bid) } else { (old self).get(slot) }
  }

  @by_slot[bid.slot] = bid
  add_key(edit @by_rank, rank_of(bid))
  add_key(edit @by_age, (bid.arrival, bid.slot))
}

pub fn Bids.remove(edit self, slot: Slot) {
  claim never panics
  claim every other: Slot {
    @get(other) == if other == slot { none } else { (old self).get(other) }
  }

  bid = @by_slot.swap_remove(slot) else return
  _ = @by_rank.remove(rank_of(bid))
  _ = @by_age.remove((bid.arrival, slot))
}

pub fn Bids.best(self) -> Bid? {
  claim never panics
  claim if result is some(best) { @get(best.slot) == best }
  claim every slot: Slot {
    if @get(slot) is some(bid) { result is some(best) and not outranks(bid, best) }
  }

  (can_wait, remaining, arrival, slot) = (try @by_rank.first()).key
  Bid { slot, remaining, arrival, is_urgent: not can_wait }
}

pub fn Bids.oldest(self) -> Bid? {
  claim never panics
  claim if result is some(oldest) { @get(oldest.slot) == oldest }
  claim every slot: Slot {
    if @get(slot) is some(bid) { result is some(oldest) and oldest.arrival <= bid.arrival }
  }

  (_, slot) = (try @by_age.first()).key
  @get(slot)
}

// The lowest comes first.
fn rank_of(bid: Bid) -> Rank { (not bid.is_urgent, bid.remaining, bid.arrival, bid.slot) }

// A sorted map panics at 2^48 entries, and this shows that there are no more than a u32 can number.
pub fn add_key<K: Key + Ordered>(edit keys: SortedMap<K, ()>, take key: K) {
  require keys.size <= 1 << 32

  claim never panics

  _ = keys.put(key, ())
}
