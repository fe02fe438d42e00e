// One sender's messages that want a grant, in both of the orders that grants go by. A Ranking would
// take room for every slot, whoever's it is.

import sorted { SortedMap }
import ./ranking { Entry, Slot, precedes }

pub type Backlog {
  entries: Map<Slot, Entry> = Map(),
  by_remaining: SortedMap<(u32, Int, Slot), ()> = SortedMap.new(),
  by_age: SortedMap<(Int, Slot), ()> = SortedMap.new(),
}
  claim @by_remaining.is_valid() and @by_age.is_valid()
  claim @by_remaining.size == @entries.size and @by_age.size == @entries.size
  claim every slot, entry in @entries {
    entry.slot == slot
      and @by_remaining.has((entry.score, entry.arrival, slot))
      and @by_age.has((entry.arrival, slot))
  }
  claim every row in @by_remaining.entries() {
    @get(row.key.2) == Entry { score: row.key.0, arrival: row.key.1, slot: row.key.2 }
  }
  claim every row in @by_age.entries() { @get(row.key.1)?.arrival == row.key.0 }

pub fn Backlog.new() -> Backlog {
  claim every slot: Slot { result.get(slot) is none }

  Backlog {}
}

pub fn Backlog.get(self, slot: Slot) -> Entry? { @entries.get(slot) }

pub fn Backlog.is_empty(self) -> Bool {
  claim result == every slot: Slot { @get(slot) is none }

  @oldest() is none
}

pub fn Backlog.add(edit self, entry: Entry) {
  proved require @get(entry.slot) is none
  claim never panics
  claim every slot: Slot {
    @get(slot) == if slot == entry.slot { some(entry) } else { (old self).get(slot) }
  }

  @entries[entry.slot] = entry
  add_key(edit @by_remaining, (entry.score, entry.arrival, entry.slot))
  add_key(edit @by_age, (entry.arrival, entry.slot))
}

pub fn Backlog.remove(edit self, slot: Slot) {
  claim never panics
  claim every other: Slot {
    @get(other) == if other == slot { none } else { (old self).get(other) }
  }

  entry = @entries.swap_remove(slot) else return
  _ = @by_remaining.remove((entry.score, entry.arrival, slot))
  _ = @by_age.remove((entry.arrival, slot))
}

pub fn Backlog.closest(self) -> Entry? {
  claim never panics
  claim if result is some(closest) { @get(closest.slot) == closest }
  claim every slot: Slot {
    if @get(slot) is some(entry) { result is some(closest) and not precedes(entry, closest) }
  }

  (score, arrival, slot) = (try @by_remaining.first()).key
  Entry { score, arrival, slot }
}

pub fn Backlog.oldest(self) -> Entry? {
  claim never panics
  claim if result is some(oldest) { @get(oldest.slot) == oldest }
  claim every slot: Slot {
    if @get(slot) is some(entry) { result is some(oldest) and oldest.arrival <= entry.arrival }
  }

  (_, slot) = (try @by_age.first()).key
  @get(slot)
}

// A sorted map panics at 2^48 entries, and this shows that there are no more than a u32 can number.
pub fn add_key<K: Key + Ordered>(edit keys: SortedMap<K, ()>, take key: K) {
  require keys.size <= 1 << 32

  claim never panics

  _ = keys.put(key, ())
}
