// A heap that knows where each entry is, so that it can move or remove any of them in logarithmic
// time. Each entry has four children, which halves the depth.

part proofs/ranking

import ./counters { narrow }

// A small number that stands for a message, and may be reused once that message has ended.
pub type Slot = u32

// The lowest score comes first, and then the earliest arrival.
pub data Entry { arrival: Int, score: u32, slot: Slot }

// `positions` counts from 1, and has 0 for a slot that has no entry.
pub type Ranking { entries: List<Entry> = [], positions: List<u32> = [] }
  claim is_indexed(@entries, @positions) and is_ordered(@entries, -1)

pub fn Ranking.new() -> Ranking {
  claim every slot: Slot { result.get(slot) is none }

  Ranking {}
}

pub fn Ranking.first(self) -> Entry? {
  claim if result is some(first) { @get(first.slot) == first }
  claim every slot: Slot {
    if @get(slot) is some(entry) { result is some(first) and not precedes(entry, first) }
  }

  @entries.first()
}

pub fn Ranking.has(self, slot: Slot) -> Bool {
  claim result == (@get(slot) is not none)

  slot < @positions.size and @positions[slot] != 0
}

pub fn Ranking.find(self, slot: Slot) -> Entry? {
  claim never panics
  claim result == @get(slot)

  if @has(slot) { @entries[@positions[slot] - 1] } else { none }
}

pub fn Ranking.add(edit self, entry: Entry) {
  require not @has(entry.slot)

  claim never panics except [narrow]
  claim every slot: Slot {
    @get(slot) == if slot == entry.slot { some(entry) } else { (old self).get(slot) }
  }

  @positions.grow_to(Int(entry.slot) + 1, 0)
  @entries.push(entry)
  sift_up(edit @entries, edit @positions, @entries.size - 1, entry)
}

// Replaces the entry that has the same slot.
pub inline fn Ranking.update(edit self, entry: Entry) {
  proved require @has(entry.slot)
  claim never panics except [narrow]
  claim every slot: Slot {
    @get(slot) == if slot == entry.slot { some(entry) } else { (old self).get(slot) }
  }

  position = @positions[entry.slot] - 1
  if entry != @entries[position] { replace_at(edit @entries, edit @positions, position, entry) }
}

pub fn Ranking.remove(edit self, slot: Slot) {
  proved require @has(slot)
  claim never panics except [narrow]
  claim every other: Slot {
    @get(other) == if other == slot { none } else { (old self).get(other) }
  }

  position = replace(edit @positions[slot], 0) - 1
  last = @entries.pop() else panic("a slot that has a position has an entry")
  if position < @entries.size { replace_at(edit @entries, edit @positions, position, last) }
}

inline fn replace_at(edit entries: [Entry], edit positions: [u32], position: Size, entry: Entry) {
  proved require is_hole_for(entries, positions, position, entry) and is_ordered(entries, -1)
  claim never panics except [narrow]
  claim has_filled(old entries, old positions, entries, positions, entry)

  if is_before(entry, entries[position]) {
    sift_up(edit entries, edit positions, position, entry)
  } else {
    sift_down(edit entries, edit positions, position, entry)
  }
}

fn sift_up(edit entries: [Entry], edit positions: [u32], start: Size, entry: Entry) {
  proved require is_hole_for(entries, positions, start, entry) and is_ordered(entries, start)
  proved require fits_above_children(entries, start, entry)
  claim never panics except [narrow]
  claim has_filled(old entries, old positions, entries, positions, entry)

  var hole = start
  while hole > 0 {
    invariant is_hole_for(entries, positions, hole, entry) and is_ordered(entries, hole)
    invariant fits_above_children(entries, hole, entry)
    invariant keeps_others(old entries, old positions, entries, positions, entry.slot)

    parent = (hole - 1) / 4
    if not is_before(entry, entries[parent]) { break }
    place(edit entries, edit positions, hole, entries[parent])
    hole = parent
  }

  place(edit entries, edit positions, hole, entry)
}

// An entry that sinks mostly goes to the bottom, so this takes the hole all the way there first.
fn sift_down(edit entries: [Entry], edit positions: [u32], start: Size, entry: Entry) {
  proved require is_hole_for(entries, positions, start, entry) and is_ordered(entries, start)
  claim never panics except [narrow]
  claim has_filled(old entries, old positions, entries, positions, entry)

  var hole = start
  while 4 * hole + 1 < entries.size {
    invariant is_hole_for(entries, positions, hole, entry) and is_ordered(entries, hole)
    invariant keeps_others(old entries, old positions, entries, positions, entry.slot)

    child = first_sibling(entries, 4 * hole + 1)
    place(edit entries, edit positions, hole, entries[child])
    hole = child
  }

  sift_up(edit entries, edit positions, hole, entry)
}

// Returns which of the siblings from `start` on comes first.
inline fn first_sibling(entries: [Entry], start: Size) -> Size {
  proved require start < entries.size
  claim never panics
  claim start <= result < min(start + 4, entries.size)
  claim every other in start..min(start + 4, entries.size) {
    not precedes(entries[other], entries[result])
  }

  if start + 4 > entries.size {
    var best = start
    for other in start + 1..entries.size {
      if is_before(entries[other], entries[best]) { best = other }
    }

    return best
  }

  // This has no branches, since a processor can't predict the winner.
  left = start + Int(is_before(entries[start + 1], entries[start]))
  right = start + 2 + Int(is_before(entries[start + 3], entries[start + 2]))
  left + ((right - left) & -Int(is_before(entries[right], entries[left])))
}

inline fn place(edit entries: [Entry], edit positions: [u32], position: Size, entry: Entry) {
  entries[position] = entry
  positions[entry.slot] = narrow(position + 1)
}

inline fn is_before(a: Entry, b: Entry) -> Bool {
  claim result == precedes(a, b)

  a.score < Int(b.score) + Int(a.arrival < b.arrival)
}

// A slot's entry, if it has one.
pub spec fn Ranking.get(self, slot: Slot) -> Entry? { entry_of(@entries, @positions, slot) }

pub spec fn precedes(a: Entry, b: Entry) -> Bool {
  a.score < b.score or (a.score == b.score and a.arrival < b.arrival)
}

spec fn entry_of(entries: [Entry], positions: [u32], slot: Slot) -> Entry? {
  if slot < positions.size and 0 < positions[slot] <= entries.size {
    entries[positions[slot] - 1]
  } else {
    none
  }
}
