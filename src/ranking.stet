// A heap that knows where each entry is, so that it can move or remove any of them in logarithmic
// time. Each entry has four children, which halves the depth.

// A small number that stands for a message, and may be reused once that message has ended.
pub type Slot = u32

// The lowest score comes first, and then the earliest arrival.
pub data Entry { arrival: Int, score: u32, slot: Slot }

// `positions` counts from 1, and has 0 for a slot that has no entry.
pub type Ranking { entries: List<Entry> = [], positions: List<u32> = [] }

pub fn Ranking.new() -> Ranking { Ranking {} }

pub fn Ranking.first(self) -> Entry? { @entries.first() }

pub fn Ranking.has(self, slot: Slot) -> Bool { slot < @positions.size and @positions[slot] != 0 }

pub fn Ranking.add(edit self, entry: Entry) {
  require not @has(entry.slot)

  @positions.grow_to(Int(entry.slot) + 1, 0)
  @entries.push(entry)
  sift_up(edit @entries, edit @positions, @entries.size - 1, entry)
}

// Replaces the entry that has the same slot.
pub fn Ranking.update(edit self, entry: Entry) {
  position = @positions[entry.slot] - 1
  if entry != @entries[position] { @replace_at(position, entry) }
}

pub fn Ranking.remove(edit self, slot: Slot) {
  position = replace(edit @positions[slot], 0) - 1
  last = @entries.pop() else panic("a slot that has a position has an entry")
  if position < @entries.size { @replace_at(position, last) }
}

inline fn Ranking.replace_at(edit self, position: Size, entry: Entry) {
  if is_before(entry, @entries[position]) {
    sift_up(edit @entries, edit @positions, position, entry)
  } else {
    sift_down(edit @entries, edit @positions, position, entry)
  }
}

fn sift_up(edit entries: [Entry], edit positions: [u32], start: Size, entry: Entry) {
  var hole = start
  while hole > 0 {
    parent = (hole - 1) / 4
    if not is_before(entry, entries[parent]) { break }
    place(edit entries, edit positions, hole, entries[parent])
    hole = parent
  }

  place(edit entries, edit positions, hole, entry)
}

// An entry that sinks mostly goes to the bottom, so this takes the hole all the way there first.
fn sift_down(edit entries: [Entry], edit positions: [u32], start: Size, entry: Entry) {
  var hole = start
  while 4 * hole + 1 < entries.size {
    child = first_sibling(entries, 4 * hole + 1)
    place(edit entries, edit positions, hole, entries[child])
    hole = child
  }

  sift_up(edit entries, edit positions, hole, entry)
}

// Returns which of the siblings from `start` on comes first.
inline fn first_sibling(entries: [Entry], start: Size) -> Size {
  if start + 4 > entries.size {
    var best = start
    for other in start + 1..entries.size {
      if is_before(entries[other], entries[best]) { best = other }
    }

    return best
  }

  // This has no branches, since a processor can't predict the winner.
  left = start + Int(is_before(entries[start + 1], entries[start]))
  right = start + 2 + Int(is_before(entries[start + 3], entries[start + 2]))
  left + ((right - left) & -Int(is_before(entries[right], entries[left])))
}

inline fn place(edit entries: [Entry], edit positions: [u32], position: Size, entry: Entry) {
  entries[position] = entry
  positions[entry.slot] = u32(position + 1)
}

inline fn is_before(a: Entry, b: Entry) -> Bool {
  a.score < Int(b.score) + Int(a.arrival < b.arrival)
}
