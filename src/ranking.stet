// A binary heap that knows where each entry is, so that it can move or remove any of them in
// logarithmic time.

// A small number that stands for a message, and may be reused once that message has ended.
pub type Slot = u32

// The lowest score comes first, and then the earliest arrival.
pub data Entry { score: u32, arrival: Int, slot: Slot }

pub type Ranking { entries: List<Entry> = [], positions: List<u32?> = [] }

pub fn Ranking.new() -> Ranking { Ranking {} }

pub fn Ranking.first(self) -> Slot? { @entries.first()?.slot }

pub fn Ranking.has(self, slot: Slot) -> Bool {
  slot < @positions.size and @positions[slot] is not none
}

// Adds an entry, or replaces the one that has the same slot.
pub fn Ranking.put(edit self, entry: Entry) {
  @positions.grow_to(Int(entry.slot) + 1, none)
  if @positions[entry.slot] is some(position) {
    @replace_at(position, entry)
  } else {
    @entries.push(entry)
    @sift_up(@entries.size - 1, entry)
  }
}

pub fn Ranking.remove(edit self, slot: Slot) {
  if slot >= @positions.size { return }
  position = @positions[slot].take() else return
  last = @entries.pop() else panic("a slot that has a position has an entry")
  if position < @entries.size { @replace_at(position, last) }
}

fn Ranking.replace_at(edit self, position: Int, entry: Entry) {
  if is_before(entry, @entries[position]) {
    @sift_up(position, entry)
  } else {
    @sift_down(position, entry)
  }
}

fn Ranking.sift_up(edit self, start: Int, entry: Entry) {
  var hole = start
  while hole > 0 {
    parent = (hole - 1) / 2
    if not is_before(entry, @entries[parent]) { break }
    @place(hole, @entries[parent])
    hole = parent
  }

  @place(hole, entry)
}

fn Ranking.sift_down(edit self, start: Int, entry: Entry) {
  var hole = start
  while 2 * hole + 1 < @entries.size {
    var child = 2 * hole + 1
    if child + 1 < @entries.size {
      child += Int(is_before(@entries[child + 1], @entries[child]))
    }

    if not is_before(@entries[child], entry) { break }
    @place(hole, @entries[child])
    hole = child
  }

  @place(hole, entry)
}

fn Ranking.place(edit self, position: Int, entry: Entry) {
  @entries[position] = entry
  @positions[entry.slot] = u32(position)
}

// This has no branches, since a processor can't predict which of two children comes first.
fn is_before(a: Entry, b: Entry) -> Bool {
  (a.score < b.score) | ((a.score == b.score) & (a.arrival < b.arrival))
}
