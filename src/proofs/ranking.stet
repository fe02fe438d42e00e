// What holds of the heap, and of one that has a hole while an entry moves.

part of ranking

// Each entry is where its slot's position says, and no other slot has a position.
spec fn is_indexed(entries: [Entry], positions: [u32]) -> Bool {
  (every at, entry in entries {
    entry.slot < positions.size and positions[entry.slot] == at + 1
  })
    and every slot, position in positions {
      position == 0 or (position <= entries.size and entries[position - 1].slot == slot)
    }
}

// The same while `entry` is out of the heap, and the position `hole` is free for it.
spec fn is_hole_for(entries: [Entry], positions: [u32], hole: Int, entry: Entry) -> Bool {
  0 <= hole < entries.size
    and entry.slot < positions.size
    and (every at, other in entries {
      at == hole
        or (other.slot != entry.slot
          and other.slot < positions.size
          and positions[other.slot] == at + 1)
    })
    and every slot, position in positions {
      position == 0
        or slot == entry.slot
        or (position <= entries.size
          and position != hole + 1
          and entries[position - 1].slot == slot)
    }
}

// No entry precedes its parent. The children of a hole count as those of the hole's parent.
spec fn is_ordered(entries: [Entry], hole: Int) -> Bool {
  every at in 1..entries.size {
    parent = (at - 1) / 4
    if parent != hole {
      at == hole or not precedes(entries[at], entries[parent])
    } else {
      hole == 0 or not precedes(entries[at], entries[(hole - 1) / 4])
    }
  }
}

spec fn fits_above_children(entries: [Entry], hole: Int, entry: Entry) -> Bool {
  every at in 1..entries.size { (at - 1) / 4 != hole or not precedes(entries[at], entry) }
}

// Every slot but the one that's moving has the entry that it had.
spec fn keeps_others(
  old_entries: [Entry],
  old_positions: [u32],
  entries: [Entry],
  positions: [u32],
  moving: Slot,
) -> Bool {
  every slot: Slot {
    slot == moving
      or entry_of(entries, positions, slot) == entry_of(old_entries, old_positions, slot)
  }
}

// The hole is filled, and the heap is whole again, with `entry` in it.
spec fn has_filled(
  old_entries: [Entry],
  old_positions: [u32],
  entries: [Entry],
  positions: [u32],
  entry: Entry,
) -> Bool {
  is_indexed(entries, positions)
    and is_ordered(entries, -1)
    and entry_of(entries, positions, entry.slot) == entry
    and keeps_others(old_entries, old_positions, entries, positions, entry.slot)
}
