// A first-in, first-out queue of plain values, which is quicker than a Deque because its capacity
// is a power of two and it leaves old values where they are.

pub type Ring<Item: Plain> { slots: List<Item> = [], front: Size = 0, pub readonly size: Size = 0 }
  claim (@slots.size & (@slots.size - 1)) == 0 and @size <= @slots.size
  claim @front < max(1, @slots.size)

pub fn Ring.new() -> Ring<Item> {
  claim result.size == 0

  Ring {}
}

pub inline fn Ring.get(self, position: Size) -> edit Item {
  require position < @size

  @slots[(@front + position) & (@slots.size - 1)]
}

pub inline fn Ring.push(edit self, item: Item) {
  claim never panics
  claim @size == old @size + 1 and identical(@item(old @size), item)
  claim every position in 0..old @size { identical(@item(position), (old self).item(position)) }

  if @size == @slots.size { @grow(item) }
  proof mask_wraps(@front + @size, @slots.size)
  @slots[(@front + @size) & (@slots.size - 1)] = item
  @size += 1
}

pub inline fn Ring.pop(edit self) -> ignorable Item {
  require @size > 0

  claim never panics
  claim @size == old @size - 1 and identical(result, (old self).item(0))
  claim every position in 0..@size { identical(@item(position), (old self).item(position + 1)) }

  proof mask_wraps(@front + 1, @slots.size)
  front = @front
  @front = (front + 1) & (@slots.size - 1)
  @size -= 1
  @slots[front]
}

fn Ring.grow(edit self, filler: Item) {
  proved require @size == @slots.size
  claim never panics
  claim @size == old @size < @slots.size
  claim every position in 0..@size { identical(@item(position), (old self).item(position)) }

  @slots.rotate_left(@front)
  @front = 0
  @slots.grow_to(max(4, 2 * @size), filler)
}

// The item that's this far from the front.
pub spec fn Ring.item(self, position: Int) -> Item {
  require 0 <= position < @size

  at = @front + position
  @slots[if at < @slots.size { at } else { at - @slots.size }]
}

proof fn mask_wraps(at: Int, capacity: Size) {
  require (capacity & (capacity - 1)) == 0, 0 <= at < 2 * capacity
  claim (at & (capacity - 1)) == if at < capacity { at } else { at - capacity } by bits
}
