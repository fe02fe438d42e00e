// A first-in, first-out queue of plain values, which is quicker than a Deque because its capacity
// is a power of two and it leaves old values where they are.

pub type Ring<Item: Plain> { slots: List<Item> = [], front: Size = 0, pub readonly size: Size = 0 }

pub fn Ring.new() -> Ring<Item> { Ring {} }

pub inline fn Ring.get(self, position: Size) -> edit Item {
  require position < @size

  @slots[(@front + position) & (@slots.size - 1)]
}

pub inline fn Ring.push(edit self, item: Item) {
  if @size == @slots.size { @grow(item) }
  @slots[(@front + @size) & (@slots.size - 1)] = item
  @size += 1
}

pub inline fn Ring.pop(edit self) -> ignorable Item {
  require @size > 0

  front = @front
  @front = (front + 1) & (@slots.size - 1)
  @size -= 1
  @slots[front]
}

fn Ring.grow(edit self, filler: Item) {
  @slots.rotate_left(@front)
  @front = 0
  @slots.grow_to(max(4, 2 * @size), filler)
}
