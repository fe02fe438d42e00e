// A map from addresses, which can also be indexed by position, since nothing is removed from it.
// Hosts are usually numbered in a row, so an address's low bits mostly find it without hashing.

import ./wire { Address }

pub type Position = u32

pub type Directory<Value: Owned> {
  entries: Map<Address, Value> = Map(),
  // For each value of the low bits, one of the entries that has them. Its size is a power of two.
  guesses: List<Position> = [],
}
  claim @guesses.is_empty() == @entries.is_empty()
  claim every guess in @guesses { guess < @entries.size }

pub fn Directory.new() -> Directory<Value> {
  claim every address: Address { result.get(address) is none }

  Directory {}
}

pub inline fn Directory.find(self, address: Address) -> Position? {
  claim never panics
  claim result == @position_of(address) and (result is none) == (@get(address) is none)

  if @guesses.is_empty() { return none }
  guess = @guesses[address & (@guesses.size - 1)]
  if @entries.key_at(guess) == address { guess } else { @search(address) }
}

pub inline fn Directory.at(self, position: Position) -> edit Value { @entries.value_at(position) }

pub fn Directory.add(edit self, address: Address, take value: Value) -> Position {
  proved require @get(address) is none
  claim never panics
  claim @position_of(address) == result and identical(@get(address), some(value))
  claim every other: Address {
    other == address
      or (@position_of(other) == (old self).position_of(other)
        and identical(@get(other), (old self).get(other)))
  }

  position = @entries.position_or_insert(address, value)
  is_full = @entries.size > @guesses.size
  if is_full { @guesses = List.filled(max(4, 2 * @guesses.size), 0) }
  for other in (if is_full { 0 } else { position })..=position {
    @guesses[@entries.key_at(other) & (@guesses.size - 1)] = u32(other)
  }

  u32(position)
}

fn Directory.search(self, address: Address) -> Position? { u32(try @entries.position(address)) }

pub spec fn Directory.get(self, address: Address) -> Value? { @entries.get(address) }

pub spec fn Directory.position_of(self, address: Address) -> Int? { @entries.position(address) }
