// A receiver's outstanding grants. They're numbered in order and all have the same timeout, so one
// queue finds both a grant by its number and the next to lapse, in constant time.

import ../../src/wire { Address, MessageId }

// Names a message among those of all senders.
pub data MessageKey { source: Address, id: MessageId }

pub data Grant { message: MessageKey, segment: u32, deadline: MonotonicTime }

pub type Ledger {
  pub readonly limit: Int,
  pub readonly outstanding: Int = 0,
  // A settled grant leaves a gap, until those before it are settled too.
  grants: Deque<Grant?> = Deque(),
  // The number of the grant at the front. Numbers start at 1, since 0 is `no_grant`.
  first_number: u64 = 1,
}

pub fn Ledger.new(limit: Int) -> Ledger {
  require limit >= 0

  Ledger { limit }
}

pub fn Ledger.has_room(self) -> Bool { @outstanding < @limit }

// Records a grant, and returns its number.
pub fn Ledger.issue(edit self, grant: Grant) -> u64 {
  require @has_room()

  number = @first_number + u64(@grants.size)
  @grants.push_back(grant)
  @outstanding += 1
  number
}

// Closes the grant that a packet answers. It returns false if there's no such grant, so a late or
// repeated answer can't make room for another.
pub fn Ledger.settle(edit self, number: u64, message: MessageKey, segment: u32) -> Bool {
  if number < @first_number or number - @first_number >= u64(@grants.size) { return false }
  position = Int(number - @first_number)
  grant = @grants[position] else return false
  if grant.message != message or grant.segment != segment { return false }
  @grants[position] = none
  @outstanding -= 1
  while @grants.size > 0 and @grants[0] is none {
    @grants.pop_front()
    @first_number += 1
  }

  true
}

// Closes and returns the oldest grant, if its deadline has come.
pub fn Ledger.pop_lapsed(edit self, now: MonotonicTime) -> Grant? {
  grant = try @oldest()
  if grant.deadline > now { return none }
  _ = @settle(@first_number, grant.message, grant.segment)
  grant
}

// Returns the sender of each outstanding grant.
pub fn Ledger.holders(self) -> List<Address> { @grants.filter_map(grant => grant?.message.source) }

pub fn Ledger.is_outstanding(self, number: u64) -> Bool {
  @grants.get(Int(number) - Int(@first_number)) is some(some(_))
}

pub fn Ledger.oldest(self) -> Grant? { try @grants.first() }
