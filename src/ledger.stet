// A receiver's outstanding grants. They're numbered in order and all have the same timeout, so one
// queue finds both a grant by its number and the next to lapse, in constant time.

import ./counters { number_after }
import ./wire { Address, MessageId, no_grant }

// Names a message among those of all senders.
pub data MessageKey { source: Address, id: MessageId }

pub data Grant { message: MessageKey, segment: u32, deadline: MonotonicTime }

pub type Ledger {
  pub readonly limit: Int,
  pub readonly outstanding: Int = 0,
  // A settled grant leaves a gap, until those before it are settled too.
  grants: Deque<Grant?> = Deque(),
  // The number of the grant at the front. Numbers start at 1, since 0 is `no_grant`.
  first_number: u64 = 1,
}
  claim @outstanding == @grants.count(grant => grant is not none)
  claim @outstanding <= @limit
  claim @first_number > no_grant
  claim @grants.is_empty() or @grants[0] is not none

pub fn Ledger.new(limit: Int) -> Ledger {
  require limit >= 0

  claim result.limit == limit and result.outstanding == 0 and result.issued() == 0
  claim every number: u64 { result.open(number) is none }

  Ledger { limit }
}

pub fn Ledger.has_room(self) -> Bool { @outstanding < @limit }

// Records a grant, and returns its number.
pub fn Ledger.issue(edit self, grant: Grant) -> u64 {
  require @has_room()

  claim never panics except [number_after]
  claim @outstanding == old @outstanding + 1 and @limit == old @limit
  claim @awaits(result, grant.message, grant.segment)
    and @has_grant_for(grant.message, grant.segment)
  claim keeps_other_grants(old self, self, grant.message, grant.segment)
  claim result == @issued() == (old self).issued() + 1 and (old self).open(result) is none
  claim every number: u64 {
    @open(number) == if number == result { some(grant) } else { (old self).open(number) }
  }

  number = number_after(@first_number, @grants.size)
  @grants.push_back(grant)
  @outstanding += 1
  number
}

// Closes the grant that a packet answers. It returns false if there's no such grant, so a late or
// repeated answer can't make room for another.
pub fn Ledger.settle(edit self, number: u64, message: MessageKey, segment: u32) -> Bool {
  claim never panics except [number_after]
  claim result == (old self).awaits(number, message, segment)
  claim if result {
    keeps_other_grants(old self, self, message, segment)
  } else {
    identical(self, old self)
  }

  claim @outstanding == old @outstanding - Int(result)
  claim @limit == old @limit and @issued() == (old self).issued()
  claim every other: u64 {
    @open(other) == if result and other == number { none } else { (old self).open(other) }
  }

  if number < @first_number or number - @first_number >= u64(@grants.size) { return false }
  position = Int(number - @first_number)
  grant = @grants[position] else return false
  if grant.message != message or grant.segment != segment { return false }
  @grants[position] = none
  @outstanding -= 1
  spec settled = @grants.items()
  while @grants.size > 0 and @grants[0] is none {
    invariant @grants.items() == settled[@first_number - old @first_number..]
    invariant every gap in 0..@first_number - old @first_number { settled[gap] is none }

    @grants.pop_front()
    @first_number = number_after(@first_number, 1)
  }

  true
}

// Closes and returns the oldest grant, if its deadline has come.
pub fn Ledger.pop_lapsed(edit self, now: MonotonicTime) -> Grant? {
  spec first = (old self).oldest_number()
  claim never panics except [number_after]
  claim result
    == if (old self).open(first) is some(oldest) and oldest.deadline <= now {
      some(oldest)
    } else {
      none
    }

  claim if result is some(lapsed) {
    keeps_other_grants(old self, self, lapsed.message, lapsed.segment)
  } else {
    identical(self, old self)
  }

  claim @outstanding == old @outstanding - Int(result is not none)
  claim @limit == old @limit and @issued() == (old self).issued()
  claim every number: u64 {
    @open(number)
      == if result is not none and number == first { none } else { (old self).open(number) }
  }

  grant = try @oldest()
  if grant.deadline > now { return none }
  _ = @settle(@first_number, grant.message, grant.segment)
  grant
}

pub fn Ledger.oldest(self) -> Grant? {
  claim result == @open(@oldest_number()) and (result is none) == (@outstanding == 0)

  try @grants.first()
}

// The grant that has this number, if it's outstanding.
pub spec fn Ledger.open(self, number: u64) -> Grant? {
  if 0 <= number - @first_number < @grants.size { @grants[number - @first_number] } else { none }
}

pub spec fn Ledger.awaits(self, number: u64, message: MessageKey, segment: u32) -> Bool {
  @open(number) is some(grant) and grant.message == message and grant.segment == segment
}

pub spec fn Ledger.has_grant_for(self, message: MessageKey, segment: u32) -> Bool {
  opaque
  any number: u64 { @awaits(number, message, segment) }
}

// Every segment that had a grant still has one, except perhaps for this one.
spec fn keeps_other_grants(
  before: Ledger,
  after: Ledger,
  message: MessageKey,
  segment: u32,
) -> Bool {
  every other: MessageKey {
    every other_segment: u32 {
      if before.has_grant_for(other, other_segment)
          and (other != message or other_segment != segment) {
        after.has_grant_for(other, other_segment)
      }
    }
  }
}

// How many grants there have been, which is also the latest one's number.
pub spec fn Ledger.issued(self) -> Int { @first_number + @grants.size - 1 }

// No grant before this one is outstanding.
pub spec fn Ledger.oldest_number(self) -> u64 { @first_number }
