// A receiver's outstanding grants. They're numbered in order and all have the same timeout, so one
// queue finds both a grant by its number and the next to lapse, in constant time.
//
// It also knows which senders are in doubt. One is from when a grant to it lapses, until it answers
// one that's outstanding. A grant to such a sender is a trial.

import ./counters { number_after }
import ./directory { Position }
import ./wire { Address, MessageId, no_grant }

// Names a message among those of all senders.
pub data MessageKey { source: Address, id: MessageId }

// `peer` stands for the message's sender.
pub data Grant { message: MessageKey, peer: Position, segment: u32, deadline: MonotonicTime }

pub type Trust =
  | trusted
  // It's in doubt, and has a grant outstanding.
  | awaited
  // It's in doubt, and has none. Its place is the number of its latest grant that lapsed.
  | in_line(u64)

// `latest_lapse` is `no_grant` unless the sender is in doubt.
data Account { outstanding: Int = 0, latest_lapse: u64 = no_grant }

pub type Ledger {
  pub readonly limit: Int,
  pub readonly outstanding: Int = 0,
  // A settled grant leaves a gap, until those before it are settled too.
  grants: Deque<Grant?> = Deque(),
  // The number of the grant at the front. Numbers start at 1, since 0 is `no_grant`.
  first_number: u64 = 1,
  // This is empty until a grant lapses, which saves a cache miss for each grant before that.
  accounts: List<Account> = [],
  // The grants that senders in doubt have outstanding, including those from before their doubt.
  pub readonly doubtful: Int = 0,
  pub readonly is_latest_a_trial: Bool = false,
  pub readonly trials: ProofOnly<Tally> = proof_only(Tally { count: 0 }),
}
  claim @outstanding == @grants.count(grant => grant is not none)
  claim @outstanding <= @limit
  claim @first_number > no_grant
  claim @grants.is_empty() or @grants[0] is not none
  claim if @accounts.is_empty() {
    not @is_latest_a_trial
  } else {
    are_balanced(@accounts, @grants.items())
  }
  claim @ordinary_grants() >= 0
  claim every peer: Position { @latest_lapse(peer) < @first_number }
  claim @doubtful == count_doubtful(@grants.items(), @accounts)

pub spec data Tally { count: Int }

pub fn Ledger.new(limit: Int) -> Ledger {
  require limit >= 0

  claim result.limit == limit and result.outstanding == 0 and result.issued() == 0
  claim every number: u64 { result.open(number) is none }
  claim result.trials.count == 0 and not result.is_latest_a_trial
  claim every peer: Position { not result.doubts(peer) }

  Ledger { limit }
}

pub fn Ledger.has_room(self) -> Bool { @outstanding < @limit }

// Whether the senders in doubt have less than their quarter of the limit.
pub fn Ledger.has_room_for_doubt(self) -> Bool { @doubtful < max(1, @limit / 4) }

pub fn Ledger.trust(self, peer: Position) -> Trust {
  claim never panics
  claim match result {
    :trusted => not @doubts(peer)
    :awaited => @doubts(peer) and @outstanding_to(peer) > 0
    :in_line(place) => @doubts(peer) and @outstanding_to(peer) == 0 and place == @latest_lapse(peer)
  }

  account = @accounts.get(peer) else return :trusted
  if account.latest_lapse == no_grant { return :trusted }
  if account.outstanding > 0 { :awaited } else { :in_line(account.latest_lapse) }
}

// Records a grant, and returns its number.
pub inline fn Ledger.issue(edit self, grant: Grant) -> u64 {
  require @has_room()

  claim never panics except [number_after]
  claim @outstanding == old @outstanding + 1 and @limit == old @limit
  claim @awaits(result, grant.message, grant.segment)
    and @has_grant_for(grant.message, grant.segment)
  claim keeps_other_grants(old self, self, grant.message, grant.segment)
  claim result == @issued() == (old self).issued() + 1 and (old self).open(result) is none
  claim every number: u64 {
    @open(number) == if number == result { some(grant) } else { (old self).open(number) }
  }

  claim has_counted(old self, self, grant.peer) and trusts_others_alike(old self, self, grant.peer)

  number = number_after(@first_number, @grants.size)
  @grants.push_back(grant)
  @outstanding += 1
  if not @accounts.is_empty() {
    charge(edit @accounts, grant.peer)
    @is_latest_a_trial = @accounts[grant.peer].latest_lapse != no_grant
    @doubtful += Int(@is_latest_a_trial)
  }

  @trials = proof_only(Tally { count: @trials.count + Int(@is_latest_a_trial) })
  number
}

// Closes the grant that a packet answers. It returns false if there's no such grant, so a late or
// repeated answer can't make room for another.
pub fn Ledger.settle(edit self, number: u64, message: MessageKey, segment: u32) -> Bool {
  claim never panics except [number_after]
  claim result == (old self).awaits(number, message, segment)
  claim if result {
    keeps_other_grants(old self, self, message, segment)
  } else {
    identical(self, old self)
  }

  claim @outstanding == old @outstanding - Int(result)
  claim @limit == old @limit and @issued() == (old self).issued()
  claim every other: u64 {
    @open(other) == if result and other == number { none } else { (old self).open(other) }
  }

  claim if result and (old self).open(number) is some(answered) {
    has_judged(old self, self, answered.peer, no_grant)
  }

  position = @position_of(number) else return false
  grant = @grants[position] else return false
  if grant.message != message or grant.segment != segment { return false }
  @close(number, grant, latest_lapse: no_grant)
  true
}

// Closes and returns the oldest grant, if its deadline has come.
pub fn Ledger.pop_lapsed(edit self, now: MonotonicTime) -> Grant? {
  spec first = (old self).oldest_number()
  claim never panics except [number_after]
  claim result
    == if (old self).open(first) is some(oldest) and oldest.deadline <= now {
      some(oldest)
    } else {
      none
    }

  claim if result is some(lapsed) {
    keeps_other_grants(old self, self, lapsed.message, lapsed.segment)
  } else {
    identical(self, old self)
  }

  claim @outstanding == old @outstanding - Int(result is not none)
  claim @limit == old @limit and @issued() == (old self).issued()
  claim every number: u64 {
    @open(number)
      == if result is not none and number == first { none } else { (old self).open(number) }
  }

  claim if result is some(lapsed) { has_judged(old self, self, lapsed.peer, first) }

  grant = try @oldest()
  if grant.deadline > now { return none }
  if @accounts.is_empty() { @accounts = open_accounts(@grants) }
  @close(@first_number, grant, latest_lapse: @first_number)
  grant
}

inline fn Ledger.close(edit self, number: u64, grant: Grant, latest_lapse: u64) {
  proved require @open(number) == grant
    and (latest_lapse == no_grant
      or (latest_lapse == number == @first_number and not @accounts.is_empty()))
  claim never panics except [number_after]
  claim keeps_other_grants(old self, self, grant.message, grant.segment)
  claim @outstanding == old @outstanding - 1
  claim @limit == old @limit and @issued() == (old self).issued()
  claim every other: u64 {
    @open(other) == if other == number { none } else { (old self).open(other) }
  }

  claim has_judged(old self, self, grant.peer, latest_lapse)

  if not @accounts.is_empty() {
    edit account = @accounts[grant.peer]
    if account.latest_lapse != no_grant { @doubtful -= account.outstanding }
    account = Account { outstanding: account.outstanding - 1, latest_lapse }
    if latest_lapse != no_grant { @doubtful += account.outstanding }
  }

  @grants[Int(number - @first_number)] = none
  @outstanding -= 1
  prove @outstanding == @grants.count(held => held is not none)
  prove every peer: Position {
    count_to(@grants.items(), peer) == (old self).outstanding_to(peer) - Int(peer == grant.peer)
  }

  prove count_doubtful(@grants.items(), old @accounts)
    == old @doubtful - Int((old self).doubts(grant.peer))
  proof recount_doubtful(@grants.items(), old @accounts, @accounts, grant.peer)
  prove @doubtful == count_doubtful(@grants.items(), @accounts)
  drop_gaps(edit @grants, edit @first_number)
  prove every other: u64 { other == number or @open(other) == (old self).open(other) }
}

fn open_accounts(grants: Deque<Grant?>) -> List<Account> {
  claim never panics
  claim are_balanced(result, grants.items())
  claim every peer: Position { account_of(result, peer).latest_lapse == no_grant }

  var accounts = List<Account>()
  for at in 0..grants.size {
    invariant are_balanced(accounts, grants.items()[..at])

    if grants[at] is some(grant) { charge(edit accounts, grant.peer) }
  }

  accounts
}

fn charge(edit accounts: List<Account>, peer: Position) {
  proved require account_of(accounts, peer).outstanding < Int.max_value()
  claim never panics
  claim not accounts.is_empty() and every other: Position {
    was = account_of(old accounts, other)
    account_of(accounts, other).latest_lapse == was.latest_lapse
      and account_of(accounts, other).outstanding == was.outstanding + Int(other == peer)
  }

  accounts.grow_to(Int(peer) + 1, Account {})
  accounts[peer].outstanding += 1
}

fn drop_gaps(edit grants: Deque<Grant?>, edit first_number: u64) {
  claim never panics except [number_after]
  claim has_dropped_gaps((old grants).items(), grants.items(), first_number - old first_number)
  claim grants.is_empty() or grants[0] is not none

  while grants.size > 0 and grants[0] is none {
    grants.pop_front()
    first_number = number_after(first_number, 1)
  }
}

pub inline fn Ledger.is_outstanding(self, number: u64) -> Bool {
  claim never panics
  claim result == (@open(number) is not none)

  @position_of(number) is some(position) and @grants[position] is not none
}

// Returns where a grant is in the queue, or would be if it hadn't been settled.
inline fn Ledger.position_of(self, number: u64) -> Int? {
  if number < @first_number or number - @first_number >= u64(@grants.size) { return none }
  Int(number - @first_number)
}

pub fn Ledger.oldest(self) -> Grant? {
  claim result == @open(@oldest_number()) and (result is none) == (@outstanding == 0)

  try @grants.first()
}

// The grant that has this number, if it's outstanding.
pub spec fn Ledger.open(self, number: u64) -> Grant? {
  if 0 <= number - @first_number < @grants.size { @grants[number - @first_number] } else { none }
}

pub spec fn Ledger.awaits(self, number: u64, message: MessageKey, segment: u32) -> Bool {
  @open(number) is some(grant) and grant.message == message and grant.segment == segment
}

pub spec fn Ledger.has_grant_for(self, message: MessageKey, segment: u32) -> Bool {
  opaque
  any number: u64 { @awaits(number, message, segment) }
}

// Every segment that had a grant still has one, except perhaps for this one.
pub spec fn keeps_other_grants(
  before: Ledger,
  after: Ledger,
  message: MessageKey,
  segment: u32,
) -> Bool {
  every other: MessageKey {
    every other_segment: u32 {
      if before.has_grant_for(other, other_segment)
          and (other != message or other_segment != segment) {
        after.has_grant_for(other, other_segment)
      }
    }
  }
}

// How many grants there have been, which is also the latest one's number.
pub spec fn Ledger.issued(self) -> Int { @first_number + @grants.size - 1 }

// How many of those weren't trials.
pub spec fn Ledger.ordinary_grants(self) -> Int { @issued() - @trials.count }

// No grant before this one is outstanding.
pub spec fn Ledger.oldest_number(self) -> u64 { @first_number }

// The number of the latest grant to a sender that lapsed, or `no_grant` if it has answered since.
pub spec fn Ledger.latest_lapse(self, peer: Position) -> u64 {
  account_of(@accounts, peer).latest_lapse
}

pub spec fn Ledger.doubts(self, peer: Position) -> Bool { @latest_lapse(peer) != no_grant }

pub spec fn Ledger.outstanding_to(self, peer: Position) -> Int { count_to(@grants.items(), peer) }

// A grant to this sender has been counted, as a trial if it's in doubt. No doubt began or ended.
pub spec fn has_counted(before: Ledger, after: Ledger, peer: Position) -> Bool {
  after.is_latest_a_trial == before.doubts(peer)
    and after.trials.count == before.trials.count + Int(before.doubts(peer))
    and after.doubtful == before.doubtful + Int(before.doubts(peer))
    and every other: Position { after.latest_lapse(other) == before.latest_lapse(other) }
}

// This is now the sender's latest lapse, and no other sender's standing has changed.
spec fn has_judged(before: Ledger, after: Ledger, peer: Position, latest_lapse: u64) -> Bool {
  has_same_trials(before, after)
    and trusts_others_alike(before, after, peer)
    and every other: Position {
      after.latest_lapse(other)
        == if other == peer { latest_lapse } else { before.latest_lapse(other) }
    }
}

pub spec fn has_same_trials(before: Ledger, after: Ledger) -> Bool {
  after.trials.count == before.trials.count and after.is_latest_a_trial == before.is_latest_a_trial
}

spec fn trusts_others_alike(before: Ledger, after: Ledger, peer: Position) -> Bool {
  every other: Position { other == peer or after.trust(other) == before.trust(other) }
}

spec fn account_of(accounts: [Account], peer: Position) -> Account {
  if peer < accounts.size { accounts[peer] } else { Account {} }
}

spec fn are_balanced(accounts: [Account], grants: [Grant?]) -> Bool {
  every peer: Position {
    account_of(accounts, peer).outstanding == count_to(grants, peer)
  }
}

spec fn count_to(grants: [Grant?], peer: Position) -> Int {
  grants.count(grant => grant?.peer == peer)
}

spec fn count_doubtful(grants: [Grant?], accounts: [Account]) -> Int {
  grants.count(
    held => held is some(grant) and account_of(accounts, grant.peer).latest_lapse != no_grant
  )
}

spec fn has_dropped_gaps(before: [Grant?], after: [Grant?], gaps: Int) -> Bool {
  0 <= gaps <= before.size
    and after == before[gaps..]
    and (every gap in 0..gaps { before[gap] is none })
    and after.count(grant => grant is not none) == before.count(grant => grant is not none)
    and (every peer: Position { count_to(after, peer) == count_to(before, peer) })
    and every accounts: List<Account> {
      count_doubtful(after, accounts) == count_doubtful(before, accounts)
    }
}

proof fn recount_doubtful(grants: [Grant?], before: [Account], after: [Account], peer: Position) {
  require every other: Position {
    other == peer or account_of(after, other) == account_of(before, other)
  }

  spec own = count_to(grants, peer)
  claim count_doubtful(grants, after)
      - (if account_of(after, peer).latest_lapse != no_grant { own } else { 0 })
    == count_doubtful(grants, before)
      - (if account_of(before, peer).latest_lapse != no_grant { own } else { 0 })
}
