// Keeps the messages of senders in doubt away from the scheduler, and lines those senders up for
// their trials.
//
// On a lossy link, a sender with a million messages may fall into doubt at every loss, so that
// mustn't move them all each time. Instead, a sender is watched from when it falls into doubt until
// it's trusted and has few messages left, with none waiting. Its messages' bids are then kept
// apart, and while it's trusted, the scheduler has just the best and the oldest of them.

import sorted { SortedMap }
import ./bids { Bids, add_key }
import ./counters { narrow }
import ./directory { Position }
import ./ledger { Trust }
import ./ranking { Slot }
import ./roster { Roster }
import ./scheduler { Bid, Scheduler, outranks }
import ./settings { Count }
import ./wire { Address }

// Looking through this many of a sender's messages costs about as much as a grant that lapses.
const few_messages = 64

// A message that wants a grant, and its sender.
pub data Offer { peer: Position, bid: Bid }

type Watch { trust: Trust, bids: Bids }

// The senders that could have a trial, by their places.
type Line = SortedMap<(u64, Position), ()>

pub type Dispatcher {
  pub readonly scheduler: Scheduler,
  watches: List<Box<Watch>?> = [],
  line: Line = SortedMap.new(),
  offers: ProofOnly<SpecMap<Slot, Offer>> = proof_only(SpecMap<Slot, Offer>()),
}
  claim every slot: Slot {
    if @offer_of(slot) is some(offer) { offer.bid.slot == slot }
  }
  claim every slot: Slot { @scheduler.offer_of(slot) == @scheduled(slot) }
  claim every peer: Position {
    if @watch_of(peer) is some(watch) {
      every slot: Slot { watch.bids.get(slot) == @offer_from(peer, slot) }
    }
  }
  claim @watches.size <= 1 << 32
  claim @line.is_valid() and @line.size == @watches.count(watch => place_of(watch) is not none)
  claim every key: (u64, Position) { @line.has(key) == (place_of(@watch_of(key.1)) == key.0) }

pub fn Dispatcher.new(oldest_every: Count) -> Dispatcher {
  claim result.scheduler.oldest_every == oldest_every and result.scheduler.since_oldest_turn == 0
  claim every slot: Slot { result.offer_of(slot) is none }
  claim every peer: Position { result.trust(peer) == :trusted }

  Dispatcher { scheduler: Scheduler.new(oldest_every) }
}

// Says that a message wants a grant, or that its bid has changed.
pub inline fn Dispatcher.offer(edit self, peer: Position, bid: Bid) {
  proved require if @offer_of(bid.slot) is some(earlier) {
    earlier.peer == peer and earlier.bid.arrival == bid.arrival
  }

  claim never panics except [narrow]
  claim has_offered(old self, self, bid.slot, Offer { peer, bid })

  if @is_watched(peer) { return @revise_bids(peer, bid.slot, bid) }
  @scheduler.offer(bid)
  @offers = proof_only(@offers.with_entry(bid.slot, Offer { peer, bid }))
}

// Says that a message wants no grant for now.
pub inline fn Dispatcher.withdraw(edit self, peer: Position, slot: Slot) {
  proved require if @offer_of(slot) is some(earlier) { earlier.peer == peer }
  claim never panics except [narrow]
  claim has_offered(old self, self, slot, none)

  if @is_watched(peer) { return @revise_bids(peer, slot, none) }
  @scheduler.withdraw(slot)
  @offers = proof_only(@offers.without(slot))
}

// Says that a grant to a sender has lapsed, and left it with this trust. It's watched from now on.
pub inline fn Dispatcher.note_lapse(
  edit self,
  peer: Position,
  source: Address,
  roster: Roster,
  trust: Trust,
) {
  proved require every slot: Slot {
    if @offer_of(slot) is some(offer) {
      (roster.key_in(slot)?.source == source) == (offer.peer == peer)
    }
  }

  claim never panics except [narrow]
  claim has_set_trust(old self, self, peer, trust)

  if not @is_watched(peer) { @watch(peer, roster.slots_of(source)) }
  @set_trust(peer, trust)
}

// Says that a sender in doubt has been sent a trial.
pub inline fn Dispatcher.note_trial(edit self, peer: Position) {
  proved require @trust(peer) != :trusted
  claim never panics except [narrow]
  claim has_set_trust(old self, self, peer, :awaited)

  @set_trust(peer, :awaited)
}

// Says that a sender has answered an outstanding grant, which ends any doubt about it.
pub inline fn Dispatcher.note_answer(edit self, peer: Position, source: Address, roster: Roster) {
  claim never panics except [narrow]
  claim has_set_trust(old self, self, peer, :trusted)

  if not @is_watched(peer) { return }
  @set_trust(peer, :trusted)
  @review_watch(peer, source, roster)
}

// Stops watching a sender if it can, as it may once one of its messages has left the roster. A
// watch begins by looking at each unfinished message, so a sender that has many stays watched, in
// case it falls into doubt again.
pub inline fn Dispatcher.review_watch(edit self, peer: Position, source: Address, roster: Roster) {
  claim never panics
  claim has_same_offers(old self, self) and has_same_trust(old self, self)
  claim has_same_turn(old @scheduler, @scheduler)

  if @is_watched(peer) and roster.count_from(source) <= few_messages { @unwatch_if_idle(peer) }
}

// Whether any message of a trusted sender wants a grant.
pub fn Dispatcher.has_trusted_offer(self) -> Bool {
  claim result == any slot: Slot { @trusted_offer(slot) is not none }

  not @scheduler.is_empty()
}

// Whether one of those was first heard of before this arrival.
pub inline fn Dispatcher.has_older(self, arrival: Int) -> Bool {
  claim never panics
  claim result == any slot: Slot { @trusted_offer(slot) is some(bid) and bid.arrival < arrival }

  @scheduler.has_older(arrival)
}

// Of the trusted senders' messages, returns the one with the best bid, or on every
// `oldest_every`th turn, the oldest.
pub inline fn Dispatcher.choose(edit self) -> Slot? {
  claim never panics
  claim has_same_offers(old self, self) and has_same_trust(old self, self)
  claim @scheduler.oldest_every == old @scheduler.oldest_every
  claim @scheduler.since_oldest_turn
    == (old @scheduler.since_oldest_turn + Int(result is not none)) % @scheduler.oldest_every
  claim if result is some(slot) { @trusted_offer(slot) is not none }
  claim every other: Slot {
    if @trusted_offer(other) is some(rival) {
      result is some(slot)
        and @trusted_offer(slot) is some(chosen)
        and if @scheduler.since_oldest_turn == 0 {
          chosen.arrival <= rival.arrival
        } else {
          not outranks(rival, chosen)
        }
    }
  }

  prove every other: Slot {
    if @offer_of(other) is some(rival)
        and @watch_of(rival.peer) is some(watch)
        and watch.trust == :trusted {
      watch.bids.get(other) == rival.bid
        and watch.bids.best() is some(best)
        and watch.bids.oldest() is some(oldest)
        and @scheduler.offer_of(best.slot) == best
        and @scheduler.offer_of(oldest.slot) == oldest
        and not outranks(rival.bid, best)
        and oldest.arrival <= rival.bid.arrival
    }
  }

  @scheduler.choose()
}

// Returns the oldest message of the sender that's first in line, among those that have one.
pub fn Dispatcher.next_trial(self) -> Slot? {
  claim never panics
  claim if result is some(slot) {
    @offer_of(slot) is some(chosen) and @trust(chosen.peer) is :in_line(_)
  }

  claim every other: Slot {
    if @offer_of(other) is some(rival) and @trust(rival.peer) is :in_line(later) {
      result is some(slot)
        and @offer_of(slot) is some(chosen)
        and @trust(chosen.peer) is :in_line(place)
        and place <= later
        and (chosen.peer != rival.peer or chosen.bid.arrival <= rival.bid.arrival)
    }
  }

  prove every other: Slot {
    if @offer_of(other) is some(rival)
        and @watch_of(rival.peer) is some(watch)
        and watch.trust is :in_line(place) {
      watch.bids.get(other) == rival.bid and @line.has((place, rival.peer))
    }
  }

  (_, peer) = (try @line.first()).key
  watch = @watches[peer] else panic("a sender that's in line is watched")
  watch.bids.oldest()?.slot
}

inline fn Dispatcher.is_watched(self, peer: Position) -> Bool {
  claim result == (@watch_of(peer) is not none) and (result or @trust(peer) == :trusted)

  peer < @watches.size and @watches[peer] is not none
}

// Begins to watch a sender, whose unfinished messages are in `slots`.
fn Dispatcher.watch(edit self, peer: Position, slots: [Slot]) {
  proved require not @is_watched(peer)
  proved require every slot: Slot {
    if @offer_of(slot) is some(offer) { slots.has(slot) == (offer.peer == peer) }
  }

  claim never panics except [narrow]
  claim @is_watched(peer)
  claim has_same_offers(old self, self) and has_same_trust(old self, self)
  claim has_same_turn(old @scheduler, @scheduler)

  watch = Watch { trust: :trusted, bids: take_offers(edit @scheduler, slots) }
  watch.put_forward(peer, edit @scheduler, edit @line)
  @watches.grow_to(Int(peer) + 1, none)
  @watches[peer] = Box.of(watch)
}

fn Dispatcher.set_trust(edit self, peer: Position, trust: Trust) {
  proved require @is_watched(peer)
  claim never panics except [narrow]
  claim has_set_trust(old self, self, peer, trust) and @is_watched(peer)

  edit watch = @watches[peer] else panic("the sender is watched")
  if watch.trust == trust { return }
  watch.take_back(peer, edit @scheduler, edit @line)
  watch.trust = trust
  watch.put_forward(peer, edit @scheduler, edit @line)
}

// Stops watching a sender, if it's trusted and has no message waiting.
fn Dispatcher.unwatch_if_idle(edit self, peer: Position) {
  proved require @is_watched(peer)
  claim never panics
  claim has_same_offers(old self, self) and has_same_trust(old self, self)
  claim has_same_turn(old @scheduler, @scheduler)

  watch = @watches[peer] else panic("the sender is watched")
  if watch.trust == :trusted and watch.bids.is_empty() { @watches[peer] = none }
}

fn Dispatcher.revise_bids(edit self, peer: Position, slot: Slot, bid: Bid?) {
  spec offer = if bid is some(offered) { some(Offer { peer, bid: offered }) } else { none }
  proved require @is_watched(peer) and if bid is some(offered) { offered.slot == slot }
  proved require if @offer_of(slot) is some(earlier) { earlier.peer == peer }
  claim never panics except [narrow]
  claim has_offered(old self, self, slot, offer)

  edit watch = @watches[peer] else panic("the sender is watched")
  if watch.bids.get(slot) == bid { return }
  watch.take_back(peer, edit @scheduler, edit @line)
  watch.bids.remove(slot)
  if bid is some(offered) { watch.bids.add(offered) }
  watch.put_forward(peer, edit @scheduler, edit @line)
  @offers = proof_only(
    if offer is some(made) { @offers.with_entry(slot, made) } else { @offers.without(slot) }
  )
}

fn take_offers(edit scheduler: Scheduler, slots: [Slot]) -> Bids {
  claim never panics except [narrow]
  claim has_moved(old scheduler, scheduler, result, slots)

  var bids = Bids.new()
  for at, slot in slots {
    invariant has_moved(old scheduler, scheduler, bids, slots[..at])

    bid = scheduler.find(slot) else continue
    scheduler.withdraw(slot)
    bids.add(bid)
  }

  bids
}

// Enters a sender for whichever grants it may have.
fn Watch.put_forward(self, peer: Position, edit scheduler: Scheduler, edit line: Line) {
  proved require line.is_valid() and line.size <= 1 << 32
  proved require every slot: Slot { @bids.get(slot) is none or scheduler.offer_of(slot) is none }

  proved require if @place() is some(place) { not line.has((place, peer)) }
  claim never panics except [narrow]
  claim has_same_turn(old scheduler, scheduler)
  claim every slot: Slot {
    scheduler.offer_of(slot) == (@nominee(slot) else (old scheduler).offer_of(slot))
  }

  claim line.is_valid() and line.size == old line.size + Int(@place() is not none)
  claim every key: (u64, Position) {
    line.has(key) == ((old line).has(key) or (@place() == key.0 and peer == key.1))
  }

  best = @bids.best() else return
  oldest = @bids.oldest() else return
  match @trust {
    :trusted => {
      scheduler.offer(oldest)
      scheduler.offer(best)
    }
    :in_line(place) => add_key(edit line, (place, peer))
    :awaited => {}
  }
}

// Undoes `put_forward`. This has to come before any change to a watch.
fn Watch.take_back(self, peer: Position, edit scheduler: Scheduler, edit line: Line) {
  proved require line.is_valid() and if @place() is some(place) { line.has((place, peer)) }
  claim never panics except [narrow]
  claim has_same_turn(old scheduler, scheduler)
  claim every slot: Slot {
    scheduler.offer_of(slot)
      == if @nominee(slot) is none { (old scheduler).offer_of(slot) } else { none }
  }

  claim line.is_valid() and line.size == old line.size - Int(@place() is not none)
  claim every key: (u64, Position) {
    line.has(key) == ((old line).has(key) and not (@place() == key.0 and peer == key.1))
  }

  best = @bids.best() else return
  oldest = @bids.oldest() else return
  match @trust {
    :trusted => {
      scheduler.withdraw(oldest.slot)
      scheduler.withdraw(best.slot)
    }
    :in_line(place) => _ = line.remove((place, peer))
    :awaited => {}
  }
}

// What was last offered for a slot, unless it has been withdrawn.
pub spec fn Dispatcher.offer_of(self, slot: Slot) -> Offer? { @offers.get(slot) }

pub spec fn Dispatcher.trust(self, peer: Position) -> Trust { @watch_of(peer)?.trust else :trusted }

pub spec fn Dispatcher.trusted_offer(self, slot: Slot) -> Bid? {
  offer = try @offer_of(slot)
  if @trust(offer.peer) == :trusted { offer.bid } else { none }
}

// This slot now has this offer, and nothing else has changed.
pub spec fn has_offered(before: Dispatcher, after: Dispatcher, slot: Slot, offer: Offer?) -> Bool {
  has_same_turn(before.scheduler, after.scheduler)
    and has_same_trust(before, after)
    and every other: Slot {
      after.offer_of(other) == if other == slot { offer } else { before.offer_of(other) }
    }
}

pub spec fn has_same_offers(before: Dispatcher, after: Dispatcher) -> Bool {
  every slot: Slot { after.offer_of(slot) == before.offer_of(slot) }
}

pub spec fn has_same_turn(before: Scheduler, after: Scheduler) -> Bool {
  after.oldest_every == before.oldest_every and after.since_oldest_turn == before.since_oldest_turn
}

// This sender now has this trust, and nothing else has changed.
spec fn has_set_trust(before: Dispatcher, after: Dispatcher, peer: Position, trust: Trust) -> Bool {
  has_same_offers(before, after)
    and has_same_turn(before.scheduler, after.scheduler)
    and every other: Position {
      after.trust(other) == if other == peer { trust } else { before.trust(other) }
    }
}

spec fn has_same_trust(before: Dispatcher, after: Dispatcher) -> Bool {
  every peer: Position { after.trust(peer) == before.trust(peer) }
}

spec fn Dispatcher.watch_of(self, peer: Position) -> Box<Watch>? {
  if peer < @watches.size { @watches[peer] } else { none }
}

spec fn Dispatcher.offer_from(self, peer: Position, slot: Slot) -> Bid? {
  if @offer_of(slot) is some(offer) and offer.peer == peer { offer.bid } else { none }
}

// What the scheduler should have for a slot.
spec fn Dispatcher.scheduled(self, slot: Slot) -> Bid? {
  offer = try @offer_of(slot)
  if @watch_of(offer.peer) is some(watch) { watch.nominee(slot) } else { offer.bid }
}

spec fn Watch.nominee(self, slot: Slot) -> Bid? {
  is_first = @bids.best()?.slot == slot or @bids.oldest()?.slot == slot
  if @trust == :trusted and is_first { @bids.get(slot) } else { none }
}

// A sender's place in the line, if it could have a trial.
spec fn Watch.place(self) -> u64? {
  if @trust is :in_line(place) and @bids.oldest() is not none { place } else { none }
}

spec fn place_of(watch: Box<Watch>?) -> u64? { (try watch).place() }

spec fn has_moved(before: Scheduler, after: Scheduler, bids: Bids, slots: [Slot]) -> Bool {
  has_same_turn(before, after) and every slot: Slot {
    if slots.has(slot) {
      bids.get(slot) == before.offer_of(slot) and after.offer_of(slot) is none
    } else {
      bids.get(slot) is none and after.offer_of(slot) == before.offer_of(slot)
    }
  }
}
