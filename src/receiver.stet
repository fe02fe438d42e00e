// The receiving end. It puts messages together, and paces their senders with grants.
//
// This file has its state, and the helpers that keep its slots, roster and dispatcher in step. Its
// parts take in packets, send grants, handle timeouts and define the terms of its claims.

part receiver_intake, receiver_grants, receiver_timeouts, receiver_rules

import ./assembly { Assembly, has_granted, has_same_bytes, opening_status }
import ./counters { narrow, number_after, plus_one }
import ./directory { Position }
import ./dispatcher { Dispatcher, Offer, has_offered, has_same_offers, has_same_turn }
import ./incoming { Incoming, may_become, standing_after }
import ./ledger { Grant, Ledger, MessageKey, has_counted, has_same_trials, keeps_other_grants }
import ./pacer { Pacer, has_changed_rate, has_earned, has_paid }
import ./ranking { Slot }
import ./ring { Ring }
import ./roster { Roster, has_same_endings, has_same_others, has_same_peers }
import ./scheduler { Bid }
import ./segments { Status }
import ./settings { Rate, Settings }
import ./wire { Address, BadPacket, Header, Kind, MessageId, header_size, no_grant }

pub data Message { source: Address, id: MessageId, payload: List<u8> }

type Receipt { destination: Address, message: MessageId, message_size: u32 }

// A protected grant's number, and when its message was first heard of.
type Protected { grant: u64, arrival: Int }

pub type Receiver {
  address: Address,
  settings: Settings,
  ledger: Ledger,
  dispatcher: Dispatcher,
  pacer: Pacer,
  // Unfinished messages are kept by slot, so that choosing a grant needs no hashing.
  slots: List<Incoming?> = [],
  roster: Roster = Roster.new(),
  arrivals: Int = 0,
  latest_protected: Protected = Protected { grant: no_grant, arrival: 0 },
  receipts: Ring<Receipt> = Ring.new(),
  internal readonly next_sweep: MonotonicTime = MonotonicTime.distant_past(),
  pub readonly lapsed_grants: Int = 0,
  pub readonly abandoned_messages: Int = 0,
}
  claim @ledger.limit == @settings.grant_limit
  claim every method { @settings == old @settings and @address == old @address }
  // The roster has just the messages that are in the slots.
  claim @slots.size <= 1 << 32 and every slot: Slot { @in_slot(slot)?.key == @roster.key_in(slot) }
  claim every slot: Slot {
    if @in_slot(slot) is some(incoming) {
      @roster.peer_of(incoming.key.source) == incoming.peer
        and incoming.assembly.settings == @settings
        and incoming.arrival < @arrivals
    }
  }
  // The dispatcher has just the messages that can use a grant, as they and their senders stand now.
  claim every slot: Slot {
    @dispatcher.offer_of(slot) == offer_for(slot, @in_slot(slot))
  }
  claim every peer: Position { @dispatcher.trust(peer) == @ledger.trust(peer) }
  claim @dispatcher.scheduler.oldest_every == @settings.oldest_every
  claim @dispatcher.scheduler.since_oldest_turn
    == @ledger.ordinary_grants() % @settings.oldest_every
  // A segment waits for a grant's answer only while that grant is outstanding.
  claim every slot: Slot {
    if @in_slot(slot) is some(incoming) { incoming.is_covered_by(@ledger) }
  }
  claim every number: u64 {
    if @ledger.open(number) is some(grant) { @roster.peer_of(grant.message.source) == grant.peer }
  }
  // No receipt is queued before its message is delivered, which only a packet can bring about.
  claim every position in 0..@receipts.size { @has_delivered(@receipts.item(position).key()) }
  claim every method except [receive, receive_simulated, take_in, take_in_whole] {
    every key: MessageKey { @has_delivered(key) == (old self).has_delivered(key) }
  }
  // Only the caller makes a message urgent, so no mark passes to another message.
  claim every method except [set_urgent] {
    every key: MessageKey {
      if @is_urgent(key) { (old self).is_urgent(key) }
    }
  }
  claim @pacer.segment_size == @settings.segment_size and @pacer.slack == @settings.slack
  // Nothing that arrives costs any credit, and nothing is refunded.
  claim every method except [set_pace, next_packet, expire, next_header, next_grant] {
    identical(@pacer, old @pacer)
  }
  claim @latest_protected.grant <= @ledger.issued()
  claim every method except [next_packet, next_header, next_grant] {
    @latest_protected == old @latest_protected
  }

pub fn Receiver.new(address: Address, settings: Settings = Settings {}) -> Receiver {
  claim result.address == address and result.settings == settings
  claim result.pace() == settings.pace
    and if settings.pace is some(rate) { result.pacer.credit == result.pacer.budget(rate, 0s) }
  claim result.ledger.issued() == 0 and result.receipts.size == 0
  claim result.latest_protected.grant == no_grant
  claim result.ledger.ordinary_grants() == 0
    and every peer: Position { not result.ledger.doubts(peer) }
  claim every key: MessageKey {
    result.unfinished(key) is none and not result.roster.has_ended(key)
  }

  Receiver {
    address,
    settings,
    ledger: Ledger.new(settings.grant_limit),
    dispatcher: Dispatcher.new(settings.oldest_every),
    pacer: Pacer.new(settings.pace, settings.segment_size, settings.slack),
  }
}

pub fn Receiver.outstanding_grants(self) -> Int {
  claim result == @ledger.outstanding <= @settings.grant_limit

  @ledger.outstanding
}

// Returns how many messages have begun and not finished.
pub fn Receiver.pending_count(self) -> Size { @roster.pending_count() }

pub fn Receiver.pace(self) -> Rate? { @pacer.rate }

// Sets, changes or removes the pace. A rate of zero pauses grants. Call `next_packet` afterward.
pub fn Receiver.set_pace(edit self, now: MonotonicTime, rate: Rate?) {
  claim never panics
  claim has_changed_rate(old @pacer, @pacer, now, rate) and @pace() == rate
  claim identical(self, Receiver { ..old self, pacer: @pacer })

  @pacer.set_rate(now, rate)
}

// Marks an unfinished message as urgent, or takes the mark off. From the next grant on, urgent
// messages go before the others, though not before a trial or the oldest's share. If there's no
// such message, this returns false and remembers nothing.
pub fn Receiver.set_urgent(edit self, source: Address, id: MessageId, is_urgent: Bool) -> Bool {
  spec key = MessageKey { source, id }
  claim never panics except [narrow]
  claim if (old self).unfinished(key) is some(was) {
    result and identical(@unfinished(key), some(Incoming { ..was, is_urgent }))
  } else {
    not result and identical(self, old self)
  }

  claim changes_only(old self, self, key)
  claim identical(self, Receiver { ..old self, slots: @slots, dispatcher: @dispatcher })

  // A mark never stalls a receiver, or gives it a grant to send that it didn't have.
  claim @is_grant_due() == (old self).is_grant_due()

  peer = @roster.find_peer(source) else return false
  slot = @roster.find_slot(peer, MessageKey { source, id }) else return false
  edit incoming = occupant(edit @slots, slot)
  incoming.is_urgent = is_urgent
  reschedule(edit @dispatcher, slot, incoming)
  true
}

fn occupant(slots: [Incoming?], slot: Slot) -> edit Incoming {
  slots[slot] else panic("nothing refers to a released slot")
}

inline fn admit(edit slots: List<Incoming?>, edit roster: Roster, take incoming: Incoming) -> Slot {
  spec key = (old incoming).key
  proved require roster.peer_of(key.source) == incoming.peer
    and roster.slot_of(key) is none
    and not roster.has_ended(key)
  claim never panics except [narrow]
  claim (old roster).key_in(result) is none
    and roster.key_in(result) == key
    and roster.slot_of(key) == result
  claim has_same_others(old roster, roster, key, result)
  claim has_same_peers(old roster, roster) and has_same_endings(old roster, roster)
  claim slots.size == max(old slots.size, result + 1) and identical(slots[result], some(incoming))
  claim every other: Slot {
    other == result or identical(held_in(slots, other), held_in(old slots, other))
  }

  slot = roster.admit(incoming.peer, incoming.key)
  slots.grow_to(Int(slot) + 1, none)
  slots[slot] = incoming
  slot
}

fn release(
  edit slots: [Incoming?],
  edit roster: Roster,
  edit dispatcher: Dispatcher,
  slot: Slot,
) -> Incoming {
  proved require slot < slots.size
    and slots[slot] is some(held)
    and roster.slot_of(held.key) == slot
    and roster.peer_of(held.key.source) == held.peer
    and if dispatcher.offer_of(slot) is some(offer) { offer.peer == held.peer }
  claim never panics except [narrow]
  claim identical((old slots)[slot], some(result))
    and identical(slots, (old slots).with_item_at(slot, none))
  claim roster.key_in(slot) is none and roster.slot_of(result.key) is none
  claim has_same_others(old roster, roster, result.key, slot)
  claim has_same_peers(old roster, roster) and has_same_endings(old roster, roster)
  claim has_offered(old dispatcher, dispatcher, slot, none)

  incoming = slots[slot].take() else panic("only an occupied slot is released")
  dispatcher.withdraw(incoming.peer, slot)
  roster.release(incoming.peer, incoming.key, slot)
  dispatcher.review_watch(incoming.peer, incoming.key.source, roster)
  incoming
}

// This has to follow every change to a message, to keep the dispatcher up to date.
fn reschedule(edit dispatcher: Dispatcher, slot: Slot, incoming: Incoming) {
  proved require if dispatcher.offer_of(slot) is some(earlier) {
    earlier.peer == incoming.peer and earlier.bid.arrival == incoming.arrival
  }

  claim never panics except [narrow]
  claim has_offered(old dispatcher, dispatcher, slot, offer_for(slot, incoming))

  if incoming.is_waiting() {
    dispatcher.offer(incoming.peer, incoming.bid(slot))
  } else {
    dispatcher.withdraw(incoming.peer, slot)
  }
}
