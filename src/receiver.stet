// The receiving end. It puts messages together, and paces their senders with grants.

part receiver_intake, receiver_rules

import ./assembly { Assembly, has_granted, has_same_bytes, opening_status }
import ./counters { narrow, number_after, plus_one }
import ./directory { Position }
import ./dispatcher { Dispatcher, Offer, has_offered, has_same_offers, has_same_turn }
import ./incoming { Incoming, may_become, standing_after }
import ./ledger { Grant, Ledger, MessageKey, has_counted, has_same_trials, keeps_other_grants }
import ./marks { Status }
import ./pacer { Pacer, has_changed_rate, has_earned, has_paid }
import ./ranking { Slot }
import ./ring { Ring }
import ./roster { Roster, has_same_endings, has_same_others, has_same_peers }
import ./scheduler { Bid }
import ./settings { Rate, Settings }
import ./wire { Address, BadPacket, Header, Kind, MessageId, header_size, no_grant }

pub data Message { source: Address, id: MessageId, payload: List<u8> }

type Receipt { destination: Address, message: MessageId, message_size: u32 }

// A protected grant's number, and when its message was first heard of.
type Protected { grant: u64, arrival: Int }

pub type Receiver {
  address: Address,
  settings: Settings,
  ledger: Ledger,
  dispatcher: Dispatcher,
  pacer: Pacer,
  // Unfinished messages are kept by slot, so that choosing a grant needs no hashing.
  slots: List<Incoming?> = [],
  roster: Roster = Roster.new(),
  arrivals: Int = 0,
  latest_protected: Protected = Protected { grant: no_grant, arrival: 0 },
  receipts: Ring<Receipt> = Ring.new(),
  internal readonly next_sweep: MonotonicTime = MonotonicTime.distant_past(),
  pub readonly lapsed_grants: Int = 0,
  pub readonly abandoned_messages: Int = 0,
}
  claim @ledger.limit == @settings.grant_limit
  claim every method { @settings == old @settings and @address == old @address }
  // The roster has just the messages that are in the slots.
  claim @slots.size <= 1 << 32 and every slot: Slot { @in_slot(slot)?.key == @roster.key_in(slot) }
  claim every slot: Slot {
    if @in_slot(slot) is some(incoming) {
      @roster.peer_of(incoming.key.source) == incoming.peer
        and incoming.assembly.settings == @settings
        and incoming.arrival < @arrivals
    }
  }
  // The dispatcher has just the messages that can use a grant, as they and their senders stand now.
  claim every slot: Slot {
    @dispatcher.offer_of(slot) == offer_for(slot, @in_slot(slot))
  }
  claim every peer: Position { @dispatcher.trust(peer) == @ledger.trust(peer) }
  claim @dispatcher.scheduler.oldest_every == @settings.oldest_every
  claim @dispatcher.scheduler.since_oldest_turn
    == @ledger.ordinary_grants() % @settings.oldest_every
  // A segment waits for a grant's answer only while that grant is outstanding.
  claim every slot: Slot {
    if @in_slot(slot) is some(incoming) { incoming.is_covered_by(@ledger) }
  }
  claim every number: u64 {
    if @ledger.open(number) is some(grant) { @roster.peer_of(grant.message.source) == grant.peer }
  }
  // No receipt is queued before its message is delivered, which only a packet can bring about.
  claim every position in 0..@receipts.size { @has_delivered(@receipts.item(position).key()) }
  claim every method except [receive, receive_simulated, take_in, take_in_whole] {
    every key: MessageKey { @has_delivered(key) == (old self).has_delivered(key) }
  }
  // Only the caller makes a message urgent, so no mark passes to another message.
  claim every method except [set_urgent] {
    every key: MessageKey {
      if @is_urgent(key) { (old self).is_urgent(key) }
    }
  }
  claim @pacer.segment_size == @settings.segment_size and @pacer.slack == @settings.slack
  // Nothing that arrives costs any credit, and nothing is refunded.
  claim every method except [set_pace, next_packet, expire, next_header, next_grant] {
    identical(@pacer, old @pacer)
  }
  claim @latest_protected.grant <= @ledger.issued()
  claim every method except [next_packet, next_header, next_grant] {
    @latest_protected == old @latest_protected
  }

pub fn Receiver.new(address: Address, settings: Settings = Settings {}) -> Receiver {
  claim result.address == address and result.settings == settings
  claim result.pace() == settings.pace
    and if settings.pace is some(rate) { result.pacer.credit == result.pacer.budget(rate, 0s) }
  claim result.ledger.issued() == 0 and result.receipts.size == 0
  claim result.latest_protected.grant == no_grant
  claim result.ledger.ordinary_grants() == 0
    and every peer: Position { not result.ledger.doubts(peer) }
  claim every key: MessageKey {
    result.unfinished(key) is none and not result.roster.has_ended(key)
  }

  Receiver {
    address,
    settings,
    ledger: Ledger.new(settings.grant_limit),
    dispatcher: Dispatcher.new(settings.oldest_every),
    pacer: Pacer.new(settings.pace, settings.segment_size, settings.slack),
  }
}

pub fn Receiver.outstanding_grants(self) -> Int {
  claim result == @ledger.outstanding <= @settings.grant_limit

  @ledger.outstanding
}

// Returns how many messages have begun and not finished.
pub fn Receiver.pending_count(self) -> Size { @roster.pending_count() }

pub fn Receiver.pace(self) -> Rate? { @pacer.rate }

// Sets, changes or removes the pace. A rate of zero pauses grants. Call `next_packet` afterward.
pub fn Receiver.set_pace(edit self, now: MonotonicTime, rate: Rate?) {
  claim never panics
  claim has_changed_rate(old @pacer, @pacer, now, rate) and @pace() == rate
  claim identical(self, Receiver { ..old self, pacer: @pacer })

  @pacer.set_rate(now, rate)
}

// Marks an unfinished message as urgent, or takes the mark off. From the next grant on, urgent
// messages go before the others, though not before a trial or the oldest's share. If there's no
// such message, this returns false and remembers nothing.
pub fn Receiver.set_urgent(edit self, source: Address, id: MessageId, is_urgent: Bool) -> Bool {
  spec key = MessageKey { source, id }
  claim never panics except [narrow]
  claim if (old self).unfinished(key) is some(was) {
    result and identical(@unfinished(key), some(Incoming { ..was, is_urgent }))
  } else {
    not result and identical(self, old self)
  }

  claim changes_only(old self, self, key)
  claim identical(self, Receiver { ..old self, slots: @slots, dispatcher: @dispatcher })

  // A mark never stalls a receiver, or gives it a grant to send that it didn't have.
  claim @is_grant_due() == (old self).is_grant_due()

  peer = @roster.find_peer(source) else return false
  slot = @roster.find_slot(peer, MessageKey { source, id }) else return false
  edit incoming = occupant(edit @slots, slot)
  incoming.is_urgent = is_urgent
  reschedule(edit @dispatcher, slot, incoming)
  true
}

// Writes the next receipt or grant into `packet` and returns where it should go, or returns none if
// there's nothing to send now. Call it whenever the link has room.
pub fn Receiver.next_packet(edit self, now: MonotonicTime, edit packet: List<u8>) -> Address? {
  claim never panics except [narrow, number_after, plus_one]

  // A grant that's sent is on record, and only those that are overdue have left it.
  claim every number: u64 {
    if result is not none
        and Header.parse(packet).kind == :grant
        and Header.parse(packet).grant == number {
      number == (old @ledger).issued() + 1
        and is_record_of(@ledger.open(number), Header.parse(packet), now + @settings.timeout)
    } else {
      stays_unless_overdue(old @ledger, @ledger, number, now)
    }
  }

  claim @ledger.issued()
    == (old @ledger).issued() + Int(result is not none and Header.parse(packet).kind == :grant)
  claim if result is none { @receipts.size == 0 and not @can_grant() }

  // However many senders are in doubt, no grant takes them past their quarter of the limit.
  claim if result is not none and Header.parse(packet).kind == :grant {
    @keeps_doubt_in_bounds(Header.parse(packet).destination)
  }

  // It lets time pass, and then sends by the rules.
  claim any aged: Receiver {
    sent = if result is none { none } else { some(Header.parse(packet)) }
    aged.settings == @settings
      and aged.latest_protected == old @latest_protected
      and has_aged(old self, aged, now, is_sweep: now >= old @next_sweep)
      and doubts_the_overdue(old @ledger, aged.ledger)
      and has_earned(old @pacer, aged.pacer, now)
      and sends_by_the_rules(aged, self, sent)
      and records_its_grant(aged.ledger, @ledger, sent, now + @settings.timeout)
  }

  claim if result is some(destination) {
    Header.parse(packet) returns sent and sent.destination == destination and @is_fit_to_send(sent)
  }

  @expire(now, (take _message) => {})
  header = try @next_header(now)
  header.write(edit packet)
  header.destination
}

// Earns credit, lets overdue grants lapse, and passes each message that's given up on to `discard`.
internal fn Receiver.expire(edit self, now: MonotonicTime, discard: fn(take Message)) {
  claim @ledger.issued() == (old @ledger).issued()
  claim every number: u64 { stays_unless_overdue(old @ledger, @ledger, number, now) }
  claim if @ledger.oldest() is some(grant) { grant.deadline > now }
  claim doubts_the_overdue(old @ledger, @ledger)
  claim has_aged(old self, self, now, is_sweep: now >= old @next_sweep)
  claim has_earned(old @pacer, @pacer, now)

  @pacer.earn_until(now)
  if @ledger.oldest() is some(grant) and grant.deadline <= now { @lapse_grants(now) }
  if now >= @next_sweep { @sweep(now, discard) }
}

// Returns the next receipt or grant. Call `expire` first.
internal inline fn Receiver.next_header(edit self, now: MonotonicTime) -> Header? {
  claim never panics except [narrow, number_after]
  claim if result is some(sent) { @is_fit_to_send(sent) }
  claim sends_by_the_rules(old self, self, result)
  claim records_its_grant(old @ledger, @ledger, result, now + @settings.timeout)

  if @receipts.size == 0 { return @next_grant(now) }
  Receipt { destination, message, message_size } = @receipts.pop()
  Header { kind: :receipt, source: @address, destination, message, message_size }
}

// Whether `next_header` would return one, if the pace allowed it.
internal fn Receiver.has_packet(self) -> Bool {
  claim result == (@receipts.size > 0 or @is_grant_due())

  @receipts.size > 0 or @has_grant_due()
}

inline fn Receiver.has_grant_due(self) -> Bool {
  claim never panics
  claim result == @is_grant_due()

  @ledger.has_room() and (@dispatcher.has_trusted_offer() or @next_trial() is not none)
}

// Once `next_packet` has returned none, this is when to call it again if no packet arrives first.
pub fn Receiver.next_deadline(self) -> MonotonicTime? {
  claim never panics

  // A caller that sleeps until then sends no grant late.
  claim every time: MonotonicTime {
    if @is_grant_due() and not @can_grant() and @pacer.is_ready_at(time) {
      result is some(deadline) and deadline <= time
    }
  }

  // The pace only brings a deadline forward, and only to a time at which a waiting grant can go.
  claim result == @next_expiry()
    or (result is some(deadline)
      and @next_expiry() is some(later)
      and deadline < later
      and @is_grant_due()
      and not @can_grant()
      and @pacer.is_ready_at(deadline))

  expiry = try @next_expiry()
  if @pacer.ready_time() is some(ready) and @has_grant_due() { min(ready, expiry) } else { expiry }
}

// When a grant may next lapse or a message be freed. There's such a time while any is unfinished.
fn Receiver.next_expiry(self) -> MonotonicTime? {
  if @ledger.oldest() is some(grant) { return min(grant.deadline, @next_sweep) }
  if @pending_count() == 0 { none } else { @next_sweep }
}

fn occupant(slots: [Incoming?], slot: Slot) -> edit Incoming {
  slots[slot] else panic("nothing refers to a released slot")
}

inline fn admit(edit slots: List<Incoming?>, edit roster: Roster, take incoming: Incoming) -> Slot {
  spec key = (old incoming).key
  proved require roster.peer_of(key.source) == incoming.peer
    and roster.slot_of(key) is none
    and not roster.has_ended(key)
  claim never panics except [narrow]
  claim (old roster).key_in(result) is none
    and roster.key_in(result) == key
    and roster.slot_of(key) == result
  claim has_same_others(old roster, roster, key, result)
  claim has_same_peers(old roster, roster) and has_same_endings(old roster, roster)
  claim slots.size == max(old slots.size, result + 1) and identical(slots[result], some(incoming))
  claim every other: Slot {
    other == result or identical(held_in(slots, other), held_in(old slots, other))
  }

  slot = roster.admit(incoming.peer, incoming.key)
  slots.grow_to(Int(slot) + 1, none)
  slots[slot] = incoming
  slot
}

fn release(
  edit slots: [Incoming?],
  edit roster: Roster,
  edit dispatcher: Dispatcher,
  slot: Slot,
) -> Incoming {
  proved require slot < slots.size
    and slots[slot] is some(held)
    and roster.slot_of(held.key) == slot
    and roster.peer_of(held.key.source) == held.peer
    and if dispatcher.offer_of(slot) is some(offer) { offer.peer == held.peer }
  claim never panics except [narrow]
  claim identical((old slots)[slot], some(result))
    and identical(slots, (old slots).with_item_at(slot, none))
  claim roster.key_in(slot) is none and roster.slot_of(result.key) is none
  claim has_same_others(old roster, roster, result.key, slot)
  claim has_same_peers(old roster, roster) and has_same_endings(old roster, roster)
  claim has_offered(old dispatcher, dispatcher, slot, none)

  incoming = slots[slot].take() else panic("only an occupied slot is released")
  dispatcher.withdraw(incoming.peer, slot)
  roster.release(incoming.peer, incoming.key, slot)
  dispatcher.review_watch(incoming.peer, incoming.key.source, roster)
  incoming
}

// This has to follow every change to a message, to keep the dispatcher up to date.
fn reschedule(edit dispatcher: Dispatcher, slot: Slot, incoming: Incoming) {
  proved require if dispatcher.offer_of(slot) is some(earlier) {
    earlier.peer == incoming.peer and earlier.bid.arrival == incoming.arrival
  }

  claim never panics except [narrow]
  claim has_offered(old dispatcher, dispatcher, slot, offer_for(slot, incoming))

  if incoming.is_waiting() {
    dispatcher.offer(incoming.peer, incoming.bid(slot))
  } else {
    dispatcher.withdraw(incoming.peer, slot)
  }
}

inline fn Receiver.next_grant(edit self, now: MonotonicTime) -> Header? {
  claim never panics except [narrow, number_after]
  claim @ledger.outstanding == old @ledger.outstanding + Int(result is not none)
  claim if result is some(sent) { sent.kind == :grant and sent.source == @address }
  claim (result is not none) == (old self).can_grant()
  claim pays_for(old self, self, result)
  claim protects_the_oldest(old self, self, result)
  claim if result is some(sent) {
    grants_by_the_rules(old self, self, sent)
  } else {
    has_same_messages(old self, self)
  }

  claim records_its_grant(old @ledger, @ledger, result, now + @settings.timeout)

  if not @ledger.has_room() or not @pacer.allows_grant() { return none }
  proof next_turn(@ledger.ordinary_grants(), @settings.oldest_every)
  slot = @next_trial() else try @dispatcher.choose()
  edit incoming = occupant(edit @slots, slot)

  // Whose turn it is depends only on how things stood before this grant.
  spec chosen = incoming
  prove (old self).is_next_trial(chosen) or (old self).is_next_ordinary(chosen)

  (key, size) = (incoming.key, incoming.assembly.size)
  segment = incoming.grant_next()
  pay_for(edit @pacer, @settings, size, segment)
  grant = issue(edit @ledger, edit @dispatcher, incoming, segment, now + @settings.timeout)
  proof offers_decide_protection(old self, chosen, @ledger, @dispatcher)
  is_protected = protect_if_due(edit @latest_protected, grant, incoming, @ledger, @dispatcher)
  reschedule(edit @dispatcher, slot, incoming)
  Header {
    kind: :grant,
    source: @address,
    destination: key.source,
    message: key.id,
    message_size: size,
    segment,
    grant,
    is_protected,
  }
}

// Returns the message that gets the next grant, if that's to be a trial.
inline fn Receiver.next_trial(self) -> Slot? {
  claim never panics
  claim if result is some(slot) { @in_slot(slot) is some(chosen) and @is_next_trial(chosen) }
  claim every slot: Slot {
    if result is none and @in_slot(slot) is some(incoming) and @can_have_trial(incoming) {
      @ledger.is_latest_a_trial and @dispatcher.has_trusted_offer()
    }
  }

  slot = try @dispatcher.next_trial()
  if not @ledger.has_room_for_doubt() { return none }
  if @ledger.is_latest_a_trial and @dispatcher.has_trusted_offer() { none } else { slot }
}

// Spends a paced receiver's credit on a grant for this segment.
inline fn pay_for(edit pacer: Pacer, settings: Settings, message_size: u32, segment: u32) {
  proved require pacer.allows_grant() and pacer.segment_size == settings.segment_size
  proved require segment < settings.segment_count(message_size)

  if pacer.rate is none { return }
  (start, end) = settings.segment_bounds(message_size, segment)
  pacer.pay(end - start)
}

// Records a grant, which is a trial if its sender is in doubt, and returns its number.
inline fn issue(
  edit ledger: Ledger,
  edit dispatcher: Dispatcher,
  chosen: Incoming,
  segment: u32,
  deadline: MonotonicTime,
) -> u64 {
  proved require ledger.has_room() and dispatcher.trust(chosen.peer) == ledger.trust(chosen.peer)

  number = ledger.issue(Grant { message: chosen.key, peer: chosen.peer, segment, deadline })
  if ledger.is_latest_a_trial { dispatcher.note_trial(chosen.peer) }
  number
}

// Returns whether the grant that was just issued is protected, and if so remembers it.
inline fn protect_if_due(
  edit latest: Protected,
  grant: u64,
  chosen: Incoming,
  ledger: Ledger,
  dispatcher: Dispatcher,
) -> Bool {
  is_protected = should_protect(chosen, latest, ledger, dispatcher)
  if is_protected { latest = Protected { grant, arrival: chosen.arrival } }
  is_protected
}

// All the oldest's grants are protected, and not just its share, since one that's urgent or nearly
// finished may want nothing by the time that its turn comes. While it waits for its last segments,
// the next oldest gets no protection, or that one's payloads could keep them out.
inline fn should_protect(
  chosen: Incoming,
  latest: Protected,
  ledger: Ledger,
  dispatcher: Dispatcher,
) -> Bool {
  not dispatcher.has_older(chosen.arrival)
    and (chosen.arrival <= latest.arrival or not ledger.is_outstanding(latest.grant))
    and not ledger.is_latest_a_trial
}

fn Receiver.lapse_grants(edit self, now: MonotonicTime) {
  claim never panics except [narrow, number_after, plus_one]
  claim @ledger.issued() == (old @ledger).issued()
  claim every number: u64 { stays_unless_overdue(old @ledger, @ledger, number, now) }
  claim if @ledger.oldest() is some(grant) { grant.deadline > now }
  claim doubts_the_overdue(old @ledger, @ledger)
  claim has_aged(old self, self, now, is_sweep: false)

  while @ledger.pop_lapsed(now) is some(grant) {
    invariant @settings == old @settings and @address == old @address
    invariant @ledger.issued() == (old @ledger).issued()
    invariant doubts_the_overdue(old @ledger, @ledger)
    invariant has_aged(old self, self, now, is_sweep: false) and identical(@roster, old @roster)
    invariant every number: u64 { stays_unless_overdue(old @ledger, @ledger, number, now) }

    @lapsed_grants = plus_one(@lapsed_grants)
    @dispatcher.note_lapse(grant.peer, grant.message.source, @roster, @ledger.trust(grant.peer))

    // The message may have ended without this answer.
    slot = @roster.find_slot(grant.peer, grant.message) else continue
    edit incoming = occupant(edit @slots, slot)
    incoming.lapse(grant.segment)
    reschedule(edit @dispatcher, slot, incoming)
  }
}

// Frees the messages that nothing has been heard of since the last sweep. Their senders still have
// them, so one that comes back starts over.
fn Receiver.sweep(edit self, now: MonotonicTime, discard: fn(take Message)) {
  claim identical(@ledger, old @ledger) and has_swept(old self, self)

  @next_sweep = now + @settings.timeout * @settings.patience
  for slot in 0..@slots.size {
    invariant identical(@ledger, old @ledger) and has_swept(old self, self)
    invariant @slots.size == old @slots.size and identical(@slots[slot..], (old @slots)[slot..])

    edit incoming = @slots[slot] else continue
    if replace(edit incoming.is_heard_since_sweep, false) { continue }
    Incoming { key, assembly, .. } = release(edit @slots, edit @roster, edit @dispatcher, u32(slot))
    discard(Message { source: key.source, id: key.id, payload: assembly.abandon() })
    @abandoned_messages = plus_one(@abandoned_messages)
  }
}
