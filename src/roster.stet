// A receiver's index of messages. It has a slot for each one that's unfinished, and remembers how
// the others ended.

import ./counters { narrow }
import ./directory { Directory, Position }
import ./history { Ending, History }
import ./ledger { MessageKey }
import ./ranking { Slot }
import ./wire { Address, MessageId }

// What's known of one sender. Most have one unfinished message at a time, which is kept here.
type Peer {
  history: History = History.new(),
  message: MessageId = 0,
  slot: Slot? = none,
  // The unfinished messages that began while it held another.
  other_slots: Box<Map<MessageId, Slot>>? = none,
}

pub type Roster {
  peers: Directory<Peer> = Directory.new(),
  slot_count: Size = 0,
  free_slots: List<Slot> = [],
  // The message that's in each slot.
  keys: ProofOnly<List<MessageKey?>> = proof_only([]),
  // Every message that has ever been delivered.
  pub readonly delivered: ProofOnly<SpecSet<MessageKey>> = proof_only(SpecSet<MessageKey>()),
}
  claim @keys.size == @slot_count and @free_slots.size == @keys.count(key => key is none)
  claim every slot in @free_slots { slot < @slot_count and @keys[slot] is none }
  claim every j in 0..@free_slots.size {
    every i in 0..j { @free_slots[i] != @free_slots[j] }
  }
  // Each unfinished message is found by its key, in just one way, and nothing else is.
  claim every slot: Slot {
    if @key_in(slot) is some(key) { @slot_of(key) == slot and @peer_of(key.source) is not none }
  }
  claim every key: MessageKey {
    if @slot_of(key) is some(slot) { @key_in(slot) == key }
  }
  claim every key: MessageKey { @slot_at_peer(key) is none or @other_slot(key) is none }
  // A message that was delivered can't begin again, and no other is owed a receipt.
  claim every key: MessageKey {
    if @delivered.has(key) {
      @has_ended(key) and @slot_of(key) is none
    } else {
      not @needs_receipt(key)
    }
  }

pub fn Roster.new() -> Roster {
  claim every slot: Slot { result.key_in(slot) is none }
  claim every key: MessageKey { not result.has_ended(key) }

  Roster {}
}

pub fn Roster.pending_count(self) -> Size {
  claim never panics
  claim result == @keys.count(key => key is not none)

  @slot_count - @free_slots.size
}

pub inline fn Roster.find_peer(self, source: Address) -> Position? {
  claim never panics
  claim result == @peer_of(source)

  @peers.find(source)
}

pub fn Roster.add_peer(edit self, source: Address) -> Position {
  proved require @peer_of(source) is none
  claim never panics
  claim @peer_of(source) == result
  claim every other: Address {
    other == source or @peer_of(other) == (old self).peer_of(other)
  }

  claim has_same_slots(old self, self) and has_same_endings(old self, self)

  @peers.add(source, Peer {})
}

pub fn Roster.find_slot(self, position: Position, key: MessageKey) -> Slot? {
  proved require @peer_of(key.source) == position
  claim never panics
  claim result == @slot_of(key)

  peer = @peers.at(position)
  if peer.message == key.id and peer.slot is not none { return peer.slot }
  (try peer.other_slots).get(key.id)
}

// Returns how many unfinished messages one sender has.
pub fn Roster.count_from(self, source: Address) -> Int {
  claim never panics

  peer = @peers.at(@peers.find(source) else return 0)
  Int(peer.slot is not none) + (peer.other_slots?.size else 0)
}

// Returns the slots of all of one sender's unfinished messages.
pub fn Roster.slots_of(self, source: Address) -> List<Slot> {
  claim never panics
  claim every slot: Slot { result.has(slot) == (@key_in(slot)?.source == source) }

  peer = @peers.at(@peers.find(source) else return [])
  prove if peer.slot is some(slot) { @slot_of(MessageKey { source, id: peer.message }) == slot }
  prove if peer.other_slots is some(others) {
    every id, slot in others { @slot_of(MessageKey { source, id }) == slot }
  }

  var slots: List<Slot> = if peer.other_slots is some(others) { others.values() } else { [] }
  if peer.slot is some(slot) { slots.push(slot) }
  slots
}

pub fn Roster.is_over(self, position: Position, key: MessageKey) -> Bool {
  proved require @peer_of(key.source) == position
  claim never panics
  claim result == @has_ended(key)

  @peers.at(position).history.has_ended(key.id)
}

pub fn Roster.owes_receipt(self, position: Position, key: MessageKey) -> Bool {
  proved require @peer_of(key.source) == position
  claim never panics
  claim result == @needs_receipt(key)

  @peers.at(position).history.needs_receipt(key.id)
}

// Gives a new message a slot.
pub fn Roster.admit(edit self, position: Position, key: MessageKey) -> Slot {
  proved require @peer_of(key.source) == position and @slot_of(key) is none and not @has_ended(key)
  claim never panics except [narrow]
  claim (old self).key_in(result) is none and @key_in(result) == key and @slot_of(key) == result
  claim has_same_others(old self, self, key, result)
  claim has_same_peers(old self, self) and has_same_endings(old self, self)

  slot = @free_slots.pop() else {
    fresh = narrow(@slot_count)
    @slot_count += 1
    @keys = proof_only(@keys + [none])
    fresh
  }

  @keys = proof_only(@keys.with_item_at(slot, key))
  edit peer = @peers.at(position)
  if peer.slot is none {
    (peer.message, peer.slot) = (key.id, slot)
  } else {
    if peer.other_slots is none { peer.other_slots = Box.of(Map<MessageId, Slot>()) }
    if edit peer.other_slots is some(others) { others[key.id] = slot }
  }

  slot
}

// Frees a message's slot. Unless its ending is then recorded, it can start over.
pub fn Roster.release(edit self, position: Position, key: MessageKey, slot: Slot) {
  proved require @peer_of(key.source) == position and @slot_of(key) == slot
  claim never panics
  claim @key_in(slot) is none and @slot_of(key) is none
  claim has_same_others(old self, self, key, slot)
  claim has_same_peers(old self, self) and has_same_endings(old self, self)

  prove if @peers.get(key.source) is some(held) and held.slot == slot {
    @slot_of(MessageKey { ..key, id: held.message }) == slot
  }

  edit peer = @peers.at(position)
  if peer.slot == slot {
    peer.slot = none
  } else if edit peer.other_slots is some(others) {
    others.swap_remove(key.id)
  }

  @free_slots.push(slot)
  @keys = proof_only(@keys.with_item_at(slot, none))
}

// Records how a message ended, and that its sender has finished with those below `first_active`.
pub fn Roster.record(
  edit self,
  position: Position,
  key: MessageKey,
  ending: Ending,
  first_active: MessageId,
) {
  proved require @peer_of(key.source) == position and @slot_of(key) is none
  claim never panics
  claim every other: MessageKey {
    @delivered.has(other)
      == ((old @delivered).has(other) or (other == key and ending == :delivered))
  }

  claim every other: MessageKey {
    is_passed = other.source == key.source and other.id < first_active
    @has_ended(other) == ((old self).has_ended(other) or other == key or is_passed)
  }

  claim has_same_peers(old self, self) and has_same_slots(old self, self)

  @peers.at(position).history.record(key.id, ending, first_active)
  @delivered = proof_only(if ending == :delivered { @delivered.with_key(key) } else { @delivered })
}

pub spec fn Roster.key_in(self, slot: Slot) -> MessageKey? {
  if slot < @keys.size { @keys[slot] } else { none }
}

pub spec fn Roster.peer_of(self, source: Address) -> Int? { @peers.position_of(source) }

pub spec fn Roster.slot_of(self, key: MessageKey) -> Slot? {
  @slot_at_peer(key) else @other_slot(key)
}

spec fn Roster.other_slot(self, key: MessageKey) -> Slot? {
  (try (try @peers.get(key.source)).other_slots).get(key.id)
}

spec fn Roster.slot_at_peer(self, key: MessageKey) -> Slot? {
  if @peers.get(key.source) is some(peer) and peer.message == key.id { peer.slot } else { none }
}

// Whether a message was delivered or declined, or its sender has said that it's finished with it.
pub spec fn Roster.has_ended(self, key: MessageKey) -> Bool {
  @peers.get(key.source) is some(peer) and peer.history.has_ended(key.id)
}

pub spec fn Roster.needs_receipt(self, key: MessageKey) -> Bool {
  @peers.get(key.source) is some(peer) and peer.history.needs_receipt(key.id)
}

pub spec fn has_same_peers(before: Roster, after: Roster) -> Bool {
  every source: Address { after.peer_of(source) == before.peer_of(source) }
}

pub spec fn has_same_slots(before: Roster, after: Roster) -> Bool {
  (every slot: Slot { after.key_in(slot) == before.key_in(slot) })
    and every key: MessageKey { after.slot_of(key) == before.slot_of(key) }
}

pub spec fn has_same_endings(before: Roster, after: Roster) -> Bool {
  every key: MessageKey {
    after.delivered.has(key) == before.delivered.has(key)
      and after.has_ended(key) == before.has_ended(key)
      and after.needs_receipt(key) == before.needs_receipt(key)
  }
}

// Every other slot has the message that it had, and every other message has its slot.
pub spec fn has_same_others(before: Roster, after: Roster, key: MessageKey, slot: Slot) -> Bool {
  (every other: Slot { other == slot or after.key_in(other) == before.key_in(other) })
    and every other: MessageKey {
      other == key or after.slot_of(other) == before.slot_of(other)
    }
}
