// Remembers which of one sender's messages have ended, so that none is delivered twice. It needs no
// timer, so a duplicate is recognized however late it comes.

import ./wire { MessageId }

pub type Ending = delivered | declined

type Listed { endings: Map<MessageId, Ending> = Map(), in_order: Heap<MessageId> = Heap() }
  claim is_heap(@in_order.items(), is_lower)
  claim every id, _ in @endings { @in_order.items().has(id) }

pub type History {
  // The sender has finished with every message below this, so those needn't be listed.
  pub readonly first_active: MessageId = 0,
  // How the message `first_active` ended. A sender that has one message at a time needs no more.
  first_ending: Ending? = none,
  later: Box<Listed>? = none,
}
  claim if @later is some(later) {
    every id, _ in later.endings { id >= @first_active }
  }

pub fn History.new() -> History {
  claim every id: MessageId { not result.has_ended(id) and not result.needs_receipt(id) }

  History {}
}

pub fn History.has_ended(self, message: MessageId) -> Bool {
  message < @first_active or @ending(message) is not none
}

// Whether a message was delivered, and its sender may not know that yet.
pub fn History.needs_receipt(self, message: MessageId) -> Bool {
  @ending(message) == Ending.delivered
}

// Records how a message ended, and forgets those that the sender says it has finished with.
pub fn History.record(edit self, message: MessageId, ending: Ending, first_active: MessageId) {
  claim every id: MessageId {
    @has_ended(id) == ((old self).has_ended(id) or id == message or id < first_active)
  }

  // A receipt is owed only for a message that was delivered, and until its sender has moved on.
  claim every id: MessageId {
    is_owed = if id == message { ending == :delivered } else { (old self).needs_receipt(id) }
    @needs_receipt(id) == (is_owed and id >= @first_active)
  }

  claim @first_active == max(old @first_active, first_active)
  claim never panics

  if first_active > @first_active {
    @first_active = first_active
    @first_ending = none
    if edit @later is some(later) { later.forget_below(first_active) }
  }

  if message == @first_active {
    @first_ending = ending
  } else if message > @first_active {
    if @later is none { @later = Box.of(Listed {}) }
    if edit @later is some(later) { later.add(message, ending) }
  }
}

fn History.ending(self, message: MessageId) -> Ending? {
  if message == @first_active and @first_ending is not none { return @first_ending }
  (try @later).endings.get(message)
}

fn Listed.add(edit self, message: MessageId, ending: Ending) {
  @endings[message] = ending
  @in_order.push(message, is_lower)
}

fn Listed.forget_below(edit self, first_active: MessageId) {
  claim every id: MessageId {
    @endings.get(id) == if id < first_active { none } else { (old @endings).get(id) }
  }

  while @in_order.peek() is some(lowest) and lowest < first_active {
    invariant every id: MessageId {
      @endings.get(id) == (old @endings).get(id) or (id < first_active and not @endings.has(id))
    }

    @endings.swap_remove(lowest)
    @in_order.pop(is_lower)
  }

  proof heap_root_is_minimum(@in_order.items(), is_lower)
}

fn is_lower(a: MessageId, b: MessageId) -> Bool { a < b }
