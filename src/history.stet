// Remembers which of one sender's messages have ended, so that none is delivered twice. It needs no
// timer, so a duplicate is recognized however late it comes.

import ./wire { MessageId }

pub type History {
  // The sender has finished with every message below this, so those needn't be listed.
  first_active: MessageId = 0,
  delivered: Set<MessageId> = Set(),
  delivered_in_order: Heap<MessageId> = Heap(),
}

pub fn History.new() -> History { History {} }

// Whether the sender has either had this message's receipt or canceled it.
pub fn History.is_retired(self, message: MessageId) -> Bool { message < @first_active }

pub fn History.has_ended(self, message: MessageId) -> Bool {
  @is_retired(message) or @delivered.has(message)
}

// Records a delivery, and forgets the messages that the sender says it has finished with.
pub fn History.record(edit self, message: MessageId, first_active: MessageId) {
  claim every id: MessageId {
    @has_ended(id) == ((old self).has_ended(id) or id == message or id < first_active)
  }

  @delivered.add(message)
  @delivered_in_order.push(message, is_lower)
  @first_active = max(@first_active, first_active)
  spec before = self
  while @delivered_in_order.peek() is some(lowest) and lowest < @first_active {
    invariant every id: MessageId { @has_ended(id) == before.has_ended(id) }

    @delivered.swap_remove(lowest)
    @delivered_in_order.pop(is_lower)
  }
}

fn is_lower(a: MessageId, b: MessageId) -> Bool { a < b }
