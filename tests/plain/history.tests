// Remembers which of one sender's messages have ended, so that none is delivered twice. It needs no
// timer, so a duplicate is recognized however late it comes.

import ../../src/wire { MessageId }

pub type Ending = delivered | declined

pub type History {
  // The sender has finished with every message below this, so those needn't be listed.
  first_active: MessageId = 0,
  endings: Map<MessageId, Ending> = Map(),
  ended_in_order: Heap<MessageId> = Heap(),
}

pub fn History.new() -> History { History {} }

pub fn History.has_ended(self, message: MessageId) -> Bool {
  message < @first_active or @endings.has(message)
}

// Whether a message was delivered, and its sender may not know that yet.
pub fn History.needs_receipt(self, message: MessageId) -> Bool {
  @endings.get(message) == Ending.delivered
}

// Records how a message ended, and forgets those that the sender says it has finished with.
pub fn History.record(edit self, message: MessageId, ending: Ending, first_active: MessageId) {
  @endings[message] = ending
  @ended_in_order.push(message, is_lower)
  @first_active = max(@first_active, first_active)
  while @ended_in_order.peek() is some(lowest) and lowest < @first_active {
    @endings.swap_remove(lowest)
    @ended_in_order.pop(is_lower)
  }
}

fn is_lower(a: MessageId, b: MessageId) -> Bool { a < b }
