// A sender's queue of answers to grants. On a busy link, a grant may lapse while its answer waits,
// and the receiver then grants that segment again. Sending both would make the link busier still,
// so the new answer takes the place of the one that's waiting.

import ./outbox { Queued }
import ./wire { MessageId }

data SegmentKey { message: MessageId, segment: u32 }

pub type Answers { waiting: Map<SegmentKey, Queued> = Map(), order: Deque<SegmentKey> = Deque() }
  claim every key: SegmentKey { @order.items().count_of(key) == Int(@waiting.has(key)) }
  claim every key, answer in @waiting { answer.carries(key.message, key.segment) }

pub fn Answers.new() -> Answers {
  claim result.is_empty() and every queued: Queued { not result.holds(queued) }

  Answers {}
}

pub fn Answers.is_empty(self) -> Bool { @waiting.is_empty() }

pub fn Answers.push(edit self, answer: Queued) {
  proved require answer.kind == :payload
  claim never panics
  claim has_added(old self, self, answer)

  key = SegmentKey { message: answer.message, segment: answer.segment }
  if @waiting.put(key, answer) is none { @order.push_back(key) }
}

pub fn Answers.pop(edit self) -> Queued {
  require not @is_empty()

  claim never panics
  claim every queued: Queued {
    (old self).holds(queued) == (@holds(queued) or queued == result)
  }

  claim every id: MessageId {
    every segment: u32 {
      @permits(id, segment) == (old self).permits(id, segment) - Int(result.carries(id, segment))
    }
  }

  key = @order.pop_front() else panic("each answer has a place in the order")
  @waiting.swap_remove(key) else panic("each place in the order has an answer")
}

// How many times a segment's payload is queued.
pub spec fn Answers.permits(self, message: MessageId, segment: u32) -> Int {
  Int(@waiting.has(SegmentKey { message, segment }))
}

pub spec fn Answers.holds(self, queued: Queued) -> Bool {
  @waiting.get(SegmentKey { message: queued.message, segment: queued.segment }) == queued
}

// This is now the only answer for its segment, and those for other segments are as they were.
pub spec fn has_added(before: Answers, after: Answers, answer: Queued) -> Bool {
  every queued: Queued {
    after.holds(queued)
      == if queued.carries(answer.message, answer.segment) {
        queued == answer
      } else {
        before.holds(queued)
      }
  }
}
