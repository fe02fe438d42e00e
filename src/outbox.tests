import random

test "packets leave in the order that they came" (seed: u32, is_near_end: Bool) {
  var rng = random.new(seed), outbox = Outbox.new(), plain = Deque<Queued>()
  first_grant = if is_near_end { u64.max_value() - 4 } else { no_grant }
  for step in 0..300 {
    // Most packets follow the one before, and the others differ from that in one or two ways.
    queued = Queued {
      kind: if rng.chance(0.1) { :trimmed } else { :payload },
      destination: u32(rng.below(10) / 9),
      message: u64(rng.below(10) / 9),
      segment: u32(step % 4 + rng.below(10) / 9),
      grant: first_grant + u64(step % 4 + rng.below(10) / 9),
    }

    outbox.push(queued)
    plain.push_back(queued)
    if rng.chance(0.1) {
      outbox.push_burst(0, 0, queued.segment + 1)
      for segment in 0..=queued.segment {
        plain.push_back(Queued {
          kind: :payload,
          destination: 0,
          message: 0,
          segment: u32(segment),
        })
      }
    }

    while rng.chance(0.6) and plain.pop_front() is some(first) { expect outbox.pop() == first }
    expect outbox.is_empty() == plain.is_empty()
  }
}
