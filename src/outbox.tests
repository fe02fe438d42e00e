import random

test "packets leave in the order that they came" (seed: u32) {
  var rng = random.new(seed), outbox = Outbox.new(), plain = Deque<Queued>()
  for _ in 0..300 {
    queued = Queued {
      kind: [Kind.payload, :trimmed][rng.below(2)],
      destination: u32(rng.below(2)),
      message: u64(rng.below(2)),
      segment: u32(rng.below(5)),
      grant: u64(rng.below(5)),
    }

    outbox.push(queued)
    plain.push_back(queued)
    if rng.chance(0.1) {
      outbox.push_burst(0, 0, queued.segment + 1)
      for segment in 0..=queued.segment {
        plain.push_back(Queued {
          kind: :payload,
          destination: 0,
          message: 0,
          segment: u32(segment),
        })
      }
    }

    while rng.chance(0.6) and plain.pop_front() is some(first) { expect outbox.pop() == first }
    expect outbox.is_empty() == plain.is_empty()
  }
}
