import random

type Share = Int where 1 <= it <= 12

test "it agrees with a search of a plain list" (seed: u32, oldest_every: Share) {
  var rng = random.new(seed), scheduler = Scheduler.new(oldest_every)
  var plain = List<Bid>(), grants = 0
  for step in 0..600 {
    slot = u32(rng.below(40))
    arrival = plain.first_where(waiting => waiting.slot == slot)?.arrival else step
    plain.retain(waiting => waiting.slot != slot)
    if rng.chance(0.4) {
      scheduler.withdraw(slot)
    } else {
      remaining = u32(rng.below(12))  // With so few sizes, there are many ties.
      bid = Bid { slot, remaining, arrival, is_urgent: rng.chance(0.06) }
      scheduler.offer(bid)
      plain.push(bid)
    }

    if not plain.is_empty() { grants += 1 }
    expected = if grants % oldest_every == 0 {
      plain.min_by(waiting => waiting.arrival)?.slot
    } else {
      plain.min_by(waiting => (not waiting.is_urgent, waiting.remaining, waiting.arrival))?.slot
    }

    expect scheduler.choose() == expected
  }
}
