import random
import ./ledger { MessageKey }

test "it agrees with a search of a plain list" (seed: u32) {
  var rng = random.new(seed), dispatcher = Dispatcher.new(3)
  var plain = List<Offer>(), trusts = List.filled(4, Trust.trusted), grants = 0
  slot_count = rng.between(4, 24)
  for step in 0..300 {
    slot = u32(rng.below(slot_count))
    peer = slot % 4
    arrival = plain.first_where(offer => offer.bid.slot == slot)?.bid.arrival else step
    plain.retain(offer => offer.bid.slot != slot)
    if rng.chance(0.4) {
      dispatcher.withdraw(peer, slot)
    } else {
      bid = Bid { slot, remaining: u32(rng.below(6)), arrival, is_urgent: rng.chance(0.2) }
      dispatcher.offer(peer, bid)
      plain.push(Offer { peer, bid })
    }

    if rng.chance(0.2) {
      slots = List.filled_by(6, n => u32(4 * n) + peer)
      if not dispatcher.is_watched(peer) { dispatcher.watch(peer, slots) }
      trusts[peer] = [Trust.trusted, :awaited, :in_line(u64(step))][rng.below(3)]
      dispatcher.set_trust(peer, trusts[peer])
    }

    if dispatcher.is_watched(peer) and rng.chance(0.5) { dispatcher.unwatch_if_idle(peer) }

    in_line = plain.filter_map(offer => {
      :in_line(place) = trusts[offer.peer] else return none
      some((place, offer.bid.arrival, offer.bid.slot))
    })

    expect dispatcher.next_trial() == in_line.min().map(first => first.2)

    trusted = plain.filter(offer => trusts[offer.peer] == :trusted).map(offer => offer.bid)
    grants += Int(not trusted.is_empty())
    expected = if grants % 3 == 0 {
      trusted.min_by(bid => bid.arrival)?.slot
    } else {
      trusted.min_by(bid => (not bid.is_urgent, bid.remaining, bid.arrival))?.slot
    }

    expect dispatcher.choose() == expected
  }
}

test "a sender is watched from a lapse until it's trusted, with few messages and none waiting" {
  var roster = Roster.new(), dispatcher = Dispatcher.new(3)
  source: Address = 7
  peer = roster.add_peer(source)
  for id in 0..=few_messages { _ = roster.admit(peer, MessageKey { source, id: u64(id) }) }

  dispatcher.note_lapse(peer, source, roster, :in_line(1))
  dispatcher.note_answer(peer, source, roster)
  expect dispatcher.is_watched(peer)

  roster.release(peer, MessageKey { source, id: 0 }, 0)
  dispatcher.offer(peer, Bid { slot: 1, remaining: 1, arrival: 1, is_urgent: false })
  dispatcher.review_watch(peer, source, roster)
  expect dispatcher.is_watched(peer)

  dispatcher.withdraw(peer, 1)
  dispatcher.note_lapse(peer, source, roster, :in_line(2))
  dispatcher.review_watch(peer, source, roster)
  expect dispatcher.is_watched(peer)

  dispatcher.note_answer(peer, source, roster)
  expect not dispatcher.is_watched(peer)
}
