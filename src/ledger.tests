import ./helpers { at }

const message = MessageKey { source: 1, id: 0 }

// Grant number n is for segment n, and lapses after n ms.
fn full_ledger() -> Ledger {
  var ledger = Ledger.new(3)
  for n in 1..=3 {
    _ = ledger.issue(Grant { message, peer: 0, segment: u32(n), deadline: at(n * 1ms) })
  }

  ledger
}

test "only a grant's own answer makes room, and only once" {
  var ledger = full_ledger()
  expect not ledger.settle(each(0, 1, 4, u64.max_value()), message, 2)
  expect not ledger.settle(2, MessageKey { source: 2, id: 0 }, 2)
  expect not ledger.has_room()
  expect ledger.settle(2, message, 2)
  expect not ledger.settle(2, message, 2)
  expect ledger.outstanding == 2
}

test "unanswered grants lapse in order, at their deadlines" {
  var ledger = full_ledger()
  expect ledger.settle(2, message, 2)
  expect ledger.pop_lapsed(at(999us)) is none
  expect ledger.pop_lapsed(at(3ms))?.segment == 1
  expect ledger.pop_lapsed(at(3ms))?.segment == 3
  expect ledger.pop_lapsed(at(1h)) is none
  expect ledger.outstanding == 0 and ledger.grants.is_empty()
}

test "a sender is in doubt from a lapse until it answers a grant that's outstanding" {
  var ledger = full_ledger()
  expect ledger.trust(0) == :trusted and ledger.has_room_for_doubt()

  _ = ledger.pop_lapsed(at(1ms))
  expect not ledger.settle(1, message, 1)
  expect ledger.trust(0) == :awaited and ledger.trust(1) == :trusted
  expect ledger.doubtful == 2 and not ledger.has_room_for_doubt()

  expect ledger.settle(2, message, 2)
  expect ledger.trust(0) == :trusted and ledger.doubtful == 0

  _ = ledger.pop_lapsed(at(3ms))
  expect ledger.trust(0) == :in_line(3) and ledger.has_room_for_doubt()

  _ = ledger.issue(Grant { message, peer: 0, segment: 1, deadline: at(4ms) })
  expect ledger.is_latest_a_trial and not ledger.has_room_for_doubt()
}
