test "it finds the closest and the oldest, and a tie goes to the older" {
  var bids = Bids.new()
  for slot, remaining in [u32(5), 5, 9] {
    bids.add(Bid { slot: u32(slot), remaining, arrival: 10 - slot, is_urgent: false })
  }

  expect bids.best()?.slot == 1 and bids.oldest()?.slot == 2
  for slot in [u32(1), 2, 7] { bids.remove(slot) }
  expect bids.best()?.slot == 0 and bids.oldest()?.slot == 0
  bids.remove(0)
  expect bids.best() is none and bids.is_empty()
}

test "an urgent message is the best, however much it lacks, but is no older for that" {
  var bids = Bids.new()
  bids.add(Bid { slot: 0, remaining: 0, arrival: 0, is_urgent: false })
  bids.add(Bid { slot: 1, remaining: u32.max_value(), arrival: 1, is_urgent: true })
  expect bids.best()?.slot == 1 and bids.oldest()?.slot == 0
}
