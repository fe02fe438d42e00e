test "it finds the closest and the oldest, and a tie goes to the older" {
  var backlog = Backlog.new()
  for slot, remaining in [u32(5), 5, 9] {
    backlog.add(Bid { slot: u32(slot), remaining, arrival: 10 - slot, is_urgent: false })
  }

  expect backlog.best()?.slot == 1 and backlog.oldest()?.slot == 2
  for slot in [u32(1), 2, 7] { backlog.remove(slot) }
  expect backlog.best()?.slot == 0 and backlog.oldest()?.slot == 0
  backlog.remove(0)
  expect backlog.best() is none and backlog.is_empty()
}

test "an urgent message is the best, however much it lacks, but is no older for that" {
  var backlog = Backlog.new()
  backlog.add(Bid { slot: 0, remaining: 0, arrival: 0, is_urgent: false })
  backlog.add(Bid { slot: 1, remaining: u32.max_value(), arrival: 1, is_urgent: true })
  expect backlog.best()?.slot == 1 and backlog.oldest()?.slot == 0
}
