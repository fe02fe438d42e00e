test "it finds the closest and the oldest, and a tie goes to the older" {
  var backlog = Backlog.new()
  for slot, score in [u32(5), 5, 9] {
    backlog.add(Entry { score, arrival: 10 - slot, slot: u32(slot) })
  }

  expect backlog.closest()?.slot == 1 and backlog.oldest()?.slot == 2
  for slot in [u32(1), 2, 7] { backlog.remove(slot) }
  expect backlog.closest()?.slot == 0 and backlog.oldest()?.slot == 0
  backlog.remove(0)
  expect backlog.closest() is none and backlog.is_empty()
}
