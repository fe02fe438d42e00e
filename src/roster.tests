test "a sender's slots are those of its own unfinished messages" {
  var roster = Roster.new()
  peers = [roster.add_peer(0), roster.add_peer(1)]
  for n in 0..6 {
    _ = roster.admit(peers[n % 2], MessageKey { source: u32(n % 2), id: u64(n / 2) })
  }

  roster.release(peers[0], MessageKey { source: 0, id: 0 }, 0)
  roster.release(peers[1], MessageKey { source: 1, id: 1 }, 3)

  expect roster.slots_of(0).sorted() == [2, 4]
  expect roster.slots_of(1).sorted() == [1, 5]
  expect [u32(0), 1, 2].map(source => roster.count_from(source)) == [2, 2, 0]
}
