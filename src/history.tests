test "a steady stream of messages needs no more memory" {
  var history = History.new()
  for id in 0..1000 { history.record(u64(id), :delivered, u64(max(0, id - 2))) }
  expect history.later is some(later) and later.endings.size == 3 and later.in_order.size == 3
  expect history.has_ended(0) and history.has_ended(999) and not history.has_ended(1000)
}

test "a message that's overtaken hasn't ended" {
  var history = History.new()
  history.record(8, :delivered, 7)
  expect history.has_ended(6) and not history.has_ended(7) and history.has_ended(8)
}
