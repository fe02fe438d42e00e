import ./helpers { at }

// A full segment costs 1,000 bits, and the cap is 1,100. This has paid for one at time 0.
fn spent_pacer() -> Pacer {
  var pacer = Pacer.new(100, 84, 1us)
  expect pacer.credit == 1100 and pacer.ready_time() is none
  pacer.pay(84)
  pacer
}

test "credit is earned at the rate, up to the cap" {
  var pacer = spent_pacer()
  (time, credit) = each((0us, 100), (8us, 900), (9us, 1000), (10us, 1100), (1h, 1100))
  pacer.earn_until(at(time))
  expect pacer.credit == credit and pacer.allows_grant() == (time >= 9us)
  expect pacer.ready_time() == if time < 9us { some(at(9us)) } else { none }
}

test "a new rate keeps the credit that the old one earned, but cuts it to the new cap" {
  var pacer = spent_pacer()
  (time, rate, credit) = each((4us, 10, 500), (1ms, 10, 1010), (1ms, 0, 1000), (1ms, 900, 1100))
  pacer.set_rate(at(time), rate)
  expect pacer.credit == credit
}

test "a pause allows no grant, whatever the credit" {
  var pacer = spent_pacer()
  pacer.set_rate(at(each(0us, 1ms)), 0)
  pacer.earn_until(at(1h))
  expect not pacer.allows_grant() and pacer.ready_time() is none
}

test "a new pace starts at the cap, and earns nothing before a time that was given without one" {
  var pacer = spent_pacer()
  pacer.set_rate(at(0us), none)
  pacer.earn_until(at(50us))
  expect pacer.allows_grant()

  pacer.set_rate(at(1us), 100)
  pacer.pay(84)
  pacer.earn_until(at(49us))
  expect pacer.credit == 100 and pacer.ready_time() == at(59us)
}

test "credit that would take longer than the clock lasts is never ready" {
  segment_size = each(1 << 58, Int.max_value())
  var pacer = Pacer.new(1, segment_size, 1us)
  pacer.pay(segment_size)
  expect pacer.ready_time() == MonotonicTime.distant_future()
}
