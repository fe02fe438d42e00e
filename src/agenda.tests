import random

fn Agenda.step(edit self, end: Picoseconds) -> Action? {
  if @next_quickly() is some(action) { return action }
  event = try @next(end)
  _ = @move_to(event.time, event.order)
  @run_until(end)
  event.action
}

test "events come out by time and order, whatever their lanes" (seed: u32, is_slow: Bool) {
  var rng = random.new(seed), agenda = Agenda<Int>.new(), plain = List<(Picoseconds, Int)>()
  tick = if is_slow { horizon / 10 } else { 1 }  // With so few times, there are many ties.
  for step in 0..200 {
    delay = rng.below(9) * tick
    time = agenda.time_at(agenda.now.offset) + delay
    if rng.chance(0.2) {
      agenda.add_distant(time, step)
    } else {
      agenda.add(rng.below(lane_count), agenda.stamp(delay), step)
    }

    plain.push((time, step))
    plain.sort()

    end = i128(step / 3) * tick
    agenda.run_until(end)
    while plain.size > 0 and plain[0].0 <= end {
      (due, action) = plain.remove(0)
      expect agenda.step(end) == action
      expect agenda.time_at(agenda.now.offset) == due
    }

    expect agenda.step(end) is none
  }
}
