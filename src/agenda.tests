import random

test "events come out by time and order, whatever their lanes" (seed: u32, is_late: Bool) {
  var rng = random.new(seed), agenda = Agenda<Int>.new(), plain = List<Event<Int>>()
  var orders = List.filled_by(200, order => order)
  rng.shuffle(edit orders)
  start = if is_late { last_ranked_time - 20 } else { 0 }
  for step, order in orders {
    event = Event { stamp: Stamp { time: start + step / 5 + rng.below(9), order }, action: step }
    if rng.chance(0.2) {
      agenda.add_distant(event)
    } else {
      agenda.add(rng.below(lane_count), event)
    }

    plain.push(event)
    plain.sort_by(other => (other.stamp.time, other.stamp.order))

    end = start + step / 5 + rng.below(3)
    while plain.size > 0 and plain[0].stamp.time <= end {
      expect agenda.next(end) == plain.remove(0)
    }

    expect agenda.next(end) is none
  }
}
