// The simulation's queue of events. Those of one kind are mostly scheduled in the order that
// they'll happen, so each kind has a first-in, first-out lane, and only the others need a heap.

import ./ring { Ring }

// A Duration counts microseconds, and a header takes only nanoseconds to send.
pub type Picoseconds = i128

// Events that have the same time happen in `order`.
pub data Stamp { time: Picoseconds, order: Int }

pub inline fn Stamp.is_before(self, other: Stamp) -> Bool {
  (@time < other.time) | ((@time == other.time) & (@order < other.order))
}

pub data Event<Action: Plain> { stamp: Stamp, action: Action }

// The lane that an event is given only affects speed.
pub type Lane = Int where 0 <= it < lane_count

const lane_count = 5

// The next event comes from one of the lanes or one of the two heaps, which are numbered after
// them.
const stragglers = lane_count
const distant = lane_count + 1
const source_count = lane_count + 2

// A source's rank is its first event's time, with its number in the low three bits. All times past
// about 13 days get the same rank, and are then told apart by their stamps, as any tie is.
const last_ranked_time = 1 << 60
const empty = u64.max_value()

pub type Agenda<Action: Plain> {
  ranks: [u64; source_count] = [empty; source_count],
  lanes: List<Ring<Event<Action>>>,
  stragglers: Heap<Event<Action>> = Heap(),
  distant: Heap<Event<Action>> = Heap(),
}

pub fn Agenda.new() -> Agenda<Action> {
  Agenda { lanes: List.filled_by(lane_count, _ => Ring.new()) }
}

pub inline fn Agenda.add(edit self, lane: Lane, event: Event<Action>) {
  edit queue = @lanes[lane]
  if queue.size > 0 and event.stamp.is_before(queue.get(queue.size - 1).stamp) {
    @stragglers.push(event, is_sooner)
    @ranks[stragglers] = min(@ranks[stragglers], rank(event.stamp, stragglers))
  } else {
    queue.push(event)
    @ranks[lane] = min(@ranks[lane], rank(event.stamp, lane))
  }
}

// Adds an event that's a long way off, where it won't slow the others down.
pub fn Agenda.add_distant(edit self, event: Event<Action>) {
  @distant.push(event, is_sooner)
  @ranks[distant] = min(@ranks[distant], rank(event.stamp, distant))
}

// Removes the first event, unless it's after `end`.
pub inline fn Agenda.next(edit self, end: Picoseconds) -> Event<Action>? {
  // Flipping the sources' numbers changes the winner only if there's a tie.
  var lowest = empty, flipped = empty
  for source in 0..source_count {
    lowest = min(lowest, @ranks[source])
    flipped = min(flipped, @ranks[source] ^ 7)
  }

  if lowest == empty { return none }
  source = if lowest == flipped ^ 7 { Int(lowest & 7) } else { @break_tie(lowest) }
  if source < lane_count {
    edit queue = @lanes[source]
    if queue.get(0).stamp.time > end { return none }
    event = queue.pop()
    @ranks[source] = if queue.size > 0 { rank(queue.get(0).stamp, source) } else { empty }
    return event
  }

  edit heap = if source == stragglers { @stragglers } else { @distant }
  if (try heap.peek()).stamp.time > end { return none }
  event = heap.pop(is_sooner)
  @ranks[source] = if heap.peek() is some(first) { rank(first.stamp, source) } else { empty }
  event
}

fn Agenda.break_tie(self, lowest: u64) -> Int {
  var winner = Int(lowest & 7)
  for source in winner + 1..source_count {
    is_tied = @ranks[source] >> 3 == lowest >> 3
    if is_tied and @first_stamp(source).is_before(@first_stamp(winner)) { winner = source }
  }

  winner
}

fn Agenda.first_stamp(self, source: Int) -> Stamp {
  if source < lane_count { return @lanes[source].get(0).stamp }
  heap = if source == stragglers { @stragglers } else { @distant }
  heap.peek()?.stamp else panic("a source that has a rank has an event")
}

inline fn rank(stamp: Stamp, source: Int) -> u64 {
  (u64(min(stamp.time, last_ranked_time)) << 3) | u64(source)
}

fn is_sooner<Action: Plain>(a: Event<Action>, b: Event<Action>) -> Bool {
  a.stamp.is_before(b.stamp)
}
