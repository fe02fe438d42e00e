// The simulation's clock and its queue of events. Events of one kind are mostly scheduled in the
// order that they'll happen, so each kind has a first-in, first-out lane, and only the others need
// a heap.
//
// An Int holds just a few months of picoseconds, and an i128 is slow. So the clock and the events
// that are near count from an origin, which moves up whenever the clock passes `horizon`.

import ./ring { Ring }

// A Duration counts microseconds, and a header takes only nanoseconds to send.
pub type Picoseconds = i128

const picoseconds_per_microsecond = 1_000_000

pub fn picoseconds(time: Duration) -> Picoseconds {
  i128(time.micros()) * picoseconds_per_microsecond
}

// This is about 40 hours. An event that's further off has to be added as a distant one.
pub const horizon = 1 << 57

// A time in picoseconds from the origin. Events that have the same one happen in `order`.
pub data Stamp { offset: Int, order: Int }

pub inline fn Stamp.is_before(self, other: Stamp) -> Bool {
  @offset < other.offset + Int(@order < other.order)
}

// Returns this stamp as it is once the origin has moved up. All times before the origin are alike.
pub fn Stamp.shifted(self, shift: Picoseconds) -> Stamp {
  Stamp { ..self, offset: Int(max(@offset - shift, -1)) }
}

// Its time counts from the start of the run.
pub data Event<Action: Plain> { time: Picoseconds, order: Int, action: Action }

type NearEvent<Action: Plain> { stamp: Stamp, action: Action }

// The lane that an event is given only affects speed.
pub type Lane = Int where 0 <= it < lane_count

// `Agenda.new`, `next_quickly` and `lowest_rank` spell out each lane, so they change with this.
const lane_count = 5

// A near event comes from one of the lanes, or from the heap, which is numbered after them.
const heap = lane_count
const source_count = lane_count + 1

// A source's rank is its first event's offset, with its own number in the low bits. More sources
// would need more bits, which would leave fewer for the horizon.
const source_bits = 3
const source_mask = (1 << source_bits) - 1

claim source_count <= 1 << source_bits

// The rank of a source that has no event.
const empty = Int.max_value()

pub type Agenda<Action: Plain> {
  pub readonly now: Stamp = Stamp { offset: 0, order: 0 },
  origin_micros: Int = 0,
  stamp_count: Int = 0,
  // `next_quickly` leaves the events of this rank and above to `next`.
  stop_rank: Int = 0,
  ranks: [Int; source_count] = [empty; source_count],
  lanes: [Ring<NearEvent<Action>>; lane_count],
  stragglers: Heap<NearEvent<Action>> = Heap(),
  distant: Heap<Event<Action>> = Heap(),
}

pub fn Agenda.new() -> Agenda<Action> {
  Agenda { lanes: [Ring.new(), Ring.new(), Ring.new(), Ring.new(), Ring.new()] }
}

// Returns the time on the clock, rounded down to a microsecond.
pub inline fn Agenda.elapsed(self) -> Duration {
  (@origin_micros + @now.offset / picoseconds_per_microsecond) * 1us
}

pub fn Agenda.time_at(self, offset: Int) -> Picoseconds {
  i128(@origin_micros) * picoseconds_per_microsecond + offset
}

// Returns a time's offset, or that of the origin or the horizon if it isn't between them.
pub inline fn Agenda.nearest_offset(self, time: Duration) -> Int {
  micros = (time.micros() - @origin_micros).clamp(0, horizon / picoseconds_per_microsecond)
  micros * picoseconds_per_microsecond
}

// Returns a stamp for `delay` from now, which comes after all the others for that time.
pub inline fn Agenda.stamp(edit self, delay: Int) -> Stamp {
  @stamp_count += 1
  Stamp { offset: @now.offset + delay, order: @stamp_count }
}

pub inline fn Agenda.add(edit self, lane: Lane, stamp: Stamp, action: Action) {
  edit queue = @lanes[lane]
  if queue.size > 0 and stamp.is_before(queue.get(queue.size - 1).stamp) {
    @add_straggler(NearEvent { stamp, action })
  } else {
    queue.push(NearEvent { stamp, action })
    @ranks[lane] = min(@ranks[lane], rank(stamp.offset, lane))
  }
}

// Adds an event that may be any time from now, where it won't slow the near ones down.
pub fn Agenda.add_distant(edit self, time: Picoseconds, action: Action) {
  @distant.push(Event { time, order: @stamp(0).order, action }, is_sooner)
  @stop_rank = min(@stop_rank, @first_rank_at(time))
}

// Lets `next_quickly` run up to `end`. Call it again after `next` or `move_to`.
pub fn Agenda.run_until(edit self, end: Picoseconds) {
  @stop_rank = @first_rank_at(min(end, @distant.peek()?.time else end))
}

// Removes the first event and moves the clock to it, if it's near and nothing ties with it.
pub inline fn Agenda.next_quickly(edit self) -> Action? {
  // Flipping the sources' numbers changes the winner only if there's a tie.
  lowest = @lowest_rank(0)
  flipped = @lowest_rank(source_mask)
  if lowest >= @stop_rank or lowest != flipped ^ source_mask { return none }

  // A branch for each source lets the processor guess it, and not wait for the comparisons.
  event = match lowest & source_mask {
    0 => @pop(0)
    1 => @pop(1)
    2 => @pop(2)
    3 => @pop(3)
    4 => @pop(4)
    else => @pop_straggler()
  }

  @now = event.stamp
  event.action
}

// Removes the first event, unless it's after `end`. It doesn't move the clock.
pub fn Agenda.next(edit self, end: Picoseconds) -> Event<Action>? {
  var first: Event<Action>? = @distant.peek(), winner: Int? = none
  for source in 0..source_count {
    if @ranks[source] == empty { continue }
    NearEvent { stamp, action } = if source == heap {
      @stragglers.unordered()[0]
    } else {
      @lanes[source].get(0)
    }

    event = Event { time: @time_at(stamp.offset), order: stamp.order, action }
    if first is some(other) and is_sooner(other, event) { continue }
    (first, winner) = (event, source)
  }

  if (try first).time > end { return none }
  if winner is some(source) { _ = @pop(source) } else { @distant.pop(is_sooner) }
  first
}

// Moves the clock, and returns how far the origin has moved. Any stamp that the caller has kept has
// to be shifted by that.
pub fn Agenda.move_to(edit self, time: Picoseconds, order: Int) -> Picoseconds {
  before = @time_at(0)
  if time - before >= horizon { @origin_micros = Int(time / picoseconds_per_microsecond) }
  @now = Stamp { offset: Int(time - @time_at(0)), order }

  shift = @time_at(0) - before
  if shift > 0 { @shift_near_events(shift) }
  shift
}

inline fn Agenda.lowest_rank(self, flip: Int) -> Int {
  [a, b, c, d, e, f] = @ranks
  min(min(min(a ^ flip, b ^ flip), min(c ^ flip, d ^ flip)), min(e ^ flip, f ^ flip))
}

fn Agenda.shift_near_events(edit self, shift: Picoseconds) {
  var events = List<NearEvent<Action>>()
  for source in 0..source_count {
    while @ranks[source] != empty { events.push(@pop(source)) }
  }

  for event in events {
    @add_straggler(NearEvent { ..event, stamp: event.stamp.shifted(shift) })
  }
}

fn Agenda.add_straggler(edit self, event: NearEvent<Action>) {
  @stragglers.push(event, is_nearer)
  @ranks[heap] = min(@ranks[heap], rank(event.stamp.offset, heap))
}

inline fn Agenda.pop(edit self, source: Int) -> NearEvent<Action> {
  if source >= lane_count { return @pop_straggler() }
  edit queue = @lanes[source]
  event = queue.pop()
  @ranks[source] = if queue.size > 0 { rank(queue.get(0).stamp.offset, source) } else { empty }
  event
}

fn Agenda.pop_straggler(edit self) -> NearEvent<Action> {
  event = @stragglers.pop(is_nearer) else panic("a source that has a rank has an event")
  @ranks[heap] = if @stragglers.peek() is some(next) {
    rank(next.stamp.offset, heap)
  } else {
    empty
  }

  event
}

fn Agenda.first_rank_at(self, time: Picoseconds) -> Int {
  rank(Int((time - @time_at(0)).clamp(0, horizon)), 0)
}

inline fn rank(offset: Int, source: Int) -> Int { offset * (1 << source_bits) + source }

fn is_nearer<Action: Plain>(a: NearEvent<Action>, b: NearEvent<Action>) -> Bool {
  a.stamp.is_before(b.stamp)
}

fn is_sooner<Action: Plain>(a: Event<Action>, b: Event<Action>) -> Bool {
  a.time < b.time + Int(a.order < b.order)
}
