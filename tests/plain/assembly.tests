// Puts one message together from its segments, and knows which to ask for next.

import ../../src/settings { Settings }

// Why a segment is expected.
pub type Permit = burst | grant

type State = expected(Permit) | lost | arrived

pub type Assembly {
  pub readonly size: u32,
  pub readonly missing_bytes: u32,
  segment_count: u32,
  burst_count: u32,
  // This only reaches as far as the grants have, and the payload no further. So a header that names
  // a huge size costs no more memory than any other.
  states: List<State>,
  payload: List<u8> = [],
  // The lost segments, lowest first. One that turns up after all is dropped when it reaches the
  // top.
  lost: Heap<u32> = Heap(),
}

pub fn Assembly.new(size: u32, settings: Settings) -> Assembly {
  burst_count = settings.burst_count(size)
  Assembly {
    size,
    missing_bytes: size,
    segment_count: settings.segment_count(size),
    burst_count,
    states: List.filled(burst_count, State.expected(:burst)),
  }
}

pub fn Assembly.wants_grant(self) -> Bool { not @lost.is_empty() or @states.size < @segment_count }

// Returns the lowest segment that has neither arrived nor is expected, and now expects it.
pub fn Assembly.grant_next(edit self) -> u32 {
  require @wants_grant()

  if @lost.pop(is_lower) is some(segment) {
    @states[segment] = :expected(:grant)
    @drop_found()
    return segment
  }

  @states.push(:expected(:grant))
  u32(@states.size - 1)
}

// Notes that the copy of a segment sent under this permit won't come. That's old news if the
// segment has since arrived, or is now expected for another reason.
pub fn Assembly.note_lost(edit self, segment: u32, permit: Permit) {
  if @states.get(segment) != State.expected(permit) { return }
  @states[segment] = :lost
  @lost.push(segment, is_lower)
}

// Gives up on whatever is still expected of the opening burst.
pub fn Assembly.end_burst(edit self) {
  for segment in 0..@burst_count { @note_lost(u32(segment), :burst) }
}

// Copies in a segment that starts at this offset, unless it's a duplicate or was never asked for.
pub fn Assembly.store(edit self, segment: u32, start: Int, bytes: [u8]) {
  require not @is_awaited(segment) or bytes.size <= @missing_bytes

  if not @is_awaited(segment) { return }
  @states[segment] = :arrived
  @missing_bytes -= u32(bytes.size)
  @drop_found()

  if start == @payload.size {
    @payload.extend(bytes)
  } else {
    @payload.grow_to(start + bytes.size, 0)
    @payload[start..start + bytes.size].copy_from(bytes)
  }
}

pub fn Assembly.into_payload(take self) -> List<u8> {
  require @missing_bytes == 0

  take @payload
}

fn Assembly.is_awaited(self, segment: u32) -> Bool {
  segment < @states.size and @states[segment] != :arrived
}

fn Assembly.drop_found(edit self) {
  while @lost.peek() is some(segment) and @states[segment] == :arrived { @lost.pop(is_lower) }
}

fn is_lower(a: u32, b: u32) -> Bool { a < b }
