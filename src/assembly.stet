// Puts one message together from its segments, and knows which to ask for next.

import ./segments { Segments, Permit, Status, block_size, expected_by }
import ./settings { Settings }

pub type Assembly {
  pub readonly size: u32,
  pub readonly missing_bytes: u32,
  segment_count: u32,
  burst_count: u32,
  // The segments below this are in the burst, or have had a grant.
  asked_count: u32,
  reserved_bytes: u32 = 0,
  payload: List<u8> = [],
  segments: Segments,
  // The lost segments after the first block, lowest first, since `segments` can only find the
  // lowest in that block. One that turns up after all is dropped when it reaches the top.
  later_lost: Heap<u32> = Heap(),
  pub readonly settings: ProofOnly<Settings>,
  // For each segment, how many of its bytes have yet to arrive.
  lacking: ProofOnly<List<Int>>,
}
  claim @lacking.size == @segment_count == @settings.segment_count(@size)
  claim @missing_bytes == @lacking.sum()
  claim every segment, lack in @lacking {
    lack
      == if @segments.status(u32(segment)) == :arrived {
        0
      } else {
        @settings.length(@size, segment)
      }
  }
  claim 1 <= @burst_count <= @asked_count <= @segment_count
  claim @asked_count <= @segments.room()
  claim every segment: u32 {
    if @segments.status(segment) == :in_burst {
      segment < @burst_count or segment >= @asked_count
    } else {
      segment < @asked_count
    }
  }
  claim lists_the_lost(@later_lost.items(), @segments)
  claim @later_lost.is_empty() or @segments.status(@later_lost.items()[0]) == :wanted

pub fn Assembly.new(size: u32, settings: Settings) -> Assembly {
  claim never panics
  claim result.size == size and result.missing_bytes == size and result.settings == settings
  claim every sent: List<u8> { result.agrees_with(sent) == (sent.size == size) }
  claim every segment: u32 {
    result.status(segment) == opening_status(settings, size, segment)
  }

  burst_count = settings.burst_count(size)
  Assembly {
    size,
    missing_bytes: size,
    segment_count: settings.segment_count(size),
    burst_count,
    asked_count: burst_count,
    segments: Segments.new(burst_count - 1),
    settings: proof_only(settings),
    lacking: proof_only(lengths(settings, size, settings.segment_count(size))),
  }
}

pub fn Assembly.wants_grant(self) -> Bool {
  claim result == any segment: u32 { @status(segment) == Status.wanted }

  // This runs for most packets. With `or`, each test would be a branch that's hard to predict.
  (@segments.first_lost() is not none) | (@asked_count < @segment_count) | (@later_lost.size > 0)
}

// Returns the lowest segment that has neither arrived nor is expected, and now expects it.
pub fn Assembly.grant_next(edit self) -> u32 {
  require @wants_grant()

  claim never panics
  claim has_granted(old self, self, result)

  if @segments.first_lost() is some(lowest) {
    @segments.grant(lowest)
    lowest
  } else if @later_lost.pop(is_lower) is some(lowest) {
    @segments.grant(lowest)
    drop_found(edit @later_lost, @segments)
    lowest
  } else {
    @segments.reach(@asked_count)
    @segments.grant(@asked_count)
    @asked_count += 1
    @asked_count - 1
  }
}

// Notes that the copy of a segment sent under this permit won't come. That's old news if the
// segment has since arrived, or is now expected for another reason.
pub fn Assembly.note_lost(edit self, segment: u32, permit: Permit) {
  claim never panics
  claim has_same_bytes(old self, self)
  claim every other: u32 {
    @status(other)
      == if other == segment and (old self).expects(segment, permit) {
        some(Status.wanted)
      } else {
        (old self).status(other)
      }
  }

  if segment >= @asked_count or not @segments.expects(segment, permit) { return }
  @segments.lose(segment)
  if segment >= block_size { @later_lost.push(segment, is_lower) }
}

// Gives up on whatever is still expected of the opening burst.
pub fn Assembly.end_burst(edit self) {
  claim never panics
  claim has_same_bytes(old self, self)
  claim every segment: u32 {
    @status(segment)
      == if (old self).expects(segment, :burst) {
        some(Status.wanted)
      } else {
        (old self).status(segment)
      }
  }

  for segment in 0..@burst_count {
    invariant every other: u32 {
      @status(other)
        == if other < segment and (old self).expects(other, :burst) {
          some(Status.wanted)
        } else {
          (old self).status(other)
        }
    }

    @note_lost(u32(segment), :burst)
  }
}

// Copies in a segment that starts at this offset, unless it's a duplicate or was never asked for.
pub fn Assembly.store(edit self, segment: u32, start: Int, bytes: [u8]) {
  require bytes.size <= @missing_bytes or not @is_awaited(segment)

  proved require start == @settings.offset(@size, segment)
    and bytes.size == @settings.length(@size, segment)
  claim never panics
  claim has_received(old self, self, segment)
  claim every sent: List<u8> {
    if (old self).agrees_with(sent) and bytes == @settings.segment_of(sent, segment) {
      @agrees_with(sent)
    }
  }

  if not @note_arrived(segment, bytes.size) { return }
  end = start + bytes.size
  if end > @reserved_bytes {
    @reserved_bytes = @room_for(segment, end)
    @payload.reserve_exact(@reserved_bytes - @payload.size)
  }

  if start == @payload.size {
    @payload.extend(bytes)
  } else {
    @payload.grow_to(end, 0)
    @payload[start..end].copy_from(bytes)
  }
}

// Like `store`, for a simulated segment, which has no bytes.
pub fn Assembly.store_simulated(edit self, segment: u32, settings: Settings) {
  proved require settings == @settings
  claim never panics
  claim has_received(old self, self, segment)

  if segment >= @segment_count { return }
  (start, end) = settings.segment_bounds(@size, segment)
  _ = @note_arrived(segment, end - start)
}

// Fetches the whole of a simulated message, once its first segment has arrived.
pub fn Assembly.fetch_once(edit self, fetch: fn() -> List<u8>) {
  claim @size == old @size and @settings == old @settings and @missing_bytes == old @missing_bytes
  claim every segment: u32 { @status(segment) == (old self).status(segment) }

  if @reserved_bytes > 0 or @missing_bytes == @size { return }
  @payload = fetch()
  @reserved_bytes = @size
}

pub fn Assembly.into_payload(take self) -> List<u8> {
  require @missing_bytes == 0

  claim never panics
  claim every sent: List<u8> {
    if @agrees_with(sent) { result == sent }
  }

  take @payload
}

// Returns the buffer of a message that won't be finished.
pub fn Assembly.abandon(take self) -> List<u8> { take @payload }

// Returns the room to reserve for a segment that ends at `end`. It's in proportion to that, so a
// header that names a huge size reserves little. Past its burst, a message is being served, and is
// sooner given all its room, which saves moving it again.
fn Assembly.room_for(self, segment: u32, end: Int) -> u32 {
  if segment >= @burst_count and @size <= 32 * end { @size } else { u32(min(Int(@size), 4 * end)) }
}

// Returns false if the segment is a duplicate or was never asked for.
fn Assembly.note_arrived(edit self, segment: u32, size: Int) -> Bool {
  proved require if @status(segment) is not none { size == @settings.length(@size, segment) }
  claim never panics
  claim result == (old self).is_awaited(segment) and has_received(old self, self, segment)
  claim @payload == old @payload

  if not @is_awaited(segment) { return false }
  @segments.arrive(segment)
  @missing_bytes -= u32(size)
  @lacking = proof_only(@lacking.with_item_at(segment, 0))
  if not @later_lost.is_empty() { drop_found(edit @later_lost, @segments) }
  true
}

fn Assembly.is_awaited(self, segment: u32) -> Bool {
  segment < @asked_count and not @segments.has_arrived(segment)
}

fn drop_found(edit lost: Heap<u32>, segments: Segments) {
  proved require lists_the_lost(lost.items(), segments)
  claim never panics
  claim lists_the_lost(lost.items(), segments)
  claim lost.is_empty() or segments.status(lost.items()[0]) == :wanted

  while lost.peek() is some(segment) and segments.has_arrived(segment) { lost.pop(is_lower) }
}

fn is_lower(a: u32, b: u32) -> Bool { a < b }

// This is none if the message has no such segment.
pub spec fn Assembly.status(self, segment: u32) -> Status? {
  if segment < @asked_count {
    @segments.status(segment)
  } else if segment < @segment_count {
    Status.wanted
  } else {
    none
  }
}

// Where a segment stands when its message is first heard of.
pub spec fn opening_status(settings: Settings, size: u32, segment: u32) -> Status? {
  if segment >= settings.segment_count(size) {
    none
  } else if segment < settings.burst_segments {
    Status.in_burst
  } else {
    Status.wanted
  }
}

pub spec fn Assembly.expects(self, segment: u32, permit: Permit) -> Bool {
  @status(segment) == expected_by(permit)
}

// The bytes that have arrived are those of `sent`, and are in their places.
pub spec fn Assembly.agrees_with(self, sent: [u8]) -> Bool {
  @payload.size <= @size == sent.size and every at, byte in sent {
    if @status(u32(at / @settings.segment_size)) == Status.arrived { @payload.get(at) == byte }
  }
}

pub spec fn has_same_bytes(before: Assembly, after: Assembly) -> Bool {
  after.size == before.size
    and after.settings == before.settings
    and after.missing_bytes == before.missing_bytes
    and every sent: List<u8> { after.agrees_with(sent) == before.agrees_with(sent) }
}

// The segment was the lowest that was wanted, and is now granted. The others stand as they did.
pub spec fn has_granted(before: Assembly, after: Assembly, segment: u32) -> Bool {
  has_same_bytes(before, after)
    and before.status(segment) == Status.wanted
    and after.status(segment) == Status.granted
    and (every lower: u32 { lower >= segment or before.status(lower) != Status.wanted })
    and every other: u32 {
      other == segment or after.status(other) == before.status(other)
    }
}

// The segment has now arrived, if it had been asked for, and the others stand as they did.
pub spec fn has_received(before: Assembly, after: Assembly, segment: u32) -> Bool {
  after.size == before.size and after.settings == before.settings and every other: u32 {
    after.status(other)
      == if other == segment and segment < before.asked_count {
        some(Status.arrived)
      } else {
        before.status(other)
      }
  }
}

spec fn lengths(settings: Settings, size: u32, count: Int) -> [Int] {
  require count >= 0
  claim result.size == count and result.sum() == settings.offset(size, count)
  claim every segment, length in result { length == settings.length(size, segment) }

  if count == 0 {
    []
  } else {
    lengths(settings, size, count - 1) + [settings.length(size, count - 1)]
  }
}

// The heap has each lost segment of the later blocks once, and otherwise only some that have
// arrived.
spec fn lists_the_lost(heap: [u32], segments: Segments) -> Bool {
  is_heap(heap, is_lower) and every segment: u32 {
    if segment >= block_size and segments.status(segment) == :wanted {
      heap.count_of(segment) == 1
    } else if segment >= block_size and segments.status(segment) == :arrived {
      heap.count_of(segment) <= 1
    } else {
      heap.count_of(segment) == 0
    }
  }
}
