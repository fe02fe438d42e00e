// Puts one message together from its segments, and knows which to ask for next.

import ./settings { Settings }

// Why a segment is expected.
pub type Permit = burst | grant

// A bit for each of 64 segments. One that's been asked for has at most one of these set, and with
// none, it's expected in the burst.
type Block { granted: u64 = 0, lost: u64 = 0, arrived: u64 = 0 }

pub type Assembly {
  pub readonly size: u32,
  pub readonly missing_bytes: u32,
  segment_count: u32,
  burst_count: u32,
  // The segments below this are in the burst, or have had a grant.
  asked_count: u32,
  reserved_bytes: u32 = 0,
  payload: List<u8> = [],
  // Most messages need no other block. The later ones only reach as far as the grants have.
  first_block: Block = Block {},
  later_blocks: List<Block> = [],
  // The lost segments of the later blocks, lowest first. One that turns up after all is dropped
  // when it reaches the top.
  later_lost: Heap<u32> = Heap(),
}

pub fn Assembly.new(size: u32, settings: Settings) -> Assembly {
  burst_count = settings.burst_count(size)
  var assembly = Assembly {
    size,
    missing_bytes: size,
    segment_count: settings.segment_count(size),
    burst_count,
    asked_count: burst_count,
  }

  if burst_count > 64 {
    assembly.later_blocks.grow_to((burst_count - 1) / 64, Block {})
  }

  assembly
}

pub fn Assembly.wants_grant(self) -> Bool {
  (@first_block.lost != 0) | (@asked_count < @segment_count) | (@later_lost.size > 0)
}

// Returns the lowest segment that has neither arrived nor is expected, and now expects it.
pub fn Assembly.grant_next(edit self) -> u32 {
  require @wants_grant()

  segment = if @first_block.lost != 0 {
    u32(@first_block.lost.trailing_zeros())
  } else if @later_lost.pop(is_lower) is some(lowest) {
    @drop_found()
    lowest
  } else {
    if @asked_count / 64 > @later_blocks.size { @later_blocks.push(Block {}) }
    @asked_count += 1
    @asked_count - 1
  }

  edit block = @block(segment)
  block.lost &= ~bit(segment)
  block.granted |= bit(segment)
  segment
}

// Notes that the copy of a segment sent under this permit won't come. That's old news if the
// segment has since arrived, or is now expected for another reason.
pub fn Assembly.mark_lost(edit self, segment: u32, permit: Permit) {
  if segment >= @asked_count { return }
  edit block = @block(segment)
  if (block.expected(permit) & bit(segment)) == 0 { return }
  block.granted &= ~bit(segment)
  block.lost |= bit(segment)
  if segment >= 64 { @later_lost.push(segment, is_lower) }
}

// Gives up on whatever is still expected of the opening burst.
pub fn Assembly.end_burst(edit self) {
  for segment in 0..@burst_count { @mark_lost(u32(segment), :burst) }
}

// Copies in a segment that starts at this offset, unless it's a duplicate or was never asked for.
pub fn Assembly.store(edit self, segment: u32, start: Int, bytes: [u8]) {
  require bytes.size <= @missing_bytes or not @is_awaited(segment)

  if not @mark_arrived(segment, bytes.size) { return }
  end = start + bytes.size
  if end > @reserved_bytes {
    @reserved_bytes = @room_for(segment, end)
    @payload.reserve_exact(@reserved_bytes - @payload.size)
  }

  if start == @payload.size {
    @payload.extend(bytes)
  } else {
    @payload.grow_to(end, 0)
    @payload[start..end].copy_from(bytes)
  }
}

// Like `store`, for a simulated segment that has no bytes. The first one fetches the whole message.
pub fn Assembly.store_simulated(edit self, segment: u32, size: Int, fetch: fn() -> List<u8>) {
  if not @mark_arrived(segment, size) or @reserved_bytes > 0 { return }
  @payload = fetch()
  @reserved_bytes = @size
}

pub fn Assembly.into_payload(take self) -> List<u8> {
  require @missing_bytes == 0

  take @payload
}

// Returns the buffer of a message that won't be finished.
pub fn Assembly.abandon(take self) -> List<u8> { take @payload }

// Returns the room to reserve for a segment that ends at `end`. It's in proportion to that, so a
// header that names a huge size reserves little. Past its burst, a message is being served, and is
// sooner given all its room, which saves moving it again.
fn Assembly.room_for(self, segment: u32, end: Int) -> u32 {
  if segment >= @burst_count and @size <= 32 * end { @size } else { u32(min(Int(@size), 4 * end)) }
}

// Returns false if the segment is a duplicate or was never asked for.
fn Assembly.mark_arrived(edit self, segment: u32, size: Int) -> Bool {
  if not @is_awaited(segment) { return false }
  edit block = @block(segment)
  block.granted &= ~bit(segment)
  block.lost &= ~bit(segment)
  block.arrived |= bit(segment)
  @missing_bytes -= u32(size)
  if not @later_lost.is_empty() { @drop_found() }
  true
}

fn Assembly.is_awaited(self, segment: u32) -> Bool {
  segment < @asked_count and not @has_arrived(segment)
}

fn Assembly.has_arrived(self, segment: u32) -> Bool {
  (@block(segment).arrived & bit(segment)) != 0
}

fn Assembly.drop_found(edit self) {
  while @later_lost.peek() is some(segment) and @has_arrived(segment) { @later_lost.pop(is_lower) }
}

fn Assembly.block(self, segment: u32) -> edit Block {
  if segment < 64 { @first_block } else { @later_blocks[segment / 64 - 1] }
}

fn Block.expected(self, permit: Permit) -> u64 {
  match permit {
    :burst => ~(@granted | @lost | @arrived)
    :grant => @granted
  }
}

fn bit(segment: u32) -> u64 { u64(1) << (segment % 64) }

fn is_lower(a: u32, b: u32) -> Bool { a < b }
