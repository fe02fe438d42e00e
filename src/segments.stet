// Where each of a message's segments stands, as bit masks.

// A segment that's wanted hasn't been asked for yet, or has been lost since.
pub spec type Status = in_burst | wanted | granted | arrived

// Why a segment is expected.
pub type Permit = burst | grant

// The segments in a block, which has a bit of a u64 for each.
pub const block_size = 64

// A bit for each of a block's segments. With none set, one that's been asked for is expected in the
// burst.
type Block { granted: u64 = 0, lost: u64 = 0, arrived: u64 = 0 }
  claim (@granted & @lost) == 0 and (@granted & @arrived) == 0 and (@lost & @arrived) == 0

// Most messages need only the first block. The later ones only reach as far as the grants have.
pub type Segments { first: Block = Block {}, later: List<Block> = [] }

// Makes room for the segments up to `last`.
pub fn Segments.new(last: u32) -> Segments {
  claim never panics
  claim result.room() > last and every segment: u32 { result.status(segment) == :in_burst }

  var segments = Segments {}
  if last >= block_size { segments.later.grow_to(last / block_size, Block {}) }
  segments
}

// Makes room for one more segment.
pub inline fn Segments.reach(edit self, segment: u32) {
  proved require segment <= @room()
  claim never panics
  claim @room() > segment and every other: u32 { @status(other) == (old self).status(other) }

  if segment / block_size > @later.size { @later.push(Block {}) }
}

// Returns the lowest of the first block's segments that's lost.
pub inline fn Segments.first_lost(self) -> u32? {
  claim never panics
  claim if result is some(lowest) { lowest < block_size and @status(lowest) == :wanted }
  claim every segment: u32 {
    segment >= (result else block_size) or @status(segment) != :wanted
  }

  if @first.lost == 0 { none } else { @first.lowest_lost() }
}

pub inline fn Segments.has_arrived(self, segment: u32) -> Bool {
  proved require segment < @room()
  claim never panics
  claim result == (@status(segment) == :arrived)

  @block(segment).has_arrived(segment % block_size)
}

pub inline fn Segments.expects(self, segment: u32, permit: Permit) -> Bool {
  proved require segment < @room()
  claim never panics
  claim result == (@status(segment) == expected_by(permit))

  @block(segment).expects(segment % block_size, permit)
}

pub inline fn Segments.grant(edit self, segment: u32) {
  proved require segment < @room() and @status(segment) != :arrived
  claim never panics
  claim has_set_status(old self, self, segment, :granted)

  @block(segment).grant(segment % block_size)
}

pub inline fn Segments.lose(edit self, segment: u32) {
  proved require segment < @room() and @status(segment) != :arrived
  claim never panics
  claim has_set_status(old self, self, segment, :wanted)

  @block(segment).lose(segment % block_size)
}

pub inline fn Segments.arrive(edit self, segment: u32) {
  proved require segment < @room()
  claim never panics
  claim has_set_status(old self, self, segment, :arrived)

  @block(segment).arrive(segment % block_size)
}

fn Segments.block(self, segment: u32) -> edit Block {
  if segment < block_size { @first } else { @later[segment / block_size - 1] }
}

// A segment's place in its block.
type Bit = u32 where it < block_size

inline fn Block.lowest_lost(self) -> Bit {
  proved require @lost != 0
  claim never panics
  claim @status(result) == :wanted
    and every lower: Bit { lower >= result or @status(lower) != :wanted }

  u32(@lost.trailing_zeros())
}

inline fn Block.has_arrived(self, bit: Bit) -> Bool {
  claim result == (@status(bit) == :arrived)

  (@arrived & mask(bit)) != 0
}

inline fn Block.expects(self, bit: Bit, permit: Permit) -> Bool {
  claim result == (@status(bit) == expected_by(permit))

  expected = match permit {
    :burst => ~(@granted | @lost | @arrived)
    :grant => @granted
  }

  (expected & mask(bit)) != 0
}

inline fn Block.grant(edit self, bit: Bit) {
  proved require @status(bit) != :arrived
  claim every other: Bit {
    @status(other) == if other == bit { Status.granted } else { (old self).status(other) }
  }

  @lost &= ~mask(bit)
  @granted |= mask(bit)
}

inline fn Block.lose(edit self, bit: Bit) {
  proved require @status(bit) != :arrived
  claim every other: Bit {
    @status(other) == if other == bit { Status.wanted } else { (old self).status(other) }
  }

  @granted &= ~mask(bit)
  @lost |= mask(bit)
}

inline fn Block.arrive(edit self, bit: Bit) {
  claim every other: Bit {
    @status(other) == if other == bit { Status.arrived } else { (old self).status(other) }
  }

  @granted &= ~mask(bit)
  @lost &= ~mask(bit)
  @arrived |= mask(bit)
}

fn mask(bit: Bit) -> u64 { u64(1) << bit }

// How many segments there's room for.
pub spec fn Segments.room(self) -> Int { block_size * (@later.size + 1) }

// A segment that nothing has happened to counts as in the burst.
pub spec fn Segments.status(self, segment: u32) -> Status {
  opaque
  if segment >= @room() { return :in_burst }
  block = if segment < block_size { @first } else { @later[segment / block_size - 1] }
  block.status(segment % block_size)
}

pub spec fn expected_by(permit: Permit) -> Status {
  match permit {
    :burst => :in_burst
    :grant => :granted
  }
}

pub spec fn has_set_status(
  before: Segments,
  after: Segments,
  segment: u32,
  status: Status,
) -> Bool {
  after.room() == before.room() and every other: u32 {
    after.status(other) == if other == segment { status } else { before.status(other) }
  }
}

spec fn Block.status(self, bit: Bit) -> Status {
  if has_bit(@arrived, bit) {
    :arrived
  } else if has_bit(@lost, bit) {
    :wanted
  } else if has_bit(@granted, bit) {
    :granted
  } else {
    :in_burst
  }
}
