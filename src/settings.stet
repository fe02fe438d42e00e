import ./wire { Header }

pub type Count = Int where 1 <= it
pub type Patience = Int where 2 < it
pub type Timeout = Duration where it > 0s
pub type Slack = Duration where it >= 1us

// Megabits per second, which is also bits per microsecond.
pub type Rate = Int where 0 <= it

// The defaults suit 100 Gb/s links with jumbo frames, and a round trip of about 5 microseconds.
pub data Settings {
  // The bytes of a message that one packet carries. Both ends have to use the same size.
  segment_size: Count = 8192,
  // The segments that a sender may send before it has any grant. If a receiver expects more than
  // its sender sends, the rest wait for a timeout.
  burst_segments: Count = 4,
  // The most grants that a receiver has outstanding, each for one segment. To keep the link busy
  // without trimming, use a round trip's worth of packets plus about half of the switch's queue.
  grant_limit: Count = 12,
  // One grant in this many goes to the oldest message, urgent or not. The others go to urgent
  // messages first, and then to the one that's closest to finishing. Trials aren't counted.
  oldest_every: Count = 10,
  // How long to wait before assuming that a packet vanished. A trimmed one never waits for this.
  timeout: Timeout = 5ms,
  // A receiver frees an unfinished message after this many timeouts of silence, or up to twice as
  // many. It's over 2 because a waiting sender may leave two timeouts between its probes.
  patience: Patience = 200,
  // The rate at which a receiver asks for packets, headers included, until `set_pace` changes it.
  // Zero pauses its grants.
  pace: Rate? = none,
  // How much of its pace a receiver can save up, for a caller that wakes late.
  slack: Slack = 1us,
}

// An empty message has one empty segment, so that there's something to send.
pub fn Settings.segment_count(self, message_size: u32) -> u32 {
  claim never panics
  claim (result - 1) * @segment_size < max(1, message_size) <= result * @segment_size

  u32(max(1, Int(message_size).ceil_div(@segment_size)))
}

// Returns how many of a message's segments are in its opening burst.
pub fn Settings.burst_count(self, message_size: u32) -> u32 {
  u32(min(@burst_segments, Int(@segment_count(message_size))))
}

// Returns the offsets in its message at which a segment starts and ends.
pub fn Settings.segment_bounds(self, message_size: u32, segment: u32) -> (Int, Int) {
  claim if segment < @segment_count(message_size) {
    result == (@offset(message_size, segment), @offset(message_size, segment + 1))
  }

  start = Int(segment) * @segment_size
  (start, start + min(@segment_size, Int(message_size) - start))
}

// How many of a message's bytes come before a segment.
pub spec fn Settings.offset(self, message_size: Int, segment: Int) -> Int {
  require message_size >= 0, segment >= 0
  claim 0 <= result <= message_size

  min(segment * @segment_size, message_size)
}

pub spec fn Settings.length(self, message_size: Int, segment: Int) -> Int {
  require message_size >= 0, segment >= 0
  claim result >= 0

  @offset(message_size, segment + 1) - @offset(message_size, segment)
}

// The bytes of a message that one of its segments carries.
pub spec fn Settings.segment_of(self, message: [u8], segment: Int) -> [u8] {
  require segment >= 0

  message[@offset(message.size, segment)..@offset(message.size, segment + 1)]
}

// Whether a sender's packet, which has this header and these bytes after it, is true to `message`.
pub spec fn Settings.is_part_of(self, header: Header, bytes: [u8], message: [u8]) -> Bool {
  header.kind == :declined
    or (header.message_size == message.size
      and (header.kind != :payload or bytes == @segment_of(message, header.segment)))
}
