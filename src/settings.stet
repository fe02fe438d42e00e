pub type Count = Int where 1 <= it
pub type Patience = Int where 2 < it
pub type Timeout = Duration where it > 0s

// The defaults suit 100 Gb/s links with jumbo frames, and a round trip of about 5 microseconds.
pub data Settings {
  // The bytes of a message that one packet carries. Both ends have to use the same size.
  segment_size: Count = 8192,
  // The segments that a sender may send before it has any grant.
  burst_segments: Count = 4,
  // The most grants that a receiver has outstanding, each for one segment. To keep the link busy
  // without trimming, use a round trip's worth of packets plus about half of the switch's queue.
  grant_limit: Count = 12,
  // One grant in this many goes to the oldest message, and not the one that's closest to finishing.
  oldest_every: Count = 10,
  // How long to wait before assuming that a packet vanished. A trimmed one never waits for this.
  timeout: Timeout = 5ms,
  // A receiver frees an unfinished message after this many timeouts of silence, or up to twice as
  // many. It's over 2 because a waiting sender may leave two timeouts between its probes.
  patience: Patience = 200,
}

// An empty message has one empty segment, so that there's something to send.
pub fn Settings.segment_count(self, message_size: u32) -> u32 {
  u32(max(1, Int(message_size).ceil_div(@segment_size)))
}

// Returns how many of a message's segments are in its opening burst.
pub fn Settings.burst_count(self, message_size: u32) -> u32 {
  u32(min(@burst_segments, Int(@segment_count(message_size))))
}

// Returns the offsets in its message at which a segment starts and ends.
pub fn Settings.segment_bounds(self, message_size: u32, segment: u32) -> (Int, Int) {
  start = Int(segment) * @segment_size
  (start, start + min(@segment_size, Int(message_size) - start))
}
