import random
import ./settings { Rate }
import ./wire { Header }

pub fn packet_of(header: Header, payload: [u8] = []) -> List<u8> {
  var packet = List<u8>()
  header.write(edit packet)
  packet.extend(payload)
  packet
}

// Returns the time that long after a test's start.
pub fn at(elapsed: Duration) -> MonotonicTime { MonotonicTime.distant_past() + elapsed }

// Returns no pace, a pause or, more often, a rate of up to `most`.
pub fn any_pace(edit rng: random.Rng, most: Int) -> Rate? {
  match rng.below(6) {
    0 => none
    1 => 0
    else => rng.between(1, most)
  }
}
