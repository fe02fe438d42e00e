import ./wire { Header }

pub fn packet_of(header: Header, payload: [u8] = []) -> List<u8> {
  var packet = List<u8>()
  header.write(edit packet)
  packet.extend(payload)
  packet
}

// Returns the time that long after a test's start.
pub fn at(elapsed: Duration) -> MonotonicTime { MonotonicTime.distant_past() + elapsed }
