// Drives a receiver by hand: it's given headers, and its grants are taken and answered. This isn't
// a .tests file, since the scripts in test/ use it too.

import incast { Header, Kind, Message, Receiver, Settings }

// The receiver's address is 0.
pub data Collector {
  receiver: Receiver,
  settings: Settings,
  // How long it has been running.
  now: Duration = 0s,
  packet: List<u8> = [],
}

pub fn Collector.new(settings: Settings) -> Collector {
  Collector { receiver: Receiver.new(0, settings), settings }
}

// Returns the header of a message's first segment.
pub fn opening(source: u32, message_size: u32, kind: Kind = :payload, message: u64 = 0) -> Header {
  Header { kind, source, destination: 0, message, message_size }
}

// Gives the receiver a packet. A payload has as many bytes as its segment does, and each is an x.
pub fn Collector.hear(edit self, header: Header) -> ignorable Message? {
  header.write(edit @packet)
  if header.kind == :payload {
    left = header.message_size - header.segment * @settings.segment_size
    @packet.grow_by(min(left, @settings.segment_size), 'x')
  }

  @receiver.receive(@packet)
}

pub fn Collector.answer(edit self, grant: Header, kind: Kind = :payload) -> ignorable Message? {
  @hear(Header { ..grant, kind, source: grant.destination, destination: grant.source })
}

// Takes the next receipt or grant.
pub fn Collector.next_header(edit self) -> Header? {
  destination = try @receiver.next_packet(MonotonicTime.distant_past() + @now, edit @packet)
  sent = Header.parse(@packet)
  if sent.destination != destination { panic("a packet went to the wrong address") }
  sent
}

// Takes all that it has to send, after setting its clock if a time is given.
pub fn Collector.drain(edit self, time: Duration? = none) -> List<Header> {
  @now = time else @now
  var sent = List<Header>()
  while @next_header() is some(header) { sent.push(header) }
  sent
}
