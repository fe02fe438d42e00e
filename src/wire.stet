// The packet format. Every packet begins with this header, whose numbers are big-endian, and only
// a `payload` packet has anything after it.
//
//   offset  0     1       5            9        17            25            29       33     41
//   field   kind  source  destination  message  first_active  message_size  segment  grant
//
// The first byte's top bit is `is_protected`.
//
// There's no checksum, so the layer below has to discard damaged packets, as Ethernet does.

must not panic

pub const header_size = 41
const protected_bit = 128

// The grant number of a packet that answers no grant, such as one in an opening burst.
pub const no_grant: u64 = 0

pub type Address = u32

// Each sender numbers its own messages, in rising order.
pub type MessageId = u64

// A kind's position here is its code on the wire.
pub table Kind | is_for_sender: Bool {
  payload      | false  // One segment of a message.
  trimmed      | false  // What's left of a payload packet that met a full queue.
  probe        | false  // The sender is still waiting for this message's receipt.
  grant        | true   // The sender may send this segment once.
  receipt      | true   // The whole message has arrived.
  returned     | true   // A trimmed header that the switch had no room for.
  declined     | false  // The answer to a grant for a message that its sender no longer has.
}

pub data Header {
  kind: Kind,
  source: Address,
  destination: Address,
  message: MessageId,
  // The sender has finished with all of its messages below this one.
  first_active: MessageId = 0,
  message_size: u32 = 0,
  segment: u32 = 0,
  // A receiver numbers its grants, and the packet that answers one repeats its number.
  grant: u64 = no_grant,
  // A receiver sets this on a grant to its oldest message, and the answer repeats it. A full switch
  // trims another payload to make room for a protected one.
  is_protected: Bool = false,
}

// Why a packet was refused. A refused packet changes nothing, so it's safe to carry on.
pub type BadPacket = truncated | unknown_kind | stray_payload | misdirected | inconsistent

BadPacket is Shown {
  fn text(self) -> Text {
    match self {
      :truncated => "the packet is shorter than a header"
      :unknown_kind => "the packet is of an unknown kind"
      :stray_payload => "the packet should be a bare header, but has a payload"
      :misdirected => "the packet is meant for someone else"
      :inconsistent => "the packet doesn't fit its message (do both ends use one segment_size?)"
    }
  }
}

// Replaces what's in `packet` with this header.
pub fn Header.write(self, edit packet: List<u8>) {
  claim packet.size == header_size and begins_with(packet, self)

  packet.clear()
  packet.grow_to(header_size, 0)
  packet[0] = u8(Int(@kind) + protected_bit * Int(@is_protected))
  packet.store_be32(1, @source)
  packet.store_be32(5, @destination)
  packet.store_be64(9, @message)
  packet.store_be64(17, @first_active)
  packet.store_be32(25, @message_size)
  packet.store_be32(29, @segment)
  packet.store_be64(33, @grant)
}

// Reads the header of a whole packet.
pub fn Header.parse(packet: [u8]) -> Header fails BadPacket {
  claim succeeds
    == (packet.size >= header_size
      and packet[0] % protected_bit < 7
      and (packet[0] % protected_bit == 0 or packet.size == header_size))
  claim if succeeds { begins_with(packet, result) }

  if packet.size < header_size { fail :truncated }
  kind = Kind.all.get(packet[0] % protected_bit) else fail :unknown_kind
  if kind != :payload and packet.size > header_size { fail :stray_payload }

  Header {
    kind,
    source: packet.load_be32(1),
    destination: packet.load_be32(5),
    message: packet.load_be64(9),
    first_active: packet.load_be64(17),
    message_size: packet.load_be32(25),
    segment: packet.load_be32(29),
    grant: packet.load_be64(33),
    is_protected: packet[0] >= protected_bit,
  }
}

pub spec fn has_kind(packet: [u8], kind: Kind) -> Bool {
  packet.size >= header_size and packet[0] % protected_bit == Int(kind)
}

// This fixes every field, so a header that's written and then parsed comes back the same.
pub spec fn begins_with(packet: [u8], header: Header) -> Bool {
  packet.size >= header_size
    and packet[0] == Int(header.kind) + protected_bit * Int(header.is_protected)
    and packet.load_be32(1) == header.source
    and packet.load_be32(5) == header.destination
    and packet.load_be64(9) == header.message
    and packet.load_be64(17) == header.first_active
    and packet.load_be32(25) == header.message_size
    and packet.load_be32(29) == header.segment
    and packet.load_be64(33) == header.grant
}
