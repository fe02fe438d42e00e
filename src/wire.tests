import codec
import ./helpers { packet_of }

const sample = Header {
  kind: :grant,
  source: 1,
  destination: 2,
  message: 4,
  first_active: 3,
  message_size: 0x500,
  segment: 6,
  grant: 7,
}

test "the layout is the documented one" {
  expect codec.hex(packet_of(sample))
    == "03"
      + "00000001"
      + "00000002"
      + "0000000000000004"
      + "0000000000000003"
      + "00000500"
      + "00000006"
      + "0000000000000007"
  expect packet_of(Header { ..sample, is_protected: true }) == [0x83] + packet_of(sample)[1..]
}

test "a header reads back as it was written" (header: Header) {
  expect Header.parse(packet_of(header)) == header
}

test "a malformed packet is refused" {
  expect Header.parse(packet_of(sample)[..each(0..header_size)]) fails :truncated
  expect Header.parse([each(u8(7), 0x43, 0x87); header_size]) fails :unknown_kind
  expect Header.parse(packet_of(sample, "x")) fails :stray_payload
}
