import ./wire { Header }

pub fn packet_of(header: Header, payload: [u8] = []) -> List<u8> {
  var packet = List<u8>()
  header.write(edit packet)
  packet.extend(payload)
  packet
}
