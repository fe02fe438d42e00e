test "it finds just what was added, even if the low bits collide" (numbers: List<u8>) {
  var directory = Directory<u8>.new(), plain = List<Address>()
  spacing = each(u32(1), 1 << 24)
  for number in numbers + numbers {
    address = spacing * number
    if directory.find(address) is some(position) {
      expect plain[position] == address and directory.at(position) == number
    } else {
      expect not plain.has(address) and directory.add(address, number) == plain.size
      plain.push(address)
    }
  }
}
