test "it agrees with a Deque" (steps: List<u8>) {
  var ring = Ring<u8>.new(), plain = Deque<u8>()
  for step in steps {
    if step % 3 == 0 and ring.size > 0 {
      expect ring.pop() == plain.pop_front()
    } else {
      ring.push(step)
      plain.push_back(step)
    }

    expect List.filled_by(ring.size, position => ring.get(position)) == plain.map(item => item)
  }
}
