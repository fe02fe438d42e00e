const tiny = Settings { segment_size: 2, burst_segments: 3 }

fn Assembly.grant_all(edit self) -> List<u32> {
  var segments = List<u32>()
  while @wants_grant() { segments.push(@grant_next()) }
  segments
}

test "lost segments are asked for first, and once each" {
  var assembly = Assembly.new(9, tiny)
  for segment in [u32(2), 0, 2] { assembly.note_lost(segment, :burst) }
  expect assembly.grant_all() == [0, 2, 3, 4]

  assembly.end_burst()
  assembly.note_lost(4, :grant)
  expect assembly.grant_all() == [1, 4]
}

test "a lost segment that turns up isn't asked for" {
  var assembly = Assembly.new(6, tiny)
  assembly.end_burst()
  found = u32(each(0..3))
  assembly.store(found, found * 2, "xx")
  expect assembly.grant_all() == [u32(0), 1, 2].filter(segment => segment != found)
}

test "segments may come in any order, and more than once" {
  var assembly = Assembly.new(5, tiny)
  assembly.store(2, 4, "c")
  assembly.store(0, 0, "aa")
  assembly.store(0, 0, "??")
  expect assembly.missing_bytes == 2
  assembly.store(1, 2, "bb")
  expect assembly.into_payload() == "aabbc".bytes
}

test "a huge size, or a segment that wasn't asked for, takes no memory" {
  var assembly = Assembly.new(u32.max_value(), tiny)
  assembly.store(1 << 30, 1 << 31, "xx")
  expect assembly.payload.is_empty() and assembly.reserved_bytes == 0
  expect assembly.asked_count == 3 and assembly.segments == Segments.new(0)
}

test "the room that's reserved stays in proportion to what has arrived" {
  var assembly = Assembly.new(each(1000, u32.max_value()), tiny)
  for segment in 0..500 {
    if segment >= 3 { expect assembly.grant_next() == segment }
    assembly.store(u32(segment), segment * 2, "xx")
    expect assembly.reserved_bytes <= min(Int(assembly.size), 32 * assembly.payload.size)
  }
}

test "lost segments come lowest first in a message of several blocks" {
  var assembly = Assembly.new(400, Settings { ..tiny, burst_segments: each(1, 64, 65, 128) })
  _ = assembly.grant_all()
  for segment in [u32(199), 64, 128, 63, 127, 65] {
    for permit in Permit.all { assembly.note_lost(segment, permit) }
  }

  for found in [u32(127), 64] { assembly.store(found, found * 2, "xx") }
  expect assembly.grant_all() == [63, 65, 128, 199]
}
