// Times a fast sender's message beside that of one that answers every grant, but slowly.

import incast { Settings }
import ./scene { Readout, Scene, time_of }

const fast = Readout { size: 20_000_000 }

// At 1 Gb/s, a full packet takes 66 us.
const slow = Readout { size: 10_000_000, gap: 66us }

test "a slow sender that's closer to finishing holds up a fast one, and no grant lapses" {
  expect time_of(Settings {}, [fast]) < 1ms

  var scene =
    Scene.new(each(Settings {}, Settings { grant_limit: 70, pace: 100_000 }), [fast, slow])
  expect 76ms < scene.run() < 82ms
  expect scene.receiver.lapsed_grants == 0
}

test "a higher limit with a pace helps, once it's more than the slow sender can answer in a timeout" {
  settings = Settings { grant_limit: each(80, 1000), pace: 100_000 }
  expect time_of(settings, [fast]) < 2ms

  var scene = Scene.new(settings, [fast, slow])
  expect scene.run() < 8ms
  expect scene.receiver.lapsed_grants > 0
}

// This scales down the packets of 200 MB at 100 Gb/s, and of 100 MB at 16 Gb/s.
test "it helps little if the slow sender can answer that many" {
  settings = Settings { segment_size: 84, grant_limit: 1000, pace: 1518 }
  long = Readout { size: 24_400 * 84 }
  expect time_of(settings, [long]) < 17ms
  expect 59ms < time_of(settings, [long, Readout { size: 12_200 * 84, gap: 4us }]) < 61ms
}
