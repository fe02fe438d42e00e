// Times a healthy sender's message beside those of senders that never answer a grant.

import incast { Settings, header_size }
import random
import ./scene { Link, Readout, Scene, round_trip, time_of }

const defaults = Settings { segment_size: 1 }

// This one's burst is trimmed and its probes vanish, so it gets nowhere without grants.
const needy = Readout { size: 123, link: :trimming }

// That's long enough for it, if nothing holds it up.
const a_moment = 20 * round_trip

fn seeded_scene(settings: Settings, readouts: [Readout], seed: u32) -> Scene {
  Scene.new(settings, readouts, first_address: 1 + seed / 2, grants_after_each_packet: true)
}

test "a dead sender's hundred messages shut a healthy one out for a single timeout" {
  dead = Readout { size: 13, messages: 100, link: :dead }
  var scene = seeded_scene(defaults, [Readout { ..needy, start: 1us }, dead], 0)
  expect scene.delivers_within(defaults.timeout + a_moment)
}

test "a sender whose payloads vanish shuts a healthy one out for only its first timeout" (
  seed: u32,
) {
  (start, limit) = each((1us, defaults.timeout + a_moment), (100ms, a_moment))
  probing = Readout { size: 13, messages: 30, link: :probing }
  var scene = seeded_scene(defaults, [Readout { ..needy, start }, probing], seed)
  expect scene.delivers_within(limit)
}

test "beside forty senders in doubt, a healthy one is quick, or gets its trial in turn" (
  seed: u32,
) {
  set_time_limit(120s)
  (lost_segment, limit) = each<(u32?, Duration)>((none, a_moment), (122, 80ms))
  healthy = Readout { ..needy, start: 300ms, lost_segment }
  probing = List.filled(40, Readout { size: 13, link: :probing })
  var scene = seeded_scene(defaults, [healthy] + probing, seed)
  expect scene.delivers_within(limit)
}

test "after a timeout for each faulty sender, a healthy one is left at least one grant at a time" (
  seed: u32,
) {
  var rng = random.new(seed)
  settings = Settings {
    ..defaults,
    burst_segments: rng.between(1, 4),
    grant_limit: rng.between(2, 16),
    oldest_every: rng.between(1, 10),
  }

  faulty = List.filled_by(rng.between(1, 6), _ => Readout {
    link: [Link.dead, :probing][rng.below(2)],
    messages: rng.between(1, 30),
    size: rng.between(1, 40),
  })

  healthy = Readout { ..needy, start: rng.below(20_000) * 1us, size: rng.between(1, 100) }
  var scene = seeded_scene(settings, [healthy] + faulty, seed)

  // At worst, once its burst has arrived, the healthy sender is left one grant at a time.
  one_at_a_time = round_trip / 2 + healthy.size * round_trip
  expect scene.delivers_within(faulty.size * settings.timeout + one_at_a_time)
}

// The bound that README.md gives, under "Senders that never answer".
fn promised_time(settings: Settings, healthy: Readout, faulty: Int, taken: Duration) -> Duration {
  places = min(faulty, max(1, settings.grant_limit / 4))
  alone = time_of(Settings { ..settings, grant_limit: settings.grant_limit - places }, [healthy])
  to_earn_a_segment = if settings.pace is some(rate) {
    (8 * (header_size + settings.segment_size)).ceil_div(rate) * 1us
  } else {
    0s
  }

  timeouts = taken.micros().ceil_div(settings.timeout.micros())
  trials = min(places * timeouts, healthy.size.ceil_div(settings.segment_size))
  alone + faulty * (settings.timeout + 2 * to_earn_a_segment) + trials * to_earn_a_segment
}

test "a sender that never answers takes part of a low pace, and half of a very low one" {
  set_time_limit(120s)
  (pace, alone, beside) = each((100, 810ms, 900ms), (10, 8.1s, 16.2s))
  settings = Settings { pace }
  healthy = Readout { size: 10_000_000, start: 200ms }
  expect time_of(settings, [healthy]) < alone

  taken = time_of(settings, [healthy, Readout { size: 100_000, link: :blocked }])
  expect alone < taken < beside
  expect taken <= promised_time(settings, healthy, 1, taken)
}

test "senders that never answer cost a timeout each, and then their trials' places and credit" (
  seed: u32,
) {
  set_time_limit(120s)
  var rng = random.new(seed)
  settings = Settings {
    segment_size: 84,
    burst_segments: rng.between(1, 4),
    grant_limit: rng.between(2, 16),
    oldest_every: rng.between(1, 10),
    timeout: rng.between(20, 300) * 1us,
    pace: if rng.chance(0.7) { 1000 / rng.between(1, [4, 200][rng.below(2)]) } else { none },
  }

  healthy = Readout {
    size: rng.between(1, 200 * 84),
    start: rng.below(6 * settings.timeout.micros()) * 1us,
  }

  faulty = List.filled_by(rng.between(1, 5), _ => Readout {
    size: rng.between(1, 400 * 84),
    messages: rng.between(1, 4),
    start: rng.below(2) * rng.below(1000) * 1us,
    link: :blocked,
  })

  taken = time_of(settings, [healthy] + faulty)
  expect taken <= promised_time(settings, healthy, faulty.size, taken)
}

test "a sender that never answers halves the speed that a limit of two allows" {
  settings = Settings { segment_size: 1, grant_limit: 2 }
  healthy = Readout { size: 12_000, start: 200ms }
  expect time_of(settings, [healthy]) < 24.1ms

  taken = time_of(settings, [healthy, Readout { size: 13, messages: 30, link: :blocked }])
  expect 47ms < taken <= promised_time(settings, healthy, 1, taken)
}
