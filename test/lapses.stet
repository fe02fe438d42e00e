// Times grants that lapse again and again while their sender has many unfinished messages, on built
// code and the real clock.
import incast { Kind, Settings }
import random
import ../tests/collector { Collector, opening }

const million = 1_000_000
const settings = Settings { segment_size: 1 }

// Returns a collector that has just the first of two segments of each of sender 1's first million
// messages.
fn with_a_million_broken_bursts(patience: Int = settings.patience) -> Collector {
  var collector = Collector.new(Settings { ..settings, patience })
  for id in 0..million { collector.hear(opening(1, 2, message: u64(id))) }
  collector
}

fn lapse_beside_a_million_broken_bursts() {
  var collector = with_a_million_broken_bursts(), total = 0s
  for round in 0..100 {
    collector.hear(opening(1, 1, :trimmed, u64(million + round)))
    _ = collector.next_header() else panic("nothing was granted")
    collector.now += settings.timeout

    start = Clock.monotonic()
    trial = collector.next_header() else panic("there was no trial")
    if round > 0 { total += Clock.monotonic() - start }

    if collector.answer(trial) is none { panic("the trial's answer delivered nothing") }
    if collector.next_header()?.kind != Kind.receipt { panic("there was no receipt") }
  }

  if total / 99 >= 50us { panic("the trials were slow") }
}

// Messages start, are probed for and are marked, and each grant is ignored or gets any answer. So
// the sender falls in and out of doubt, with any number of messages waiting or with none.
fn take_a_drawn_step(
  edit collector: Collector,
  edit next_id: u64,
  edit rng: random.Rng,
  loss: F64,
) {
  earlier = u64(rng.below(million))
  match rng.below(12) {
    0 => {
      kind = [Kind.payload, :trimmed][rng.below(2)]
      collector.hear(opening(1, u32(rng.between(1, 2)), kind, next_id))
      next_id += 1
    }
    1 => collector.hear(opening(1, 2, :probe, earlier))
    2 => _ = collector.receiver.set_urgent(1, earlier, true)
    3 | 4 => collector.now += settings.timeout
    else => if collector.next_header() is some(sent)
        and sent.kind == :grant
        and not rng.chance(loss) {
      collector.answer(sent, [Kind.payload, :trimmed, :declined][rng.below(3)])
    }
  }
}

// A step takes under a microsecond, and one that looked at each message would take thousands.
fn lapse_in_any_way(seed: Int, loss: F64) {
  var collector = with_a_million_broken_bursts(patience: million)
  var next_id: u64 = million, rng = random.new(seed)
  while collector.receiver.lapsed_grants == 0 {
    take_a_drawn_step(edit collector, edit next_id, edit rng, loss)
  }

  (steps, start) = (100_000, Clock.monotonic())
  for _ in 0..steps {
    take_a_drawn_step(edit collector, edit next_id, edit rng, loss)
  }

  if Clock.monotonic() - start >= steps * 10us { panic("lapses slowed the collector") }
  if collector.receiver.lapsed_grants < 1000 { panic("too few grants lapsed") }
}

fn main() {
  for seed, loss in [0.1, 0.3, 0.6] { lapse_in_any_way(seed, loss) }
  lapse_beside_a_million_broken_bursts()
}
