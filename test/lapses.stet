// Times grants that lapse again and again while their sender has many unfinished messages, on built
// code and the real clock.
import incast { Header, Kind, Message, Receiver, Settings }
import random

const million = 1_000_000
const settings = Settings { segment_size: 1 }

type Collector {
  receiver: Receiver = Receiver.new(0, settings),
  now: MonotonicTime = MonotonicTime.distant_past(),
  packet: List<u8> = [],
  next_id: u64 = 0,
}

fn Collector.hear(edit self, header: Header) -> ignorable Message? {
  header.write(edit @packet)
  if header.kind == :payload { @packet.push(0) }
  @receiver.receive(@packet)
}

// Takes in the first packet of a new message.
fn Collector.hear_of(edit self, kind: Kind, message_size: u32) {
  @hear(Header { kind, source: 1, destination: 0, message: @next_id, message_size })
  @next_id += 1
}

fn Collector.answer(edit self, grant: Header, kind: Kind) -> ignorable Message? {
  @hear(Header { ..grant, kind, source: 1, destination: 0 })
}

fn Collector.next_header(edit self) -> Header? {
  _ = try @receiver.next_packet(@now, edit @packet)
  Header.parse(@packet)
}

fn lapse_beside_a_million_broken_bursts() {
  var collector = Collector {}, total = 0s
  for _ in 0..million { collector.hear_of(:payload, 2) }
  for round in 0..100 {
    collector.hear_of(:trimmed, 1)
    _ = collector.next_header() else panic("nothing was granted")
    collector.now += settings.timeout

    start = Clock.monotonic()
    trial = collector.next_header() else panic("there was no trial")
    if round > 0 { total += Clock.monotonic() - start }

    if collector.answer(trial, :payload) is none { panic("the trial's answer delivered nothing") }
    if collector.next_header()?.kind != Kind.receipt { panic("there was no receipt") }
  }

  if total / 99 >= 50us { panic("the trials were slow") }
}

// Messages start, are probed for and are marked, and each grant is ignored or gets any answer. So
// the sender falls in and out of doubt, with any number of messages waiting or with none.
fn Collector.take_a_drawn_step(edit self, edit rng: random.Rng, loss: F64) {
  earlier = Header {
    kind: :probe,
    source: 1,
    destination: 0,
    message: u64(rng.below(million)),
    message_size: 2,
  }

  match rng.below(12) {
    0 => @hear_of([Kind.payload, :trimmed][rng.below(2)], u32(rng.between(1, 2)))
    1 => _ = @hear(earlier)
    2 => _ = @receiver.set_urgent(1, earlier.message, true)
    3 | 4 => @now += settings.timeout
    else => if @next_header() is some(sent) and sent.kind == :grant and not rng.chance(loss) {
      @answer(sent, [Kind.payload, :trimmed, :declined][rng.below(3)])
    }
  }
}

// A step takes under a microsecond, and one that looked at each message would take thousands.
fn lapse_in_any_way(seed: Int, loss: F64) {
  var collector = Collector {
    receiver: Receiver.new(0, Settings { ..settings, patience: million }),
  }

  var rng = random.new(seed)
  for _ in 0..million { collector.hear_of(:payload, 2) }
  while collector.receiver.lapsed_grants == 0 { collector.take_a_drawn_step(edit rng, loss) }

  (steps, start) = (100_000, Clock.monotonic())
  for _ in 0..steps { collector.take_a_drawn_step(edit rng, loss) }
  if Clock.monotonic() - start >= steps * 10us { panic("lapses slowed the collector") }
  if collector.receiver.lapsed_grants < 1000 { panic("too few grants lapsed") }
}

fn main() {
  for seed, loss in [0.1, 0.3, 0.6] { lapse_in_any_way(seed, loss) }
  lapse_beside_a_million_broken_bursts()
}
