// Times grants that lapse again and again while their sender has many unfinished messages, on built
// code and the real clock.
import incast { Header, Kind, Message, Receiver, Settings }

const million = 1_000_000
const settings = Settings { segment_size: 1 }

type Collector {
  receiver: Receiver = Receiver.new(0, settings),
  now: MonotonicTime = MonotonicTime.distant_past(),
  packet: List<u8> = [],
  next_id: u64 = 0,
}

fn Collector.hear(edit self, header: Header) -> ignorable Message? {
  header.write(edit @packet)
  if header.kind == :payload { @packet.push(0) }
  @receiver.receive(@packet)
}

// Takes in the first packet of a new message.
fn Collector.hear_of(edit self, kind: Kind, message_size: u32) {
  @hear(Header { kind, source: 1, destination: 0, message: @next_id, message_size })
  @next_id += 1
}

fn Collector.answer(edit self, grant: Header, kind: Kind) -> ignorable Message? {
  @hear(Header { ..grant, kind, source: 1, destination: 0 })
}

fn Collector.next_header(edit self) -> Header? {
  _ = try @receiver.next_packet(@now, edit @packet)
  Header.parse(@packet)
}

fn lapse_beside_a_million_broken_bursts() {
  var collector = Collector {}, total = 0s
  for _ in 0..million { collector.hear_of(:payload, 2) }
  for round in 0..100 {
    collector.hear_of(:trimmed, 1)
    _ = collector.next_header() else panic("nothing was granted")
    collector.now += settings.timeout

    start = Clock.monotonic()
    trial = collector.next_header() else panic("there was no trial")
    if round > 0 { total += Clock.monotonic() - start }

    if collector.answer(trial, :payload) is none { panic("the trial's answer delivered nothing") }
    if collector.next_header()?.kind != Kind.receipt { panic("there was no receipt") }
  }

  if total / 99 >= 50us { panic("the trials were slow") }
}

fn main() { lapse_beside_a_million_broken_bursts() }
