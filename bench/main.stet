// Times the transport in real time, on one core, with no network between its ends.
import incast { Header, Rate, Receiver, Sender, Settings, header_size }

const now = MonotonicTime.distant_past()
const one_grant_per_round = (header_size + 1) * 8

// Each round writes a grant and takes in its answer. Segments are one byte, so that copying doesn't
// count, and a new message replaces each one that finishes, so that `waiting` of them always wait.
fn time_grants(waiting: Int, pace: Rate?) {
  rounds = 5_000_000
  settings = Settings { segment_size: 1, burst_segments: 1, patience: Int.max_value(), pace }
  var receiver = Receiver.new(0, settings)
  var packet = List<u8>()
  for source in 1..=waiting { answer(edit receiver, opening(u32(source), 0), edit packet) }

  start = Clock.monotonic()
  for round in 0..rounds {
    time = now + round * 1us
    _ = receiver.next_packet(time, edit packet) else panic("some message always wants a grant")
    var sent = Header.parse(packet)
    if sent.kind == :receipt {
      answer(edit receiver, opening(sent.destination, sent.message + 1), edit packet)
      _ = receiver.next_packet(time, edit packet)
      sent = Header.parse(packet)
    }

    reply = Header { ..sent, kind: :payload, source: sent.destination, destination: 0 }
    answer(edit receiver, reply, edit packet)
  }

  nanoseconds = (Clock.monotonic() - start).micros() * 1000 / rounds
  manner = if pace is none { "" } else { ", paced" }
  Console.print(
    "{waiting.with_commas()} waiting{manner}: {nanoseconds} ns for a grant and its answer"
  )
}

// Messages have from 2 to 33 segments.
fn opening(source: u32, message: u64) -> Header {
  message_size = u32(2 + (u64(source) * 7 + message * 13) % 32)
  Header { kind: :payload, source, destination: 0, message, first_active: message, message_size }
}

fn answer(edit receiver: Receiver, header: Header, edit packet: List<u8>) {
  header.write(edit packet)
  packet.push(0)
  _ = receiver.receive(packet)
}

// A thousand senders each send a megabyte.
fn time_transfer() {
  var senders = List.filled_by(1000, address => Sender.new(u32(address), first_id: 0))
  var receiver = Receiver.new(1000), packet = List<u8>(), bytes = 0
  for edit sender in senders { _ = sender.send(1000, List.filled(1_000_000, u8(1))) }

  start = Clock.monotonic()
  var ready = Deque.of(List.filled_by(1000, address => u32(address)))
  while ready.pop_front() is some(address) {
    while senders[address].next_packet(now, edit packet) is not none {
      if receiver.receive(packet) is some(message) { bytes += message.payload.size }
    }

    while receiver.next_packet(now, edit packet) is some(destination) {
      senders[destination].receive(packet)
      ready.push_back(destination)
    }
  }

  elapsed = Clock.monotonic() - start
  gigabits_per_second = bytes * 8 / 1000 / elapsed.micros()
  Console.print("{bytes.with_commas()} bytes in {elapsed.ms()} ms: {gigabits_per_second} Gb/s")
}

fn main() {
  for waiting in [10, 1000, 100_000, 1_000_000] {
    time_grants(waiting, pace: none)
    time_grants(waiting, pace: one_grant_per_round)
  }

  time_transfer()
}
