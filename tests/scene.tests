// Times one sender's message beside those of faulty or slow ones. Each packet takes half a round
// trip, and the receiver's link has no limit on its rate.

import incast { Header, Kind, Receiver, Sender, Settings }
import ../src/helpers { at, packet_of }

const collector = 0
pub const round_trip = 4us

// What reaches the collector of a sender's packets. A `blocked` link is like one whose frames are
// too small, and a `probing` one is the same, but its messages are heard of as soon as they start.
pub table Link | burst_arrives_as: Kind? | carries_probes: Bool | carries_answers: Bool {
  sound        | :payload                | true                 | true
  trimming     | :trimmed                | false                | true
  dead         | :trimmed                | false                | false
  blocked      | none                    | true                 | false
  probing      | :probe                  | true                 | false
}

// A sender's messages, which all start at once.
pub data Readout {
  size: Size,
  messages: Int = 1,
  start: Duration = 0s,
  // The least time between two of its packets.
  gap: Duration = 0s,
  link: Link = :sound,
  // Its first answer for this segment vanishes.
  lost_segment: u32? = none,
}

// `wake` is when it next has something to do, unless a packet arrives first.
type Host {
  readout: Readout,
  sender: Sender,
  has_started: Bool = false,
  free: Duration = 0s,
  wake: Duration?,
}

pub type Scene {
  pub readonly receiver: Receiver,
  hosts: List<Host>,
  first_address: u32,
  grants_after_each_packet: Bool,
  now: Duration = 0s,
  in_flight: Deque<(Duration, List<u8>)> = Deque(),
}

// The readouts have the addresses from `first_address` on, which seed the times of their probes.
// The collector usually takes in all that arrives at one instant, and only then grants.
pub fn Scene.new(
  settings: Settings,
  readouts: [Readout],
  first_address: u32 = 1,
  grants_after_each_packet: Bool = false,
) -> Scene {
  hosts = List.filled_by(readouts.size, n => Host {
    readout: readouts[n],
    sender: Sender.new(first_address + u32(n), 0, settings),
    wake: readouts[n].start,
  })

  Scene {
    receiver: Receiver.new(collector, settings),
    hosts,
    first_address,
    grants_after_each_packet,
  }
}

pub fn time_of(settings: Settings, readouts: [Readout]) -> Duration {
  var scene = Scene.new(settings, readouts)
  scene.run()
}

// Returns how long the first readout's message takes.
pub fn Scene.run(edit self) -> Duration {
  expect @delivers_within(1m)
  @now - @hosts[0].readout.start
}

// Returns whether the first readout's message takes no longer than this.
pub fn Scene.delivers_within(edit self, limit: Duration) -> Bool {
  while @now <= @hosts[0].readout.start + limit {
    while @in_flight.size > 0 and @in_flight[0].0 <= @now {
      (_, packet) = @in_flight.remove(0)
      header = Header.parse(packet)
      if header.kind.is_for_sender {
        edit host = @hosts[header.destination - @first_address]
        host.sender.receive(packet)
        host.wake = max(@now, host.free)
      } else if @receiver.receive(packet)?.source == @first_address {
        return true
      } else if @grants_after_each_packet {
        @send_grants()
      }
    }

    @send_grants()
    @now = @wake_hosts()
  }

  false
}

fn Scene.send_grants(edit self) {
  var packet = List<u8>()
  while @receiver.next_packet(at(@now), edit packet) is not none {
    @in_flight.push_back((@now + round_trip / 2, packet))
  }
}

// Has each host send what's due, and returns the time of the next event.
fn Scene.wake_hosts(edit self) -> Duration {
  var next = (@receiver.next_deadline() else MonotonicTime.distant_future()) - at(0s)
  for edit host in @hosts {
    if host.wake == @now { host.send(@now, edit @in_flight) }
    next = min(next, host.wake else next)
  }

  if @in_flight.size > 0 { min(next, @in_flight[0].0) } else { next }
}

fn Host.send(edit self, now: Duration, edit in_flight: Deque<(Duration, List<u8>)>) {
  if not replace(edit @has_started, true) {
    for _ in 0..@readout.messages {
      _ = @sender.send(collector, List.filled(@readout.size, u8(0)))
    }
  }

  var packet = List<u8>()
  while now >= @free and @sender.next_packet(at(now), edit packet) is not none {
    @free = now + @readout.gap
    header = Header.parse(packet)
    kind = @readout.arrives_as(header) else continue
    carried = if kind == header.kind { packet } else { packet_of(Header { ..header, kind }) }
    in_flight.push_back((now + round_trip / 2, carried))
  }

  @wake = if @free > now { @free } else { @sender.next_deadline().map(time => time - at(0s)) }
}

// Returns the kind of packet that reaches the collector when this one is sent, if any does.
fn Readout.arrives_as(edit self, sent: Header) -> Kind? {
  if sent.kind == :probe {
    return if @link.carries_probes { :probe } else { none }
  }

  if sent.grant == 0 { return @link.burst_arrives_as }
  if sent.segment == @lost_segment {
    @lost_segment = none
    return none
  }

  if @link.carries_answers { sent.kind } else { none }
}
