// A simulated network of hosts around one switch. Each host runs a real Sender and Receiver, and
// the same calls always give the same run.
//
// Only headers travel, though each takes as long as its whole packet would. A message's bytes are
// never copied: its receiver takes them from its sender when the first segment arrives.

import random
import ./agenda { Agenda, Event, Lane, Picoseconds, Stamp }
import ./receiver { Message, Receiver }
import ./sender { MessageTooLarge, Sender }
import ./settings { Count, Settings }
import ./switch { Fate, QueueLimits, Queues, is_cut_off }
import ./wire { Address, Header, MessageId, header_size }

pub type Delay = Duration where it >= 0s
pub type LossRate = F64 where 0.0 <= it < 1.0

// The links between the hosts and the switch, and the switch's queues.
pub data Fabric {
  gigabits_per_second: Count = 100,
  link_delay: Delay = 1us,
  queues: QueueLimits = QueueLimits {},
  // The share of packets that vanish on each link, and the seed that picks them.
  loss: LossRate = 0.0,
  seed: Int = 0,
}

pub data Delivery { destination: Address, message: Message, time: Duration }

const picoseconds_per_microsecond = 1_000_000
const epoch = MonotonicTime.distant_past()

type Host {
  is_uplink_busy: Bool = false,
  is_downlink_busy: Bool = false,
  // When this host's timer goes off. A timer event for any other time has been superseded.
  timer: Picoseconds? = none,
}

type Action =
  | reach_switch(Header)
  | reach_host(Header)
  | free_uplink(Address)
  | free_downlink(Address)
  | timer(Address)

// Bare headers all take the same time to send, so their events are always in order.
const header_sent: Lane = 0
const header_arrived: Lane = 1
const payload_sent: Lane = 2
const payload_at_switch: Lane = 3
const payload_at_host: Lane = 4

pub type Network {
  settings: Settings,
  fabric: Fabric,
  hosts: List<Host>,
  senders: List<Sender>,
  receivers: List<Receiver>,
  switch: Queues<Header>,
  rng: random.Rng,
  now: Picoseconds = 0,
  agenda: Agenda<Action> = Agenda.new(),
  event_count: Int = 0,
  cut_off_count: Int = 0,
  fates: List<Int> = List.filled(Fate.all.size, 0),
}

// Makes a network whose hosts have the addresses from 0 to `host_count - 1`.
pub fn Network.new(
  host_count: u32,
  settings: Settings = Settings {},
  fabric: Fabric = Fabric {},
) -> Network {
  Network {
    settings,
    fabric,
    hosts: List.filled(host_count, Host {}),
    senders: List.filled_by(host_count, address => Sender.new(u32(address), 0, settings)),
    receivers: List.filled_by(host_count, address => Receiver.new(u32(address), settings)),
    switch: Queues.new(host_count, fabric.queues),
    rng: random.new(fabric.seed),
  }
}

// Starts a message at the current simulated time.
pub fn Network.send(
  edit self,
  source: Address,
  destination: Address,
  take payload: List<u8>,
) -> MessageId fails MessageTooLarge {
  require source < @hosts.size, destination < @hosts.size

  id = @senders[source].send(destination, payload)
  @feed_uplink(source)
  id
}

// Runs until a message is delivered. It returns none if the simulated time reaches `until` first,
// or without that limit, once nothing is left to happen.
pub fn Network.next_delivery(edit self, until: Duration? = none) -> Delivery? {
  end = if until is some(time) { picoseconds(time) } else { i128.max_value() }
  while @agenda.next(end) is some(event) {
    time = event.stamp.time
    match event.action {
      :reach_switch(header) => {
        @now = time
        fate = @switch.add(header, header)
        @fates[Int(fate)] += 1
        @cut_off_count += Int(is_cut_off(header, fate))
        @feed_downlink(header.destination)
        @feed_links(header.source)
      }
      :reach_host(header) => {
        @now = time
        completed = @reach_host(header)
        @feed_links(header.destination)
        if take completed is some(message) {
          return Delivery { destination: header.destination, message, time: @elapsed() }
        }
      }
      :free_uplink(address) => {
        @now = time
        @hosts[address].is_uplink_busy = false
        @feed_links(address)
      }
      :free_downlink(address) => {
        @now = time
        @hosts[address].is_downlink_busy = false
        @feed_links(address)
      }
      :timer(address) => @ring_timer(address, time)
    }
  }

  if until is not none { @now = max(@now, end) }
  none
}

// Returns the simulated time, rounded down to a microsecond.
pub fn Network.elapsed(self) -> Duration { Int(@now / picoseconds_per_microsecond) * 1us }

// Returns how many payloads the switch has cut off, whatever became of their headers.
pub fn Network.trimmed_payloads(self) -> Int { @cut_off_count }

// Returns how often a packet has met this fate at the switch. A header may be returned many times.
pub fn Network.count(self, fate: Fate) -> Int { @fates[Int(fate)] }

pub fn Network.receiver(self, address: Address) -> read Receiver {
  require address < @hosts.size

  @receivers[address]
}

fn Network.ring_timer(edit self, address: Address, time: Picoseconds) {
  if @hosts[address].timer != time { return }
  @hosts[address].timer = none

  // A timer that nobody needs any more mustn't move the clock.
  if @next_deadline(address) is none { return }
  @now = time
  @feed_links(address)
}

fn Network.feed_links(edit self, address: Address) {
  @feed_uplink(address)
  @feed_downlink(address)
}

// If a host's link is idle, this starts its next packet, or else sets its timer.
fn Network.feed_uplink(edit self, address: Address) {
  if @hosts[address].is_uplink_busy { return }
  now = epoch + @elapsed()
  next = @next_header(address, now)
  if next is some(header) {
    @hosts[address].is_uplink_busy = true
    @transmit(header, :free_uplink(address), :reach_switch(header), payload_at_switch)
  } else if @next_deadline(address) is some(deadline) {
    time = picoseconds(deadline - epoch)
    if @hosts[address].timer is some(set) and set <= time { return }
    @hosts[address].timer = time
    @agenda.add_distant(Event { stamp: @stamp(time), action: :timer(address) })
  }
}

fn Network.feed_downlink(edit self, address: Address) {
  if @hosts[address].is_downlink_busy { return }
  header = match @switch.next_packet(address) {
    some(:bare(next) | :whole(next)) => next
    none => return
  }

  @hosts[address].is_downlink_busy = true
  @transmit(header, :free_downlink(address), :reach_host(header), payload_at_host)
}

fn Network.transmit(edit self, header: Header, sent: Action, arrived: Action, payload_lane: Lane) {
  // At 1 Gb/s, a byte takes 8,000 picoseconds.
  sent_time = @now + (@packet_size(header) * 8000).ceil_div(@fabric.gigabits_per_second)
  is_bare = header.kind != :payload
  departure = Event { stamp: @stamp(sent_time), action: sent }
  @agenda.add(if is_bare { header_sent } else { payload_sent }, departure)
  if @rng.chance(@fabric.loss) { return }
  arrival = Event { stamp: @stamp(sent_time + picoseconds(@fabric.link_delay)), action: arrived }
  @agenda.add(if is_bare { header_arrived } else { payload_lane }, arrival)
}

fn Network.stamp(edit self, time: Picoseconds) -> Stamp {
  @event_count += 1
  Stamp { time, order: @event_count }
}

fn Network.reach_host(edit self, header: Header) -> Message? {
  if header.kind.is_for_sender {
    @senders[header.destination].take_in(header)
    return none
  }

  @receivers[header.destination].receive_simulated(header, () => {
    @senders[header.source].payload(header.message).take()
  })
}

// Grants go first, since they're small and another host is waiting for each.
fn Network.next_header(edit self, address: Address, now: MonotonicTime) -> Header? {
  // A message that's given up on will start over, so its sender gets back any bytes that were
  // taken.
  @receivers[address].expire(now, (take message) => {
    Message { source, id, payload } = take message
    if not payload.is_empty() { @senders[source].payload(id) = payload }
  })

  if @receivers[address].next_header(now) is some(header) { return header }
  @senders[address].queue_probes(now)
  @senders[address].next_header(now)
}

fn Network.next_deadline(self, address: Address) -> MonotonicTime? {
  for_sender = @senders[address].next_deadline() else return @receivers[address].next_deadline()
  for_receiver = @receivers[address].next_deadline() else return for_sender
  min(for_sender, for_receiver)
}

fn Network.packet_size(self, header: Header) -> Size {
  if header.kind != :payload { return header_size }
  (start, end) = @settings.segment_bounds(header.message_size, header.segment)
  header_size + end - start
}

fn picoseconds(time: Duration) -> Picoseconds { i128(time.micros()) * picoseconds_per_microsecond }
