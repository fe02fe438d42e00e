// A simulated network of hosts around one switch. Each host runs a real Sender and Receiver, and
// the same calls always give the same run.
//
// Only headers travel, though each takes as long as its whole packet would. A message's bytes are
// never copied: its receiver takes them from its sender when the first segment arrives.

import random
import ./receiver { Message, Receiver }
import ./sender { MessageTooLarge, Sender }
import ./settings { Count, Settings }
import ./switch { Fate, QueueLimits, Queues, is_cut_off }
import ./wire { Address, Header, MessageId, header_size }

pub type Delay = Duration where it >= 0s
pub type LossRate = F64 where 0.0 <= it < 1.0

// The links between the hosts and the switch, and the switch's queues.
pub data Fabric {
  gigabits_per_second: Count = 100,
  link_delay: Delay = 1us,
  queues: QueueLimits = QueueLimits {},
  // The share of packets that vanish on each link, and the seed that picks them.
  loss: LossRate = 0.0,
  seed: Int = 0,
}

pub data Delivery { destination: Address, message: Message, time: Duration }

// A Duration counts microseconds, and a header takes only nanoseconds to send.
type Picoseconds = i128

const picoseconds_per_microsecond = 1_000_000
const epoch = MonotonicTime.distant_past()

type Host {
  is_uplink_busy: Bool = false,
  is_downlink_busy: Bool = false,
  // When this host's timer goes off. A timer event for any other time has been superseded.
  timer: Picoseconds? = none,
}

type Action = reach_switch(Header) | reach_host(Header) | free_uplink | free_downlink | timer
type Event { time: Picoseconds, order: Int, host: Address, action: Action }

pub type Network {
  settings: Settings,
  fabric: Fabric,
  hosts: List<Host>,
  senders: List<Sender>,
  receivers: List<Receiver>,
  switch: Queues<Header>,
  rng: random.Rng,
  now: Picoseconds = 0,
  events: Heap<Event> = Heap(),
  event_count: Int = 0,
  cut_off_count: Int = 0,
  fates: List<Int> = List.filled(Fate.all.size, 0),
}

// Makes a network whose hosts have the addresses from 0 to `host_count - 1`.
pub fn Network.new(
  host_count: u32,
  settings: Settings = Settings {},
  fabric: Fabric = Fabric {},
) -> Network {
  Network {
    settings,
    fabric,
    hosts: List.filled(host_count, Host {}),
    senders: List.filled_by(host_count, address => Sender.new(u32(address), 0, settings)),
    receivers: List.filled_by(host_count, address => Receiver.new(u32(address), settings)),
    switch: Queues.new(host_count, fabric.queues),
    rng: random.new(fabric.seed),
  }
}

// Starts a message at the current simulated time.
pub fn Network.send(
  edit self,
  source: Address,
  destination: Address,
  take payload: List<u8>,
) -> MessageId fails MessageTooLarge {
  require source < @hosts.size, destination < @hosts.size

  id = @senders[source].send(destination, payload)
  @feed_uplink(source)
  id
}

// Runs until a message is delivered. It returns none if the simulated time reaches `until` first,
// or without that limit, once nothing is left to happen.
pub fn Network.next_delivery(edit self, until: Duration? = none) -> Delivery? {
  end = until.map(time => picoseconds(time))
  while @next_event(end) is some(event) {
    destination = event.host
    completed = @handle(event)
    if take completed is some(message) {
      return Delivery { destination, message, time: @elapsed() }
    }
  }

  if end is some(time) { @now = max(@now, time) }
  none
}

// Returns the simulated time, rounded down to a microsecond.
pub fn Network.elapsed(self) -> Duration { Int(@now / picoseconds_per_microsecond) * 1us }

// Returns how many payloads the switch has cut off, whatever became of their headers.
pub fn Network.trimmed_payloads(self) -> Int { @cut_off_count }

// Returns how often a packet has met this fate at the switch. A header may be returned many times.
pub fn Network.count(self, fate: Fate) -> Int { @fates[Int(fate)] }

pub fn Network.receiver(self, address: Address) -> read Receiver {
  require address < @hosts.size

  @receivers[address]
}

fn Network.next_event(edit self, end: Picoseconds?) -> Event? {
  if end is some(time) and (try @events.peek()).time > time { return none }
  @events.pop(is_sooner)
}

fn Network.handle(edit self, take event: Event) -> Message? {
  Event { time, host: address, action, .. } = take event
  if action is :timer {
    if @hosts[address].timer != time { return none }
    @hosts[address].timer = none

    // A timer that nobody needs any more mustn't move the clock.
    if @next_deadline(address) is none { return none }
  }

  @now = time
  var completed: Message? = none
  match take action {
    :reach_switch(header) => {
      fate = @switch.add(header, header)
      @fates[Int(fate)] += 1
      @cut_off_count += Int(is_cut_off(header, fate))
      @feed_downlink(header.destination)
    }
    :reach_host(header) => completed = @reach_host(header)
    :free_uplink => @hosts[address].is_uplink_busy = false
    :free_downlink => @hosts[address].is_downlink_busy = false
    :timer => {}
  }

  @feed_uplink(address)
  @feed_downlink(address)
  completed
}

// If a host's link is idle, this starts its next packet, or else sets its timer.
fn Network.feed_uplink(edit self, address: Address) {
  if @hosts[address].is_uplink_busy { return }
  now = epoch + @elapsed()
  next = @next_header(address, now)
  if next is some(header) {
    @hosts[address].is_uplink_busy = true
    @transmit(address, @packet_size(header), :free_uplink, :reach_switch(header))
  } else if @next_deadline(address) is some(deadline) {
    time = picoseconds(deadline - epoch)
    if @hosts[address].timer is some(set) and set <= time { return }
    @hosts[address].timer = time
    @schedule(time, address, :timer)
  }
}

fn Network.feed_downlink(edit self, address: Address) {
  if @hosts[address].is_downlink_busy { return }
  header = match @switch.next_packet(address) {
    some(:bare(next) | :whole(next)) => next
    none => return
  }

  @hosts[address].is_downlink_busy = true
  @transmit(address, @packet_size(header), :free_downlink, :reach_host(header))
}

fn Network.transmit(
  edit self,
  address: Address,
  size: Size,
  take sent: Action,
  take arrived: Action,
) {
  // At 1 Gb/s, a byte takes 8,000 picoseconds.
  sent_time = @now + (size * 8000).ceil_div(@fabric.gigabits_per_second)
  @schedule(sent_time, address, sent)
  if @rng.chance(@fabric.loss) { return }
  @schedule(sent_time + picoseconds(@fabric.link_delay), address, arrived)
}

fn Network.schedule(edit self, time: Picoseconds, host: Address, take action: Action) {
  @events.push(Event { time, order: @event_count, host, action }, is_sooner)
  @event_count += 1
}

fn Network.reach_host(edit self, header: Header) -> Message? {
  if header.kind.is_for_sender {
    @senders[header.destination].take_in(header)
    return none
  }

  @receivers[header.destination].receive_simulated(header, () => {
    @senders[header.source].payload(header.message).take()
  })
}

// Grants go first, since they're small and another host is waiting for each.
fn Network.next_header(edit self, address: Address, now: MonotonicTime) -> Header? {
  // A message that's given up on will start over, so its sender gets back any bytes that were
  // taken.
  @receivers[address].expire(now, (take message) => {
    Message { source, id, payload } = take message
    if not payload.is_empty() { @senders[source].payload(id) = payload }
  })

  if @receivers[address].next_header(now) is some(header) { return header }
  @senders[address].queue_probes(now)
  @senders[address].next_header(now)
}

fn Network.next_deadline(self, address: Address) -> MonotonicTime? {
  for_sender = @senders[address].next_deadline() else return @receivers[address].next_deadline()
  for_receiver = @receivers[address].next_deadline() else return for_sender
  min(for_sender, for_receiver)
}

fn Network.packet_size(self, header: Header) -> Size {
  if header.kind != :payload { return header_size }
  (start, end) = @settings.segment_bounds(header.message_size, header.segment)
  header_size + end - start
}

fn picoseconds(time: Duration) -> Picoseconds { i128(time.micros()) * picoseconds_per_microsecond }

fn is_sooner(a: Event, b: Event) -> Bool { (a.time, a.order) < (b.time, b.order) }
