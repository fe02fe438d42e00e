// A simulated network of hosts around one switch. Each host runs a real Sender and Receiver, and
// the same calls always give the same run.

import incast { Delivery, Fabric, Fate, Message, MessageTooLarge, Rate }
import random
import ./receiver { Receiver }
import ./sender { Sender }
import ../../src/settings { Settings }
import ./switch { Switch }
import ../../src/wire { Address, Header, MessageId }

// A Duration counts microseconds, and a header takes only nanoseconds to send.
type Picoseconds = i128

const picoseconds_per_microsecond = 1_000_000
const epoch = MonotonicTime.distant_past()
const forever = MonotonicTime.distant_future() - epoch

type Host {
  sender: Sender,
  receiver: Receiver,
  is_uplink_busy: Bool = false,
  is_downlink_busy: Bool = false,
  // When this host's timer goes off. A timer event for any other time has been superseded.
  timer: Picoseconds? = none,
}

type Action = reach_switch(List<u8>) | reach_host(List<u8>) | free_uplink | free_downlink | timer
type Event { time: Picoseconds, order: Int, host: Address, action: Action }

pub type Network {
  fabric: Fabric,
  hosts: List<Host>,
  switch: Switch,
  rng: random.Rng,
  now: Picoseconds = 0,
  events: Heap<Event> = Heap(),
  event_count: Int = 0,
}

// Makes a network whose hosts have the addresses from 0 to `host_count - 1`.
pub fn Network.new(
  host_count: u32,
  settings: Settings = Settings {},
  fabric: Fabric = Fabric {},
) -> Network {
  hosts = List.filled_by(host_count, address => Host {
    sender: Sender.new(u32(address), 0, settings),
    receiver: Receiver.new(u32(address), settings),
  })

  Network {
    fabric,
    hosts,
    switch: Switch.new(host_count, fabric.queues),
    rng: random.new(fabric.seed),
  }
}

// Starts a message at the current simulated time.
pub fn Network.send(
  edit self,
  source: Address,
  destination: Address,
  take payload: List<u8>,
) -> MessageId fails MessageTooLarge {
  require source < @hosts.size, destination < @hosts.size

  id = @hosts[source].sender.send(destination, payload)
  @feed_uplink(source)
  id
}

pub fn Network.set_pace(edit self, address: Address, rate: Rate?) {
  now = epoch + @elapsed()
  @hosts[address].receiver.set_pace(now, rate)
  @feed_uplink(address)
}

pub fn Network.set_urgent(
  edit self,
  address: Address,
  source: Address,
  id: MessageId,
  is_urgent: Bool,
) -> Bool {
  @hosts[address].receiver.set_urgent(source, id, is_urgent)
}

// Runs until a message is delivered. It returns none if the simulated time reaches `until` first,
// or without that limit, once nothing is left to happen.
pub fn Network.next_delivery(edit self, until: Duration? = none) -> Delivery? {
  end = picoseconds(until else forever)
  while @next_event(end) is some(event) {
    destination = event.host
    completed = @handle(event) catch _ { panic("the hosts send only valid packets") }
    if take completed is some(message) {
      return Delivery { destination, message, time: @elapsed() }
    }
  }

  if end < picoseconds(forever) { @now = max(@now, end) }
  none
}

// Returns the simulated time, rounded down to a microsecond.
pub fn Network.elapsed(self) -> Duration { Int(@now / picoseconds_per_microsecond) * 1us }

// Returns how many payloads the switch has cut off, whatever became of their headers.
pub fn Network.trimmed_payloads(self) -> Int { @switch.trimmed_payloads }

// Returns how often a packet has met this fate at the switch. A header may be returned many times.
pub fn Network.count(self, fate: Fate) -> Int { @switch.fates[Int(fate)] }

pub fn Network.receiver(self, address: Address) -> read Receiver {
  require address < @hosts.size

  @hosts[address].receiver
}

fn Network.next_event(edit self, end: Picoseconds) -> Event? {
  time = (try @events.peek()).time
  if time > end or time >= picoseconds(forever) { return none }
  @events.pop(is_sooner)
}

fn Network.handle(edit self, take event: Event) -> Message? {
  Event { time, host: address, action, .. } = take event
  edit host = @hosts[address]
  if action is :timer {
    if host.timer != time { return none }
    host.timer = none

    // A timer that nobody needs any more mustn't move the clock.
    if host.next_deadline() is none { return none }
  }

  @now = time
  var completed: Message? = none, is_protected = false
  match take action {
    :reach_switch(packet) => {
      port = Header.parse(packet).destination
      is_protected = Header.parse(packet).is_protected
      _ = @switch.receive(packet)
      @feed_downlink(port)
    }
    :reach_host(packet) => completed = host.receive(packet)
    :free_uplink => host.is_uplink_busy = false
    :free_downlink => host.is_downlink_busy = false
    :timer => {}
  }

  @feed_uplink(address)
  @feed_downlink(address)

  // A protected payload may have had any host's header returned.
  if is_protected {
    for port in 0..@hosts.size { @feed_downlink(u32(port)) }
  }

  completed
}

// If a host's link is idle, this starts its next packet, or else sets its timer.
fn Network.feed_uplink(edit self, address: Address) {
  if @hosts[address].is_uplink_busy { return }
  now = epoch + @elapsed()
  edit host = @hosts[address]
  if host.next_packet(now) is some(packet) {
    host.is_uplink_busy = true
    @transmit(address, packet.size, :free_uplink, :reach_switch(packet))
  } else if host.next_deadline() is some(deadline) {
    time = picoseconds(deadline - epoch)
    if host.timer is some(set) and set <= time { return }
    host.timer = time
    @schedule(time, address, :timer)
  }
}

fn Network.feed_downlink(edit self, address: Address) {
  if @hosts[address].is_downlink_busy { return }
  packet = @switch.next_packet(address) else return
  @hosts[address].is_downlink_busy = true
  @transmit(address, packet.size, :free_downlink, :reach_host(packet))
}

fn Network.transmit(
  edit self,
  address: Address,
  size: Size,
  take sent: Action,
  take arrived: Action,
) {
  // At 1 Gb/s, a byte takes 8,000 picoseconds.
  sent_time = @now + (size * 8000).ceil_div(@fabric.gigabits_per_second)
  @schedule(sent_time, address, sent)
  if @rng.chance(@fabric.loss) { return }
  @schedule(sent_time + picoseconds(@fabric.link_delay), address, arrived)
}

fn Network.schedule(edit self, time: Picoseconds, host: Address, take action: Action) {
  @events.push(Event { time, order: @event_count, host, action }, is_sooner)
  @event_count += 1
}

fn Host.receive(edit self, packet: [u8]) -> Message? {
  if not Header.parse(packet).kind.is_for_sender { return @receiver.receive(packet) }
  @sender.receive(packet)
  none
}

// Grants go first, since they're small and another host is waiting for each.
fn Host.next_packet(edit self, now: MonotonicTime) -> List<u8>? {
  var packet = List<u8>()
  _ = @receiver.next_packet(now, edit packet) else try @sender.next_packet(now, edit packet)
  packet
}

fn Host.next_deadline(self) -> MonotonicTime? {
  for_sender = @sender.next_deadline() else return @receiver.next_deadline()
  for_receiver = @receiver.next_deadline() else return for_sender
  min(for_sender, for_receiver)
}

fn picoseconds(time: Duration) -> Picoseconds { i128(time.micros()) * picoseconds_per_microsecond }

fn is_sooner(a: Event, b: Event) -> Bool { (a.time, a.order) < (b.time, b.order) }
