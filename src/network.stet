// A simulated network of hosts around one switch. Each host runs a real Sender and Receiver, and
// the same calls always give the same run.
//
// Only headers travel, though each takes as long as its whole packet would. A message's bytes are
// never copied: its receiver takes them from its sender when the first segment arrives.
//
// A run is the same as if a host were asked for a packet at each event on either of its links. To
// save time, a link's coming free is only made an event if something could come of it.

import random
import ./agenda { Agenda, Event, Lane, Picoseconds, Stamp }
import ./receiver { Message, Receiver }
import ./sender { MessageTooLarge, Sender }
import ./settings { Count, Settings }
import ./switch { Fate, QueueLimits, Queues, is_cut_off }
import ./wire { Address, Header, MessageId, header_size }

pub type Delay = Duration where it >= 0s
pub type LossRate = F64 where 0.0 <= it < 1.0

// The links between the hosts and the switch, and the switch's queues.
pub data Fabric {
  gigabits_per_second: Count = 100,
  link_delay: Delay = 1us,
  queues: QueueLimits = QueueLimits {},
  // The share of packets that vanish on each link, and the seed that picks them.
  loss: LossRate = 0.0,
  seed: Int = 0,
}

pub data Delivery { destination: Address, message: Message, time: Duration }

const picoseconds_per_microsecond = 1_000_000
const epoch = MonotonicTime.distant_past()
const start = Stamp { time: 0, order: 0 }

// A link is busy until `free`, which is awaited if it's on the agenda.
type Link { free: Stamp = start, is_awaited: Bool = false }

type Host {
  uplink: Link = Link {},
  downlink: Link = Link {},
  // When this host's timer goes off. A timer event for any other time has been superseded.
  timer: MonotonicTime? = none,
  // Until then, time alone gives neither of its ends anything to do.
  calm_until: MonotonicTime = epoch,
  // These save looking at the receiver of a host that only sends.
  next_sweep: MonotonicTime = epoch,
  has_received: Bool = false,
}

type Action =
  | reach_switch(Header)
  | reach_host(Header)
  | free_uplink(Address)
  | free_downlink(Address)
  | timer(Address)

// Bare headers all take the same time to send, so their events are always in order.
const header_sent: Lane = 0
const header_arrived: Lane = 1
const payload_sent: Lane = 2
const payload_at_switch: Lane = 3
const payload_at_host: Lane = 4

pub type Network {
  settings: Settings,
  fabric: Fabric,
  hosts: List<Host>,
  senders: List<Sender>,
  receivers: List<Receiver>,
  switch: Queues<Header>,
  rng: random.Rng,
  header_time: Int,
  now: Stamp = start,
  agenda: Agenda<Action> = Agenda.new(),
  event_count: Int = 0,
  cut_off_count: Int = 0,
  fates: List<Int> = List.filled(Fate.all.size, 0),
}

// Makes a network whose hosts have the addresses from 0 to `host_count - 1`.
pub fn Network.new(
  host_count: u32,
  settings: Settings = Settings {},
  fabric: Fabric = Fabric {},
) -> Network {
  Network {
    settings,
    fabric,
    hosts: List.filled(host_count, Host {}),
    senders: List.filled_by(host_count, address => Sender.new(u32(address), 0, settings)),
    receivers: List.filled_by(host_count, address => Receiver.new(u32(address), settings)),
    switch: Queues.new(host_count, fabric.queues),
    rng: random.new(fabric.seed),
    header_time: fabric.time_to_send(header_size),
  }
}

// Starts a message at the current simulated time.
pub fn Network.send(
  edit self,
  source: Address,
  destination: Address,
  take payload: List<u8>,
) -> MessageId fails MessageTooLarge {
  require source < @hosts.size, destination < @hosts.size

  id = @senders[source].send(destination, payload)
  @wake(source)
  id
}

// Runs until a message is delivered. It returns none if the simulated time reaches `until` first,
// or without that limit, once nothing is left to happen.
pub fn Network.next_delivery(edit self, until: Duration? = none) -> Delivery? {
  end = if until is some(time) { picoseconds(time) } else { i128.max_value() }
  while @agenda.next(end) is some(event) {
    match event.action {
      :reach_switch(header) => {
        @now = event.stamp
        @reach_switch(header)
      }
      :reach_host(header) => {
        @now = event.stamp
        completed = @reach_host(header)
        @wake(header.destination)
        if take completed is some(message) {
          return Delivery { destination: header.destination, message, time: @elapsed() }
        }
      }
      :free_uplink(address) => {
        @now = event.stamp
        @feed_uplink(address)
      }
      :free_downlink(address) => {
        @now = event.stamp
        @wake_if_due(address)
        @feed_downlink(address)
      }
      :timer(address) => @ring_timer(address, event.stamp)
    }
  }

  if until is not none and end >= @now.time { @now = @stamp(end) }
  none
}

// Returns the simulated time, rounded down to a microsecond.
pub fn Network.elapsed(self) -> Duration {
  // Dividing a u64 is far quicker, and that holds the first 200 days.
  if u64.of(@now.time) is some(time) { return Int(time / picoseconds_per_microsecond) * 1us }
  Int(@now.time / picoseconds_per_microsecond) * 1us
}

// Returns how many payloads the switch has cut off, whatever became of their headers.
pub fn Network.trimmed_payloads(self) -> Int { @cut_off_count }

// Returns how often a packet has met this fate at the switch. A header may be returned many times.
pub fn Network.count(self, fate: Fate) -> Int { @fates[Int(fate)] }

pub fn Network.receiver(self, address: Address) -> read Receiver {
  require address < @hosts.size

  @receivers[address]
}

fn Network.reach_switch(edit self, header: Header) {
  port = header.destination
  var fate = Fate.queued
  if @is_busy(@hosts[port].downlink) {
    fate = @switch.add(header, header)
    @cut_off_count += Int(is_cut_off(header, fate))
    @await_downlink(port)
  } else {
    @send_down(header, is_last: true)  // An idle port's queues are empty.
  }

  @fates[Int(fate)] += 1
  @wake_if_due(header.source)
  if fate == :returned { @feed_downlink(header.source) }
}

fn Network.reach_host(edit self, header: Header) -> Message? {
  if header.kind.is_for_sender {
    @senders[header.destination].take_in(header)
    return none
  }

  @hosts[header.destination].has_received = true
  @receivers[header.destination].receive_simulated(header, () => {
    @senders[header.source].payload(header.message).take()
  })
}

fn Network.ring_timer(edit self, address: Address, stamp: Stamp) {
  set = @hosts[address].timer else return
  if picoseconds(set - epoch) != stamp.time { return }
  @hosts[address].timer = none

  // A timer that nobody needs any more mustn't move the clock.
  if @next_deadline(address) is none { return }
  @now = stamp
  @wake(address)
}

// Asks a host for a packet, as soon as its link is free.
fn Network.wake(edit self, address: Address) {
  if @is_busy(@hosts[address].uplink) {
    @await_uplink(address)
  } else {
    @senders[address].note_idle()
    @feed_uplink(address)
  }
}

fn Network.wake_if_due(edit self, address: Address) {
  if @hosts[address].is_due(@now.time) { @wake(address) }
}

// Starts a host's next packet on its idle link, or else sets its timer.
fn Network.feed_uplink(edit self, address: Address) {
  next = @next_header(address)
  deadline = @next_deadline(address)
  edit host = @hosts[address]
  host.calm_until = min(deadline else host.next_sweep, host.next_sweep)
  needs_timer = deadline is some(time) and not (host.timer is some(set) and set <= time)
  if next is some(header) {
    @send_up(header, is_last: not needs_timer and not @has_packet(address))
  } else if needs_timer and deadline is some(time) {
    host.timer = time
    @agenda.add_distant(Event { stamp: @stamp(picoseconds(time - epoch)), action: :timer(address) })
  }
}

// Starts a port's next packet, as soon as its link is free.
fn Network.feed_downlink(edit self, port: Address) {
  if @is_busy(@hosts[port].downlink) {
    @await_downlink(port)
  } else if @switch.next_packet(port) is some(:bare(header) | :whole(header)) {
    @send_down(header, is_last: @switch.is_empty(port))
  }
}

// `is_last` says that as things stand, there's nothing to do once the link is free again. A lost
// packet's link is always awaited, since that may be the last event to move the clock.
fn Network.send_up(edit self, header: Header, is_last: Bool) {
  (free, is_lost) = @transmit(header, :reach_switch(header), payload_at_switch)
  edit host = @hosts[header.source]
  host.uplink = Link { free }
  if not is_last or is_lost or host.is_due(free.time) { @await_uplink(header.source) }
}

fn Network.send_down(edit self, header: Header, is_last: Bool) {
  (free, is_lost) = @transmit(header, :reach_host(header), payload_at_host)
  edit host = @hosts[header.destination]
  host.downlink = Link { free }

  // The host may set a new deadline meanwhile, but that's a timeout after this microsecond at
  // least.
  may_be_due =
    host.is_due(free.time) or free.time - @now.time > picoseconds(@settings.timeout - 1us)
  if not is_last or is_lost or may_be_due { @await_downlink(header.destination) }
}

// Schedules a packet's arrival. Returns when its link is free again, and whether it's lost.
inline fn Network.transmit(
  edit self,
  header: Header,
  arrived: Action,
  payload_lane: Lane,
) -> (Stamp, Bool) {
  is_bare = header.kind != :payload
  free = @stamp(@now.time + if is_bare { @header_time } else { @payload_time(header) })
  if @fabric.loss > 0.0 and @rng.chance(@fabric.loss) { return (free, true) }
  arrival = Event { stamp: @stamp(free.time + picoseconds(@fabric.link_delay)), action: arrived }
  @agenda.add(if is_bare { header_arrived } else { payload_lane }, arrival)
  (free, false)
}

fn Network.await_uplink(edit self, address: Address) {
  edit link = @hosts[address].uplink
  if not replace(edit link.is_awaited, true) { @schedule_free(link.free, :free_uplink(address)) }
}

fn Network.await_downlink(edit self, address: Address) {
  edit link = @hosts[address].downlink
  if not replace(edit link.is_awaited, true) { @schedule_free(link.free, :free_downlink(address)) }
}

inline fn Network.schedule_free(edit self, stamp: Stamp, action: Action) {
  lane = if stamp.time - @now.time <= @header_time { header_sent } else { payload_sent }
  @agenda.add(lane, Event { stamp, action })
}

fn Network.stamp(edit self, time: Picoseconds) -> Stamp {
  @event_count += 1
  Stamp { time, order: @event_count }
}

// Grants go first, since they're small and another host is waiting for each.
fn Network.next_header(edit self, address: Address) -> Header? {
  now = epoch + @elapsed()
  is_due = now >= @hosts[address].calm_until
  if is_due { @expire(address, now) }
  if @hosts[address].has_received and @receivers[address].next_header(now) is some(header) {
    return header
  }

  if is_due { @senders[address].queue_probes(now) }
  @senders[address].next_header(now)
}

fn Network.expire(edit self, address: Address, now: MonotonicTime) {
  // An abandoned message will start over, so its sender gets back any bytes that were taken.
  @receivers[address].expire(now, (take message) => {
    Message { source, id, payload } = take message
    if not payload.is_empty() { @senders[source].payload(id) = payload }
  })

  @hosts[address].next_sweep = @receivers[address].next_sweep
}

fn Network.has_packet(self, address: Address) -> Bool {
  @senders[address].has_queued()
    or (@hosts[address].has_received and @receivers[address].has_packet())
}

fn Network.next_deadline(self, address: Address) -> MonotonicTime? {
  if not @hosts[address].has_received { return @senders[address].next_deadline() }
  for_sender = @senders[address].next_deadline() else return @receivers[address].next_deadline()
  for_receiver = @receivers[address].next_deadline() else return for_sender
  min(for_sender, for_receiver)
}

fn Network.is_busy(self, link: Link) -> Bool { @now.is_before(link.free) }

fn Host.is_due(self, time: Picoseconds) -> Bool { time >= picoseconds(@calm_until - epoch) }

fn Network.payload_time(self, header: Header) -> Int {
  (first, end) = @settings.segment_bounds(header.message_size, header.segment)
  @fabric.time_to_send(header_size + end - first)
}

// At 1 Gb/s, a byte takes 8,000 picoseconds.
fn Fabric.time_to_send(self, size: Int) -> Int { (size * 8000).ceil_div(@gigabits_per_second) }

fn picoseconds(time: Duration) -> Picoseconds { i128(time.micros()) * picoseconds_per_microsecond }
