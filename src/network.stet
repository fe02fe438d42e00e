// A simulated network of hosts around one switch. Each host runs a real Sender and Receiver, and
// the same calls always give the same run.
//
// Only headers travel, though each takes as long as its whole packet would. A message's bytes are
// never copied: its receiver takes them from its sender when the first segment arrives.
//
// A run is the same as if a host were asked for a packet at each event on either of its links. To
// save time, a link's coming free is only made an event if something could come of it.

part network_prefetch

import random
import ./agenda { Agenda, Lane, Picoseconds, Stamp, horizon, picoseconds }
import ./receiver { Message, Receiver }
import ./sender { MessageTooLarge, Sender }
import ./settings { Count, Rate, Settings }
import ./switch { Fate, QueueLimits, Queues }
import ./wire { Address, Header, MessageId, header_size, no_grant }

pub type Delay = Duration where it >= 0s
pub type LossRate = F64 where 0.0 <= it < 1.0

// The links between the hosts and the switch, and the switch's queues.
pub data Fabric {
  gigabits_per_second: Count = 100,
  link_delay: Delay = 1us,
  queues: QueueLimits = QueueLimits {},
  // The share of packets that vanish on each link, and the seed that picks them.
  loss: LossRate = 0.0,
  seed: Int = 0,
}

pub data Delivery { destination: Address, message: Message, time: Duration }

const epoch = MonotonicTime.distant_past()

// This is 36,000 years. A deadline that was set then would be due at once, so nothing happens that
// late.
const forever = MonotonicTime.distant_future() - epoch

// A link is busy until `free`, which is awaited if it's on the agenda.
type Link { free: Stamp = Stamp { offset: 0, order: 0 }, is_awaited: Bool = false }

type Host {
  uplink: Link = Link {},
  downlink: Link = Link {},
  // When this host's timer goes off. A timer event for any other time has been superseded.
  timer: MonotonicTime? = none,
  // Whether no deadline, even a new one, can come before the timer. Then none needs looking at.
  is_timer_first: Bool = false,
  // Until this offset, time alone gives neither of its ends anything to do.
  calm_until: Int = 0,
  // These save looking at the receiver of a host that only sends.
  next_sweep: MonotonicTime = epoch,
  has_received: Bool = false,
  is_paced: Bool,
}

// A packet that's on its way, and the picoseconds that it takes to send.
type Packet { header: Header, send_time: Int }

// A position in `packets`.
type PacketId = u32

type Action =
  | reach_switch(PacketId)
  | reach_host(PacketId)
  | free_uplink(Address)
  | free_downlink(Address)
  | timer(Address)

// Bare headers all take the same time to send, so their events are always in order. Each call of
// `Agenda.add` names its lane as a constant, which is quicker than choosing one as a value.
const header_sent: Lane = 0
const header_arrived: Lane = 1
const payload_sent: Lane = 2
const payload_at_switch: Lane = 3
const payload_at_host: Lane = 4

pub type Network {
  settings: Settings,
  fabric: Fabric,
  hosts: List<Host>,
  senders: List<Sender>,
  receivers: List<Receiver>,
  queues: Queues<PacketId>,
  packets: List<Packet> = [],
  free_packets: List<PacketId> = [],
  rng: random.Rng,
  header_time: Int,
  // In picoseconds, but no more than the horizon.
  link_delay: Int,
  timeout: Int,
  agenda: Agenda<Action> = Agenda.new(),
  cut_off_count: Int = 0,
  fates: List<Int> = List.filled(Fate.all.size, 0),
  // This only affects speed.
  probes_to_prefetch: List<Header> = [],
}

// Makes a network whose hosts have the addresses from 0 to `host_count - 1`.
pub fn Network.new(
  host_count: u32,
  settings: Settings = Settings {},
  fabric: Fabric = Fabric {},
) -> Network {
  Network {
    settings,
    fabric,
    hosts: List.filled(host_count, Host { is_paced: settings.pace is not none }),
    senders: List.filled_by(host_count, address => Sender.new(u32(address), 0, settings)),
    receivers: List.filled_by(host_count, address => Receiver.new(u32(address), settings)),
    queues: Queues.new(host_count, fabric.queues),
    rng: random.new(fabric.seed),
    header_time: fabric.time_to_send(header_size),
    link_delay: Int(min(picoseconds(fabric.link_delay), horizon)),
    timeout: Int(min(picoseconds(settings.timeout), horizon)),
  }
}

// Starts a message at the current simulated time.
pub fn Network.send(
  edit self,
  source: Address,
  destination: Address,
  take payload: List<u8>,
) -> MessageId fails MessageTooLarge {
  require source < @hosts.size, destination < @hosts.size

  id = @senders[source].send(destination, payload)
  @wake(source)
  id
}

// Sets, changes or removes a host's pace at the current simulated time.
pub fn Network.set_pace(edit self, address: Address, rate: Rate?) {
  require address < @hosts.size

  @receivers[address].set_pace(epoch + @elapsed(), rate)
  edit host = @hosts[address]
  (host.is_paced, host.is_timer_first, host.calm_until) = (rate is not none, false, 0)

  // It may now have something due by the time that its downlink comes free.
  if @is_busy(@hosts[address].downlink) { @await_downlink(address) }
  @wake(address)
}

// Calls `Receiver.set_urgent` at the host that has this address, at the current simulated time.
pub fn Network.set_urgent(
  edit self,
  address: Address,
  source: Address,
  id: MessageId,
  is_urgent: Bool,
) -> Bool {
  require address < @hosts.size

  // A mark changes where the next grant goes, but not when, so the host needn't be woken.
  @receivers[address].set_urgent(source, id, is_urgent)
}

// Runs until a message is delivered. It returns none if the simulated time reaches `until` first,
// or without that limit, once nothing is left to happen. The longest Duration is no limit. Give one
// while a message waits for a paused host, since its probes never stop.
pub fn Network.next_delivery(edit self, until: Duration? = none) -> Delivery? {
  limit = until else forever
  end = min(picoseconds(limit), picoseconds(forever) - 1)
  @agenda.run_until(end)
  while (@agenda.next_quickly() else @next_action(end)) is some(action) {
    match action {
      :reach_switch(id) => @reach_switch(id)
      :reach_host(id) => {
        destination = @packets[id].header.destination
        completed = @reach_host(id)
        if @needs_waking(destination) { @wake(destination) }
        if take completed is some(message) {
          return Delivery { destination, message, time: @elapsed() }
        }
      }
      :free_uplink(address) => @feed_uplink(address)
      :free_downlink(address) => {
        @wake_if_due(address)
        @feed_downlink(address)
      }
      :timer(address) => @wake(address)
    }
  }

  if limit < forever and end >= @agenda.time_at(@agenda.now.offset) {
    @move_clock(end, @agenda.stamp(0).order)
  }

  none
}

// Returns the simulated time, rounded down to a microsecond.
pub fn Network.elapsed(self) -> Duration { @agenda.elapsed() }

// Returns how many payloads the switch has cut off, whatever became of their headers.
pub fn Network.trimmed_payloads(self) -> Int { @cut_off_count }

// Returns how often a packet has met this fate at the switch. A header may be returned many times.
// A payload that's displaced no longer counts as queued.
pub fn Network.count(self, fate: Fate) -> Int { @fates[Int(fate)] }

pub fn Network.receiver(self, address: Address) -> read Receiver {
  require address < @hosts.size

  @receivers[address]
}

// Moves the clock to the next event, where the agenda can't do that quickly.
fn Network.next_action(edit self, end: Picoseconds) -> Action? {
  while @agenda.next(end) is some(event) {
    // A timer that nobody needs any more mustn't move the clock.
    if event.action is :timer(address) and not @ring_timer(address, event.time) { continue }
    @move_clock(event.time, event.order)
    @agenda.run_until(end)
    return event.action
  }

  none
}

// Returns whether the host still needs this timer.
fn Network.ring_timer(edit self, address: Address, time: Picoseconds) -> Bool {
  set = @hosts[address].timer else return false
  if picoseconds(set - epoch) != time { return false }
  @hosts[address].timer = none
  @hosts[address].is_timer_first = false
  @review_deadlines(address, set) is not none
}

fn Network.move_clock(edit self, time: Picoseconds, order: Int) {
  shift = @agenda.move_to(time, order)
  if shift == 0 { return }
  for edit host in @hosts {
    host.uplink.free = host.uplink.free.shifted(shift)
    host.downlink.free = host.downlink.free.shifted(shift)
    (host.is_timer_first, host.calm_until) = (false, 0)
  }
}

inline fn Network.reach_switch(edit self, id: PacketId) {
  (source, port) = (@packets[id].header.source, @packets[id].header.destination)
  if @packets[id].header.kind == :probe { @prefetch_for_probe(@packets[id].header) }
  var returned_to: Address? = none
  if @is_busy(@hosts[port].downlink) {
    returned_to = @enqueue(id)
    @await_downlink(port)
  } else {
    @fates[Int(Fate.queued)] += 1
    @prefetch_sender(port)
    @send_down(port, id, is_last: true)  // An idle port's queues are empty.
  }

  @wake_if_due(source)
  if returned_to is some(sender) { @feed_downlink(sender) }
}

// Gives a packet to a busy port, and returns the port that now has a returned header to send, if
// any.
fn Network.enqueue(edit self, id: PacketId) -> Address? {
  header = @packets[id].header
  intake = @queues.take_in(header, id)
  @fates[Int(intake.fate)] += 1
  @cut_off_count += Int(intake.has_cut_off)

  // The queues keep the id of a payload that they hold, and a copy of any other header.
  if header.kind != :payload or intake.fate != :queued { @free_packets.push(id) }
  if intake.displaced is some(displaced) {
    @free_packets.push(displaced.packet)

    // It was counted as queued when it came, and now counts under its new fate instead.
    @fates[Int(Fate.queued)] -= 1
    @fates[Int(displaced.fate)] += 1
  }

  intake.returned_to
}

inline fn Network.reach_host(edit self, id: PacketId) -> Message? {
  @free_packets.push(id)
  header = @packets[id].header
  if header.kind.is_for_sender {
    @senders[header.destination].take_in(header)
    return none
  }

  @hosts[header.destination].has_received = true
  @receivers[header.destination].receive_simulated(header, () => {
    @senders[header.source].payload(header.message).take()
  })
}

// Asks a host for a packet, as soon as its link is free.
fn Network.wake(edit self, address: Address) {
  if @is_busy(@hosts[address].uplink) {
    @await_uplink(address)
  } else {
    @senders[address].note_idle()
    @feed_uplink(address)
  }
}

fn Network.wake_if_due(edit self, address: Address) {
  if @is_due(address) { @wake(address) }
}

// Starts a host's next packet on its idle link, or else sets its timer.
fn Network.feed_uplink(edit self, address: Address) {
  now = epoch + @elapsed()
  next = @next_packet(address, now)
  timer: MonotonicTime? = if @hosts[address].is_timer_first {
    none
  } else {
    @review_deadlines(address, now)
  }

  if next is some(id) {
    @send_up(address, id, is_last: timer is none and not @has_packet(address))
  } else if timer is some(time) {
    @hosts[address].timer = time
    @agenda.add_distant(picoseconds(time - epoch), :timer(address))
  }
}

// Notes how long a host will be calm, and returns the time for a new timer if it needs one.
fn Network.review_deadlines(edit self, address: Address, now: MonotonicTime) -> MonotonicTime? {
  deadline = @next_deadline(address)
  edit host = @hosts[address]
  var calm_until = min(deadline else host.next_sweep, host.next_sweep)
  if host.is_paced {
    calm_until = epoch  // Any packet may give it a deadline in the next microsecond.
  } else if host.timer is some(set) and set <= min(calm_until, now + @settings.timeout) {
    (host.is_timer_first, calm_until) = (true, set)
  }

  host.calm_until = @agenda.nearest_offset(calm_until - epoch)
  if host.timer is some(set) and set <= (try deadline) { none } else { deadline }
}

// Starts a port's next packet, as soon as its link is free.
fn Network.feed_downlink(edit self, port: Address) {
  if @is_busy(@hosts[port].downlink) {
    @await_downlink(port)
  } else if @queues.next_packet(port) is some(departure) {
    id = match departure {
      :bare(header) => @new_packet(header)
      :whole(queued) => queued
    }

    @send_down(port, id, is_last: @queues.is_empty(port))
  }
}

inline fn Network.new_packet(edit self, header: Header) -> PacketId {
  send_time = if header.kind == :payload { @payload_time(header) } else { @header_time }
  id = @free_packets.pop() else {
    @packets.push(Packet { header, send_time })
    return u32(@packets.size - 1)
  }

  @packets[id] = Packet { header, send_time }
  id
}

// `is_last` says that as things stand, there's nothing to do once the link is free again. A lost
// packet's link is always awaited, since that may be the last event to move the clock.
inline fn Network.send_up(edit self, address: Address, id: PacketId, is_last: Bool) {
  free = @agenda.stamp(@packets[id].send_time)
  arrives = @launch(id, :reach_switch(id), payload_at_switch)
  edit host = @hosts[address]
  host.uplink = Link { free }
  if not (is_last and arrives and free.offset < host.calm_until) { @await_uplink(address) }
}

inline fn Network.send_down(edit self, address: Address, id: PacketId, is_last: Bool) {
  send_time = @packets[id].send_time
  free = @agenda.stamp(send_time)
  arrives = @launch(id, :reach_host(id), payload_at_host)
  edit host = @hosts[address]
  host.downlink = Link { free }

  // The host may set a new deadline meanwhile, as soon as a timeout after this microsecond began.
  stays_calm = free.offset < host.calm_until and send_time <= @timeout - Int(picoseconds(1us))
  if not (is_last and arrives and stays_calm) { @await_downlink(address) }
}

// Schedules the arrival of a packet that starts now, or returns false if it's lost.
inline fn Network.launch(edit self, id: PacketId, action: Action, payload_lane: Lane) -> Bool {
  if @fabric.loss > 0.0 and @rng.chance(@fabric.loss) {
    @free_packets.push(id)
    return false
  }

  packet = @packets[id]
  if @link_delay == horizon {
    sent = @agenda.time_at(@agenda.now.offset + packet.send_time)
    @agenda.add_distant(sent + picoseconds(@fabric.link_delay), action)
  } else {
    stamp = @agenda.stamp(packet.send_time + @link_delay)
    if packet.header.kind == :payload {
      @agenda.add(payload_lane, stamp, action)
    } else {
      @agenda.add(header_arrived, stamp, action)
    }
  }

  true
}

inline fn Network.await_uplink(edit self, address: Address) {
  edit link = @hosts[address].uplink
  if not replace(edit link.is_awaited, true) { @schedule_free(link.free, :free_uplink(address)) }
}

inline fn Network.await_downlink(edit self, address: Address) {
  edit link = @hosts[address].downlink
  if not replace(edit link.is_awaited, true) { @schedule_free(link.free, :free_downlink(address)) }
}

inline fn Network.schedule_free(edit self, stamp: Stamp, action: Action) {
  if stamp.offset - @agenda.now.offset <= @header_time {
    @agenda.add(header_sent, stamp, action)
  } else {
    @agenda.add(payload_sent, stamp, action)
  }
}

// Grants go first, since they're small and another host is waiting for each.
inline fn Network.next_packet(edit self, address: Address, now: MonotonicTime) -> PacketId? {
  is_due = @is_due(address)
  if is_due { @expire(address, now) }
  if @hosts[address].has_received and @receivers[address].next_header(now) is some(header) {
    @prefetch_host(header.destination)
    return @new_packet(header)
  }

  if is_due { @senders[address].queue_probes(now) }
  header = try @senders[address].next_header(now)
  @prefetch_message(address, header)
  @new_packet(header)
}

fn Network.expire(edit self, address: Address, now: MonotonicTime) {
  // An abandoned message will start over, so its sender gets back any bytes that were taken.
  @receivers[address].expire(now, (take message) => {
    Message { source, id, payload } = take message
    if not payload.is_empty() { @senders[source].payload(id) = payload }
  })

  @hosts[address].next_sweep = @receivers[address].next_sweep
}

fn Network.needs_waking(self, address: Address) -> Bool {
  not @hosts[address].is_timer_first or @is_due(address) or @has_packet(address)
}

fn Network.has_packet(self, address: Address) -> Bool {
  @senders[address].has_queued()
    or (@hosts[address].has_received and @receivers[address].has_packet())
}

fn Network.next_deadline(self, address: Address) -> MonotonicTime? {
  if not @hosts[address].has_received { return @senders[address].next_deadline() }
  for_sender = @senders[address].next_deadline() else return @receivers[address].next_deadline()
  for_receiver = @receivers[address].next_deadline() else return for_sender
  min(for_sender, for_receiver)
}

fn Network.is_busy(self, link: Link) -> Bool { @agenda.now.is_before(link.free) }

fn Network.is_due(self, address: Address) -> Bool {
  @agenda.now.offset >= @hosts[address].calm_until
}

fn Network.payload_time(self, header: Header) -> Int {
  (start, end) = @settings.segment_bounds(header.message_size, header.segment)
  @fabric.time_to_send(header_size + end - start)
}

// At 1 Gb/s, a byte takes 8,000 picoseconds.
fn Fabric.time_to_send(self, size: Int) -> Int { (size * 8000).ceil_div(@gigabits_per_second) }
