// Restarts a sender that has been sending as fast as it can, on built code and the real clock.
import incast { Message, Receiver, Sender }
import random
import tasks

const collector = 0
const readout = 1
const host_that_is_down = 9

type Link { sender: Sender, receiver: Receiver, packet: List<u8> = [] }

// Carries a message to its receipt, and checks that it was delivered once before that.
fn Link.transfer(edit self, payload: [u8]) {
  id = @sender.send(collector, payload)
  now = Clock.monotonic()
  var deliveries = 0
  while @sender.is_pending(id) {
    destination = @sender.next_packet(now, edit @packet) else panic("a message was ignored")
    if destination != collector { continue }
    if @receiver.receive(@packet) is some(message) {
      if message.id != id or message.payload != payload { panic("a message arrived damaged") }
      deliveries += 1
    }

    while @receiver.next_packet(now, edit @packet) is not none { @sender.receive(@packet) }
  }

  if deliveries != 1 {
    panic("a message had a receipt without being delivered once")
  }
}

fn restart_after(pause: Duration, has_stuck_message: Bool) {
  var link = Link {
    sender: Sender.starting_at(readout, Clock.now()),
    receiver: Receiver.new(collector),
  }

  var rng = random.new(1)
  small = rng.bytes(200)
  if has_stuck_message { _ = link.sender.send(host_that_is_down, small) }
  for _ in 0..5_000_000 { link.transfer(small) }

  _ = tasks.sleep(pause)
  link.sender = Sender.starting_at(readout, Clock.now())
  link.transfer(rng.bytes(100_000))
}

fn main() {
  for pause in [1s, 1ms] {
    for has_stuck_message in [true, false] { restart_after(pause, has_stuck_message) }
  }
}
