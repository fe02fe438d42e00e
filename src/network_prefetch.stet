// Hints that bring memory into the processor's cache shortly before the simulation needs it. With a
// thousand hosts, little is still there from a host's last packet. None of this affects a run.

part of network

// A batch has to fill before its first probe reaches the receiver, and a default link holds 300
// headers. The exact size matters little.
const probes_per_batch = 32

// A host's link and timer are read when a grant or a receipt for it reaches the switch.
inline fn Network.prefetch_host(self, address: Address) { @hosts.prefetch(address) }

// A packet that finds its port idle is usually a grant or a receipt, which the sender at that port
// takes in one link later.
inline fn Network.prefetch_sender(self, address: Address) { @senders.prefetch(address) }

// A message whose payloads are being granted may soon be delivered, and even to free it, its caller
// has to touch both ends.
inline fn Network.prefetch_message(self, address: Address, sent: Header) {
  if sent.grant == no_grant or sent.kind != :payload { return }
  payload = @senders[address].payload(sent.message)
  payload.prefetch(0)
  payload.prefetch(payload.size - 1)
}

// A long backlog's probes come in no order, so each would keep its receiver waiting for memory.
// Looking up several at a time lets those waits overlap.
fn Network.prefetch_for_probe(edit self, header: Header) {
  @probes_to_prefetch.push(header)
  if @probes_to_prefetch.size < probes_per_batch { return }
  for probe in @probes_to_prefetch { @receivers[probe.destination].prefetch(probe) }
  @probes_to_prefetch.clear()
}
