// Finds the oldest of the messages that want a grant. Most begin to want one in the order that they
// arrived, and join a linked list, which takes constant time. The others join a heap.

import ./counters { narrow }
import ./ranking { Entry, Ranking, Slot }

// Node 0 stands for both ends of the list, and a slot's node is the one after its number.
type Node { arrival: Int = Int.min_value(), older: u32 = 0, younger: u32 = 0 }

pub type Seniority {
  nodes: List<Node> = [],
  latecomers: Ranking = Ranking.new(),
  // The list's nodes, from the oldest to the youngest.
  listed: ProofOnly<List<u32>> = proof_only([]),
}
  claim every node in @listed { 0 < node < @nodes.size and not @latecomers.has(node - 1) }
  claim every j in 0..@listed.size {
    every i in 0..j {
      @listed[i] != @listed[j] and @nodes[@listed[i]].arrival <= @nodes[@listed[j]].arrival
    }
  }
  claim @nodes.is_empty()
    or (@nodes[0].younger == node_at(@listed, 0)
      and @nodes[0].older == node_at(@listed, @listed.size - 1))
  claim every i, node in @listed {
    @nodes[node].older == node_at(@listed, i - 1)
      and @nodes[node].younger == node_at(@listed, i + 1)
  }
  claim every slot: Slot {
    if @latecomers.get(slot) is some(entry) { entry.score == 0 and @nodes.size > 0 }
  }

pub fn Seniority.new() -> Seniority {
  claim every slot: Slot { result.arrival_of(slot) is none }

  Seniority {}
}

pub fn Seniority.add(edit self, slot: Slot, arrival: Int) {
  proved require @arrival_of(slot) is none
  claim never panics except [narrow]
  claim every other: Slot {
    @arrival_of(other) == if other == slot { some(arrival) } else { (old self).arrival_of(other) }
  }

  node = narrow(Int(slot) + 1)
  @nodes.grow_to(Int(node) + 1, Node {})
  youngest = @nodes[0].older
  if arrival < @nodes[youngest].arrival {
    @latecomers.add(Entry { score: 0, arrival, slot })
    return
  }

  @nodes[node] = Node { arrival, older: youngest }
  @nodes[youngest].younger = node
  @nodes[0].older = node
  @listed = proof_only(@listed + [node])
}

pub fn Seniority.remove(edit self, slot: Slot) {
  proved require @arrival_of(slot) is not none
  claim never panics except [narrow]
  claim every other: Slot {
    @arrival_of(other) == if other == slot { none } else { (old self).arrival_of(other) }
  }

  if @latecomers.has(slot) {
    @latecomers.remove(slot)
    return
  }

  Node { older, younger, .. } = @nodes[slot + 1]
  @nodes[older].younger = younger
  @nodes[younger].older = older
  @listed = proof_only(@listed.without(@listed.find(slot + 1) else never))
}

pub fn Seniority.oldest(self) -> Slot? {
  claim never panics
  claim if result is some(oldest) { @arrival_of(oldest) is not none }
  claim every slot: Slot {
    if @arrival_of(slot) is some(arrival) {
      result is some(oldest) and @arrival_of(oldest) is some(earliest) and earliest <= arrival
    }
  }

  node = (try @nodes.first()).younger
  if @latecomers.first() is some(late) and (node == 0 or late.arrival < @nodes[node].arrival) {
    return late.slot
  }

  if node == 0 { none } else { node - 1 }
}

pub inline fn Seniority.has_older(self, arrival: Int) -> Bool {
  claim never panics
  claim result == any slot: Slot { @arrival_of(slot) is some(other) and other < arrival }

  node = (@nodes.first() else return false).younger
  (node != 0 and @nodes[node].arrival < arrival)
    or (@latecomers.first() is some(late) and late.arrival < arrival)
}

// When a slot's message arrived, if it's been added.
pub spec fn Seniority.arrival_of(self, slot: Slot) -> Int? {
  if @latecomers.get(slot) is some(entry) { return entry.arrival }
  if slot + 1 < @nodes.size and @listed.any(node => node == slot + 1) {
    @nodes[slot + 1].arrival
  } else {
    none
  }
}

spec fn node_at(listed: [u32], position: Int) -> u32 {
  if 0 <= position < listed.size { listed[position] } else { 0 }
}
