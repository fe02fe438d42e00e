// Finds the oldest of the messages that want a grant. Most begin to want one in the order that they
// arrived, and join a linked list, which takes constant time. The others join a heap.

import ./ranking { Entry, Ranking, Slot }

// Node 0 stands for both ends of the list, and a slot's node is the one after its number.
type Node { arrival: Int = Int.min_value(), older: u32 = 0, younger: u32 = 0 }

pub type Seniority { nodes: List<Node> = [], latecomers: Ranking = Ranking.new() }

pub fn Seniority.new() -> Seniority { Seniority {} }

pub fn Seniority.add(edit self, slot: Slot, arrival: Int) {
  node = slot + 1
  @nodes.grow_to(Int(node) + 1, Node {})
  youngest = @nodes[0].older
  if arrival < @nodes[youngest].arrival {
    @latecomers.add(Entry { score: 0, arrival, slot })
    return
  }

  @nodes[node] = Node { arrival, older: youngest }
  @nodes[youngest].younger = node
  @nodes[0].older = node
}

// The slot has to have been added.
pub fn Seniority.remove(edit self, slot: Slot) {
  if @latecomers.has(slot) {
    @latecomers.remove(slot)
    return
  }

  Node { older, younger, .. } = @nodes[slot + 1]
  @nodes[older].younger = younger
  @nodes[younger].older = older
}

pub fn Seniority.oldest(self) -> Slot? {
  node = (try @nodes.first()).younger
  if @latecomers.first() is some(late) and (node == 0 or late.arrival < @nodes[node].arrival) {
    return late.slot
  }

  if node == 0 { none } else { node - 1 }
}
