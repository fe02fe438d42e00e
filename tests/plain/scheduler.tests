// Chooses the message that gets each grant, by looking at all that want one.

pub type Slot = u32

data Waiting { slot: Slot, remaining: u32, arrival: Int }

pub type Scheduler { oldest_every: Int, turns: Int = 0, waiting: List<Waiting> = [] }

pub fn Scheduler.new(oldest_every: Int) -> Scheduler { Scheduler { oldest_every } }

pub fn Scheduler.offer(edit self, slot: Slot, remaining: u32, arrival: Int) {
  @withdraw(slot)
  @waiting.push(Waiting { slot, remaining, arrival })
}

pub fn Scheduler.withdraw(edit self, slot: Slot) { @waiting.retain(other => other.slot != slot) }

pub fn Scheduler.choose(edit self) -> Slot? {
  if @waiting.is_empty() { return none }
  @turns += 1
  if @turns % @oldest_every == 0 { return @waiting.min_by(waiting => waiting.arrival)?.slot }
  @waiting.min_by(waiting => (waiting.remaining, waiting.arrival))?.slot
}
