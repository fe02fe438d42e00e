// Chooses the message that gets each grant, by looking at all that want one.

import ./ledger { Ledger }

pub type Slot = u32

pub data Waiting { slot: Slot, source: u32, remaining: u32, arrival: Int, is_urgent: Bool }

pub type Scheduler {
  oldest_every: Int,
  turns: Int = 0,
  waiting: List<Waiting> = [],
  // The senders in doubt, in the order of their latest lapses.
  in_doubt: List<u32> = [],
  follows_a_trial: Bool = false,
}

pub fn Scheduler.new(oldest_every: Int) -> Scheduler { Scheduler { oldest_every } }

pub fn Scheduler.offer(edit self, waiting: Waiting) {
  @withdraw(waiting.slot)
  @waiting.push(waiting)
}

pub fn Scheduler.withdraw(edit self, slot: Slot) { @waiting.retain(other => other.slot != slot) }

pub fn Scheduler.trust(edit self, source: u32) { @in_doubt.retain(other => other != source) }

pub fn Scheduler.doubt(edit self, source: u32) {
  @trust(source)
  @in_doubt.push(source)
}

pub fn Scheduler.has_choice(self, ledger: Ledger) -> Bool {
  @waiting.any(waiting => not @in_doubt.has(waiting.source)) or @trial(ledger) is not none
}

// Returns the oldest message whose sender isn't in doubt.
pub fn Scheduler.oldest(self) -> Slot? {
  @waiting
    .filter(waiting => not @in_doubt.has(waiting.source))
    .min_by(waiting => waiting.arrival)?.slot
}

pub fn Scheduler.choose(edit self, ledger: Ledger) -> Slot? {
  trusted = @waiting.filter(waiting => not @in_doubt.has(waiting.source))
  if (trusted.is_empty() or not @follows_a_trial) and @trial(ledger) is some(slot) {
    @follows_a_trial = true
    return slot
  }

  if trusted.is_empty() { return none }
  @follows_a_trial = false
  @turns += 1
  if @turns % @oldest_every == 0 { return @oldest() }
  trusted.min_by(waiting => (not waiting.is_urgent, waiting.remaining, waiting.arrival))?.slot
}

fn Scheduler.trial(self, ledger: Ledger) -> Slot? {
  held = ledger.holders().filter(source => @in_doubt.has(source))
  if held.size >= max(1, ledger.limit / 4) { return none }
  for source in @in_doubt.filter(source => not held.has(source)) {
    own = @waiting.filter(waiting => waiting.source == source)
    if own.min_by(waiting => waiting.arrival) is some(oldest) { return oldest.slot }
  }

  none
}
