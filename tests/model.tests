// A slow, plain receiver that's written from the rules, and searches lists for every decision. It
// only says what to grant, and never abandons a message.

import incast { Header, Settings }
import ../src/helpers { at }
import ./plain/pacer { Pacer }

pub data Target { source: u32, id: u64, segment: Int }

data OpenGrant { number: u64, target: Target, issued: Duration }

data Known {
  source: u32,
  id: u64,
  // The size of each segment that hasn't arrived.
  missing: Map<Int, Int>,
  expected_in_burst: List<Int>,
  // After a lapse, this is how many grants it may have before it answers.
  allowance: Int? = none,
  // This comes from the packet that ended it. Its sender has finished with the ids below.
  first_active: u64? = none,
  is_urgent: Bool = false,
}

pub data PlainReceiver {
  settings: Settings,
  pacer: Pacer,
  oldest_first: List<Known> = [],
  open: List<OpenGrant> = [],
  grant_count: Int = 0,
  // The senders in doubt, in the order of their latest lapsed grants.
  in_doubt: List<u32> = [],
  ordinary_count: Int = 0,
  follows_a_trial: Bool = false,
  latest_protected: u64? = none,
}

pub fn PlainReceiver.new(settings: Settings) -> PlainReceiver {
  PlainReceiver { settings, pacer: Pacer.new(settings) }
}

pub fn PlainReceiver.hear(edit self, header: Header) {
  target = Target { source: header.source, id: header.message, segment: header.segment }
  if @find(target) is none {
    if @is_retired(target) { return }
    var missing = Map<Int, Int>(), left = Int(header.message_size)
    while left > 0 or missing.is_empty() {
      missing[missing.size] = min(left, @settings.segment_size)
      left -= @settings.segment_size
    }

    expected_in_burst = List.filled_by(@settings.burst_segments, segment => segment)
    @oldest_first.push(Known { source: target.source, id: target.id, missing, expected_in_burst })
  }

  edit known = @find(target) else panic("it was just added")
  if header.kind == :probe {
    known.expected_in_burst.clear()
    if known.allowance == 0 { known.allowance = 1 }
    return
  }

  known.allowance = none
  if header.kind == :declined { known.missing.clear() }
  if header.kind == :payload { known.missing.swap_remove(target.segment) }
  known.expected_in_burst.retain(segment => segment != target.segment)

  if known.missing.is_empty() and known.first_active is none {
    known.first_active = header.first_active
  }

  if @open.find_where(grant => grant.number == header.grant) is some(answered) {
    _ = @open.remove(answered)
    @in_doubt.retain(source => source != header.source)
  }
}

pub fn PlainReceiver.set_urgent(edit self, source: u32, id: u64, is_urgent: Bool) -> Bool {
  edit known = @find(Target { source, id, segment: 0 }) else return false
  if known.missing.is_empty() { return false }
  known.is_urgent = is_urgent
  true
}

pub fn PlainReceiver.pass_time(edit self, now: Duration) {
  @pacer.pass_time(at(now))
  while @open.size > 0 and now - @open[0].issued >= @settings.timeout {
    lapsed = @open.remove(0)
    @in_doubt.retain(source => source != lapsed.target.source)
    @in_doubt.push(lapsed.target.source)
    edit known = @find(lapsed.target) else panic("no message is forgotten")
    if known.allowance is none { known.allowance = 1 }
  }
}

pub fn PlainReceiver.next_grant(edit self, now: Duration) -> Target? {
  wanting = @oldest_first.filter(known => known.allowance != 0 and @wanted(known) is not none)
  if wanting.is_empty() or @open.size == @settings.grant_limit or not @pacer.is_open() {
    return none
  }

  trusted = wanting.filter(known => not @in_doubt.has(known.source))
  trial: Target? = if @follows_a_trial and trusted.size > 0 { none } else { @trial(wanting) }
  target = trial else {
    urgent = trusted.filter(known => known.is_urgent)
    favored = if urgent.is_empty() { trusted } else { urgent }
    closest = try favored.min_by(known => known.missing.values().sum())
    @ordinary_count += 1
    try @wanted(if @ordinary_count % @settings.oldest_every == 0 { trusted[0] } else { closest })
  }

  @follows_a_trial = trial is not none
  @grant_count += 1
  if trial is none and target == @wanted(trusted[0]) and not @protects_one_older_than(target) {
    @latest_protected = u64(@grant_count)
  }

  @open.push(OpenGrant { number: u64(@grant_count), target, issued: now })
  edit known = @find(target) else panic("no message is forgotten")
  if known.allowance == 1 { known.allowance = 0 }
  @pacer.charge(known.missing[target.segment])
  target
}

fn PlainReceiver.trial(self, wanting: [Known]) -> Target? {
  held = @open.map(grant => grant.target.source).filter(source => @in_doubt.has(source))
  if held.size >= max(1, @settings.grant_limit / 4) { return none }
  for source in @in_doubt {
    if not held.has(source)
        and wanting.first_where(known => known.source == source) is some(oldest) {
      return @wanted(oldest)
    }
  }

  none
}

fn PlainReceiver.protects_one_older_than(self, target: Target) -> Bool {
  holder = @open.first_where(grant => grant.number == @latest_protected)?.target else return false
  for known in @oldest_first {
    if known.source == target.source and known.id == target.id { break }
    if known.source == holder.source and known.id == holder.id { return true }
  }

  false
}

fn PlainReceiver.is_retired(self, target: Target) -> Bool {
  @oldest_first.any(known => {
    known.source == target.source and known.first_active is some(first) and target.id < first
  })
}

fn PlainReceiver.find(self, target: Target) -> edit Known? {
  @oldest_first.first_where(known => known.source == target.source and known.id == target.id)
}

// Returns a message's first segment that's missing and isn't on its way.
fn PlainReceiver.wanted(self, known: Known) -> Target? {
  for segment in known.missing.keys().sorted() {
    target = Target { source: known.source, id: known.id, segment }
    is_granted = @open.any(grant => grant.target == target)
    if not is_granted and not known.expected_in_burst.has(segment) { return target }
  }

  none
}
