// One of a receiver's unfinished messages, and what a packet, a grant or a lapse does to it.

import ./assembly { Assembly }
import ./directory { Position }
import ./ledger { Ledger, MessageKey }
import ./ranking { Slot }
import ./scheduler { Bid }
import ./segments { Status }
import ./settings { Settings }
import ./wire { Header, Kind }

// A dead sender's message may well be the closest to finishing, and would then take every grant. So
// once a grant lapses, its message gets one more, and then one for each probe, until it answers.
pub type Standing = answering | last_chance | silent

pub data Incoming {
  key: MessageKey,
  peer: Position,
  // Its place in the order in which messages were first heard of.
  arrival: Int,
  assembly: Assembly,
  standing: Standing = :answering,
  is_heard_since_sweep: Bool = true,
  is_urgent: Bool = false,
}

pub fn Incoming.is_waiting(self) -> Bool { @assembly.wants_grant() and @standing != :silent }

pub inline fn Incoming.bid(self, slot: Slot) -> Bid {
  Bid { slot, remaining: @assembly.missing_bytes, arrival: @arrival, is_urgent: @is_urgent }
}

// Takes in one of its packets. A simulated one has no `bytes`.
pub inline fn Incoming.hear(
  edit self,
  header: Header,
  is_answer: Bool,
  bytes: [u8]?,
  settings: Settings,
) {
  proved require @assembly.settings == settings
  proved require if bytes is some(carried) and header.kind == :payload {
    header.segment < settings.segment_count(@assembly.size)
      and carried.size == settings.length(@assembly.size, header.segment)
  }

  proved require not header.kind.is_for_sender
  claim never panics
  claim @assembly.size == old @assembly.size and @assembly.settings == settings
  claim header.kind == :payload or @assembly.missing_bytes == old @assembly.missing_bytes
  claim @is_heard_since_sweep and @standing == standing_after(old @standing, header.kind)
  claim every segment: u32 {
    may_become(
      (old @assembly).status(segment),
      @assembly.status(segment),
      header,
      segment,
      is_answer,
    )
  }

  claim every sent: List<u8> {
    if (old @assembly).agrees_with(sent)
        and bytes is some(carried)
        and settings.is_part_of(header, carried, sent) {
      @assembly.agrees_with(sent)
    }
  }

  @is_heard_since_sweep = true
  if header.kind != :probe {
    @standing = :answering
  } else if @standing == :silent {
    @standing = :last_chance
  }

  match header.kind {
    :payload => if bytes is some(carried) {
      (start, _) = settings.segment_bounds(@assembly.size, header.segment)
      @assembly.store(header.segment, start, carried)
    } else {
      @assembly.store_simulated(header.segment, settings)
    }
    :trimmed => {
      // A message that has started over expects its burst again, so this goes for any header.
      @assembly.note_lost(header.segment, :burst)
      if is_answer { @assembly.note_lost(header.segment, :grant) }
    }
    // A probe leaves at least a timeout after the burst, so no more of that is coming.
    :probe => @assembly.end_burst()
    :declined => {}
    :grant | :receipt | :returned => panic("a sender's packet is refused before this")
  }
}

// Returns the segment to grant, and now expects it.
pub inline fn Incoming.grant_next(edit self) -> u32 {
  proved require @assembly.wants_grant()

  segment = @assembly.grant_next()
  if @standing == :last_chance { @standing = :silent }
  segment
}

// Gives up on the answer to a segment's grant.
pub inline fn Incoming.lapse(edit self, segment: u32) {
  @assembly.note_lost(segment, :grant)
  if @standing == :answering { @standing = :last_chance }
}

pub spec fn Incoming.can_use_a_grant(self) -> Bool {
  @standing != :silent and @assembly.wants_grant()
}

// Any packet lets its message have a grant again, but a probe allows just one.
pub spec fn standing_after(was: Standing, kind: Kind) -> Standing {
  if kind == :probe and was != :answering { :last_chance } else { :answering }
}

// How a packet may change one segment of its message.
pub spec fn may_become(
  was: Status?,
  now: Status?,
  header: Header,
  segment: u32,
  is_answer: Bool,
) -> Bool {
  is_named = segment == header.segment
  is_expected_copy = was == Status.in_burst or (is_answer and was == Status.granted)

  if header.kind == :trimmed and is_named and is_expected_copy {
    now == Status.wanted
  } else if header.kind == :probe and was == Status.in_burst {
    now == Status.wanted
  } else if header.kind == :payload and is_named and was is not none {
    // A payload that was never asked for is ignored.
    now == Status.arrived or now == was == Status.wanted
  } else {
    now == was
  }
}

// Each segment whose status is granted has a grant in this ledger.
pub spec fn Incoming.is_covered_by(self, ledger: Ledger) -> Bool {
  every segment: u32 {
    @assembly.status(segment) != Status.granted or ledger.has_grant_for(@key, segment)
  }
}
