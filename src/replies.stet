// Writes all that the server sends. None of it ends with a line break, which talk.stet adds.
import time
import ./book { Standing }
import ./feed { Event }
import ./names { Workshop }
import ./negotiation { Ending, Link, Negotiation, OfferId, Revision }
import ./refusal { Refusal, StoreFault }
import ./slabs { Run, SlabId }
import ./stock { Slab }
import ./terms { Side }

// ## Replies of one line

pub const ok = "OK"
pub const waiting = "OK waiting"

pub fn signed_in(workshop: Workshop) -> Text { "OK {workshop}" }

pub fn proposed(id: OfferId, revision: Revision) -> Text { "OK {id} {revision}" }

pub fn linked(opened: Link) -> Text { "OK {opened.offers().map(id => "{id}").join(",")}" }

pub fn following(latest_event: Int) -> Text { "OK {latest_event}" }

pub fn refusal(reason: Refusal) -> Text { "ERR {reason.name} {reason.explanation}" }

pub fn store_fault(fault: StoreFault) -> Text { "ERR {fault.code} {fault.explanation}" }

// ## Listings

pub fn workshops(names: [Text]) -> Text { listing(names.map(name => "WORKSHOP {name}")) }

pub fn slabs(rows: [(SlabId, Slab)]) -> Text {
  listing(rows.map(((id, slab)) => slab_line(id, slab)))
}

pub fn offers(rows: [(OfferId, Negotiation)]) -> Text { listing(offer_lines(rows)) }

// Lists the offers that a swap would end, and says if there may be others.
pub fn warning(rows: [(OfferId, Negotiation)], is_partial: Bool) -> Text {
  heading = if is_partial { "OK {rows.size} partial" } else { "OK {rows.size}" }
  with_lines(heading, offer_lines(rows))
}

// Lists each offer, and how it ended if it has.
pub fn shown(offers: [Standing]) -> Text { listing(offers.flat_map(standing_lines)) }

fn listing(lines: [Text]) -> Text { with_lines("OK {lines.size}", lines) }

fn with_lines(take heading: Text, lines: [Text]) -> Text {
  var reply = heading
  for line in lines { reply.add("\n{line}") }
  reply
}

// ## What's sent unasked

// Why the server is ending a connection.
pub type Goodbye = idle | full | line_too_long | shutting_down | unavailable

pub fn goodbye(why: Goodbye) -> Text { "BYE {why.name}" }

pub fn event(number: Int, what: Event) -> Text {
  match what {
    :proposed(id, negotiation) => "EVENT {number} {offer_line(id, negotiation)}"
    :ended(id, ending) => "EVENT {number} {ending_line(id, ending)}"
  }
}

// ## The lines of listings and events

fn standing_lines(offer: Standing) -> List<Text> {
  line = offer_line(offer.id, offer.negotiation, is_open: offer.ending is none)
  if offer.ending is some(ending) { [line, ending_line(offer.id, ending)] } else { [line] }
}

fn ending_line(id: OfferId, ending: Ending) -> Text {
  match ending {
    :settled => "ENDED {id} settled"
    :expired => "ENDED {id} expired"
    :withdrawn(by) => "ENDED {id} withdrawn {by}"
    :slab_traded => "ENDED {id} slab_traded"
    :slab_delisted => "ENDED {id} slab_delisted"
    :workshop_removed => "ENDED {id} workshop_removed"
    :link_broken => "ENDED {id} link_broken"
  }
}

fn offer_lines(rows: [(OfferId, Negotiation)]) -> List<Text> {
  rows.map(((id, negotiation)) => offer_line(id, negotiation))
}

fn offer_line(id: OfferId, negotiation: Negotiation, is_open: Bool = true) -> Text {
  swap = "{side_words(negotiation.terms.offered)} FOR {side_words(negotiation.terms.wanted)}"
  line = "OFFER {id} {negotiation.revision} {swap} UNTIL {time.format_ms(negotiation.expires)}"
  if negotiation.link is none { return line }
  if is_open and negotiation.is_agreed { "{line} AGREED" } else { "{line} LINKED" }
}

fn side_words(side: Side) -> Text { "{side.workshop} {side.lots.map(run_word).join(",")}" }

fn slab_line(id: SlabId, slab: Slab) -> Text {
  line = "SLAB {id.0}:{id.1} {slab.holder}"
  if slab.protected_run is some(run) { "{line} protected {run_word(run)}" } else { line }
}

fn run_word(run: Run) -> Text {
  if run.size() == 1 { "{run.block}:{run.first}" } else { "{run.block}:{run.first}-{run.last}" }
}
