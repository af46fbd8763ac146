// Writes what the server sends. None of it ends with a line break, which talk.stet adds.
import error
import time
import ./book { Standing }
import ./feed { Event }
import ./negotiation { Ending, Link, Negotiation, OfferId }
import ./refusal { Refusal }
import ./slabs { Run, SlabId }
import ./stock { Slab }
import ./terms { Side }

pub fn refusal(reason: Refusal) -> Text { "ERR {reason.name} {reason.explanation}" }

pub fn store_failure(failure: error.Error) -> Text {
  if failure.had_no_effect() {
    "ERR unavailable nothing was changed, so try again later"
  } else {
    "ERR unsure this may have been saved, so check before you send it again"
  }
}

pub fn workshops(names: [Text]) -> Text { listing(names.map(name => "WORKSHOP {name}")) }

pub fn slabs(rows: [(SlabId, Slab)]) -> Text {
  listing(rows.map(((id, slab)) => slab_line(id, slab)))
}

pub fn offers(rows: [(OfferId, Negotiation)], is_partial: Bool = false) -> Text {
  listing(rows.map(((id, negotiation)) => offer_line(id, negotiation)), is_partial)
}

pub fn link(opened: Link) -> Text { "OK {opened.offers().map(id => "{id}").join(",")}" }

// Lists each offer, and how it ended if it has.
pub fn shown(offers: [Standing]) -> Text { listing(offers.flat_map(standing_lines)) }

fn standing_lines(offer: Standing) -> List<Text> {
  line = offer_line(offer.id, offer.negotiation, is_open: offer.ending is none)
  if offer.ending is some(ending) { [line, ending_line(offer.id, ending)] } else { [line] }
}

pub fn event(number: Int, what: Event) -> Text {
  match what {
    :proposed(id, negotiation) => "EVENT {number} {offer_line(id, negotiation)}"
    :ended(id, ending) => "EVENT {number} {ending_line(id, ending)}"
  }
}

fn ending_line(id: OfferId, ending: Ending) -> Text {
  match ending {
    :settled => "ENDED {id} settled"
    :expired => "ENDED {id} expired"
    :withdrawn(by) => "ENDED {id} withdrawn {by}"
    :slab_traded => "ENDED {id} slab_traded"
    :slab_delisted => "ENDED {id} slab_delisted"
    :workshop_removed => "ENDED {id} workshop_removed"
    :link_broken => "ENDED {id} link_broken"
  }
}

fn offer_line(id: OfferId, negotiation: Negotiation, is_open: Bool = true) -> Text {
  swap = "{side_words(negotiation.terms.offered)} FOR {side_words(negotiation.terms.wanted)}"
  line = "OFFER {id} {negotiation.revision} {swap} UNTIL {time.format_ms(negotiation.expires)}"
  if negotiation.link is none { return line }
  if is_open and negotiation.is_agreed { "{line} AGREED" } else { "{line} LINKED" }
}

fn side_words(side: Side) -> Text { "{side.workshop} {side.lots.map(run_word).join(",")}" }

fn slab_line(id: SlabId, slab: Slab) -> Text {
  line = "SLAB {id.0}:{id.1} {slab.holder}"
  if slab.protected_run is some(run) { "{line} protected {run_word(run)}" } else { line }
}

fn run_word(run: Run) -> Text {
  if run.size() == 1 { "{run.block}:{run.first}" } else { "{run.block}:{run.first}-{run.last}" }
}

fn listing(lines: [Text], is_partial: Bool = false) -> Text {
  var reply = "OK {lines.size}"
  if is_partial { reply.add(" partial") }
  for line in lines { reply.add("\n{line}") }
  reply
}
