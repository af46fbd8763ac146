// Parses a line into a request. README.md describes the protocol.
import ./linking { Part }
import ./names { Block, Workshop }
import ./negotiation { OfferId, Revision }
import ./proposals { Proposal }
import ./refusal { Refusal }
import ./slabs { Number, Run, SlabId }

const max_lifetime_seconds = 365 * 24 * 60 * 60
const max_link_parts = 8

pub type Request = query(Query) | command(Command) | follow(seen: Int)

pub type Query =
  | workshops
  | stock(holder: Workshop, after: SlabId?)
  | block(Block)
  | offers(after: OfferId?)
  | show(OfferId)
  | show_link(OfferId)
  | conflicts(id: OfferId, after: OfferId?)

pub type Command =
  | list(Run)
  | delist(Run)
  | protect(Run)
  | unprotect(Run)
  | offer(to: Workshop, proposal: Proposal)
  | link(parts: List<Part>)
  | counter(id: OfferId, seen: Revision, proposal: Proposal)
  | accept(id: OfferId, seen: Revision)
  | withdraw(OfferId)

// Returns the token in a connection's first line, or none if that isn't a HELLO.
pub fn parse_hello(line: [u8]) -> Text? {
  ["HELLO", token] = (try line.utf8()).words().list()[..] else return none
  token
}

pub fn parse(line: [u8]) -> Request {
  text = line.utf8() else fail Refusal.unknown_command
  words = text.words().list()
  match words[..] {
    ["LIST", run] => :command(:list(parse_run(run)))
    ["DELIST", run] => :command(:delist(parse_run(run)))
    ["PROTECT", run] => :command(:protect(parse_run(run)))
    ["UNPROTECT", run] => :command(:unprotect(parse_run(run)))
    ["OFFER", to, offered, "FOR", wanted, seconds] =>
      :command(:offer(parse_workshop(to), parse_proposal(offered, wanted, seconds)))
    ["LINK", _, ..] => :command(:link(parse_link(words[1..])))
    ["COUNTER", id, seen, offered, "FOR", wanted, seconds] => :command(
      :counter(parse_offer_id(id), parse_revision(seen), parse_proposal(offered, wanted, seconds))
    )
    ["ACCEPT", id, seen] => :command(:accept(parse_offer_id(id), parse_revision(seen)))
    ["WITHDRAW", id] => :command(:withdraw(parse_offer_id(id)))
    ["WORKSHOPS"] => :query(:workshops)
    ["STOCK", holder] => :query(:stock(parse_workshop(holder), none))
    ["STOCK", holder, after] => :query(:stock(parse_workshop(holder), parse_slab(after)))
    ["BLOCK", block] => :query(:block(parse_block(block)))
    ["OFFERS"] => :query(:offers(none))
    ["OFFERS", after] => :query(:offers(parse_offer_id(after)))
    ["SHOW", id] => :query(:show(parse_offer_id(id)))
    ["SHOWLINK", id] => :query(:show_link(parse_offer_id(id)))
    ["CONFLICTS", id] => :query(:conflicts(parse_offer_id(id), none))
    ["CONFLICTS", id, after] => :query(:conflicts(parse_offer_id(id), parse_offer_id(after)))
    ["FOLLOW", seen] => :follow(parse_digits(seen))
    [word, ..] if is_command(word) => fail Refusal.malformed
    else => fail Refusal.unknown_command
  }
}

fn is_command(word: Str) -> Bool {
  word is "LIST" | "DELIST" | "PROTECT" | "UNPROTECT" | "OFFER" | "COUNTER" | "ACCEPT" | "WITHDRAW"
    | "LINK" | "WORKSHOPS" | "STOCK" | "BLOCK" | "OFFERS" | "SHOW" | "SHOWLINK" | "CONFLICTS"
    | "FOLLOW"
}

// Reads "workshop lots FOR lots AND workshop lots FOR lots … seconds".
fn parse_link(words: [Str]) -> List<Part> {
  seconds = words[words.size - 1]
  written = words[..words.size - 1].split_where(word => word == "AND")
  recipients = Set.of(written.filter_map(part => part.first()))
  if not 2 <= written.size <= max_link_parts or recipients.size < written.size {
    fail Refusal.malformed
  }

  var parts = List<Part>()
  for part in written {
    [to, offered, "FOR", wanted] = part else fail Refusal.malformed
    parts.push(Part { to: parse_workshop(to), proposal: parse_proposal(offered, wanted, seconds) })
  }

  parts
}

fn parse_proposal(offered: Str, wanted: Str, seconds: Str) -> Proposal {
  Proposal {
    offered: parse_lots(offered),
    wanted: parse_lots(wanted),
    lifetime: parse_lifetime(seconds),
  }
}

fn parse_lifetime(word: Str) -> Duration {
  seconds = parse_digits(word)
  if not 1 <= seconds <= max_lifetime_seconds { fail Refusal.malformed }
  Duration.from_seconds(seconds)
}

// Reads one or more lots that needn't match each other, such as "onyx:3-5,jade:1".
fn parse_lots(word: Str) -> List<Run> {
  var lots = List<Run>()
  for lot in word.split(',') { lots.push(parse_run(lot)) }
  lots
}

// Reads slabs that are meant as one run, such as "onyx:3-5" or "onyx:3+onyx:4-5".
fn parse_run(word: Str) -> Run {
  var parts = List<Run>()
  for part in word.split('+') { parts.push(parse_range(part)) }
  slabs.join(parts)
}

// Reads "onyx:3" or "onyx:3-5".
fn parse_range(word: Str) -> Run {
  (block, some(numbers)) = word.cut(':') else fail Refusal.malformed
  (from, to) = numbers.cut('-')
  (first, last) = (parse_number(from), parse_number(to else from))
  if first > last { fail Refusal.malformed }
  Run { block: parse_block(block), first, last }
}

fn parse_slab(word: Str) -> SlabId {
  (block, some(number)) = word.cut(':') else fail Refusal.malformed
  (parse_block(block), parse_number(number))
}

fn parse_workshop(word: Str) -> Workshop { Workshop.of(word) else fail Refusal.malformed }

fn parse_block(word: Str) -> Block { Block.of(word) else fail Refusal.malformed }

fn parse_number(word: Str) -> Number { Number.of(parse_digits(word)) else fail Refusal.malformed }

fn parse_offer_id(word: Str) -> OfferId { OfferId(parse_digits(word)) }

fn parse_revision(word: Str) -> Revision { Revision(parse_digits(word)) }

fn parse_digits(word: Str) -> Int { word.parse_digits(10) else fail Refusal.malformed }
