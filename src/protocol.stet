// Parses a line into a request. README.md describes the protocol.
import ./names { Block, Workshop }
import ./refusal { Refusal }
import ./slabs { Number, Run, SlabId }

pub type Request = query(Query) | command(Command)

pub type Query = workshops | stock(holder: Workshop, after: SlabId?) | block(Block)

pub type Command = list(Run) | delist(Run) | protect(Run) | unprotect(Run)

// Returns the token in a connection's first line, or none if that isn't a HELLO.
pub fn parse_hello(line: [u8]) -> Text? {
  ["HELLO", token] = (try line.utf8()).words().list()[..] else return none
  token
}

pub fn parse(line: [u8]) -> Request {
  text = line.utf8() else fail Refusal.unknown_command
  match text.words().list()[..] {
    ["LIST", run] => :command(:list(parse_run(run)))
    ["DELIST", run] => :command(:delist(parse_run(run)))
    ["PROTECT", run] => :command(:protect(parse_run(run)))
    ["UNPROTECT", run] => :command(:unprotect(parse_run(run)))
    ["WORKSHOPS"] => :query(:workshops)
    ["STOCK", holder] => :query(:stock(parse_workshop(holder), none))
    ["STOCK", holder, after] => :query(:stock(parse_workshop(holder), parse_slab(after)))
    ["BLOCK", block] => :query(:block(parse_block(block)))
    [word, ..] if is_command(word) => fail Refusal.malformed
    else => fail Refusal.unknown_command
  }
}

fn is_command(word: Str) -> Bool {
  word is "LIST" | "DELIST" | "PROTECT" | "UNPROTECT" | "WORKSHOPS" | "STOCK" | "BLOCK"
}

// Reads slabs that are meant as one run, such as "onyx:3-5" or "onyx:3+onyx:4-5".
fn parse_run(word: Str) -> Run {
  var parts = List<Run>()
  for part in word.split('+') { parts.push(parse_range(part)) }
  slabs.join(parts)
}

// Reads "onyx:3" or "onyx:3-5".
fn parse_range(word: Str) -> Run {
  (block, some(numbers)) = word.cut(':') else fail Refusal.malformed
  (from, to) = numbers.cut('-')
  (first, last) = (parse_number(from), parse_number(to else from))
  if first > last { fail Refusal.malformed }
  Run { block: parse_block(block), first, last }
}

fn parse_slab(word: Str) -> SlabId {
  (block, some(number)) = word.cut(':') else fail Refusal.malformed
  (parse_block(block), parse_number(number))
}

fn parse_workshop(word: Str) -> Workshop { Workshop.of(word) else fail Refusal.malformed }

fn parse_block(word: Str) -> Block { Block.of(word) else fail Refusal.malformed }

fn parse_number(word: Str) -> Number { Number.of(parse_digits(word)) else fail Refusal.malformed }

fn parse_digits(word: Str) -> Int { word.parse_digits(10) else fail Refusal.malformed }
