// Reads the server's replies, for the Desk's tests and for the scenes.

// Sends each line, and expects the reply beside it. That may be written in full, or without its
// explanation or deadlines.
pub fn expect_replies(send: fn(Str) -> Text, exchanges: [(Str, Str)]) {
  for (line, expected) in exchanges {
    reply = send(line)
    if reply != expected { expect (line, shortened(reply)) == (line, expected) }
  }
}

fn shortened(reply: Str) -> Text {
  if reply.words().list()[..] is ["ERR", code, ..] {
    "ERR {code}"
  } else {
    without_deadlines(reply)
  }
}

pub fn without_deadlines(reply: Str) -> Text {
  reply.lines()
    .map(line => {
      (terms, rest) = line.cut_text(" UNTIL ")
      if rest?.cut(' ').1 is some(status) { "{terms} {status}" } else { Text(terms) }
    })
    .join("\n")
}

// Returns the lines of a listing, and expects as many as its first line says.
fn rows(listing: Str) -> List<Text> {
  lines = listing.lines()
  expect lines[0].trim_suffix(" partial") == "OK {lines.size - 1}"
  lines[1..].map(line => Text(line))
}

// Returns who holds each slab of a listing, as in "ann ann bo".
pub fn holders(listing: Str) -> Text {
  rows(listing)
    .map(row => {
      ["SLAB", _slab, holder, ..] = row.words().list()[..] else panic("it lists slabs")
      Text(holder)
    })
    .join(" ")
}

pub fn offer_numbers(listing: Str) -> List<Text> {
  rows(listing).map(row => {
    ["OFFER", number, ..] = row.words().list()[..] else panic("it lists open offers")
    Text(number)
  })
}

// Returns what each event says in the answer to "FOLLOW seen", without its deadline. Expects that
// they're numbered in order from there to the latest.
pub fn events(answer: Str, seen: Int) -> List<Text> {
  undated = without_deadlines(answer)
  lines = undated.lines()
  expect lines[0] == "OK {seen + lines.size - 1}"
  List.filled_by(lines.size - 1, i => {
    Text(lines[i + 1].strip_prefix("EVENT {seen + i + 1} ") else panic("the next event comes next"))
  })
}
