// Writes what the server sends. None of it ends with a line break, which talk.stet adds.
import error
import ./refusal { Refusal }
import ./slabs { SlabId }
import ./stock { Slab }

pub fn refusal(reason: Refusal) -> Text { "ERR {reason.name} {reason.explanation}" }

pub fn store_failure(failure: error.Error) -> Text {
  if failure.had_no_effect() {
    "ERR unavailable nothing was changed, so try again later"
  } else {
    "ERR unsure this may have been saved, so check before you send it again"
  }
}

pub fn slabs(rows: [(SlabId, Slab)]) -> Text {
  listing(rows.map((((block, number), slab)) => "SLAB {block}:{number} {slab.holder}"))
}

fn listing(lines: [Text]) -> Text {
  var reply = "OK {lines.size}"
  for line in lines { reply.add("\n{line}") }
  reply
}
