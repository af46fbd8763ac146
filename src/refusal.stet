// Every ERR that a client can get, each with a code and an explanation.

// Why a request was refused. The code is the case's name.
pub table Refusal   | explanation: Str {
  hello_first       | "a connection begins with HELLO and a token"
  bad_token         | "no workshop has that token"
  slow_down         | "too many tries, so wait a while"
  too_many_sessions | "this workshop has too many connections open, so close one"
  unknown_command   | "there is no such command"
  malformed         | "an argument is missing, misspelled or out of range"
  already_listed    | "one of those slabs is already listed"
  too_many_slabs    | "that is more slabs than the exchange allows"
  mixed_blocks      | "the slabs of a run have to come from one block"
  gap               | "the slabs of a run have to be consecutive"
  repeated_slab     | "a slab is named twice"
  not_held          | "a slab isn't held by the workshop that would need to hold it"
  already_protected | "one of those slabs is already in a protected run"
  not_protected     | "those slabs aren't exactly one protected run"
  breaks_run        | "that would break up a protected run"
  no_such_workshop  | "no workshop has that name"
  no_such_offer     | "you have no offer with that number"
  own_offer         | "a workshop can't be on both ends of an offer"
  too_many_offers   | "one of the workshops has too many open offers"
  stale_terms       | "those aren't the latest terms"
  expired           | "that offer has expired"
  withdrawn         | "that offer was withdrawn"
  settled           | "that offer has already been settled"
  link_blocked      | "a protected run or the stock limit keeps the link from settling"
  no_such_event     | "you have had fewer events than that"
}

// Why the store kept a request from being answered. Two share a code, since a client treats them
// alike: its own request did nothing, and can be sent again.
pub table StoreFault | code: Str     | explanation: Str {
  no_effect          | "unavailable" | "nothing was changed, so try again later"
  maybe_saved        | "unsure"      | "this may have been saved, so check before you send it again"
  in_doubt           | "unavailable" | "a change may or may not have been saved, so ask again later"
}
