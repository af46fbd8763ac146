# Notes

## Open questions about the spec
None.

## Rules that must always hold
1. **No slab is traded twice.** I only give a slab that I hold at that moment, however many acceptances arrive at once.
2. **A swap, or all of a link's swaps, happens whole or not at all,** even through a crash or simultaneous requests. Each of us gets exactly the agreed slabs, no other slab moves, and what was confirmed survives a crash. No offer of a link stays open once another has ended.
3. **My protected run is never broken up.**
4. **What's offered to me as a run is one:** slabs of one block, with no gap.
5. **Nothing settles without both parties' consent to its latest terms.** Only the workshop that they were put to can accept them, before they expire and unless they were withdrawn. A link needs that for each of its offers, with no deadline passed.
6. **When a swap settles, every other offer for any of its slabs is withdrawn** in the same step, along with the rest of its link, and no other offer is.
7. **I miss nothing by being offline.** I can read all that happened in my negotiations, in order.
8. **I'm told nothing of what's in anyone else's negotiation.** So only a link's maker is told the terms, workshops or endings of its other offers.
9. **No swap settles with a workshop that has been removed.** A start ends negotiations only for a removal that the operator confirmed, and only that workshop's and those linked to them.
10. **No request raises a workshop's stock past 100,000 slabs.**
11. **If the server starts, each workshop can sign in with its token.**
12. **As a link's maker, I'm never blocked by terms that don't bind me,** and no slab is ever in two of its offers whose terms do.
13. **A warning is true, and asking for one changes nothing.** Every offer in it would really end if the one that I asked about settled now. It always has my open offers that share a slab with that one, unless they're in the same link, and without `partial` it misses nothing.
14. **An unsure change that I was shown as not made never turns up later.**

## Other rules

### Stock
- A block's name and a slab's number identify one slab across the exchange. Anyone may list it again once it has been delisted.
- Protected runs can't overlap. One is unprotected or delisted only as a whole, and may be swapped in several lots, or along with other slabs, if all of it goes.
- Protection follows a run to its new holder, who may lift it.
- Protecting a run blocks an earlier offer for part of it without ending it. The offer can be countered, but not accepted while the run is protected.

### Offers
- Both sides give at least one slab, and no slab may be named twice.
- Making an offer doesn't reserve its slabs. They can be in many offers until one settles.
- Either party may counter or withdraw, whoever wrote the latest terms.
- Someone else's offer is refused just as a missing one is.
- An offer lasts from 1 second to 365 days, and is over at the moment of its deadline, by the server's clock. That's recorded just afterward, and always before anyone is told that it has expired. Until then it counts as open in `OFFERS` and `CONFLICTS`, and goes by the clock even if that's set back.
- An offer that has ended stays ended, even if its slabs come back. `ACCEPT`, `COUNTER` and `WITHDRAW` of it get `ERR settled` or `ERR expired` if that's how it ended, and otherwise `ERR withdrawn`.
- Within a step, the `settled` events come first and then the other endings, each in the order of their numbers. A removal's endings come in that order too.

### Links
- A `LINK` with too few or too many parts, or with one workshop twice, is `malformed`. The whole line is parsed first, so a later part's `gap` comes before an earlier part's `not_held`. Each part is then checked in turn as an `OFFER`, and after that a slab in two parts is `repeated_slab`. A refused `LINK` uses no number.
- `ACCEPT` of a linked offer makes an ordinary one's checks, apart from the stock limit, even when it's repeated. Only the first `OK waiting` adds an event, and a refused repeat leaves the agreement standing.
- The maker's `repeated_slab` comes after the other checks of its `COUNTER` or `ACCEPT`.
- The last acceptance adds no `AGREED` event, and isn't remembered if it gets `link_blocked`.
- A protected run can't be shared out among a link's offers.
- A counteroffer cancels the agreement and sets the deadline of just its own offer.
- A link is over at its earliest deadline. From then on, `ACCEPT`, `COUNTER` or `WITHDRAW` of any of its offers records that if it's still to do, and gets `ERR expired` if that offer's own deadline has passed, or else `ERR withdrawn`.
- When a link breaks, an overdue offer of it that has no other reason to end does so as `expired`.
- An agreed offer that has ended is shown as `LINKED`. Its earlier events keep `AGREED`.
- `SHOWLINK` also works once the link has ended.

### Warnings
- `CONFLICTS` gets `ERR no_such_offer` for an offer that `SHOW` would refuse.
- A slab that's in two of a link's offers doesn't change the answer.
- `after` only chooses the page. An offer is still listed if the one that would break its link is on an earlier page.

### Limits
- A side of an offer has at most 50 lots and 1,000 slabs, and a line at most 8,192 bytes.
- `LIST` and `ACCEPT` get `ERR too_many_slabs` if they would raise a workshop's stock and leave it above 100,000. Any other refusal comes first, and the offer stays open. `OFFER`, `LINK` and `COUNTER` don't check this. A workshop that's over the limit in older data may still make a swap that doesn't raise its stock.
- A workshop is in at most 1,000 open negotiations, and may have opened at most 50 of them with any one other workshop. Each part of a link counts as one.
- A workshop may send 1,000 offers, counteroffers and parts of links at once, and then one a second. Refused ones count, unless they couldn't be parsed, and no other request does. If the pace hasn't room for all of a `LINK`'s parts, it gets `slow_down` and uses none of it.
- A workshop may have 32 connections, and a further `HELLO` is refused with `too_many_sessions`.

### Connections
- A connection is closed after a refused `HELLO`, after a line that isn't a command, or when it's silent for 30 seconds before `HELLO` or 30 minutes after it. A follower may be silent for any time.
- A refused `FOLLOW` leaves the connection following as it was, or not at all.
- When a listing or `FOLLOW` would get `ERR unavailable` after an `ERR unsure`, `malformed` comes before that, and any other refusal after it.

### Starting
- No message shows a token, or a malformed name, which may be one. A token that's empty, too long or has ASCII whitespace is refused by its workshop's name, and one with any other ASCII control character without it.
- A name may be repeated in `REMOVED`, but a stray comma makes it malformed.
- A removal's endings are saved about 100 at a time, and a link's together, so a start that fails may have ended the first of them.
- No negotiation can be opened with a workshop while it's removed.
