# Notes

## Open questions about the spec
None.

## Rules that must always hold
1. **No slab is traded twice.** I only give a slab that I hold at that moment, however many acceptances arrive at once.
2. **A swap happens whole or not at all.** Each of us gets exactly the agreed slabs, no other slab moves, and a swap that was confirmed survives a crash.
3. **My protected run is never broken up.**
4. **What's offered to me as a run is one:** slabs of one block, with no gap.
5. **I'm only bound by terms that I agreed to.** Only the latest terms can be accepted, by the workshop that they were put to, before they expire and unless they were withdrawn.
6. **When a swap settles, every other offer for any of its slabs is withdrawn** in the same step, along with the rest of its link, and no other offer is.
7. **I miss nothing by being offline.** I can read all that happened in my negotiations, in order, and nothing of anyone else's.
8. **No swap settles with a workshop that has been removed,** and removing one ends nobody else's negotiations, except those that are linked to one of its own.
9. **No request raises a workshop's stock past 100,000 slabs.**
10. **If the server starts, each workshop can sign in with its token.**
11. **A link's swaps settle together or not at all,** even through a crash or simultaneous requests. None stays open once another has ended.
12. **A link only settles if both parties of each offer agreed to its latest terms,** and no deadline has passed.
13. **Only a link's maker is told the terms, workshops or endings of its other offers.**
14. **Every offer that `CONFLICTS` warns me of would really end** if the one that I asked about settled now.
15. **I'm always warned of an open offer of mine that shares a slab with that one,** unless they're in the same link.
16. **Asking for a warning changes nothing.**
17. **A start ends no negotiation for a removal that the operator didn't confirm.**
18. **As a link's maker, I'm never blocked by terms that I neither wrote nor accepted,** and I can never put my name to a slab twice.
19. **An unsure change that I was shown as not made never turns up later.**
20. **A warning without `partial` misses nothing.**

## Other rules
- The operator gives each workshop its token, and there's no sign-up.
- A block's name and a slab's number identify one slab across the exchange, and the first workshop to list it holds it. Nothing checks that against the yard, and the operator has no command to settle a dispute.
- Protection follows a run to its new holder, who may lift it.
- Protecting a run blocks an earlier offer for part of it without ending it. The offer can be countered, but not accepted while the run is protected.
- Offer numbers, `too_many_offers` and timing may show how busy others are. Rule 7 is about what's in a negotiation.
- History is kept for good.
- The server can't tell that an older backup was restored, and gives out the lost numbers again.
- Either party may counter or withdraw, whoever wrote the latest terms. A counteroffer sets a new deadline.
- An offer lasts from 1 second to 365 days, and is over at the moment of its deadline, by the server's clock. That's recorded just afterward, and always before anyone is told that it has expired. Until then the offer is still listed, and goes by the clock even if that's set back.
- Both sides give at least one slab, and no slab may be named twice.
- Making an offer doesn't reserve its slabs. They can be in many offers until one settles.
- An offer that has ended stays ended, even if its slabs come back.
- Within a step, the `settled` events come first and then the other endings, each in the order of their numbers.
- Protected runs can't overlap. One is unprotected or delisted only as a whole, and may be swapped in several lots, or along with other slabs, if all of it goes.
- Anyone may list a slab again once it has been delisted.
- Every workshop sees all stock. Someone else's offer is refused just as a missing one is.
- Offers are numbered from 1 across the exchange.
- If an open negotiation, even an overdue one, has a party that's in neither `WORKSHOPS` nor `REMOVED`, the server names each such workshop, ends nothing and exits with 2.
- The server exits with 2, before it opens its data, if a name in `REMOVED` is malformed or is also in `WORKSHOPS`. A space or a stray comma makes it malformed, and a name may be repeated. A malformed name isn't shown, since it may be a token.
- At startup, before any request is answered, every open negotiation with a party that's in `REMOVED` ends as `workshop_removed`, or as `expired` if its deadline has passed. They're reported in the order of their numbers. `ACCEPT`, `COUNTER` and `WITHDRAW` of one that ended as `workshop_removed` get `ERR withdrawn`.
- If those endings can't be saved, the server exits with 1 and serves nobody. They're saved about 100 at a time, and a link's together, so a start that fails may have ended the first of them.
- A removed workshop keeps its slabs, protection and events, and finds them if it's put back. No negotiation can be opened with it meanwhile. Changing a workshop's token ends nothing.
- The server exits with 2, before it opens its data, if a token is empty, has a space or other ASCII whitespace, or is over 8,186 bytes. The message names the workshop, and never shows the token. Any other ASCII control character is refused too, without the name.
- Once anyone gets `ERR unsure`, every listing and new `FOLLOW` gets `ERR unavailable`, until the store has removed that change from the disk or the server restarts. `malformed` comes before that, and any other refusal after it. A refused `FOLLOW` leaves the connection following as it was, or not at all.
- A side of an offer has at most 50 lots and 1,000 slabs, and a line at most 8,192 bytes.
- `LIST` and `ACCEPT` get `ERR too_many_slabs` if they would raise a workshop's stock and leave it above 100,000. Any other refusal comes first, and the offer stays open. `OFFER`, `LINK` and `COUNTER` don't check this, and a link is checked as a whole when it would settle. A workshop that's over the limit in older data may still make a swap that doesn't raise its stock.
- A workshop is in at most 1,000 open negotiations, and may have opened at most 50 of them with any one other workshop.
- A workshop may send 1,000 offers and counteroffers at once, and then one a second. Refused ones count, unless they couldn't be parsed.
- A workshop may have 32 connections, and a further `HELLO` is refused with `too_many_sessions`. One is closed after a refused `HELLO`, after a line that isn't a command, or when it's silent for 30 seconds before `HELLO` or 30 minutes after it. A follower may be silent for any time.

### Links
- A `LINK` has two to eight parts, each to a different workshop, or it's `malformed`. Each is checked in turn as an `OFFER`, and after that a slab in two parts is `repeated_slab`. A refused `LINK` opens nothing and uses no number.
- The whole `LINK` line is parsed before its parts are checked. So a later part's `gap` comes before an earlier part's `not_held`, and doesn't count toward the pace.
- Each part counts as one offer toward the quotas and the pace. If the pace hasn't room for all of them, the `LINK` gets `slow_down` and uses none of it.
- `ACCEPT` of a linked offer makes an ordinary one's checks, apart from the stock limit, even when it's repeated. While another offer of the link isn't agreed, it gets `OK waiting`, and only the first one adds an event. Agreeing reserves no slab.
- The last acceptance settles the link, and adds no `AGREED` event. It gets `ERR link_blocked`, and isn't remembered, if another of the offers would break a protected run, or if the link would raise any workshop's stock and leave it above 100,000. A protected run can't be shared out among a link's offers.
- A counteroffer cancels that offer's agreement and sets its deadline, and leaves the link's other offers as they were.
- After the other checks, the maker's `COUNTER` or `ACCEPT` gets `repeated_slab` if those terms name a slab that's in the latest terms of another offer of the link, and the maker wrote those or they're `AGREED`. Nobody else is refused for that.
- A refused repeat of an `ACCEPT` leaves the agreement standing.
- When a linked offer ends unsettled, the rest of its link ends in the same step. Each that has a reason of its own ends with that, which is `expired` if only its deadline has passed, and the others as `link_broken`. `ACCEPT`, `COUNTER` and `WITHDRAW` of those get `ERR withdrawn`.
- A link is over at its earliest deadline. From then on, `ACCEPT`, `COUNTER` or `WITHDRAW` of any of its offers records that if it's still to do, and gets `ERR expired` if that offer's own deadline has passed, or else `ERR withdrawn`.
- An agreed offer that has ended is shown as `LINKED`. Its earlier events keep `AGREED`.
- `SHOWLINK` works for the maker alone, also once the link has ended.

### Warnings
- `CONFLICTS` lists the asker's other open offers that would end if that offer settled on its latest terms, by losing a slab or because their link would break. A linked offer settles along with its link, whose own offers aren't listed.
- It goes by the asker's own offers alone. So in someone else's link, only the asker's offer counts, whether that link would settle or break.
- The first line is `OK n partial`, on every page, exactly when the offer is open and the asker has two or more open offers, at least one of them in another workshop's link.
- Either party may ask. A protected run, the stock limit, a link that isn't agreed and a slab that's in two of the link's offers don't change the answer.
- An offer that has ended gets `OK 0`, and one that `SHOW` would refuse gets `ERR no_such_offer`.
- An overdue offer counts as open until its expiry is recorded, as it does for `OFFERS`. Asking doesn't record that, adds no event and doesn't count toward the pace.
- `after` only chooses the page. An offer is still listed if the one that would break its link is on an earlier page.
