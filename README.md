# Quarry Slab Match Exchange

A TCP server where stone workshops list slabs, protect vein-matched runs, and negotiate swaps. When a swap settles, its slabs move and every other offer for any of them is withdrawn, in one saved step. Offers to several workshops can be linked, so that they settle together or not at all.

## Running it

    stet build
    ANN=$(openssl rand -hex 16) BO=$(openssl rand -hex 16)
    echo "ann's token is $ANN, and bo's is $BO"
    WORKSHOPS=ann:$ANN,bo:$BO tmp/main --listen 127.0.0.1:7400 --data data

`WORKSHOPS` names each workshop and its token, and is read at startup. A token is one word of up to 8,186 bytes, so that it fits in a `HELLO` line. Otherwise the server names the workshop and exits with 2. Leaving out a workshop that has open negotiations has to be confirmed in `REMOVED` (see "For the operator"). The connection isn't encrypted, so put a TLS proxy in front of it on any network that you don't trust.

Connect with any line-based client, such as `nc 127.0.0.1 7400`. Here Ann and Bo each have a connection, and send their own tokens in place of `$ANN` and `$BO`:

    ann> HELLO $ANN                              OK ann
    bo>  HELLO $BO                               OK bo
    ann> LIST onyx:1-4                           OK
    ann> PROTECT onyx:1-3                        OK
    bo>  LIST jade:7-9                           OK
    bo>  OFFER ann jade:7-9 FOR onyx:1-2 3600    ERR breaks_run that would break up a protected run
    bo>  OFFER ann jade:7+jade:9 FOR onyx:4 3600 ERR gap the slabs of a run have to be consecutive
    bo>  OFFER ann jade:7-8 FOR onyx:1-3 3600    OK 1 1
    bo>  OFFER ann jade:9 FOR onyx:4 3600        OK 2 1
    ann> COUNTER 1 1 onyx:1-3 FOR jade:7-9 3600  OK 1 2
    bo>  ACCEPT 1 1                              ERR stale_terms those aren't the latest terms
    bo>  ACCEPT 1 2                              OK
    ann> FOLLOW 3                                OK 5
                                                 EVENT 4 ENDED 1 settled
                                                 EVENT 5 ENDED 2 slab_traded

## Linked offers
Ann holds `wall:3-4`, and needs both Bo's `wall:1-2` and Cy's `wall:5-6`, or neither. On a new exchange, with a long line folded:

    ann> LIST wall:3-4                           OK
    ann> LIST spare:1-9                          OK
    bo>  LIST wall:1-2                           OK
    cy>  LIST wall:5-6                           OK
    ann> LINK bo spare:1-2 FOR wall:1-2
           AND cy spare:3-4 FOR wall:5-6 3600    OK 1,2
    bo>  ACCEPT 1 1                              OK waiting
    cy>  COUNTER 2 1 wall:5-6 FOR spare:3-5 3600 OK 2 2
    ann> SHOWLINK 1                              OK 2
                                                 OFFER 1 1 ann spare:1-2 FOR bo wall:1-2 UNTIL … AGREED
                                                 OFFER 2 2 cy wall:5-6 FOR ann spare:3-5 UNTIL … LINKED
    ann> ACCEPT 2 2                              OK
    ann> FOLLOW 4                                OK 6
                                                 EVENT 5 ENDED 1 settled
                                                 EVENT 6 ENDED 2 settled

Each part is a negotiation between the link's maker and one workshop. Its line ends with `AGREED` while its acceptance is waiting, and otherwise with `LINKED`. Agreeing moves and reserves nothing, and a counteroffer from either party cancels it. The last acceptance settles every swap in one step. It gets `ERR link_blocked` instead, and changes nothing, if another of the offers would now break up a protected run, or if the link as a whole would take a workshop's stock past the limit.

The maker can't put its name to a slab twice. Its `COUNTER` or `ACCEPT` gets `ERR repeated_slab` for a slab that's in the latest terms of another of the link's offers, if it wrote those terms or they're `AGREED`. A counteroffer that it hasn't accepted holds no slab. So if Bo and Cy both ask for the same one, Ann may accept either, but has to counter the other without it. Nobody else is refused for this.

When one offer ends unsettled, they all do. Had Cy sent `WITHDRAW 2`, Ann would have been sent `ENDED 1 link_broken` and `ENDED 2 withdrawn cy`, and Bo just the first. NOTES.md has the finer rules.

## Asking what a swap would end
`CONFLICTS` lists your other open offers that would end if an offer settled on its latest terms, because they'd lose a slab or their link would break. On a new exchange:

    ann> LIST spare:1-9                          OK
    bo>  LIST wall:1-2                           OK
    cy>  LIST wall:5-6                           OK
    di>  LIST opal:1                             OK
    ann> LINK bo spare:1-2 FOR wall:1-2
           AND cy spare:3-4 FOR wall:5-6 3600    OK 1,2
    di>  OFFER ann opal:1 FOR spare:4 3600       OK 3 1
    ann> CONFLICTS 3                             OK 2
                                                 OFFER 1 1 ann spare:1-2 FOR bo wall:1-2 UNTIL … LINKED
                                                 OFFER 2 1 ann spare:3-4 FOR cy wall:5-6 UNTIL … LINKED
    ann> CONFLICTS 1                             OK 1
                                                 OFFER 3 1 di opal:1 FOR ann spare:4 UNTIL …

Either party may ask, whether or not the offer could settle just now, and asking changes nothing. A linked offer settles along with its link, so that link's own offers aren't listed. An offer that has ended gets `OK 0`. The warning is of how things stand, and a later offer or counteroffer can change it.

**The warning can be incomplete if you're in a link that another workshop made.** That link's other offers are private, so the warning goes by your own offers alone. You aren't warned:
- of an offer of yours that would end only through the slabs of those other offers, when you ask about your offer in that link
- that your offer in that link would end because one of those others loses a slab, when you ask about any other offer

You're always warned of an offer that shares a slab with the one that you ask about, unless they're in the same link. Among ordinary offers and the links that you made yourself, nothing is missed.

**A warning that may be incomplete says so.** Its first line is `OK n partial`, on every page, exactly when the offer is open and you have two or more open offers, at least one of them in another workshop's link. A warning without `partial` misses nothing. One with it may well be complete too, but saying whether it is would reveal that link's other terms.

## For the operator
**Removing a workshop.** Restart without it in `WORKSHOPS`, and with its name in `REMOVED`, as in `REMOVED=cy,di`. Before anyone is served, each of its open negotiations ends as `workshop_removed`, or as `expired` if its deadline has passed, and any link that one is in ends with it. If that can't be saved, the server exits with 1. The workshop keeps its slabs, protection and events, and finds them if you put it back. Its ended offers stay ended, even if that start then fails, as on a busy port.

**A removal has to be confirmed,** so that a slip in `WORKSHOPS` ends nothing:
- If an open negotiation, even an overdue one, has a party that's in neither setting, the server names each such workshop, ends nothing and exits with 2. Correct `WORKSHOPS`, or add the name to `REMOVED`.
- `REMOVED` is names with commas between them and no spaces, or none if it's unset or empty. If one is malformed, or is also in `WORKSHOPS`, the server exits with 2 before it opens its data. So take a workshop out of `REMOVED` when you put it back.
- A workshop with no open negotiation needs no confirming, and naming it does no harm. So later starts don't need `REMOVED`. But a slip that only leaves out such workshops isn't noticed: the server starts, and they can't sign in.

**Freeing a removed workshop's slabs.** Nobody else can list them while it holds them. To free them:
1. Restart with it back in `WORKSHOPS`, under a new token that only you know, and not in `REMOVED`.
2. Sign in with that token, find its slabs with `STOCK`, and `DELIST` them. A protected run has to be delisted whole. That also ends any offer that it was sent meanwhile.
3. Restart without it.

**A stolen token.** A new token shuts the thief out, but ends none of the thief's offers. To do both:
1. Restart without the workshop in `WORKSHOPS` and with it in `REMOVED`, and wait for `listening on`. That ends all of its open negotiations, the honest ones too.
2. Restart with it back under the same name, with a new token, and no longer in `REMOVED`.
3. Have it check `FOLLOW 0` and its `STOCK`. The thief's swaps, and any changes to its stock or protection, aren't undone.

**A failing disk stops reading too,** once a change has got `ERR unsure`. Mend the disk, and the server goes on by itself without that change. If you restart it first, the change may turn out to be saved. Either way, the workshops can then look and see which.

**History is kept for good.** Nothing prunes it, and one workshop's largest offers can add about 0.8 GB a day. Watch the disk: once it's full, nobody can accept or withdraw, and the server can't start without a workshop that has open offers.

**One settlement can be large.** It ends every offer for its slabs, and the rest of their links. The most that the limits allow is about 72,000 offers, among 144 workshops. With the largest terms, that took 9 seconds, during which other requests waited, and the server's memory peaked at 2.8 GB.

**An older build refuses the data once it has a link.** This build opens older data.

**The server can't tell that an older backup was restored,** and nothing tells the clients. All that happened since the backup is lost, even confirmed swaps. Offers that have ended since may be open again, and the lost numbers of offers, revisions and events are given out again. So a repeated `ACCEPT` can settle different terms, and `FOLLOW` can skip events. Before you let the workshops back in, tell each of them to:
- forget every offer, revision and event number that it has, and repeat no request from before the restore
- start over from `FOLLOW 0`
- check its `STOCK` and `OFFERS`, and withdraw any offer that it no longer means

If you ended a thief's offers since the backup, make the first start with that workshop in `REMOVED` and not in `WORKSHOPS`, to end them again. Any other workshop that you removed since needs confirming again if it has open negotiations in the backup.

## The protocol
A request is one line of words, and requests are answered in order. The reply is `OK …` or `ERR code explanation` (src/refusal.stet lists the refusals), and a listing is `OK n` followed by n lines. `CONFLICTS` may say `OK n partial`.

- A **name**, of a workshop or a block, is 1 to 32 of `a-z`, `0-9` and `-`.
- A **slab** is a block and its place in the sawing order, from 1 to 999: `onyx:3`.
- A **run** is one slab, a range such as `onyx:3-5`, or parts joined by `+` in any order, such as `onyx:3+onyx:4-5`. It's refused if it has a gap or comes from two blocks.
- **Lots** are runs that needn't match each other, with commas between them: `onyx:3-5,jade:1`.

| Request | What it does | Reply |
|-|-|-|
| `HELLO token` | Signs in. This comes first | `OK workshop` |
| `LIST run` | Adds slabs to your stock | `OK` |
| `DELIST run` | Takes them off the exchange, and ends the offers that name them | `OK` |
| `PROTECT run`, `UNPROTECT run` | Marks a run that must stay together, or lifts that | `OK` |
| `OFFER workshop lots FOR lots seconds` | Offers your lots for theirs, for that long | `OK offer revision` |
| `LINK workshop lots FOR lots AND workshop lots FOR lots … seconds` | Opens two to eight linked offers, each to a different workshop | `OK offer,offer,…` |
| `COUNTER offer revision lots FOR lots seconds` | Replaces the latest terms, with your own lots first | `OK offer revision` |
| `ACCEPT offer revision` | Settles the latest terms, if the other workshop wrote them. A linked offer waits for the rest of its link | `OK` or `OK waiting` |
| `WITHDRAW offer` | Ends a negotiation, and the rest of its link | `OK` |
| `WORKSHOPS` | Lists the workshops | `WORKSHOP` lines |
| `BLOCK block` | Lists a block's slabs, so you can see who has the neighbors of yours | `SLAB` lines |
| `STOCK workshop [slab]` | Lists up to 1,000 of a workshop's slabs, after that one | `SLAB` lines |
| `OFFERS [offer]` | Lists up to 100 of your open offers, after that one | `OFFER` lines |
| `SHOW offer` | Lists one of your offers, and how it ended if it has | `OFFER` and `ENDED` lines |
| `SHOWLINK offer` | Lists all of the offers of that one's link, as `SHOW` would, if you made it | `OFFER` and `ENDED` lines |
| `CONFLICTS offer [after]` | Lists up to 100 of your other open offers that would end if that one settled, after the number `after` | `OFFER` lines |
| `FOLLOW number` | Sends your events after that number, and then each new one | `OK latest-number` |

    WORKSHOP name
    SLAB slab holder [protected run]
    OFFER offer revision writer lots FOR workshop lots UNTIL 2027-01-06T12:00:00.000Z [LINKED | AGREED]
    ENDED offer settled | expired | withdrawn workshop | slab_traded | slab_delisted | workshop_removed | link_broken
    EVENT number OFFER … | ENDED …
    BYE idle | full | line_too_long | shutting_down | unavailable

**Catching up.** Each workshop's events are numbered from 1 and kept for good. After a reconnect, send `FOLLOW` with the last number that you handled, or 0. Events arrive between replies, never inside one, and include your own offers and acceptances. If you close your sending side, the connection ends once you've caught up.

**Failures.** `OK` means that the change is on disk. `ERR unavailable` means that the store failed and nothing changed. After `ERR unsure` or no reply, as when a command can't read the disk and its connection is reset, the change may have been saved, so look at your events or stock before you repeat it. Any other `ERR` changed nothing, except that `ERR expired` records the expiry if that was still to do, and so does `ERR withdrawn` when another deadline in the offer's link has passed.

**After `ERR unsure`,** a restart might still find the change on the disk. So once anyone gets it, every workshop's listings and new `FOLLOW` requests get `ERR unavailable`, and the connection stays open. Until one is answered, don't cut or promise the slabs. That lasts until the server has saved another change or restarted, and ends sooner if the disk recovers. Whether you're then shown the change as made or not, that's final. A disk that only refuses changes with `ERR unavailable`, as a full one does, stops no reading. There are some limits:
- A connection that's already following stays so, and isn't told of the doubt. That no event has come doesn't mean that the change wasn't made.
- A request that has had no reply may still be being saved, so a listing on another connection can be from before it.
- If the disk fails as the server records an expiry by itself, nobody gets `ERR unsure`. The offer is listed until that's saved, though it's past its deadline.

## What a third workshop can learn
A negotiation's terms, deadlines and events are sent only to its two workshops. Any other can still learn this much:
- **The outcome of a swap.** All stock is public, so it can see which slabs changed hands, and between whom. If one was in an offer of its own, it's sent `slab_traded` at once.
- **How many offers others open.** Offers are numbered across the exchange, so the gaps between its own numbers count them. They don't say whose those are.
- **That a workshop is full.** `too_many_offers` shows that the other workshop is in 1,000 open negotiations. By making offers until it's refused, it can count them exactly when they're within 50 of that.
- **Whatever timing shows.** Nothing hides how long a reply takes. `SHOW` takes some microseconds longer to refuse someone else's offer if it has ended and was large.

## What a link's other workshops can learn
Only its maker is told the terms, workshops or endings of a link's other offers. A workshop that has one of them can still learn this much, besides the above:
- **That its offer is linked,** though not to how many others. Their numbers are next to its own, so the numbers of its other offers may narrow that down.
- **Whether the rest are all agreed,** when it accepts. `OK waiting` means that at least one isn't. It isn't told when another is agreed or countered.
- **That the link is blocked.** `ERR link_blocked` means that the rest are agreed, and that a protected run or the stock limit is in the way. It doesn't say which or whose, but stock and protection are public, so a workshop that watches them may guess.
- **That the link broke, and when,** but not why. It may guess that too, if a slab was traded or delisted just then, a workshop was removed, or the deadline that the link began with came.
- **Who traded what, once the link settles,** since all of its slabs move at once in the public stock.

It can't find out which of the maker's slabs are in the other offers by asking for them, since only the maker is refused for that, or with `CONFLICTS`, which doesn't look at them.

## What's proved
These hold for every input, taking the store library at its word. They're about what the server decides and saves. Reading a request, handing it to the right rule and putting the outcome in the reply are only tested, as is whether an `ACCEPT` says `OK` or `OK waiting`. Nothing is proved of a request that panics, or of data that this server didn't write.

**Each command**
- An offer is taken exactly when it's to another workshop, both sides are within the size limits and repeat no slab, each could give its slabs now, and the quotas on open offers allow it. A counteroffer needs such terms too, but no room in the quotas, and has to come in time from a party who names the latest revision. From a link's maker, it can't name a slab of the link's other offers whose latest terms the maker wrote or that are agreed.
- Both record the lots that were proposed, the caller as their writer, and a deadline that is the lifetime from now. An offer is put to the workshop that it names. A counteroffer is put to the other party, and gets the next revision. Neither moves a slab or touches another negotiation.
- An acceptance of an ordinary offer succeeds exactly when the offer is open and in time, the terms are the latest and were put to the caller, each side holds its slabs and can give them without breaking up a protected run, and neither's stock would rise to more than 100,000 slabs. It's refused as `too_many_slabs` exactly when that last is all that's wrong.
- No command raises a workshop's stock and leaves it above 100,000 slabs, as the store's index of holders counts them.
- Settling gives each side all of the other's slabs and moves no other slab. It ends that offer, every open offer that shares a slab with it, and the rest of their links.
- Either party, and nobody else, can withdraw an open offer before its deadline, or the earliest one in its link. Delisting ends the open offers that name its slabs. An offer is never recorded as expired before its deadline.
- Each of those endings is saved with the right reason, and ends the rest of that offer's link: as `expired` if their own time is up, and otherwise as `link_broken`. All other offers stay as they were.
- A command is only refused as expired, withdrawn or settled if the offer's ending was saved before, or is recorded in that command's own change. So setting the clock back can't undo it.
- `LIST`, `DELIST`, `PROTECT` and `UNPROTECT` succeed exactly when the rules in NOTES.md allow them, and change just the slabs that they name.
- A workshop only loses a slab by its own command, or when its open offer of that slab is accepted in time by the workshop that it was put to, or when a link settles in which its offer of that slab is agreed and in time. Nobody else can change its slabs' protection, write terms in its name or agree for it.
- Parts that are taken as a run are together just the slabs of one unbroken range of one block. That a real run is never refused is only tested.

**Links**
- A `LINK` is only taken if each part could be settled and no slab is in two parts. Its offers get the next numbers, in order, as they were proposed.
- It's only refused for its first bad part, or else for a repeated slab, or as `too_many_offers`. That it gets `too_many_offers` just when a quota is full is only tested.
- An acceptance of a linked offer needs all that an ordinary one does, apart from room in the stock. The maker's is then refused as `repeated_slab` exactly when the terms share a slab with another of the link's offers whose latest terms it wrote or that's agreed. While another isn't agreed, all that changes is that this one is.
- No slab is ever in two open offers of a link whose latest terms its maker wrote or accepted. Another workshop's counteroffer never brings `repeated_slab` on an answer that the maker could have given before.
- The last acceptance is refused as `link_blocked`, and changes nothing, exactly when another of the link's swaps can't be made or the stock limit forbids a workshop's net change. Otherwise it makes all of the swaps, as above, and no slab is in two of them.
- An offer only settles before its deadline, and if the workshop that its latest terms were put to has accepted them. A counteroffer cancels an agreement.

**Warnings** (src/warning.stet and src/warning_rules.stet)
- Every offer that a workshop is warned of is an open one of its own, and would end unsettled if the offer that it asked about settled now.
- It's warned of each of its open offers that shares a slab with that one, unless they're in the same link.
- It's warned of every other offer of its own that would end unsettled, unless either of the two offers is in someone else's link.
- A warning counts as partial exactly when the offer is open and the asker has another open offer, and one of its open offers is in someone else's link. A warning that isn't partial misses none of the asker's offers that would end unsettled. Putting that word on the reply's first line is only tested.
- A page lists those offers after the number `after`, in order, once each and with their latest terms. It skips none, and only stops early if it's full. Asking about an offer that has ended lists none.
- Asking can't change the stock, an offer or an event, since a query is only given the state to read. That a page holds 100, that `CONFLICTS` refuses just what `SHOW` does and that it doesn't count toward the pace are only tested.

**Removing a workshop**
- The search for negotiations to end at startup fails exactly when an open one has a party that's in neither `WORKSHOPS` nor `REMOVED`, and gives just those workshops' names.
- Otherwise it finds just the open ones with a party that isn't in `WORKSHOPS`, and the rest of their links. Each has a party that's in `REMOVED`, or is linked to one that has. Ending them records `expired` for one that's overdue, or else `workshop_removed` for the former and `link_broken` for the rest, and touches no slab and no other negotiation.
- Once none is left, no command from a remaining workshop opens another, or moves a slab to or from a removed workshop.

**Every change that's saved** (src/state.stet and src/book_rules.stet)
- One workshop holds all of each protected run, and each side of an open offer holds the slabs that it would give. So no open offer has a workshop give a slab that it has traded away.
- Once an offer's ending is recorded it never changes, and no offer's number is given out again.
- A negotiation keeps its two workshops and its link, and its terms and deadline only change along with a higher revision.
- A link's offers are all open or have all ended, and if one has settled, they all have.
- When a negotiation opens, changes or ends, each of its two parties gets exactly one event that says so, in the same change. Nobody gets any other event. A workshop's events are numbered with no gaps, and are never changed or removed.

**Reading and privacy** (src/feed.stet and src/privacy.stet)
- A batch that's read from a workshop's feed has just its next events, in order, with none skipped. Sending those batches to a follower is only tested.
- Beyond what the stock shows, no reply or refusal tells a workshop anything of a negotiation that it isn't in, except for:
  - a new offer's number, and `too_many_offers`
  - in someone else's link, whether a deadline there has passed, whether the rest are agreed and, if so, whether the link is blocked
- That proof leaves out `OFFERS` and `FOLLOW`. `OFFERS` is proved to list none but the caller's own offers, and the reply to `FOLLOW` is only tested.

## What's only tested
- Signing in, reading requests and writing replies, and that a request is run as the command or query that it names, for the right workshop at the right time.
- That the server only starts if every token can sign in, and otherwise shows no token and changes no data.
- Reading `REMOVED`, and that a start with an unconfirmed removal logs those names, ends nothing and exits with 2.
- That startup saves all of a removed workshop's endings, in order, before it serves anyone, or else exits with 1.
- That an offer to an unknown workshop, or with an empty side, is refused, and so is a link with too few or too many parts or with one workshop twice.
- Which negotiations count toward a quota, that each part of a link does, and the limits on the pace of offers and on connections.
- That an expiry does get recorded once it's due, and that `ERR expired` is only sent once that's on disk.
- That listings are complete, and that a follower is sent each event once.
- That nothing is listed while a change may or may not have been saved, and that a restart agrees with what's listed afterward. This rests on the store refusing every change, even an empty one, until it has removed the failed one from the disk.
- The order of the events within one step, and that it reveals nothing to a third workshop.
- What rests on the store: that simultaneous requests take effect one at a time, that a refused one's edits are discarded, as a refused `LINK`'s first parts are, and that a swap or a link survives a crash whole or not at all.

The tests compare random trading, with and without links, with a plain model, down to the words and order of each event and warning, and compare warnings with what settling then ends. They also run it beside an exchange where two workshops negotiate differently, and expect that a third is sent the same in both, as they do for a workshop in a link whose other offers differ. They run the real main through power failures and a failing disk, even one that can't take a failed change back, and race an acceptance with another, with `WITHDRAW`, `COUNTER`, `PROTECT`, `DELIST` and `FOLLOW`, and with its own expiry. They race a link's acceptances with each other, with what would break it and with another link. test/load.py runs the built server with 40 simultaneous acceptances, a race for the last room in a stock, and the largest swap that the limits allow. test/connections.py tries it with half-closed connections and with more than it has room for, and test/cost.py checks that no request, short of a swap or one that ends many offers, costs much more than listing a whole block, where each part of a `LINK` counts as a request. test/cascade.py asks what the largest link would end, and settles it while it ends 71,872 other offers, which slow/cascade.sh repeats with the largest terms. test/removal.py removes 40 workshops with 20,500 offers, which slow/removal.sh repeats with the largest offers, and test/full.py removes one while memory is full. test/tokens.py starts the server with odd tokens.
