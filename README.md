# Quarry Slab Match Exchange

A TCP server where stone workshops list slabs, protect vein-matched runs, and negotiate swaps. When a swap settles, its slabs move and every other offer for any of them is withdrawn, in one saved step.

## Running it

    stet build
    ANN=$(openssl rand -hex 16) BO=$(openssl rand -hex 16)
    echo "ann's token is $ANN, and bo's is $BO"
    WORKSHOPS=ann:$ANN,bo:$BO tmp/main --listen 127.0.0.1:7400 --data data

`WORKSHOPS` names each workshop and its token, and is read at startup. A token is one word of up to 8,186 bytes, so that it fits in a `HELLO` line. Otherwise the server names the workshop and exits with 2. The connection isn't encrypted, so put a TLS proxy in front of it on any network that you don't trust.

Connect with any line-based client, such as `nc 127.0.0.1 7400`. Here Ann and Bo each have a connection, and send their own tokens in place of `$ANN` and `$BO`:

    ann> HELLO $ANN                              OK ann
    bo>  HELLO $BO                               OK bo
    ann> LIST onyx:1-4                           OK
    ann> PROTECT onyx:1-3                        OK
    bo>  LIST jade:7-9                           OK
    bo>  OFFER ann jade:7-9 FOR onyx:1-2 3600    ERR breaks_run that would break up a protected run
    bo>  OFFER ann jade:7+jade:9 FOR onyx:4 3600 ERR gap the slabs of a run have to be consecutive
    bo>  OFFER ann jade:7-8 FOR onyx:1-3 3600    OK 1 1
    bo>  OFFER ann jade:9 FOR onyx:4 3600        OK 2 1
    ann> COUNTER 1 1 onyx:1-3 FOR jade:7-9 3600  OK 1 2
    bo>  ACCEPT 1 1                              ERR stale_terms those aren't the latest terms
    bo>  ACCEPT 1 2                              OK
    ann> FOLLOW 3                                OK 5
                                                 EVENT 4 ENDED 1 settled
                                                 EVENT 5 ENDED 2 slab_traded

## For the operator
**Removing a workshop.** Restart without it in `WORKSHOPS`. Before anyone is served, each of its open negotiations ends as `workshop_removed`, or as `expired` if its deadline has passed. If that can't be saved, the server exits with 1. The workshop keeps its slabs, protection and events, and finds them if you put it back. Its ended offers stay ended.

**A stolen token.** A new token shuts the thief out, but ends none of the thief's offers. To do both:
1. Restart without the workshop, and wait for `listening on`. That ends all of its open negotiations, the honest ones too.
2. Restart with it back under the same name, with a new token.
3. Have it check `FOLLOW 0` and its `STOCK`. The thief's swaps, and any changes to its stock or protection, aren't undone.

**History is kept for good.** Nothing prunes it, and one workshop's largest offers can add about 0.8 GB a day. Watch the disk: once it's full, nobody can accept or withdraw, and the server can't start without a workshop that has open offers.

**The server can't tell that an older backup was restored,** and nothing tells the clients. All that happened since the backup is lost, even confirmed swaps. Offers that have ended since may be open again, and the lost numbers of offers, revisions and events are given out again. So a repeated `ACCEPT` can settle different terms, and `FOLLOW` can skip events. Before you let the workshops back in, tell each of them to:
- forget every offer, revision and event number that it has, and repeat no request from before the restore
- start over from `FOLLOW 0`
- check its `STOCK` and `OFFERS`, and withdraw any offer that it no longer means

If you ended a thief's offers since the backup, make the first start without that workshop, to end them again.

## The protocol
A request is one line of words, and requests are answered in order. The reply is `OK …` or `ERR code explanation` (src/refusal.stet lists the refusals), and a listing is `OK n` followed by n lines.

- A **name**, of a workshop or a block, is 1 to 32 of `a-z`, `0-9` and `-`.
- A **slab** is a block and its place in the sawing order, from 1 to 999: `onyx:3`.
- A **run** is one slab, a range such as `onyx:3-5`, or parts joined by `+` in any order, such as `onyx:3+onyx:4-5`. It's refused if it has a gap or comes from two blocks.
- **Lots** are runs that needn't match each other, with commas between them: `onyx:3-5,jade:1`.

| Request | What it does | Reply |
|-|-|-|
| `HELLO token` | Signs in. This comes first | `OK workshop` |
| `LIST run` | Adds slabs to your stock | `OK` |
| `DELIST run` | Takes them off the exchange, and ends the offers that name them | `OK` |
| `PROTECT run`, `UNPROTECT run` | Marks a run that must stay together, or lifts that | `OK` |
| `OFFER workshop lots FOR lots seconds` | Offers your lots for theirs, for that long | `OK offer revision` |
| `COUNTER offer revision lots FOR lots seconds` | Replaces the latest terms, with your own lots first | `OK offer revision` |
| `ACCEPT offer revision` | Settles the latest terms, if the other workshop wrote them | `OK` |
| `WITHDRAW offer` | Ends a negotiation | `OK` |
| `WORKSHOPS` | Lists the workshops | `WORKSHOP` lines |
| `BLOCK block` | Lists a block's slabs, so you can see who has the neighbors of yours | `SLAB` lines |
| `STOCK workshop [slab]` | Lists up to 1,000 of a workshop's slabs, after that one | `SLAB` lines |
| `OFFERS [offer]` | Lists up to 100 of your open offers, after that one | `OFFER` lines |
| `SHOW offer` | Lists one of your offers, and how it ended if it has | `OFFER` and `ENDED` lines |
| `FOLLOW number` | Sends your events after that number, and then each new one | `OK latest-number` |

    WORKSHOP name
    SLAB slab holder [protected run]
    OFFER offer revision writer lots FOR workshop lots UNTIL 2027-01-06T12:00:00.000Z
    ENDED offer settled | expired | withdrawn workshop | slab_traded | slab_delisted | workshop_removed
    EVENT number OFFER … | ENDED …
    BYE idle | full | line_too_long | shutting_down | unavailable

**Catching up.** Each workshop's events are numbered from 1 and kept for good. After a reconnect, send `FOLLOW` with the last number that you handled, or 0. Events arrive between replies, never inside one, and include your own offers and acceptances. If you close your sending side, the connection ends once you've caught up.

**Failures.** `OK` means that the change is on disk. `ERR unavailable` means that the store failed and nothing changed. After `ERR unsure` or no reply, as when a command can't read the disk and its connection is reset, the change may have been saved, so look at your events or stock before you repeat it. Any other `ERR` changed nothing, except that `ERR expired` records the expiry if that was still to do.

## What a third workshop can learn
A negotiation's terms, deadlines and events are sent only to its two workshops. Any other can still learn this much:
- **The outcome of a swap.** All stock is public, so it can see which slabs changed hands, and between whom. If one was in an offer of its own, it's sent `slab_traded` at once.
- **How many offers others open.** Offers are numbered across the exchange, so the gaps between its own numbers count them. They don't say whose those are.
- **That a workshop is full.** `too_many_offers` shows that the other workshop is in 1,000 open negotiations. By making offers until it's refused, it can count them exactly when they're within 50 of that.
- **Whatever timing shows.** Nothing hides how long a reply takes. `SHOW` takes some microseconds longer to refuse someone else's offer if it has ended and was large.

## What's proved
These hold for every input, taking the store library at its word. They begin at a parsed request, with its caller and its time. They say nothing of a request that panics, or of data that this server didn't write.

**Each command**
- An offer is taken exactly when it's to another workshop, both sides are within the size limits and repeat no slab, each could give its slabs now, and the quotas on open offers allow it. A counteroffer needs such terms too, but no room in the quotas, and has to come in time from a party who names the latest revision.
- Both record the lots that were proposed, the caller as their writer, and a deadline that is the lifetime from now. An offer is put to the workshop that it names. A counteroffer is put to the other party, and gets the next revision. Neither moves a slab or touches another negotiation.
- An acceptance succeeds exactly when the offer is open and in time, the terms are the latest and were put to the caller, each side holds its slabs and can give them without breaking up a protected run, and neither's stock would rise to more than 100,000 slabs. It's refused as `too_many_slabs` exactly when that last is all that's wrong.
- No command raises a workshop's stock and leaves it above 100,000 slabs, as the store's index of holders counts them.
- Settling gives each side all of the other's slabs and moves no other slab. It ends that offer and every open offer that shares a slab with it.
- Either party, and nobody else, can withdraw an open offer before its deadline. Delisting ends the open offers that name its slabs. An offer is never recorded as expired before its deadline.
- Each of those endings is saved with the right reason, and leaves all other offers as they were.
- A command is only refused as expired, withdrawn or settled if the offer's ending was saved before, or is recorded in that command's own change. So setting the clock back can't undo it.
- `LIST`, `DELIST`, `PROTECT` and `UNPROTECT` succeed exactly when the rules in NOTES.md allow them, and change just the slabs that they name.
- A workshop only loses a slab by its own command, or when its open offer of that slab is accepted in time by the workshop that it was put to. Nobody else can change its slabs' protection, or write terms in its name.
- Parts that are taken as a run are together just the slabs of one unbroken range of one block. That a real run is never refused is only tested.

**Removing a workshop**
- The negotiations that are found at startup are just the open ones with a party that isn't in `WORKSHOPS`. Ending them records `workshop_removed`, or `expired` for one that's overdue, and touches no slab and no other negotiation.
- Once none is left, no command from a remaining workshop opens another, or moves a slab to or from a removed workshop.

**Every change that's saved** (src/state.stet and src/book_rules.stet)
- One workshop holds all of each protected run, and each side of an open offer holds the slabs that it would give. So a slab that has been traded away is in no open offer.
- Once an offer's ending is recorded it never changes, and no offer's number is given out again.
- A negotiation keeps its two workshops, and its terms and deadline only change along with a higher revision.
- When a negotiation opens, changes or ends, each of its two parties gets exactly one event that says so, in the same change. Nobody gets any other event. A workshop's events are numbered with no gaps, and are never changed or removed.

**Reading and privacy** (src/feed.stet and src/privacy.stet)
- A batch that's read from a workshop's feed has just its next events, in order, with none skipped. Sending those batches to a follower is only tested.
- The reply to a command or a query, even a refusal, is the same whatever negotiations other workshops have had, given the same stock. The exceptions are a new offer's number and `too_many_offers`. `OFFERS` is only proved to list none but the caller's own, and the reply to `FOLLOW` is only tested.

## What's only tested
- Signing in, reading requests and writing replies, and that a request is run as the command that it names, for the right workshop at the right time.
- That the server only starts if every token can sign in, and otherwise shows no token and changes no data.
- That startup saves all of a removed workshop's endings, in order, before it serves anyone, or else exits with 1.
- That an offer to an unknown workshop, or with an empty side, is refused.
- Which negotiations count toward a quota, and the limits on the pace of offers and on connections.
- That an expiry does get recorded once it's due, and that `ERR expired` is only sent once that's on disk.
- That listings are complete, and that a follower is sent each event once.
- The order of the events within one swap or delisting, and that it reveals nothing to a third workshop.
- What rests on the store: that simultaneous requests take effect one at a time, that a refused one's edits are discarded, and that a swap survives a crash whole or not at all.

The tests compare random trading with a plain model, down to the words and order of each event. They also run it beside an exchange where two workshops negotiate differently, and expect that a third is sent the same in both. They run the real main through power failures and a failing disk, and race an acceptance with another, with `WITHDRAW`, `COUNTER`, `PROTECT`, `DELIST` and `FOLLOW`, and with its own expiry. test/load.py runs the built server with 40 simultaneous acceptances, a race for the last room in a stock, and the largest swap that the limits allow. test/connections.py tries it with half-closed connections and with more than it has room for, and test/cost.py checks that no request, short of a swap or one that ends many offers, costs much more than listing a whole block. test/removal.py removes 40 workshops with 20,500 offers, which slow/removal.sh repeats with the largest offers, and test/full.py removes one while memory is full. test/tokens.py starts the server with odd tokens.
