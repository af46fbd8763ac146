# Quarry Slab Match Exchange

A TCP server where stone workshops list slabs, protect vein-matched runs, and negotiate swaps. When a swap settles, its slabs move and every other offer for any of them is withdrawn, in one saved step.

## Running it

    stet build
    ANN=$(openssl rand -hex 16) BO=$(openssl rand -hex 16)
    echo "ann's token is $ANN, and bo's is $BO"
    WORKSHOPS=ann:$ANN,bo:$BO tmp/main --listen 127.0.0.1:7400 --data data

`WORKSHOPS` names each workshop and its token, and is read at startup. The connection isn't encrypted, so put a TLS proxy in front of it on any network that you don't trust.

Connect with any line-based client, such as `nc 127.0.0.1 7400`. Here Ann and Bo each have a connection, and send their own tokens in place of `$ANN` and `$BO`:

    ann> HELLO $ANN                              OK ann
    bo>  HELLO $BO                               OK bo
    ann> LIST onyx:1-4                           OK
    ann> PROTECT onyx:1-3                        OK
    bo>  LIST jade:7-9                           OK
    bo>  OFFER ann jade:7-9 FOR onyx:1-2 3600    ERR breaks_run that would break up a protected run
    bo>  OFFER ann jade:7+jade:9 FOR onyx:4 3600 ERR gap the slabs of a run have to be consecutive
    bo>  OFFER ann jade:7-8 FOR onyx:1-3 3600    OK 1 1
    bo>  OFFER ann jade:9 FOR onyx:4 3600        OK 2 1
    ann> COUNTER 1 1 onyx:1-3 FOR jade:7-9 3600  OK 1 2
    bo>  ACCEPT 1 1                              ERR stale_terms those aren't the latest terms
    bo>  ACCEPT 1 2                              OK
    ann> FOLLOW 3                                OK 5
                                                 EVENT 4 ENDED 1 settled
                                                 EVENT 5 ENDED 2 slab_traded

## The protocol
A request is one line of words, and requests are answered in order. The reply is `OK …` or `ERR code explanation` (src/refusal.stet lists the refusals), and a listing is `OK n` followed by n lines.

- A **name**, of a workshop or a block, is 1 to 32 of `a-z`, `0-9` and `-`.
- A **slab** is a block and its place in the sawing order, from 1 to 999: `onyx:3`.
- A **run** is one slab, a range such as `onyx:3-5`, or parts joined by `+` in any order, such as `onyx:3+onyx:4-5`. It's refused if it has a gap or comes from two blocks.
- **Lots** are runs that needn't match each other, with commas between them: `onyx:3-5,jade:1`.

| Request | What it does | Reply |
|-|-|-|
| `HELLO token` | Signs in. This comes first | `OK workshop` |
| `LIST run` | Adds slabs to your stock | `OK` |
| `DELIST run` | Takes them off the exchange, and ends the offers that name them | `OK` |
| `PROTECT run`, `UNPROTECT run` | Marks a run that must stay together, or lifts that | `OK` |
| `OFFER workshop lots FOR lots seconds` | Offers your lots for theirs, for that long | `OK offer revision` |
| `COUNTER offer revision lots FOR lots seconds` | Replaces the latest terms, with your own lots first | `OK offer revision` |
| `ACCEPT offer revision` | Settles the latest terms, if the other workshop wrote them | `OK` |
| `WITHDRAW offer` | Ends a negotiation | `OK` |
| `WORKSHOPS` | Lists the workshops | `WORKSHOP` lines |
| `BLOCK block` | Lists a block's slabs, so you can see who has the neighbors of yours | `SLAB` lines |
| `STOCK workshop [slab]` | Lists up to 1,000 of a workshop's slabs, after that one | `SLAB` lines |
| `OFFERS [offer]` | Lists up to 100 of your open offers, after that one | `OFFER` lines |
| `SHOW offer` | Lists one of your offers, and how it ended if it has | `OFFER` and `ENDED` lines |
| `FOLLOW number` | Sends your events after that number, and then each new one | `OK latest-number` |

    WORKSHOP name
    SLAB slab holder [protected run]
    OFFER offer revision writer lots FOR workshop lots UNTIL 2027-01-06T12:00:00.000Z
    ENDED offer settled | expired | withdrawn workshop | slab_traded | slab_delisted
    EVENT number OFFER … | ENDED …
    BYE idle | full | line_too_long | shutting_down | unavailable

**Catching up.** Each workshop's events are numbered from 1 and kept for good. After a reconnect, send `FOLLOW` with the last number that you handled, or 0. Events arrive between replies, never inside one, and include your own offers and acceptances.

**Failures.** `OK` means that the change is on disk. `ERR unavailable` means that the store failed and nothing changed. After `ERR unsure` or no reply, the change may have been saved, so look at your events or stock before you repeat it. Any other `ERR` changed nothing.

## What's proved
These hold for every input, taking the store library at its word.
- An acceptance succeeds exactly when the offer is open and in time, the terms are the latest and were put to the caller, and each side holds its slabs and can give them without breaking up a protected run.
- Settling gives each side all of the other's slabs and moves no other slab. It ends that offer and every open offer that shares a slab with it, and leaves the other offers as they were.
- In every saved state, one workshop holds all of each protected run, and each side of an open offer holds the slabs that it would give. So a slab that has been traded away is in no open offer.
- No command but `ACCEPT` takes or delists another workshop's slab, or changes its protection.
- An offer or a counteroffer records the lots that were proposed, with the caller as their writer, and a counteroffer gets a higher revision.
- Parts that are taken as a run are together just the slabs of one unbroken range of one block. That a real run is never refused is only tested.

## What's only tested
Signing in, reading requests and writing replies, that each request calls the right function for the right workshop, working out deadlines and recording expiries, the event feed, the privacy of offers, and the quotas. So is what rests on the store: that simultaneous requests take effect one at a time, and that a swap survives a crash whole or not at all.

The tests compare random trading with a plain model, and run the real main through races, power failures and a failing disk. test/load.py runs the built server with 40 simultaneous acceptances and the largest swap that the limits allow.
