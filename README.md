# Quarry Slab Match Exchange

This is a TCP server where stone workshops swap slabs to get pieces whose veining matches.

The slabs of a quarry block are numbered in the order that they were sawn, so `onyx:3` is the third slab of the block called onyx. Neighbors share their veins, and an unbroken **run** such as `onyx:1-4` carries one pattern across a wall or a countertop. A run that has lost a slab no longer does.

So a workshop lists its slabs, protects the runs that must stay together, and trades offers and counteroffers with the others. The server refuses any swap that would break up a protected run. When a swap settles, its slabs move and every other offer for any of them ends in the same step, so no slab is traded twice.

## Running it and making a swap
Build the server, and start it on an empty folder with two workshops, each with a token to sign in by:

```sh
stet build
WORKSHOPS=ann:ann-example-token,bo:bo-example-token tmp/main --listen 127.0.0.1:7400 --data "$(mktemp -d)"
```

Once it says `listening on`, paste this into bash in another terminal. Its first three lines open a connection for each workshop, and the comments show the replies.

```bash
exec 3<>/dev/tcp/127.0.0.1/7400 4<>/dev/tcp/127.0.0.1/7400
ann() { echo "$*" >&3; dd bs=64k count=1 <&3 2>/dev/null; }
bo() { echo "$*" >&4; dd bs=64k count=1 <&4 2>/dev/null; }

ann HELLO ann-example-token                # OK ann
bo HELLO bo-example-token                  # OK bo
ann LIST onyx:1-4                          # OK
ann PROTECT onyx:1-3                       # OK
bo LIST jade:7-9                           # OK
bo OFFER ann jade:7-8 FOR onyx:1-2 3600    # ERR breaks_run that would break up a protected run
bo OFFER ann jade:7-8 FOR onyx:1-3 3600    # OK 1 1
ann COUNTER 1 1 onyx:1-3 FOR jade:7-9 3600 # OK 1 2
bo ACCEPT 1 1                              # ERR stale_terms those aren't the latest terms
bo ACCEPT 1 2                              # OK
bo STOCK bo                                # OK 3
                                           # SLAB onyx:1 bo protected onyx:1-3
                                           # SLAB onyx:2 bo protected onyx:1-3
                                           # SLAB onyx:3 bo protected onyx:1-3
```

Bo's first offer is refused, because it asks for only part of Ann's protected run. His second opens offer 1 at revision 1, for 3,600 seconds. Ann asks for one more slab in revision 2, and Bo accepts that. Any client that sends lines, such as `nc`, works as well.

## The protocol
A request is one line of words, and requests are answered in order. The reply is `OK …` or `ERR code explanation`, and src/refusal.stet lists every code. A listing is `OK n` followed by n lines.

- A **name**, of a workshop or a block, is 1 to 32 of `a-z`, `0-9` and `-`.
- A **slab** is a block and a number from 1 to 999.
- A **run** is one slab, a range such as `onyx:3-5`, or parts joined by `+` in any order, such as `onyx:3+onyx:4-5`. It's refused if it has a gap or comes from two blocks.
- **Lots** are runs that needn't match each other, with commas between them, such as `onyx:3-5,jade:1`.

| Request | What it does | Reply |
|-|-|-|
| `HELLO token` | Signs in. This comes first | `OK workshop` |
| `LIST run` | Adds slabs to your stock | `OK` |
| `DELIST run` | Takes them off the exchange, and ends the offers that name them | `OK` |
| `PROTECT run`, `UNPROTECT run` | Marks a run that must stay together, or lifts that | `OK` |
| `OFFER workshop lots FOR lots seconds` | Offers your lots for theirs, for that long | `OK offer revision` |
| `LINK workshop lots FOR lots AND workshop lots FOR lots … seconds` | Opens two to eight linked offers, each to a different workshop | `OK offer,offer,…` |
| `COUNTER offer revision lots FOR lots seconds` | Replaces the latest terms and their deadline, with your own lots first | `OK offer revision` |
| `ACCEPT offer revision` | Settles the latest terms, if the other workshop wrote them | `OK`, or in a link `OK waiting` |
| `WITHDRAW offer` | Ends a negotiation | `OK` |
| `WORKSHOPS` | Lists the workshops | `WORKSHOP` lines |
| `BLOCK block` | Lists a block's slabs, so you can see who has the neighbors of yours | `SLAB` lines |
| `STOCK workshop [slab]` | Lists up to 1,000 of a workshop's slabs, after that one | `SLAB` lines |
| `OFFERS [offer]` | Lists up to 100 of your open offers, after that one | `OFFER` lines |
| `SHOW offer` | Lists one of your offers, and how it ended if it has | `OFFER` and `ENDED` lines |
| `SHOWLINK offer` | Lists all of the offers of that one's link, as `SHOW` would, if you made it | `OFFER` and `ENDED` lines |
| `CONFLICTS offer [after]` | Lists up to 100 of your other open offers that would end if that one settled, after the number `after` | `OFFER` lines |
| `FOLLOW number` | Sends your events after that number, and then each new one | `OK latest-number` |

These are the other lines that the server sends. `BYE` says why it's closing the connection.

    WORKSHOP name
    SLAB slab holder [protected run]
    OFFER offer revision writer lots FOR workshop lots UNTIL 2027-01-06T12:00:00.000Z [LINKED | AGREED]
    ENDED offer settled | expired | withdrawn workshop | slab_traded | slab_delisted | workshop_removed | link_broken
    EVENT number OFFER … | ENDED …
    BYE idle | full | line_too_long | shutting_down | unavailable

NOTES.md has the limits on sizes, offers and connections, and the finer rules.

### Catching up
Each workshop's events are numbered from 1. After a reconnect, send `FOLLOW` with the last number that you handled, or 0. Events arrive between replies, never inside one, and include your own offers and acceptances. If you close your sending side, the connection ends once you've caught up.

### Failures
`OK` means that the change is on disk. After `ERR unsure` or no reply, as when a command can't read the disk and its connection is reset, the change may have been saved, so look at your events or stock before you repeat it. `ERR unavailable` means that the store is failing and your request did nothing. Any other `ERR` changed nothing either, except that `ERR expired` and `ERR withdrawn` may record an expiry that was due.

Once anyone gets `ERR unsure`, a restart might still find that change on the disk. So every workshop's listings and new `FOLLOW` requests get `ERR unavailable` until the disk recovers or the server restarts, and their connections stay open. Until one is answered, don't cut or promise the slabs. Whether you're then shown the change as made or not, that's final. A disk that only refuses changes, as a full one does, stops no reading. This safeguard has three limits:
- A connection that's already following stays so, and isn't told of the doubt. That no event has come doesn't mean that the change wasn't made.
- A request that has had no reply may still be being saved, so a listing on another connection can be from before it.
- If the disk fails as the server records an expiry by itself, nobody gets `ERR unsure`, and the overdue offer is listed until that's saved.

### Linked offers
A **link** is a set of offers that settle together or not at all. Here Ann holds `wall:3-4` and `spare:1-9`, and needs both Bo's `wall:1-2` and Cy's `wall:5-6`, or neither. The deadlines are left out.

    ann> LINK bo spare:1-2 FOR wall:1-2 AND cy spare:3-4 FOR wall:5-6 3600
         OK 1,2
    bo>  ACCEPT 1 1
         OK waiting
    cy>  COUNTER 2 1 wall:5-6 FOR spare:3-5 3600
         OK 2 2
    ann> SHOWLINK 1
         OK 2
         OFFER 1 1 ann spare:1-2 FOR bo wall:1-2 UNTIL … AGREED
         OFFER 2 2 cy wall:5-6 FOR ann spare:3-5 UNTIL … LINKED
    ann> ACCEPT 2 2
         OK

Each offer is a negotiation between the link's **maker** and one workshop. Its line ends with `AGREED` while its acceptance is waiting, and otherwise with `LINKED`. Agreeing moves and reserves nothing, and a counteroffer from either party cancels it.

The last acceptance settles every swap in one step. It gets `ERR link_blocked` instead if another of the offers would now break up a protected run, or if the link as a whole would take a workshop's stock past the limit. When one offer ends unsettled, they all do, and those with no reason of their own end as `link_broken`.

An offer's latest terms **bind** the maker if it wrote them or they're `AGREED`. The maker's `COUNTER` or `ACCEPT` gets `ERR repeated_slab` for a slab that's in another of the link's offers whose terms bind it. So if Bo and Cy both counter for the same slab, Ann may accept either, but has to counter the other without it. Nobody else is refused for this.

### Asking what a swap would end
The answer to `CONFLICTS` is a **warning**. It lists your other open offers that would lose a slab, or whose link would break, if an offer settled on its latest terms. Had Di offered Ann `opal:1` for `spare:4` just after that `LINK`, as offer 3, Ann's `CONFLICTS 3` would have listed offers 1 and 2, and her `CONFLICTS 1` offer 3.

Either party may ask, whether or not the offer could settle just now. A linked offer settles along with its link, so that link's own offers aren't listed. An offer that has ended gets `OK 0`. A later offer or counteroffer can change the answer.

A warning goes by your own offers alone, so it can be incomplete if you're in a link that another workshop made. It misses an offer of yours that would end only through the slabs of that link's other offers, and it misses your offer in that link if that would end only because one of the others loses a slab.

So the first line of every page is `OK n partial` exactly when the offer is open and you have two or more open offers, at least one of them in another workshop's link. Such a warning may well be complete, but saying whether it is would reveal that link's other terms.

### What other workshops can learn
A negotiation's terms, deadlines and events are sent only to its two workshops. Any other can still learn this much:
- All stock is public, so it can see which slabs changed hands, and between whom.
- Offers are numbered from 1 across the exchange, so the gaps between its own numbers count the offers that others opened.
- `too_many_offers` can show that another workshop is in 1,000 open negotiations. By making offers until it's refused, it can count them exactly when they're within 50 of that.
- Nothing hides how long a reply takes. `SHOW` takes some microseconds longer to refuse someone else's offer if it has ended and was large.

A workshop in someone else's link isn't told the terms, workshops or endings of the other offers, but it can also learn this much:
- It knows that its offer is linked, and the numbers of its other offers may narrow down to how many.
- When it accepts, the reply shows whether the rest are all agreed, and if so whether the link is blocked. Stock and protection are public, so it may guess what's in the way.
- It's told when the link breaks, but not why. It may guess that too, from a slab that was traded or delisted just then, a removal or a deadline.

## For the operator
### Settings
`--listen HOST:PORT` says where workshops connect, and `--data DIR` names the data's folder, which is `data` by default. The connection isn't encrypted, so put a TLS proxy in front of it on any network that you don't trust. Two environment variables are read at startup, and a bad one is refused before the data is opened:
- `WORKSHOPS` gives each workshop its token, and there's no other sign-up. It's either `name:token` pairs with commas between them, or a JSON object from token to name, such as `{"ann-example-token":"ann"}`. Only the JSON form can hold a token with a comma or a quote. A token is one word of up to 8,186 bytes, so that it fits in a `HELLO` line. Make each from 16 random bytes, as `openssl rand -hex 16` does.
- `REMOVED` confirms removals. It's names with commas between them and no spaces, or none if it's unset or empty. A name can't be in both settings.

| Exit code | Why the server stopped |
|-|-|
| 2 | A setting is bad, or a removal isn't confirmed |
| 3 | Another server is using the data |
| 4 | The data is damaged |
| 1 | Anything else failed, as when the port is busy or a removal can't be saved |

### Removing a workshop
Restart without it in `WORKSHOPS`, and with its name in `REMOVED`, as in `REMOVED=cy,di`. Before anyone is served, each of its open negotiations ends as `workshop_removed`, or as `expired` if its deadline has passed, and any link that one is in ends with it. They stay ended, even if that start then fails. The workshop keeps its slabs, protection and events, and finds them if you put it back.

If an open negotiation, even an overdue one, has a party that's in neither setting, the server names each such workshop, ends nothing and exits. Correct `WORKSHOPS`, or add the name to `REMOVED`.

A workshop with no open negotiation needs no confirming, and naming it does no harm, so later starts don't need `REMOVED`. But a slip that only leaves out such workshops isn't noticed. The server starts, and they can't sign in.

### Freeing a workshop's slabs
The first workshop to list a slab holds it, even once it's removed. Nothing checks that against the yard, and you have no command to settle a dispute. To free a removed workshop's slabs:
1. Restart with it back in `WORKSHOPS`, under a new token that only you know, and not in `REMOVED`.
2. Sign in with that token, find its slabs with `STOCK`, and `DELIST` them, each protected run as a whole. That also ends any offer that it was sent meanwhile.
3. Restart without it.

### Replacing a stolen token
A new token shuts the thief out, but ends no offer. To do both:
1. Remove the workshop, and wait for `listening on`. That ends all of its open negotiations, the honest ones too.
2. Restart with it back under the same name, with a new token, and no longer in `REMOVED`.
3. Have it check `FOLLOW 0` and its `STOCK`. The thief's swaps, and any changes to its stock or protection, aren't undone.

### Mending a failing disk
After an `ERR unsure`, mend the disk, and the server goes on by itself without that change. If you restart it first, the change may turn out to be saved. Either way, the workshops can then look and see which.

### Restoring a backup
The server can't tell that an older backup was restored, and nothing tells the clients. All that happened since the backup is lost, even confirmed swaps. Offers that have ended since may be open again, and the lost numbers of offers, revisions and events are given out again. So a repeated `ACCEPT` can settle different terms, and `FOLLOW` can skip events. Before you let the workshops back in, tell each of them to:
- forget every offer, revision and event number that it has, and repeat no request from before the restore
- start over from `FOLLOW 0`
- check its `STOCK` and `OFFERS`, and withdraw any offer that it no longer means

If you ended a thief's offers since the backup, make the first start with that workshop removed, to end them again. Any other workshop that you removed since needs confirming again if it has open negotiations in the backup.

### Limits to plan for
- **History is kept for good,** and one workshop's largest offers can add about 0.8 GB a day. Once the disk is full, nobody can accept or withdraw, and a workshop that has open offers can't be removed.
- **One settlement can be large.** It can end about 72,000 offers, among 144 workshops. With the largest terms, that took 9 seconds while other requests waited, and memory peaked at 2.8 GB. With 2 GB it fails: the last `ACCEPT` has its connection reset, and the link stays open. It settled with 4 GB.
- **Others can fill a workshop's room for offers.** Once twenty have each made it 50, its own offers get `ERR too_many_offers` until some of those end.
- **An older build refuses the data once it has a link.** This build opens older data.

## What's proved and what's only tested
`stet prove --thorough` checks the proofs, and `stet test --thorough --scripts` runs the tests. The proofs are about what the server decides and saves, and hold for every input, taking the store library at its word. Nothing is proved of a request that panics, or of data that this server didn't write.

These rules are proved, as far as each says:
- **No slab is traded twice.** A swap only settles if each side holds its slabs. It moves just those, and ends just the other offers that share one and the rest of their links.
- **A protected run is never broken up,** and only its holder can lift the protection.
- **What's taken as a run is one,** with no gap and from one block. That a real run is never refused is only tested.
- **A swap needs both workshops' consent.** An offer only settles before its deadline, on its latest terms, once the workshop that they were put to has accepted them. Nobody can otherwise take a workshop's slab, write terms in its name or agree for it.
- **A link settles whole or not at all.** No slab is in two of its offers whose terms bind its maker, and another workshop's counteroffer never brings `repeated_slab` on an answer that the maker could have given before.
- **A command succeeds exactly when the rules allow it,** and records what was asked. Which negotiations count toward a quota, and that a `LINK` only gets `too_many_offers` when one is full, are only tested. So is refusing an offer to an unknown workshop or with an empty side, and a link with the wrong number of parts or one workshop twice.
- **An ending is final, and has the right reason,** even if the clock is set back. That an expiry does get recorded once it's due, and that `ERR expired` is only sent once that's on disk, are only tested.
- **No command raises a workshop's stock past 100,000 slabs,** as the store's index counts them.
- **Both parties get one event for each change to a negotiation,** and nobody else gets any. Events are never changed, and are read in order with none skipped. Their order within one step, that it reveals nothing, and sending each to a follower once are only tested.
- **No reply tells a workshop more of others' negotiations** than "What other workshops can learn" says. That proof leaves out timing, `OFFERS` and `FOLLOW`. `OFFERS` is proved to list none but the caller's own offers, and the reply to `FOLLOW` is only tested.
- **A warning is true.** Each offer in it would end, and one that shares a slab with the offer that was asked about is always in it, unless they're in the same link. It misses nothing unless it's partial, its pages skip nothing, and asking changes nothing. Writing `partial` on the reply, the size of a page and which requests are refused are only tested.
- **A removal ends just the negotiations of confirmed workshops, and the rest of their links.** No command then opens another with a removed workshop, or moves a slab to or from it. That a start reads `REMOVED`, and either saves all of those endings before it serves anyone or exits, is only tested.

All the rest is only tested, including these:
- The server reads a request, runs it as the right command for the right workshop at the right time, and writes the outcome in its reply, such as `OK` or `OK waiting`. Its listings are complete.
- Simultaneous requests take effect one at a time, a refused request's edits are discarded, and a swap or a link survives a crash whole or not at all. These rest on the store.
- Nothing is listed while a change may or may not have been saved, and a restart agrees with what's listed afterward. This rests on the store refusing every change, even an empty one, until it has removed the failed one from the disk.
- The server only starts if every token can sign in, and it keeps the limits on connections and on the pace of offers.
