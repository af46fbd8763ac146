# Reviews

## 2027-01-07, of 4ae6c7f
**No bug found.** All of this was tried on the built server, over TCP:
- 120,000 random requests, with restarts and removals, compared with a model that the reviewer wrote. Every reply and event matched, as did the final stock, and each of 9,531 warnings came true.
- 24 clients and 8 followers at once, with deadlines of a second, through 36 kills and restarts. No confirmed swap or event was lost, no slab was traded twice, and no link settled in part.
- Odd numbers, lines, `LINK` parts and tokens, half a line, a stranger, a client that never reads, and the edges of the limits on stock, offers, pace, connections and pages.
- Full memory, 48,000 offers that expired while the server was down, and the largest settlement with the longest names, which took 8 seconds.
- Data files cut short, changed, removed, replaced while in use and opened twice through a link. The server kept its data or refused to go on, except that after a kill it dropped a last write that had been cut short, and logged that. A full disk wasn't tried.

### For the owner to decide
README.md or NOTES.md names each of these gaps. They could hurt a user, so each was tried. Ann holds `spare:1-9`, Bo `wall:1-2` and `jade:1-4`, and Cy `wall:5-6`.

1. **In someone else's link, `CONFLICTS` can say `OK 0` for a swap that ends my offer.** Ann sends `LINK bo spare:1 FOR wall:1-2 AND cy spare:2 FOR wall:5-6 3600`, and Bo `OFFER ann jade:1 FOR spare:2 3600`, which is offer 3. Bo's `CONFLICTS 3` and `CONFLICTS 1` both get `OK 0`. Yet settling 3 ends his offer 1 as `link_broken`, and settling the link ends his offer 3 as `slab_traded`. Nothing in the reply says that it may be incomplete. The ticket's three rules hold, and a full answer would break rule 13. This is the open question in NOTES.md.
2. **A misspelled name in `WORKSHOPS` ends that workshop's negotiations for good, even if the start then fails.** With that link open, a start with `anne` for `ann`, on a port that was in use, exited with 1. Its log didn't mention any offer. After a correct start, both offers had ended as `workshop_removed`.
3. **Whoever lists a slab first keeps it, even once removed.** Di sends `LIST wall:3-4`, which are really Ann's. Ann's `LIST wall:3-4` gets `ERR already_listed`, and still does after Di is removed. The operator has no command to free them.
4. **After a backup is restored, a repeated `ACCEPT` can settle other terms.** Bo accepts offer 1, of `spare:1-9` for `jade:1`. After a restore from before that, Ann's offer of `spare:1` for `jade:1-4` gets the same number, and Bo's repeated `ACCEPT 1 1` settles it.
5. **Others can use up all of a workshop's room for offers.** Once twenty have each made Ann 50 offers, her own `OFFER` to Bo gets `ERR too_many_offers`.
6. **The largest link can't settle on a small machine.** With `STET_MEMORY=2G`, each try of the `ACCEPT` that would end 71,872 of the largest offers had its connection reset after about 2.5 seconds, and left the link open. It settled with `4G`.

## 2027-01-07, of 453d675
**No bug found.** This looked where the review above didn't. All but the clock was tried on the built server, over TCP:
- A disk that refuses writes or syncs, by a limit on file size and by injected `ENOSPC` and `EIO`, though no real disk was filled. Reads went on, and writes resumed once it was mended. Requests that raced a failing sync were never told that the lost change had happened.
- A history of 659,000 offers and 2.6 million events, with 256 MB of memory and names that begin with one another, through 29 kills and shutdowns under load. Every confirmed offer and withdrawal was in both parties' events once, no number was skipped or reused, and each start took under 0.2 seconds.
- Data from the builds at cf65982 and 594181c, opened by this one and then by them again. Nothing was lost, and they refused it once it had a link. The first also refuses a `workshop_removed` ending.
- The largest settlement on a shared core, which took 16 seconds, and with a shutdown at three moments. It happened whole or not at all, as its reply said.
- 3,200 followers, 300,000 requests sent without waiting, lines that arrive in pieces, and floods from 30 connections of one workshop. The worst flood delayed another's change by 0.4 seconds, and a new sign-in by 4.5. Half a line gets `BYE idle` after 30 seconds, even from a follower.
- 45,000 deadlines at once, which were all recorded within 4 seconds, and, in a scenario test, a clock that jumps forward and back.
- 19 odd forms of `WORKSHOPS`. No log showed a token. Gap 2 above also follows from a `;` in place of `,`, or from JSON with names and tokens the wrong way round: the server starts, and ends the negotiations of those that it takes for removed.

### For the owner to decide
Both follow from rules in NOTES.md or README.md, and could hurt a user. Ann holds just `spare:1-2`, Bo `wall:1-2` and Cy `wall:5-6`.

7. **Two counteroffers can leave a link's maker unable to answer either.** Ann sends `LINK bo spare:1 FOR wall:1-2 AND cy spare:2 FOR wall:5-6 3600`, and Bo and Cy each counter for `spare:1-2`. Every `ACCEPT` or `COUNTER` that Ann can then send gets `ERR repeated_slab`, even one with her first terms, since each of her slabs is in the other offer. She has to give up the link, wait for one of them to counter again, or first counter with some other slab, which that workshop could then agree to.
8. **After `ERR unsure`, looking can show no swap, though one appears at the next restart.** Ann offers `spare:1` for `wall:1`. While the disk fails both syncs and truncations, Bo's `ACCEPT 1 1` gets `ERR unsure`. He looks, as README.md tells him to, and 20 seconds later `SHOW 1`, his stock and his events all say that the offer is still open. His `WITHDRAW 1` gets `ERR unavailable`. After a restart on a sound disk, the offer has settled. Nothing tells him that what he sees isn't final while changes are being refused.
