# Notes

## Open questions about the spec
- **Who may join?** The spec only says that workshops identify themselves. Here the operator gives each one a token, and there's no sign-up.
- **Who says that a slab is really yours?** A block's name and a slab's number identify one slab across the whole exchange, and it belongs to the first workshop that lists it. Nothing checks that against the yard, and the operator has no command to settle a dispute.
- **Does protection follow a run to its new owner?** Here it does, and the new owner may lift it.
- **What if a run is protected after an offer for part of it was made?** Here the offer stays open, so that it can be countered, but it can't be accepted while the run is protected.

## Rules that must always hold
1. **No slab is traded twice.** I only give a slab that I hold at that moment, however many acceptances arrive at once.
2. **A swap happens whole or not at all.** Each of us gets exactly the agreed slabs, no other slab moves, and a swap that was confirmed survives a crash.
3. **My protected run is never broken up.**
4. **What's offered to me as a run is one:** slabs of one block, with no gap.
5. **I'm only bound by terms that I agreed to.** Only the latest terms can be accepted, by the workshop that they were put to, before they expire and unless they were withdrawn.
6. **When a swap settles, every other offer for any of its slabs is withdrawn** in the same step, and no other offer is.
7. **I miss nothing by being offline.** I can read all that happened in my negotiations, in order, and nothing of anyone else's.
