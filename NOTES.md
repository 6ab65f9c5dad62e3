# Notes

## Rules that must always hold
1. I'm never served a padded brick before every brick that it touches has arrived, diagonals
   included, and I can have it as soon as they have, unless one of them is withdrawn.
2. The samples that I'm served are exactly those of the same region of the whole volume.
3. Replacing or withdrawing a brick marks every delivery that used its samples as stale, and no
   other. So no current delivery ever has a replaced or withdrawn sample.
4. A brick that's damaged on its way to the server is never accepted.
5. No retry undoes a reimaging, marks anything stale, withdraws new images or brings back withdrawn
   ones. The exception is an `auto` upload whose samples still count as new, as README.md warns.
6. An upload, a withdrawal or a restoring happens whole or not at all, and once I'm told that it has
   happened, it survives a crash or a power failure.
7. Restoring one withdrawal never lifts another's hold.
8. No ready brick is forgotten: it's offered for analysis until someone finishes it from its
   current samples. One that's ready again after a withdrawal is offered even if it was done before.
9. The bricks that I'm told to send are missing or withdrawn, and no other would unlock more work.
10. An upload with `auto` never replaces a brick that has arrived and isn't withdrawn, and never
    makes a delivery stale. So when several senders race with different new images of one missing or
    withdrawn brick, just one gets `OK`, and its samples are the ones stored.
11. While the server runs, a passing disk fault never leaves a brick leased to a caller that the
    server knows didn't get it. Taking that offer back never ends anyone else's lease, or offers a
    brick that's done or not ready.
12. Samples that are damaged on disk never cost me a reply or my connection.

## Other rules
- A server holds one volume. Its layout can change until the first brick arrives, and after that a
  start with another layout exits with 2, even if every brick is withdrawn.
- A border is at most a brick wide, so a neighbor is one of the 26 adjacent bricks.
- A new version of a brick is a replacement even if its samples are the same. The old samples aren't
  kept, and a delivery goes stale even if its own share of the brick is unchanged.
- Everyone who gets a padded brick gets the same delivery id, until that delivery goes stale.
- The deliveries that one replacement or withdrawal marks join the `STALE` list together, in order
  of z, y and x.
- A delivery is recorded before its samples are read, so that no replacement can miss it. So a
  `FETCH` or a `NEXT` that fails on damaged samples, gets `ERR busy` or is lost on the way still
  records its delivery, which counts in `STATUS` and can go stale.
- On a full disk, the server still starts and answers lookups, but only bricks that already have a
  current delivery can be fetched. `ERR down` may outlast a full disk by about a second, since
  that's how often the store looks for room.
- Suggestions are rated singly, each as if it alone were sent next, and aren't reserved for whoever
  asked. Ties go to the brick whose neighborhood has the padded brick that's closest to ready, and
  then to the lowest z, y and x.
- `NEXT` offers bricks in order of z, y and x, and those whose lease has ended come last, in the
  order that they ended. Leases follow the machine's clock, and outlast a restart.
- If the server finds that it can't send a brick that `NEXT` has leased, the brick is offered again
  within 10 seconds, or after a disk fault, within 10 seconds of the server's being able to save
  again. If the server stops before it can save, the brick may wait out its lease. So does one
  that's lost unnoticed, as in a crash.
- A caller who is waiting in `NEXT` gets a brick up to a second after it's back from a lease.
- `NEXT` stops waiting, with `NONE`, at a shutdown or when the caller closes its sending side.
- `FETCH` takes no lease and ignores others' leases. `DONE` works for any current delivery, even
  after its lease has ended.
- A connection is closed after an hour between requests, a minute of silence inside one, or half an
  hour spent sending one.
