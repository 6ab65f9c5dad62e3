# Notes

## Open questions about the spec
- Should a change work the instant that a full disk has room? The store looks for room about once a
  second, so uploads and `NEXT` can get `ERR down` for that much longer. That's left as it is, since
  hiding it would delay every refusal on a disk that's still full.
- Should a `FETCH` or a `NEXT` that fails on damaged samples record no delivery? The ticket wants a
  failed upload to leave the brick's deliveries unchanged, and "likewise" any request. These two
  change none that exists, but still record a new one, since that comes before the reading so that
  no replacement can miss it. It counts in `STATUS`, and can later show up in `STALE`.

## Rules that must always hold
1. I'm never served a padded brick before every brick that it touches has arrived, diagonals
   included, and I can have it as soon as they have, unless one of them is withdrawn.
2. The samples that I'm served are exactly those of the same region of the whole volume.
3. Replacing a brick marks every delivery that used its samples as stale, and no other.
4. A damaged brick is never accepted, and a retry never undoes a reimaging or marks anything stale.
5. Once I'm told that a brick is stored, it survives a crash or a power failure.
6. No ready brick is forgotten: it's offered for analysis until someone finishes it from its
   current samples. One that's ready again after a withdrawal is offered even if it was done before.
7. The bricks that I'm told to send are missing or withdrawn, and no other would unlock more work.
8. No current delivery ever has a withdrawn sample, and a withdrawal marks no delivery that used
   none of its bricks.
9. A withdrawal or a restoring happens whole or not at all, and once confirmed it survives a crash.
10. No retry withdraws new images or brings back withdrawn ones, and restoring one withdrawal never
    lifts another's hold.
11. An upload with `auto` never replaces a brick that has arrived and isn't withdrawn, and never
    makes a delivery stale.
12. When several senders use `auto` at once, each with different new images of one missing or
    withdrawn brick, just one gets `OK`, and its samples are the ones stored.
13. While the server runs, a passing disk fault never leaves a brick leased to a caller that the
    server knows didn't get it.
14. Taking back an unsent offer never ends anyone else's lease, or offers a brick that's done or not
    ready.
15. Damaged samples never cost me a reply or my connection.

## Other rules
- A server holds one volume. Its layout can change until the first brick arrives, and after that a
  start with another layout exits with 2, even if every brick is withdrawn.
- Padding is cut off at the volume's edge, so no samples are made up.
- A border is at most a brick wide, so a neighbor is one of the 26 adjacent bricks.
- There's no sign-in. Anyone who can reach the port may do anything.
- A new version of a brick is a replacement even if its samples are the same. The old samples aren't
  kept, and a delivery goes stale even if its own share of the brick is unchanged.
- `auto` stands for version 1 of a brick that has never arrived, for the next version of a withdrawn
  one that has never had those samples, and otherwise for the present version.
- Samples are new to a brick unless they've been stored for it, with a number or with `auto`. Those
  that were only refused are still new, and so are those that a build from before `auto` replaced.
- Everyone who gets a padded brick gets the same delivery id, until that delivery goes stale.
- The deliveries that one replacement or withdrawal marks join the `STALE` list together, in order
  of z, y and x.
- A delivery is recorded before it's sent, so one that was lost on the way can still go stale. On a
  full disk, the server still starts and answers lookups, but only bricks that already have a
  current delivery can be fetched.
- Deliveries aren't capped, so those that aren't being read can crowd out uploads.
- Suggestions are rated singly, each as if it alone were sent next, and aren't reserved for whoever
  asked. Ties go to the brick whose neighborhood has the padded brick that's closest to ready, and
  then to the lowest z, y and x.
- `NEXT` offers bricks in order of z, y and x, and those whose lease has ended come last, in the
  order that they ended. Leases follow the machine's clock, and outlast a restart.
- If the server finds that it can't send a brick that `NEXT` has leased, the brick is offered again
  within 10 seconds, or after a disk fault, within 10 seconds of the server's being able to save
  again. If the server stops before it can save, the brick may wait out its lease. So does one
  that's lost unnoticed, as in a crash.
- A caller who is waiting in `NEXT` gets a brick up to a second after it's back from a lease.
- `NEXT` stops waiting, with `NONE`, at a shutdown or when the caller closes its sending side.
- `FETCH` takes no lease and ignores others' leases. `DONE` works for any current delivery, even
  after its lease has ended, and gets `ERR stale` for a stale one.
- A connection is closed after an hour between requests, a minute of silence inside one, or half an
  hour spent sending one.
- A withdrawal covers the bricks in its box that had arrived when it was made, even those that were
  already withdrawn. It never holds one that arrives later, and its name is used up even if it
  covers none.
- A hold ends when its withdrawal is restored or the brick's next version is uploaded. The brick is
  withdrawn until its last hold ends, and meanwhile a repeat of its upload gets `ERR withdrawn`.
- A bad name, or corners the wrong way around, closes the connection like any other `ERR syntax`.
  A coordinate over 1,048,576 is `ERR syntax` and not `ERR outside`, as in the other requests.
