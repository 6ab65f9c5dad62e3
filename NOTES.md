# Notes

## Open questions about the spec
- **What lies past the edge of the volume?** Nothing does, so a padded brick is cut off there, and
  its reply says which region it covers. No samples are made up.
- **Does a delivery go stale if its own share of a replaced brick came back the same?** It does. The
  spec says "those deliveries that used its samples", so old and new samples aren't compared.
- **Can a region be withdrawn before its new images exist?** No. Reimaging a region means replacing
  each of its bricks, and until a brick is replaced its old samples are served.
- **Can a border be wider than a brick?** No. A neighbor is one of the 26 adjacent bricks.
- **Who may upload?** The spec names no accounts, so anyone who can reach the port may do anything.
- **Should a list of suggestions be a plan?** It isn't: each brick is rated alone. On an empty
  volume the first eight lie at two corners and unlock nothing, where eight at one would unlock a
  brick. Rating each as if those before it had arrived would suit an uploader who sends a batch.
- **Who should give way when memory is short?** Deliveries that aren't being read can crowd out
  uploads, whose connections are then reset. A cap on the deliveries under way would protect the
  uploads, but a few stalled analysts could then hold up all the others for a minute at a time.
- **Should an upload repair a brick that's damaged on disk?** It can't: a repeat gets `OK` and
  changes nothing, and the next version has its connection reset, since the store reads a row to
  replace it. Repair would need the samples kept in files of their own.

## Rules that must always hold
1. I'm never served a padded brick before every brick that it touches has arrived, diagonals
   included, and I can have it as soon as they have.
2. The samples that I'm served are exactly those of the same region of the whole volume.
3. Replacing a brick marks every delivery that used its samples as stale, and no other.
4. A damaged brick is never accepted, and a retry never undoes a reimaging or marks anything stale.
5. Once I'm told that a brick is stored, it survives a crash or a power failure.
6. No ready brick is forgotten: it's offered for analysis until someone finishes it from its
   current samples.
7. The bricks that I'm told to send are missing, and no other would unlock more work.

## Other rules
- A server holds one volume. Its layout can change until the first brick arrives, and after that a
  start with another layout exits with 2.
- A new version of a brick is a replacement even if its samples are the same. The old samples aren't
  kept.
- Everyone who gets a padded brick between two replacements gets the same delivery id.
- The deliveries that one replacement marks join the `STALE` list in order of z, y and x.
- A delivery is recorded before it's sent, so one that was lost on the way can still go stale. On a
  full disk, the server still starts and answers lookups, but only bricks that already have a
  current delivery can be fetched.
- Each suggestion is rated as if it alone were sent next, and isn't reserved for whoever asked. Ties
  go to the brick whose neighborhood has the padded brick that's closest to ready, and then to the
  lowest z, y and x.
- `NEXT` offers bricks in order of z, y and x, and those whose lease has ended come last, in the
  order that they ended. Leases follow the machine's clock, and outlast a restart.
- If the server finds that it can't send a brick that `NEXT` has leased, the brick is offered again
  within 10 seconds. One that's lost unnoticed, as in a crash, waits for its lease to end.
- `NEXT` stops waiting, with `NONE`, at a shutdown or when the caller closes its sending side.
- `FETCH` takes no lease and ignores others' leases. `DONE` works for any current delivery, even
  after its lease has ended, and gets `ERR stale` for a stale one.
- A connection is closed after an hour between requests, a minute of silence inside one, or half an
  hour spent sending one.
