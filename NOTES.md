# Notes

## Open questions about the spec
- **What lies past the edge of the volume?** Nothing does, so a padded brick is cut off there, and
  its reply says which region it covers. No samples are made up.
- **Does a delivery go stale if its own share of a replaced brick came back the same?** It does. The
  spec says "those deliveries that used its samples", so old and new samples aren't compared.
- **Can a region be withdrawn before its new images exist?** No. Reimaging a region means replacing
  each of its bricks, and until a brick is replaced its old samples are served.
- **Can a border be wider than a brick?** No. A neighbor is one of the 26 adjacent bricks.
- **Who may upload?** The spec names no accounts, so anyone who can reach the port may do anything.

## Rules that must always hold
1. I'm never served a padded brick before every brick that it touches has arrived, diagonals
   included, and I can have it as soon as they have.
2. The samples that I'm served are exactly those of the same region of the whole volume.
3. Replacing a brick marks every delivery that used its samples as stale, and no other.
4. A damaged brick is never accepted, and a retry never undoes a reimaging or marks anything stale.
5. Once I'm told that a brick is stored, it survives a crash or a power failure.
6. No ready brick is forgotten: it's offered for analysis until someone finishes it from its
   current samples.
7. The bricks that I'm told to send are missing, and no other would unlock more work.
