// Why a request was refused. The client is sent the case's name. Nothing has changed, except that a
// FETCH or a NEXT that gets `busy` may have recorded its delivery.

pub type Rejection =
  | outside    // The volume has no such brick.
  | size       // The upload isn't the size of that brick, or the box has too many bricks.
  | checksum   // The upload doesn't match its checksum.
  | conflict   // The upload is neither the next version nor a repeat, or the name has another box.
  | withdrawn  // The upload is a repeat of a brick that's withdrawn.
  | waiting    // The brick, or a neighbor that it touches, hasn't arrived or is withdrawn.
  | unknown    // There's no such delivery or withdrawal.
  | stale      // A brick that the delivery used has been replaced or withdrawn.
  | busy       // The server has too much to do just now.
