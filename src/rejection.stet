// Why a request was refused. The client is sent the case's name. Nothing has changed, except that a
// FETCH or a NEXT that gets `busy` may have recorded its delivery.

pub type Rejection =
  | outside   // The volume has no such brick.
  | size      // The upload isn't the size of that brick.
  | checksum  // The upload doesn't match its checksum.
  | conflict  // The upload is neither the brick's next version nor a repeat of its current one.
  | waiting   // The brick, or a neighbor that it touches, hasn't arrived.
  | unknown   // There's no such delivery.
  | stale     // A brick that the delivery used has been replaced.
  | busy      // The server has too much to do just now.
