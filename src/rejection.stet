// Why a request was refused. The client is sent the case's name, and nothing has changed.

pub type Rejection =
  | outside   // The volume has no such brick.
  | size      // The upload isn't the size of that brick.
  | checksum  // The upload doesn't match its checksum.
  | conflict  // The brick has already arrived with other samples.
  | waiting   // The brick, or a neighbor that it touches, hasn't arrived.
