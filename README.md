# Fly Brain Brick Intake

A microscope volume of a fly's brain takes days to upload. This TCP server lets the analysis begin
long before the upload ends.

Senders upload the volume in small boxes called *bricks*, in any order, and the server suggests
which missing ones would unlock the most work. Analysts get *padded bricks*, which have a border of
their neighbors' samples so that a fiber can be followed across an edge. Each is served as soon as
those neighbors have arrived, as a numbered *delivery*. If a brick is imaged again, the deliveries
that used it go *stale*, and their bricks are offered again. A bad region can also be withdrawn
until its new images come. Everything is kept on disk, and outlasts a restart.

## Running it
Run these commands from the top of the project. They take a toy volume from start to end. It's one
row of 12 samples, cut into three bricks of four, with a border of one sample.

### Starting the server
This keeps the volume in a new folder named `data`. It runs until you press Ctrl-C.

    stet build
    tmp/main --listen 127.0.0.1:7000 --data data \
      --volume 12,1,1 --brick 4,1,1 --border 1,0,0 --sample-bytes 1

Sizes are `X,Y,Z`, in samples. A real volume might be `--volume 20000,10000,4000 --brick 128,128,128
--border 8,8,8 --sample-bytes 2`. **There's no sign-in or encryption,** and anyone who can reach the
port may do anything. So listen only on a network that you trust, or behind a tunnel.

The server exits with 2 for a bad option, 3 if another server is using its folder, 4 if that folder
is damaged, and 1 for any other failure, such as a port that's taken.

### A whole session
Paste this into bash, in a second terminal. It connects, and defines a few small commands:

    exec 3<> /dev/tcp/127.0.0.1/7000
    reply() { read -r line <&3; echo "$line"; }
    ask() { echo "$*" >&3; reply; }
    list() { ask "$@"; for ((n = ${line#OK }; n > 0; n--)); do reply; done; }
    upload() {
      printf 'UPLOAD %s %s %s %s\n%s' $1 $2 ${#3} $(printf $3 | sha256sum | cut -c -64) $3 >&3
      reply
    }
    next() {
      echo NEXT 0 600 >&3; read -r status id brick origin size bytes checksum <&3
      if [ $status != OK ]; then echo $status $id; return; fi
      read -r -N $bytes samples <&3; echo "delivery $id of $brick: $samples"
    }

Upload a brick, and ask what to send next. The comments show what each command prints. Nothing can
be analyzed yet, and the middle brick would unlock one padded brick.

    upload 0,0,0 1 abcd    # OK
    next                   # NONE
    list SUGGEST 5         # OK 2
                           # 1,0,0 1
                           # 2,0,0 0

Upload the rest, and analyze each padded brick as it becomes ready. `DONE` reports that it's
finished.

    upload 1,0,0 1 efgh    # OK
    next                   # delivery 1 of 0,0,0: abcde
    ask DONE 1             # OK
    upload 2,0,0 1 ijkl    # OK
    next                   # delivery 2 of 1,0,0: defghi
    ask DONE 2             # OK
    next                   # delivery 3 of 2,0,0: hijkl
    ask DONE 3             # OK

Now reimage the last brick, as its version 2. `STALE` lists the two deliveries that used it, whose
results should be thrown away, and their bricks come around again.

    upload 2,0,0 2 IJKL    # OK
    list STALE 0           # OK 2
                           # 1 2 1,0,0
                           # 2 3 2,0,0
    next                   # delivery 4 of 1,0,0: defghI
    ask DONE 4             # OK
    next                   # delivery 5 of 2,0,0: hIJKL
    ask DONE 5             # OK
    ask STATUS             # OK bricks=3 arrived=3 unfinished=0 deliveries=5 stale=2 withdrawn=0

### From Python
client/intake.py is a client that needs only Python's standard library, so you can copy it into your
own project. This goes on from the session above, and reimages the first brick:

    PYTHONPATH=client python3 - <<'END'
    from intake import Client
    with Client("127.0.0.1", 7000) as client:
        client.upload((0, 0, 0), b"ABCD", version=2)
        while delivery := client.next(wait=0, lease=600):
            print(delivery.brick, delivery.samples)  # (0, 0, 0) b'ABCDe'
                                                     # (1, 0, 0) b'DefghI'
            client.done(delivery.id)
    END

## The protocol
A request is one line. A brick is named by its place in the grid, as `x,y,z` from `0,0,0`. Samples
are raw bytes, with x changing fastest, then y, then z. The last brick along an axis is shorter if
the volume ends inside it. A checksum is the SHA-256 of the samples, in hex of either case. A
request's name is in upper case, and extra spaces and a final carriage return are ignored.

| Request | Reply |
|-|-|
| `UPLOAD brick version bytes checksum`, then the samples | `OK` once it's on disk. The version is 1 at first, and one more for each reimaging, or `auto` (see below). A repeat changes nothing, and gets `ERR withdrawn` if the brick is withdrawn |
| `SUGGEST count` | `OK n`, then n lines of `brick unlocks`, best first. `unlocks` counts the padded bricks that wait for that brick alone |
| `FETCH brick` | A delivery: `OK id brick origin size bytes checksum`, then the samples. `origin` and `size` give the padded region, which is cut off at the volume's edges |
| `NEXT wait lease` | A delivery of a ready brick that's not done or leased, or `NONE` after `wait` seconds. The brick is offered again after `lease` seconds |
| `DONE id` | `OK`, and the brick isn't offered again unless it's affected by a reimaging or a withdrawal |
| `DELIVERY id` | `OK brick current` or `OK brick stale` |
| `STALE after` | `OK n`, then up to 1,000 lines of `position id brick`, in the order that they went stale. Pass 0 at first, and then the last position that you saw |
| `BRICK brick` | `OK version checksum`, `WITHDRAWN version`, or `NONE` if it hasn't arrived |
| `WITHDRAW name first last` | `OK first last covered=N remaining=M` once it's on disk. It covers every brick that has arrived in the box from corner `first` to corner `last`, both included, and `remaining` counts those that it still holds |
| `WITHDRAWAL name` | The same line, with the present counts |
| `RESTORE name` | The same line, once that withdrawal's remaining holds are lifted and that's on disk |
| `LAYOUT` | `OK volume=… brick=… border=… sample-bytes=…` |
| `STATUS` | `OK bricks=… arrived=… unfinished=… deliveries=… stale=… withdrawn=…`, where `arrived` leaves out withdrawn bricks, and `unfinished` counts ready ones that aren't done |

### Refusals
A refusal is `ERR` and a word. Unless the table says otherwise, the request has changed nothing, and
the connection stays open.

| Reply | What it means |
|-|-|
| `ERR syntax` | The line is malformed, or has a number that's out of range, such as a coordinate over 1,048,576. The connection is closed. |
| `ERR outside` | The volume has no such brick. |
| `ERR size` | The upload isn't the size of its brick, or the withdrawal's box has too many bricks. |
| `ERR checksum` | The samples don't match their checksum. |
| `ERR conflict` | The upload is neither the brick's next version nor a repeat of its present one, or the withdrawal's name already has another box. |
| `ERR withdrawn` | The upload repeats the present version of a brick that's withdrawn. |
| `ERR waiting` | The brick, or a neighbor that it touches, hasn't arrived or is withdrawn. |
| `ERR unknown` | There's no such delivery or withdrawal. |
| `ERR stale` | A brick that the delivery used has been replaced or withdrawn, so its analysis doesn't count. |
| `ERR busy` | The server has too much to do, so try again later. If it has too many connections or too little memory, it closes this one. A `FETCH` or a `NEXT` may have recorded its delivery. |
| `ERR down` | The store failed, as on a full disk or damaged samples. The request may or may not have taken effect. |

It's safe to send a request again, with two limits:
- **Drop an upload that got `ERR conflict`.** Samples are new unless they've been stored. So if its
  brick is withdrawn meanwhile, a retry with `auto` gets `OK` and is served, and the real new images
  then get `ERR conflict`. That can also happen if the first try got another refusal, or no reply.
  The way out is to upload the right images by number, one more than the version that `BRICK` gives.
- A delivery id or a `STALE` position is void after going back to an older copy of the data (below).

### Letting the server number an upload
An upload may give `auto`, in lower case, in place of its version, so a sender can work through
`SUGGEST` with no record of versions. `ERR outside`, `ERR size` and `ERR checksum` come first, and then:

| The brick | New samples | Its present samples | An earlier version's |
|-|-|-|-|
| has never arrived | `OK`, as version 1 | | |
| is withdrawn | `OK`, as its next version | `ERR withdrawn` | `ERR conflict` |
| has arrived, and isn't withdrawn | `ERR conflict` | `OK`, and nothing changes | `ERR conflict` |

A withdrawn brick refuses samples that it has had before, since they may be a late retry of the bad
images. To store them anyway, or to replace a brick that isn't withdrawn, give the next version's
number. Numbers and `auto` may be mixed freely on one brick.

### Withdrawing a region
A withdrawal holds the bricks in its box that had arrived when it was made, even those that another
already holds. It never holds one that arrives later, and its name is used up even if it holds none.

A brick is withdrawn while any withdrawal holds it. Every delivery that used it goes stale at once,
and it counts as missing for `FETCH`, `NEXT` and `SUGGEST`, so the padded bricks that touch it aren't
ready and their leases end. Uploading its next version ends every hold on it. `RESTORE` ends just
that withdrawal's holds, and a brick that no other holds comes back as it was. Either way, each
padded brick that becomes ready is offered at once under a new delivery id, even if it was done.

A name is 1 to 32 ASCII letters, digits or hyphens. Case matters, and a name is never freed, so a
repeat of a `WITHDRAW` or a `RESTORE` changes nothing and gets the present counts. The refusals are,
in order, `ERR syntax` for a bad name or a `first` that's beyond `last` on any axis, `ERR outside`,
`ERR size`, and `ERR conflict` for a name that has another box. An unused name gets `ERR unknown`.

## Limits
A volume may have 1,048,576 samples along each axis, and 4,194,304 bricks. A brick may have 256
samples along each axis and take 32 MiB, or 64 MiB with its border. A sample is 1 to 8 bytes.
`SUGGEST` gives up to 10,000 bricks. A wait may last a day, and a lease a week. A withdrawal's box may
have 20,000 bricks.

On one test machine, an 8 GiB volume in 4 MiB bricks was uploaded at 110 MB/s and served at 40 padded
bricks a second, in 180 MB of memory. In random order, uploads had slowed to about 45 MB/s by 20 GiB.
Nothing larger has been tried, and the samples are in the store's disk tables, which are still
experimental.

- **Open files.** The store keeps one open for each 64 MiB of samples, so the real volume above
  needs about 25,000, and connections may take three quarters of the limit. Set `ulimit -Hn` to over
  four times the store's need. At the limit, uploads get `ERR down` and a restart can fail.
- **Memory.** Saving a brick takes about eight times its size, so with the largest allow 1 GB or
  more. While memory is short, the connection of an upload, a `WITHDRAW` or a `RESTORE` can be reset
  with no reply, and the request has to be sent again.
- **Unread deliveries.** A caller who leaves a large delivery unread for a minute, or for as little
  as 2 seconds when memory is short, is cut off. A brick that `NEXT` leased to it is then offered
  again. Until they're cut off, such callers can fill any amount of memory and crowd out uploads.
- **Suggestions.** `SUGGEST` takes up to 2 s on the largest grid, and callers take turns, even those
  who have left. One who has waited a minute gets `ERR busy`, so ask for many bricks at a time.
- **Withdrawals.** Each is one change, which uploads, `NEXT` and `DONE` wait for. The worst, a rod of
  20,000 bricks that marks 180,018 deliveries, took 2.5 s and 150 MB, and 2 s to restore. Once a
  folder has a withdrawal, a build from before they existed won't open it.
- **Replacements.** The checksum of each replaced version is kept for good, in about 60 bytes of
  memory. Once a folder has one, a build from before `auto` won't open it.
- **Damage.** A request that needs samples that are damaged on disk gets `ERR down`. So does
  reimaging their brick, since no upload repairs them. **One damaged byte can later stop every
  upload,** perhaps after thousands more have got `OK`, and a restart doesn't help. Only the log
  warns of that, so watch it, and keep copies as below.

## Copies, and mending damage
Run these commands in the folder that holds `data`, **with the server stopped:** send it SIGTERM,
and wait for it to exit. Afterward, start it with the same options as before.

### Making a copy
The server must be stopped for this too, since a copy of a folder that's in use often won't open.

    mkdir -p copies
    cp -a data "copies/$(date +%Y%m%d-%H%M%S)" && sync

Make `copies` a link to another disk if you can. Copy often, since the store keeps moving samples
into new files, and keep the older copies, since damage that nobody has noticed is copied too.

### Recognizing damage
The log is the server's standard error. Damage is found only when it's read, and the log then names
the file:

    store: 9863766087.table is damaged, so reads of some of its rows fail with a 500. …

Mend it at once, even if uploads still work. Once they've stopped, each gets `ERR down` after about
10 seconds, while other requests go on. Some damage keeps the server from starting, with exit code 4.

### Putting back a damaged file
This loses nothing, however old the copy is, because a `.table` file never changes once it's
written. Stop the server, and list the copies that have the file that the log named:

    file=9863766087.table
    ls copies/*/store/"$file"

Choose one, put back just that file, and start the server:

    copy=copies/20270107-120000
    cp -p "$copy/store/$file" data/store/ && sync

If the log names the same file again, that copy has the damage too, so try an older one.

If no copy has the file undamaged, it can't be mended, and removing it keeps the server from
starting. Nor can the journal, `state.0` and `state.1`, be mended this way. What's left is to go back
to a whole copy, or to start with an empty folder and upload everything again. The next section
applies to both, and an empty folder counts as a copy from before anything happened.

### Going back to a whole copy
**Everything that was given out or confirmed since the copy is void.** The server can't tell this
from a restart, so it gives out the same delivery ids and `STALE` positions again, for other bricks.
An old `DONE` would then finish a brick that nobody has analyzed.

Before you start the server again, stop the senders and the analysts, and have the analysts discard
all of their delivery ids and `STALE` positions. Results from void deliveries have to go too, since
nothing will mark those stale. Then set the folder aside, and put the copy in its place:

    copy=copies/20270107-120000
    mv data "set-aside-$(date +%Y%m%d-%H%M%S)" && cp -a "$copy" data && sync

Start the server. **The uploads, withdrawals and restorings since the copy have to be made again, or
bad images will be served.** Make them in their original order, because a withdrawal only holds
bricks that have arrived, and a brick's next version ends its holds. Only then start the analysts,
who begin again from `STALE 0`.

## What's proved, and what isn't
In short, it's proved that a padded brick is served only once every brick that it touches has
arrived, that its samples are the ones that were uploaded, and that a reimaging marks exactly the
deliveries that used the old ones. Reading requests, writing replies, serving callers at the same
time, and surviving crashes and bad disks are only tested. `stet prove` checks the proofs, and
`stet test --scripts` runs the tests.

The proofs take the store's word for what it does, and cover calls that return. They don't rule out
a panic, but a change that panics saves nothing.

Below, a brick is *ready* when it and every neighbor that it touches have arrived and none is
withdrawn. The *queue* has the ready bricks that aren't done, and `NEXT` offers from it. A delivery
is *current* until it goes stale.

**These are proved of every change to the saved data,** whichever request makes it:
- The layout is fixed once a brick has arrived, a brick is only ever replaced by its next version,
  a delivery only ever changes by going stale, and a withdrawal keeps its name and its box for good.
  These four are also checked as the server runs.
- A brick's samples change only along with its version.
- A brick remembers the checksum of each version that's stored for it, for good, and no others.
- A delivery goes stale exactly when a brick that it used is replaced or withdrawn. So while it's
  current, the samples that were sent for it are still the stored ones.
- The stale list keeps its entries, at the same positions.
- A ready brick that gets new samples, or withdrawn ones back, is put on offer at once. Nothing else
  adds a brick to the queue. A brick leaves the queue when one that it uses is withdrawn, and
  otherwise only if it has a current delivery.
- A withdrawal gets its holds in the change that makes it, on just the bricks in its box that have
  arrived, and never gains another. A brick's next version ends every hold on it. Otherwise holds
  only end as in a `RESTORE`: all of one withdrawal's at once, and no other's.

The compiler also checks that only `DONE` calls the function that finishes a brick, that only a
withdrawal calls the one that takes it out of the queue unfinished, and that only a checked upload
reaches the one that writes samples. It wouldn't notice another function that did the same job.

**These are proved of every saved state,** starting from an empty data folder:
- Each brick that has arrived has all of its samples stored, and every brick that a delivery or a
  queued brick uses has arrived. So reading a delivery never looks for samples that aren't there.
- A brick is withdrawn exactly while some withdrawal holds it, and no current delivery or queued
  brick has a sample of one.
- Each ready brick is in the queue or has a current delivery, and never has two current ones.
- The stale list has each stale delivery once, and nothing else.

Nothing checks those at startup, so they're assumed of a folder that an earlier build wrote. Several
of the other proofs rely on them.

**These are proved of the functions that answer the requests:**
- An upload passes its check exactly when it's a brick of this volume, of the right size, that
  matches its checksum. With a number, it's then stored exactly when that's the brick's next
  version. A repeat or a refusal changes nothing.
- With `auto`, it's stored exactly when its brick has never arrived, or is withdrawn and doesn't
  remember that checksum. So `auto` never replaces a brick that has arrived and isn't withdrawn, and
  of several senders only the first is stored. It never makes a delivery stale.
- A retry with `auto` changes nothing if the brick remembers its checksum. That leaves out samples
  that were only refused, and versions that a build from before `auto` replaced. Those count as new,
  so sending them to a withdrawn brick stores them and ends its holds.
- A brick can be delivered exactly when every brick that it has a sample of has arrived, diagonals
  included, and none is withdrawn. Delivering it adds at most that one delivery, and changes nothing
  else.
- A padded brick covers the brick and its border, and each of its bytes is the one that was uploaded
  for that place in the volume, in the order given above. Those bytes are the ones that are sent.
  The delivery is current when the reading begins, but may be stale by the time that you have it.
- `NEXT` delivers a ready brick that's unfinished and not under a lease, and leases just that brick.
  It finds one whenever there is one, if the clock isn't before 1970. Taking back an offer that
  wasn't sent brings forward the end of that lease, and changes nothing else.
- `DONE` works exactly for a current delivery, and only takes its brick out of the queue.
- A page of the stale list starts just after the position that's asked for, skips nothing, and is
  only short at the end of the list.
- Suggested bricks are missing or withdrawn, none comes twice, and each has the right `unlocks`, most
  first. A missing or withdrawn brick is only left out if the list is as long as you asked for, and
  everything in it unlocks at least as much.
- `WITHDRAW` works exactly when its box is inside the grid and within the limit, and its name is new
  or has that box. A repeat or a refusal changes nothing.
- `RESTORE` works exactly for a name that's in use. It ends all of that withdrawal's holds and no
  other's, and offers just the bricks that become ready.
- `UPLOAD`, `DONE`, `WITHDRAW` and `RESTORE` are confirmed only after the request has been accepted
  and the store has reported a save. That the save includes this request is only tested.

**The rest is only tested,** mostly against a plain model and under simulated faults:
- Tests cover parsing, the text of replies, and the other lookups. They also cover the rest of the
  code that passes requests to those functions, such as how `NEXT` waits, when it takes an offer
  back, and the retries when a read fails or a delivery goes stale before it's sent.
- They check the count of a box's bricks, the counts in a withdrawal's reply and in `STATUS`, and
  which refusal a bad request gets.
- They check the order of tied suggestions, of the bricks that `NEXT` offers, and of the stale list.
- They run clients that act at the same time, go silent or hang up, and a second server on the same
  folder or port.
- They check that what the store has saved survives a crash or a power failure, and what works on a
  full disk.
- They check that an unsent offer is taken back after a disk fault, and the replies when samples are
  damaged.
- They open data folders that earlier builds wrote, even from before withdrawals and `auto`.
- They run this page's example, and its commands for copies. That the mend gets stopped uploads
  going again was only tried by hand.

`ERR busy` is tested for too many connections, but not for a wait for memory or for `SUGGEST`. What
else happens when memory is short was only tried by hand.
