# Fly Brain Brick Intake

A TCP server that receives a microscope volume as bricks, in any order. It serves each brick with a
border of its neighbors' samples as soon as those have arrived, suggests which missing bricks would
unlock the most work, and marks deliveries stale when a brick is reimaged. Everything is kept on
disk, so an upload can go on for days and across restarts.

## Running it
    stet build
    tmp/main --listen 127.0.0.1:7000 --data data \
      --volume 8,1,1 --brick 4,1,1 --border 1,0,0 --sample-bytes 1

Sizes are `X,Y,Z`, in samples. A real volume might be `--volume 20000,10000,4000 --brick 128,128,128
--border 8,8,8 --sample-bytes 2`. **There's no sign-in or encryption,** so listen only on a network
that you trust, or behind a tunnel.

This bash session uploads that toy volume, fetches a padded brick, and reimages its neighbor:

    exec 3<> /dev/tcp/127.0.0.1/7000
    ask() { echo "$*" >&3; head -n 1 <&3; }
    upload() {
      printf 'UPLOAD %s %s %s %s\n%s' $1 $2 ${#3} $(printf $3 | sha256sum | cut -c -64) $3 >&3
      head -n 1 <&3
    }
    upload 0,0,0 1 abcd       # OK
    ask FETCH 0,0,0           # ERR waiting
    upload 1,0,0 1 efgh       # OK
    echo FETCH 0,0,0 >&3; read -r header <&3; read -r -N 5 samples <&3
    echo $header $samples     # OK 1 0,0,0 0,0,0 5,1,1 5 36bbe50e… abcde
    upload 1,0,0 2 EFGH       # OK
    ask DELIVERY 1            # OK 0,0,0 stale

test/load.py has a client in Python.

## The protocol
A request is one line. A brick is named by its place in the grid, as `x,y,z` from `0,0,0`. Samples
are raw bytes, with x changing fastest, then y, then z. The last brick along an axis is shorter if
the volume ends inside it. A checksum is the SHA-256 of the samples, in hex.

| Request | Reply |
|-|-|
| `UPLOAD brick version bytes checksum`, then the samples | `OK` once it's on disk. The version is 1 at first, and one more for each reimaging. A repeat changes nothing |
| `SUGGEST count` | `OK n`, then n lines of `brick unlocks`, best first. `unlocks` counts the padded bricks that wait for that brick alone |
| `FETCH brick` | A delivery: `OK id brick origin size bytes checksum`, then the samples. `origin` and `size` give the padded region, which is cut off at the volume's edges |
| `NEXT wait lease` | A delivery of a ready brick that's not done or leased, or `NONE` after `wait` seconds. The brick is offered again after `lease` seconds |
| `DONE id` | `OK`, and the brick isn't offered again unless it's affected by a reimaging |
| `DELIVERY id` | `OK brick current` or `OK brick stale` |
| `STALE after` | `OK n`, then up to 1,000 lines of `position id brick`, in the order that they went stale. Pass 0 at first, and then the last position that you saw |
| `BRICK brick` | `OK version checksum`, or `NONE` if it hasn't arrived |
| `LAYOUT` | `OK volume=… brick=… border=… sample-bytes=…` |
| `STATUS` | `OK bricks=… arrived=… unfinished=… deliveries=… stale=…`, where `unfinished` counts ready bricks that aren't done |

A refusal is `ERR` and a word, and src/rejection.stet explains all but two. `ERR syntax` is for a
line that's malformed or has a number out of range, and closes the connection. `ERR down` means that
the store failed, as on a full disk, so the request may or may not have taken effect. It's safe to
send any request again.

## Limits
A volume may have 1,048,576 samples along each axis, and 4,194,304 bricks. A brick may have 256
samples along each axis and take 32 MiB, or 64 MiB with its border. A sample is 1 to 8 bytes.
`SUGGEST` gives up to 10,000 bricks. A wait may last a day, and a lease a week.

On one test machine, an 8 GiB volume in 4 MiB bricks was uploaded at 110 MB/s and served at 40 padded
bricks a second, in 180 MB of memory. `SUGGEST` took 2 s on the largest grid. Nothing near a terabyte
has been tried, and the samples are in the store's disk tables, which are still experimental.

## What's proved, and what isn't
These are proved of the functions that read and change the saved state, given that the store works:
- An upload passes its check exactly when it's a brick of this volume, of the right size, that
  matches its checksum. It's stored exactly when it's that brick's next version. A repeat or a
  refusal changes nothing.
- A brick can be delivered exactly when every brick that it has a sample of has arrived, diagonals
  included.
- An upload stores its samples and changes no other brick's. A padded brick covers the brick and its
  border, and each of its bytes is the one that's stored for that place in the volume. These claims
  share the code's idea of the order of bytes, which is only tested, against a whole volume.
- A replacement marks every delivery that used the brick's samples, and no other. No samples are
  read for a stale delivery.

These are checked on every change, which isn't saved if one fails: the layout is fixed once a brick
has arrived, a brick is only ever replaced by its next version, and a delivery only ever changes by
going stale.

The rest is only tested, mostly against a plain model and under simulated faults. That's the
suggestions, `NEXT`, `DONE`, the `STALE` list, parsing and replies, clients that act at the same time,
and that what's confirmed survives a crash or a power failure.
