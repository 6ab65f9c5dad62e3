// Uploads and deliveries under crashes, power failures and full disks. The other files test their
// own features under faults.
import tasks
import server/scenarios { checkpoint, send_sigterm, set_disk_fault, start, wait }
import ./client { checksum, next, send, upload }
import ./harness { restart, short_row, upload_short_row, with_empty }

with scenarios

// Each `simulate` here runs many times, with a crash, a power failure, a full disk or a failed sync
// at each write in turn.
test "whatever fails, a replacement happens whole or not at all, and a confirmed one is kept" {
  with_empty(short_row, () => {
    upload_short_row()
    expect next(0, 600, "analyst") == "1 0,0,0"
    expect send("DONE 1\n", "analyst") == "OK"
    reply = simulate(() => upload("0,0,0", "ABCD", 2, "microscope"))
    wait(1m)  // An upload whose connection was lost may still be on its way to the disk.

    if send("BRICK 0,0,0\n") == "OK 2 {checksum("ABCD")}" {
      expect send("STALE 0\n") == "OK 1\n1 1 0,0,0"
      expect send("NEXT 0 600\n") == short_row.delivery(2, 0, "ABCDe")
    } else {
      expect reply != "OK"
      expect send("STALE 0\n") == "OK 0"
      expect send("FETCH 0,0,0\n") == short_row.delivery(1, 0, "abcde")
    }
  })
}

test "whatever fails, a brick that was served can go stale, and is offered until it's done" {
  with_empty(short_row, () => {
    expect upload("0,0,0", "abcd", connection: "microscope") == "OK"
    expect upload("1,0,0", "efgh", connection: "microscope") == "OK"
    offer = simulate(() => next(0, 5, "analyst"))
    was_recorded = send("DELIVERY 1\n") == "OK 0,0,0 current"
    expect was_recorded or offer != "1 0,0,0"

    expect next(9, 5) == "1 0,0,0"
    expect upload("1,0,0", "EFGH", version: 2) == "OK"
    expect send("DELIVERY 1\n") == "OK 0,0,0 stale"
  })
}

test "whatever fails, a retry isn't confirmed before the upload that it repeats is safe" {
  with_empty(short_row, () => {
    replies = simulate(() => tasks.map_index(2, i => upload("0,0,0", "abcd", 1, "try-{i}")))
    restart(:power_loss)
    expect send("BRICK 0,0,0\n") == "OK 1 {checksum("abcd")}" or not replies.has("OK")
  })
}

test "callers who fetch a brick while its delivery is still being saved share that delivery" {
  with_empty(short_row, () => {
    upload_short_row()
    set_disk_fault(:slow(1s))
    replies = simulate(only: [], () => tasks.map_index(3, i => send("FETCH 2,0,0\n", "caller-{i}")))
    for reply in replies {
      expect reply == "OK 1 2,0,0 7,0,0 3,1,1 3 {checksum("hij")}\nhij"
    }
  })
}

test "on a full disk nothing is served unrecorded, and uploads work again once there's room" {
  with_empty(short_row, () => {
    upload_short_row()
    expect send("FETCH 0,0,0\n").starts_with("OK 1 ")

    set_disk_fault(:full)
    expect upload("0,0,0", "ABCD", version: 2) == "ERR down"
    expect send("FETCH 1,0,0\n") == "ERR down"
    expect send("FETCH 0,0,0\n").ends_with("\nabcde")

    set_disk_fault(:ok)
    expect upload("0,0,0", "ABCD", version: 2) == "OK"
  })
}

test "a server that's restarted on a full disk serves the deliveries that it has recorded" {
  with_empty(short_row, () => {
    upload_short_row()
    expect send("FETCH 0,0,0\n", "before").starts_with("OK 1 ")

    set_disk_fault(:full)
    expect upload("0,0,0", "ABCD", 2, "before") == "ERR down"
    send_sigterm()
    since = checkpoint()
    start(short_row.flags())
    expect since.exit_codes() == []
    expect send("FETCH 0,0,0\n") == short_row.delivery(1, 0, "abcde")
    expect send("FETCH 1,0,0\n") == "ERR down"

    set_disk_fault(:ok)
    wait(2m)
    expect upload("0,0,0", "ABCD", version: 2) == "OK"
  })
}
