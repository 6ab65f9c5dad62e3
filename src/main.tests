// These tests run the real main on a simulated network, disk and clock.
import tasks
import server/scenarios {
  checkpoint, close, move_clock, power_loss, send_sigterm, set_disk_fault, start, wait, write_bytes,
}
import ./client { checksum, expect_syntax_error, next, send, upload }
import ./harness { Volume, restart, row, short_row, slab, slabs, upload_short_row, with_empty }

with scenarios

// ## Uploads

test "a brick that's damaged, the wrong size or outside the volume is refused" {
  with_empty(short_row, () => {
    expect send("UPLOAD 0,0,0 1 4 {checksum("abcd")}\nabXd") == "ERR checksum"
    expect upload("0,0,0", "abc") == "ERR size"
    expect upload("2,0,0", "ijkl") == "ERR size"
    expect upload("3,0,0", "mn") == "ERR outside"
    expect upload("0,0,0", "abcd") == "OK"
    expect upload("2,0,0", "ij") == "OK"
  })
}

test "an upload can be repeated, but can't overwrite other samples, even after a power failure" {
  with_empty(short_row, () => {
    expect upload("0,0,0", "abcd", connection: "before") == "OK"
    restart(:power_loss)
    expect upload("0,0,0", "ABCD") == "ERR conflict"
    expect upload("0,0,0", "abcd") == "OK"
  })
}

test "an upload that's cut off stores nothing" {
  with_empty(short_row, () => {
    expect send("UPLOAD 0,0,0 1 4 {checksum("ABCD")}\nABC", "dropped") == ""
    close("dropped")
    expect upload("0,0,0", "abcd") == "OK"
  })
}

// ## Padded bricks

test "a padded brick is served as soon as its last neighbor arrives" {
  with_empty(short_row, () => {
    expect send("LAYOUT\n") == "OK volume=10,1,1 brick=4,1,1 border=1,0,0 sample-bytes=1"
    expect upload("2,0,0", "ij") == "OK"
    expect send("FETCH 2,0,0\n") == "ERR waiting"
    expect upload("1,0,0", "efgh") == "OK"
    expect send("FETCH 2,0,0\n") == "OK 1 2,0,0 7,0,0 3,1,1 3 {checksum("hij")}\nhij"
    expect send("FETCH 1,0,0\n") == "ERR waiting"
    expect upload("0,0,0", "abcd") == "OK"
    expect send("FETCH 1,0,0\n") == "OK 2 1,0,0 3,0,0 6,1,1 6 {checksum("defghi")}\ndefghi"
    expect send("FETCH 3,0,0\n") == "ERR outside"
  })
}

test "a padded brick waits for whichever of its 27 bricks is last, even a diagonal one" {
  with_empty(Volume { size: [3, 3, 3], brick: [1, 1, 1], border: [1, 1, 1] }, () => {
    last = each(0, 5, 12, 13, 26)  // Two corners, an edge, a face and the brick itself.
    letters = "abcdefghijklmnopqrstuvwxyz!"
    for step in 1..=27 {
      expect send("FETCH 1,1,1\n") == "ERR waiting"
      i = (last + step) % 27
      expect upload("{i % 3},{i / 3 % 3},{i / 9}", letters[i..i + 1]) == "OK"
    }

    expect send("FETCH 1,1,1\n") == "OK 1 1,1,1 0,0,0 3,3,3 27 {checksum(letters)}\n{letters}"
  })
}

// ## Reimaging

test "replacing a brick marks the deliveries that used it, and no others" {
  with_empty(short_row, () => {
    upload_short_row()
    for x in 0..3 { expect send("FETCH {x},0,0\n").starts_with("OK {x + 1} ") }

    expect upload("0,0,0", "ABCD", version: 2) == "OK"
    expect send("FETCH 1,0,0\n") == "OK 4 1,0,0 3,0,0 6,1,1 6 {checksum("Defghi")}\nDefghi"
    expect send("FETCH 2,0,0\n").starts_with("OK 3 ")
    expect send("DELIVERY 1\n") == "OK 0,0,0 stale"
    expect send("DELIVERY 2\n") == "OK 1,0,0 stale"
    expect send("DELIVERY 3\n") == "OK 2,0,0 current"
    expect send("DELIVERY 4\n") == "OK 1,0,0 current"
    expect send("DELIVERY 5\n") == "ERR unknown"
  })
}

test "a caller who follows the stale list sees each stale delivery once" {
  with_empty(short_row, () => {
    upload_short_row()
    for x in [0, 2] { expect send("FETCH {x},0,0\n").starts_with("OK ") }

    expect send("STALE 0\n") == "OK 0"
    expect upload("2,0,0", "IJ", version: 2) == "OK"
    expect send("STALE 0\n") == "OK 1\n1 2 2,0,0"
    expect upload("1,0,0", "EFGH", version: 2) == "OK"
    expect send("STALE 1\n") == "OK 1\n2 1 0,0,0"
    expect send("STALE 0\n") == "OK 2\n1 2 2,0,0\n2 1 0,0,0"
    expect send("STALE {each(2, Int.max_value())}\n") == "OK 0"
  })
}

test "a late retry neither undoes a reimaging nor marks anything" {
  with_empty(short_row, () => {
    expect send("BRICK 0,0,0\n") == "NONE"
    expect upload("0,0,0", "ABCD", version: 2) == "ERR conflict"
    upload_short_row()
    expect upload("0,0,0", "ABCD", version: 2) == "OK"
    expect send("FETCH 0,0,0\n").starts_with("OK 1 ")

    expect upload("0,0,0", "abcd", version: 1) == "ERR conflict"
    expect upload("0,0,0", "ABCD", version: 2) == "OK"
    expect upload("0,0,0", "WXYZ", version: each(2, 4, Int.max_value())) == "ERR conflict"
    expect send("BRICK 0,0,0\n") == "OK 2 {checksum("ABCD")}"
    expect send("BRICK 3,0,0\n") == "ERR outside"
    expect send("DELIVERY 1\n") == "OK 0,0,0 current"
  })
}

test "when two clients replace a brick at once, only one succeeds" {
  with_empty(short_row, () => {
    upload_short_row()
    images = ["ABCD", "WXYZ"]
    replies = simulate(only: [], () => tasks.map(images, image => upload("0,0,0", image, 2, image)))
    expect replies.sorted() == ["ERR conflict", "OK"]
    winner = if replies[0] == "OK" { images[0] } else { images[1] }
    expect send("FETCH 0,0,0\n").ends_with("\n{winner}e")
  })
}

test "a fetch that races a replacement is stale exactly if it got the old samples" {
  with_empty(short_row, () => {
    upload_short_row()
    (fetched, replaced) = simulate(
      only: [],
      () => tasks.all(
        () => send("FETCH 1,0,0\n", "analyst"),
        () => upload("0,0,0", "ABCD", 2, "microscope"),
      ),
    )
    expect replaced == "OK"

    id = fetched.words().get(1) else panic("no delivery")
    samples = fetched.cut('\n').1 else panic("no samples")
    outcome = "{samples} {send("DELIVERY {id}\n")}"
    expect outcome == "defghi OK 1,0,0 stale" or outcome == "Defghi OK 1,0,0 current"
  })
}

// ## Handing out work

test "a waiting caller gets a brick the moment that it's ready" {
  with_empty(short_row, () => {
    expect upload("0,0,0", "abcd") == "OK"
    expect next(0, 60) == "NONE"
    expect next(3, 60) == "NONE"

    since = checkpoint()
    (offer, _) = tasks.all(
      () => next(9, 60, "analyst"),
      () => {
        wait(2200ms)
        expect upload("1,0,0", "efgh") == "OK"
      },
    )
    expect offer == "1 0,0,0"
    expect checkpoint().at - since.at < 2500
  })
}

test "callers who wait together each get a different brick" {
  with_empty(short_row, () => {
    (offers, _) = simulate(only: [], () => {
      tasks.all(() => tasks.map_index(4, i => next(5, 60, "analyst-{i}")), upload_short_row)
    })

    expect offers.map(offer => Text(offer.cut_last(' ').1 else offer)).sorted()
      == ["0,0,0", "1,0,0", "2,0,0", "NONE"]
  })
}

test "a brick is offered again when its lease ends, until it's done" {
  with_empty(short_row, () => {
    expect upload("0,0,0", "abcd") == "OK"
    expect upload("1,0,0", "efgh") == "OK"
    expect next(0, 5) == "1 0,0,0"
    expect next(2, 5) == "NONE"
    expect next(9, 5) == "1 0,0,0"

    for _ in 0..2 { expect send("DONE 1\n") == "OK" }

    expect send("DONE 2\n") == "ERR unknown"
    expect next(9, 5) == "NONE"
  })
}

test "a lease and a finished brick both outlast a power failure" {
  with_empty(short_row, () => {
    upload_short_row()
    expect next(0, 600, "before") == "1 0,0,0"
    expect next(0, 600, "before") == "2 1,0,0"
    expect send("DONE 1\n", "before") == "OK"
    restart(:power_loss)
    expect [next(0, 6000), next(0, 6000)] == ["3 2,0,0", "NONE"]

    move_clock(10m)
    expect [next(0, 6000), next(0, 6000)] == ["2 1,0,0", "NONE"]
  })
}

test "callers who wait for the same lease to end don't both get its brick" {
  with_empty(short_row, () => {
    expect upload("0,0,0", "abcd") == "OK"
    expect upload("1,0,0", "efgh") == "OK"
    expect next(0, 2) == "1 0,0,0"
    offers = simulate(only: [], () => tasks.map_index(3, i => next(5, 60, "analyst-{i}")))
    expect offers.sorted() == ["1 0,0,0", "NONE", "NONE"]
  })
}

test "a caller whose offer races a replacement gets a brick, and the new samples are analyzed" {
  with_empty(short_row, () => {
    expect upload("0,0,0", "abcd") == "OK"
    expect upload("1,0,0", "efgh") == "OK"
    (offer, replaced) = simulate(
      only: [],
      () => tasks.all(
        () => send("NEXT 0 600\n", "analyst"),
        () => upload("0,0,0", "ABCD", 2, "microscope"),
      ),
    )
    expect replaced == "OK"

    id = offer.words().get(1) else panic("no delivery")
    samples = offer.cut('\n').1 else panic("no samples")
    outcome = "{samples} {send("DELIVERY {id}\n")}, then {next(0, 600)}"
    expect outcome == "abcde OK 0,0,0 stale, then 2 0,0,0"
      or outcome == "ABCDe OK 0,0,0 current, then NONE"
  })
}

test "a brick is offered again when finishing it races a replacement, whichever comes first" {
  with_empty(short_row, () => {
    upload_short_row()
    expect next(0, 600) == "1 0,0,0"
    (done, replaced) = simulate(
      only: [],
      () => tasks.all(
        () => send("DONE 1\n", "analyst"),
        () => upload("0,0,0", "ABCD", 2, "microscope"),
      ),
    )
    expect replaced == "OK" and (done == "OK" or done == "ERR stale")
    expect send("NEXT 0 600\n") == short_row.delivery(2, 0, "ABCDe")
  })
}

test "reimaging offers the affected bricks again, whether they were done or leased" {
  with_empty(short_row, () => {
    upload_short_row()
    for x in 0..3 { expect next(0, 600) == "{x + 1} {x},0,0" }

    expect send("DONE 1\n") == "OK"
    expect upload("0,0,0", "ABCD", version: 2) == "OK"
    expect send("DONE 2\n") == "ERR stale"
    expect [next(0, 600), next(0, 600), next(0, 600)] == ["4 0,0,0", "5 1,0,0", "NONE"]
  })
}

test "a caller who left while waiting isn't leased a brick" {
  with_empty(short_row, () => {
    expect next(600, 600, "gone") == ""
    close("gone")
    upload_short_row()
    expect next(0, 600) == "1 0,0,0"
  })
}

test "a caller who left with a second NEXT on the way isn't leased a brick" {
  with_empty(short_row, () => {
    expect send("NEXT 600 600\nNEXT 600 600\n", "gone") == ""
    close("gone")
    upload_short_row()
    expect next(0, 600) == "1 0,0,0"
  })
}

type SentAhead = long_wait | short_wait | no_wait | fetch | suggest | status | upload
type RequestsAhead = List<SentAhead> where 1 <= it.size <= 8

table line_of(request: SentAhead) -> Text {
  :long_wait  => "NEXT 600 600\n"
  :short_wait => "NEXT 3 600\n"
  :no_wait    => "NEXT 0 600\n"
  :fetch      => "FETCH 0,0,0\n"
  :suggest    => "SUGGEST 1\n"
  :status     => "STATUS\n"
  :upload     => "UPLOAD 2,0,0 1 2 {checksum("ij")}\nij"
}

test "whatever a caller sent before it left, bricks that are ready later go to others" (
  requests: RequestsAhead,
) {
  with_empty(short_row, () => {
    _ = write_bytes("gone", requests.map(line_of).join(""), 1s)
    close("gone")
    upload_short_row()
    for x in 0..3 { expect next(0, 600) == "{x + 1} {x},0,0" }
  })
}

// The volume is one slab. It's leased as delivery 1 to the connection "stuck", which isn't reading.
fn with_stuck_caller(lease_seconds: Int, scenario: fn()) {
  with_empty(slabs(1), () => {
    expect next(600, lease_seconds, "stuck") == ""
    expect upload("0,0,0", slab("a"), connection: "microscope") == "OK"
    expect next(0, 600, "other") == "NONE"
    scenario()
  })
}

type Mishap = hangs_up | stops_reading | shutdown

test "however the sending of a brick fails, it's soon offered again" {
  with_stuck_caller(604800, () => {
    match each(Mishap.all) {
      :hangs_up => close("stuck")
      :stops_reading => wait(2m)
      :shutdown => restart(:sigterm)
    }

    wait(11s)
    expect next(0, 600) == "1 0,0,0"
  })
}

test "a failed sending neither ends a later caller's lease nor brings back a finished brick" {
  with_stuck_caller(5, () => {
    expect next(9, 600) == "1 0,0,0"
    if each(false, true) { expect send("DONE 1\n") == "OK" }
    close("stuck")
    wait(30s)
    expect next(0, 600) == "NONE"
  })
}

fn hang_up_during(fault: scenarios.DiskFault, duration: Duration) {
  set_disk_fault(fault)
  close("stuck")
  wait(duration)
  expect send("STATUS\n") == "OK bricks=1 arrived=1 unfinished=1 deliveries=1 stale=0 withdrawn=0"
  set_disk_fault(:ok)
}

// `send` gives up after 10 seconds, which is as long as the server may take.
test "a brick that wasn't sent during a disk fault is offered again soon after the fault" {
  with_stuck_caller(604800, () => {
    hang_up_during(each(:full, :error), each(10ms, 2s, 2m))
    expect send("NEXT 60 600\n", "analyst") == slabs(1).delivery(1, 0, slab("a"))
  })
}

fn expect_no_offer() {
  expect write_bytes("other", "NEXT 20 600\n", 30s).bytes() == "NONE\n"
}

test "taking back an offer after a disk fault doesn't end a lease on newer samples" {
  with_stuck_caller(604800, () => {
    fault: scenarios.DiskFault = each(:full, :error)
    hang_up_during(fault, 2s)
    if fault is :full { wait(1s) }  // The store looks for room once a second.
    expect upload("0,0,0", slab("b"), version: 2) == "OK"
    expect send("NEXT 0 600\n") == slabs(1).delivery(2, 0, slab("b"))
    expect_no_offer()
  })
}

test "taking back an offer after a disk fault doesn't bring back a finished brick" {
  with_stuck_caller(604800, () => {
    hang_up_during(:full, 2s)
    expect send("DONE 1\n") == "OK"
    expect_no_offer()
    expect send("STATUS\n").contains(" unfinished=0 ")
  })
}

type Incident =
  | full_disk
  | failing_syncs
  | working_disk
  | short_wait
  | long_wait
  | next
  | done
  | withdraw
  | restore
  | reimage

type Incidents = List<Incident> where it.size <= 6

// What the replies have said of the slab. It's due if it's ready, isn't done, and isn't leased to a
// caller who got it. Each return to the queue starts a round, which names the next withdrawal.
type SlabRecord { is_due: Bool = true, version: Int = 1, round: Int = 0 }

fn SlabRecord.play(edit self, incident: Incident) {
  match incident {
    :full_disk => set_disk_fault(:full, optional: true)
    :failing_syncs => set_disk_fault(:error, optional: true)
    :working_disk => set_disk_fault(:ok)
    :short_wait => wait(700ms)
    :long_wait => wait(12s)
    :next => if send("NEXT 0 604800\n").starts_with("OK ") {
      expect @is_due
      @is_due = false
    }
    :done => if send("DONE 1\n") == "OK" { @is_due = false }
    :withdraw => if send("WITHDRAW {@round} 0,0,0 0,0,0\n").starts_with("OK ") { @is_due = false }
    :restore => if send("RESTORE {@round}\n").starts_with("OK ") {
      self = SlabRecord { version: @version, round: @round + 1 }
    }
    :reimage => if upload("0,0,0", slab("a"), @version + 1) == "OK" {
      self = SlabRecord { version: @version + 1, round: @round + 1 }
    }
  }
}

test "whatever goes on around a hang-up, the brick is soon offered exactly if it's due" (
  before: Incidents,
  is_full: Bool,
  after: Incidents,
  has_short_lease: Bool,
) {
  set_time_limit(120s)
  with_stuck_caller(if has_short_lease { 5 } else { 604800 }, () => {
    var record = SlabRecord {}
    for incident in before { record.play(incident) }

    record.play(if is_full { :full_disk } else { :failing_syncs })
    close("stuck")
    for incident in after { record.play(incident) }

    set_disk_fault(:ok)
    wait(10s)
    expect send("NEXT 0 600\n").starts_with(if record.is_due { "OK " } else { "NONE" })
  })
}

// `simulate` kills the server at its end if a sync has failed, so this first gives it time to save.
fn with_failing_writes<T: Owned>(work: fn() -> T) -> T {
  simulate(only: [:error], () => {
    outcome = work()
    wait(11s)
    outcome
  })
}

test "whichever write fails, an unsent brick is offered again unless a racing DONE was confirmed" {
  set_time_limit(120s)
  with_stuck_caller(604800, () => {
    (done, _) = with_failing_writes(() => {
      tasks.all(() => send("DONE 1\n", "other"), () => close("stuck"))
    })

    expect next(0, 600) == if done == "OK" { "NONE" } else { "1 0,0,0" }
  })
}

test "whichever write fails, a caller who is refused a brick isn't left with its lease" {
  with_empty(short_row, () => {
    upload_short_row()
    offers = with_failing_writes(() => tasks.map_index(3, i => next(0, 604800, "analyst-{i}")))
    for _ in 0..offers.count(offer => offer == "ERR down") { expect next(0, 600).ends_with(",0,0") }

    expect next(0, 600) == "NONE"
  })
}

test "every brick that wasn't sent during a fault comes back, even if a shutdown follows at once" {
  with_empty(slabs(3), () => {
    for x in 0..3 { expect next(600, 604800, "stuck-{x}") == "" }
    for x in 0..3 {
      expect upload("{x},0,0", slab("a"), connection: "microscope") == "OK"
    }

    set_disk_fault(:error)
    tasks.each_index(3, x => close("stuck-{x}"))
    wait(2500ms)
    set_disk_fault(:ok)
    if each(false, true) { restart(:sigterm) }

    for x in 0..3 { expect next(60, 600) == "{x + 1} {x},0,0" }
  })
}

test "a shutdown answers a waiting caller" {
  with_empty(short_row, () => {
    (offer, _) = tasks.all(
      () => next(600, 600),
      () => {
        wait(1s)
        send_sigterm()
      },
    )
    expect offer == "NONE"
  })
}

// ## Progress

test "suggestions and the status follow the uploads" {
  with_empty(short_row, () => {
    expect send("STATUS\n") == "OK bricks=3 arrived=0 unfinished=0 deliveries=0 stale=0 withdrawn=0"
    expect upload("2,0,0", "ij") == "OK"
    expect send("SUGGEST 5\n") == "OK 2\n1,0,0 1\n0,0,0 0"
    expect upload("1,0,0", "efgh") == "OK"
    expect send("SUGGEST 5\n") == "OK 1\n0,0,0 2"
    expect next(0, 60) == "1 2,0,0"
    expect send("STATUS\n") == "OK bricks=3 arrived=2 unfinished=1 deliveries=1 stale=0 withdrawn=0"
  })
}

// ## Faults

// Each `simulate` here runs many times, with a crash, a power failure, a full disk or a failed sync
// at each write in turn.
test "whatever fails, a replacement happens whole or not at all, and a confirmed one is kept" {
  with_empty(short_row, () => {
    upload_short_row()
    expect next(0, 600, "analyst") == "1 0,0,0"
    expect send("DONE 1\n", "analyst") == "OK"
    reply = simulate(() => upload("0,0,0", "ABCD", 2, "microscope"))
    wait(1m)  // An upload whose connection was lost may still be on its way to the disk.

    if send("BRICK 0,0,0\n") == "OK 2 {checksum("ABCD")}" {
      expect send("STALE 0\n") == "OK 1\n1 1 0,0,0"
      expect send("NEXT 0 600\n") == short_row.delivery(2, 0, "ABCDe")
    } else {
      expect reply != "OK"
      expect send("STALE 0\n") == "OK 0"
      expect send("FETCH 0,0,0\n") == short_row.delivery(1, 0, "abcde")
    }
  })
}

test "whatever fails, a brick that was served can go stale, and is offered until it's done" {
  with_empty(short_row, () => {
    expect upload("0,0,0", "abcd", connection: "microscope") == "OK"
    expect upload("1,0,0", "efgh", connection: "microscope") == "OK"
    offer = simulate(() => next(0, 5, "analyst"))
    was_recorded = send("DELIVERY 1\n") == "OK 0,0,0 current"
    expect was_recorded or offer != "1 0,0,0"

    expect next(9, 5) == "1 0,0,0"
    expect upload("1,0,0", "EFGH", version: 2) == "OK"
    expect send("DELIVERY 1\n") == "OK 0,0,0 stale"
  })
}

test "whatever fails, a retry isn't confirmed before the upload that it repeats is safe" {
  with_empty(short_row, () => {
    replies = simulate(() => tasks.map_index(2, i => upload("0,0,0", "abcd", 1, "try-{i}")))
    restart(:power_loss)
    expect send("BRICK 0,0,0\n") == "OK 1 {checksum("abcd")}" or not replies.has("OK")
  })
}

test "callers who fetch a brick while its delivery is still being saved share that delivery" {
  with_empty(short_row, () => {
    upload_short_row()
    set_disk_fault(:slow(1s))
    replies = simulate(only: [], () => tasks.map_index(3, i => send("FETCH 2,0,0\n", "caller-{i}")))
    for reply in replies {
      expect reply == "OK 1 2,0,0 7,0,0 3,1,1 3 {checksum("hij")}\nhij"
    }
  })
}

test "on a full disk nothing is served unrecorded, and uploads work again once there's room" {
  with_empty(short_row, () => {
    upload_short_row()
    expect send("FETCH 0,0,0\n").starts_with("OK 1 ")

    set_disk_fault(:full)
    expect upload("0,0,0", "ABCD", version: 2) == "ERR down"
    expect send("FETCH 1,0,0\n") == "ERR down"
    expect send("FETCH 0,0,0\n").ends_with("\nabcde")

    set_disk_fault(:ok)
    expect upload("0,0,0", "ABCD", version: 2) == "OK"
  })
}

test "a server that's restarted on a full disk serves the deliveries that it has recorded" {
  with_empty(short_row, () => {
    upload_short_row()
    expect send("FETCH 0,0,0\n", "before").starts_with("OK 1 ")

    set_disk_fault(:full)
    expect upload("0,0,0", "ABCD", 2, "before") == "ERR down"
    send_sigterm()
    since = checkpoint()
    start(short_row.flags())
    expect since.exit_codes() == []
    expect send("FETCH 0,0,0\n") == short_row.delivery(1, 0, "abcde")
    expect send("FETCH 1,0,0\n") == "ERR down"

    set_disk_fault(:ok)
    wait(2m)
    expect upload("0,0,0", "ABCD", version: 2) == "OK"
  })
}

// This is main, except that its store can't read any samples while UNREADABLE is 1.
fn main_with_faulty_reads() -> u8 {
  {
    options = cli.read<Options>("intake")
    var opened = saved_state_disk.open_in(database, options.data.path())
    if Env.get("UNREADABLE") == "1" { opened.fail_reads("\0") }  // Every key has a zero byte.
    with saved_state.Store = edit opened {
      save_layout(Layout(options.volume, options.brick, options.border, options.sample_bytes))
      database.upkeep().run(() => run_listener(options.listen))
    }
  } catch _ {
    return 1
  }

  0
}

fn restart_with_reads(are_failing: Bool) { start(["UNREADABLE={if are_failing { 1 } else { 0 }}"]) }

fn with_unreadable_row(scenario: fn()) {
  flags = short_row.flags()
  scenarios.run(main_with_faulty_reads, settings: flags.map(word => word[..]), () => {
    upload_short_row()
    restart_with_reads(are_failing: true)
    scenario()
  })
}

test "a caller is told if the samples stay unreadable" {
  with_unreadable_row(() => {
    expect send("FETCH 0,0,0\n", "before") == "ERR down"
    restart_with_reads(are_failing: false)
    expect send("FETCH 0,0,0\n") == short_row.delivery(1, 0, "abcde")
  })
}

test "a sender is told if the samples that it would replace are unreadable" {
  with_unreadable_row(() => {
    expect upload("0,0,0", "ABCD", version: 2) == "ERR down"
    expect send("BRICK 0,0,0\n") == "OK 1 {checksum("abcd")}"
  })
}

test "a brick that couldn't be read doesn't stay leased to the caller who was refused" {
  with_unreadable_row(() => {
    for _ in 0..3 { expect next(0, 604800, "refused") == "ERR down" }

    restart_with_reads(are_failing: false)
    wait(10s)
    for x in 0..3 { expect next(0, 600) == "{x + 1} {x},0,0" }
  })
}

// ## Connections, starting and stopping

test "a line that isn't a request closes the connection, and nothing after it is run" {
  with_empty(short_row, () => {
    line = each("HELLO", "UPLOAD 0,0,0 1 33554433 {checksum("")}", "x".repeat(300))
    expect_syntax_error("{line}\nUPLOAD 2,0,0 1 2 {checksum("IJ")}\nIJ")
    expect upload("2,0,0", "ij") == "OK"
  })
}

test "the server doesn't start with an impossible layout" {
  scenarios.run(main, autostart: false, () => {
    since = checkpoint()
    wide_border = Volume { ..short_row, border: [5, 0, 0] }.flags()
    two_axes = short_row.flags().map(word => word.replace("10,1,1", "10,1"))
    start(each(wide_border, two_axes))
    expect since.exit_codes() == [2]
  })
}

test "the layout can be corrected until the first brick arrives" {
  with_empty(Volume { ..row(99), brick: [5, 1, 1] }, () => {
    send_sigterm()
    start(short_row.flags())
    expect upload("0,0,0", "abcd") == "OK"

    send_sigterm()
    since = checkpoint()
    start(Volume { ..short_row, border: [2, 0, 0] }.flags())
    expect since.exit_codes() == [2]
    expect since.was_logged("border=1,0,0")
  })
}

test "a shutdown doesn't wait for an idle client" {
  with_empty(short_row, () => {
    expect upload("0,0,0", "abcd") == "OK"
    since = checkpoint()
    send_sigterm()
    expect since.exit_codes() == [0]
    expect checkpoint().at - since.at < 1000
  })
}
