// Taking back the offer of a brick that NEXT leased, but couldn't send.
import tasks
import server/scenarios { close, set_disk_fault, wait, write_bytes }
import ./client { next, send, upload }
import ./harness { restart, short_row, slab, slabs, upload_short_row, with_empty }

with scenarios

// The volume is one slab. It's leased as delivery 1 to the connection "stuck", which isn't reading.
fn with_stuck_caller(lease_seconds: Int, scenario: fn()) {
  with_empty(slabs(1), () => {
    expect next(600, lease_seconds, "stuck") == ""
    expect upload("0,0,0", slab("a"), connection: "microscope") == "OK"
    expect next(0, 600, "other") == "NONE"
    scenario()
  })
}

type Mishap = hangs_up | stops_reading | shutdown

test "however the sending of a brick fails, it's soon offered again" {
  with_stuck_caller(604800, () => {
    match each(Mishap.all) {
      :hangs_up => close("stuck")
      :stops_reading => wait(2m)
      :shutdown => restart(:sigterm)
    }

    wait(11s)
    expect next(0, 600) == "1 0,0,0"
  })
}

test "a failed sending neither ends a later caller's lease nor brings back a finished brick" {
  with_stuck_caller(5, () => {
    expect next(9, 600) == "1 0,0,0"
    if each(false, true) { expect send("DONE 1\n") == "OK" }
    close("stuck")
    wait(30s)
    expect next(0, 600) == "NONE"
  })
}

// ## During a disk fault

fn hang_up_during(fault: scenarios.DiskFault, duration: Duration) {
  set_disk_fault(fault)
  close("stuck")
  wait(duration)
  expect send("STATUS\n") == "OK bricks=1 arrived=1 unfinished=1 deliveries=1 stale=0 withdrawn=0"
  set_disk_fault(:ok)
}

// `send` gives up after 10 seconds, which is as long as the server may take.
test "a brick that wasn't sent during a disk fault is offered again soon after the fault" {
  with_stuck_caller(604800, () => {
    hang_up_during(each(:full, :error), each(10ms, 2s, 2m))
    expect send("NEXT 60 600\n", "analyst") == slabs(1).delivery(1, 0, slab("a"))
  })
}

fn expect_no_offer() {
  expect write_bytes("other", "NEXT 20 600\n", 30s).bytes() == "NONE\n"
}

test "taking back an offer after a disk fault doesn't end a lease on newer samples" {
  with_stuck_caller(604800, () => {
    fault: scenarios.DiskFault = each(:full, :error)
    hang_up_during(fault, 2s)
    if fault is :full { wait(1s) }  // The store looks for room once a second.
    expect upload("0,0,0", slab("b"), version: 2) == "OK"
    expect send("NEXT 0 600\n") == slabs(1).delivery(2, 0, slab("b"))
    expect_no_offer()
  })
}

test "taking back an offer after a disk fault doesn't bring back a finished brick" {
  with_stuck_caller(604800, () => {
    hang_up_during(:full, 2s)
    expect send("DONE 1\n") == "OK"
    expect_no_offer()
    expect send("STATUS\n").contains(" unfinished=0 ")
  })
}

type Incident =
  | full_disk
  | failing_syncs
  | working_disk
  | short_wait
  | long_wait
  | next
  | done
  | withdraw
  | restore
  | reimage

type Incidents = List<Incident> where it.size <= 6

// What the replies have said of the slab. It's due if it's ready, isn't done, and isn't leased to a
// caller who got it. Each return to the queue starts a round, which names the next withdrawal.
type SlabRecord { is_due: Bool = true, version: Int = 1, round: Int = 0 }

fn SlabRecord.play(edit self, incident: Incident) {
  match incident {
    :full_disk => set_disk_fault(:full, optional: true)
    :failing_syncs => set_disk_fault(:error, optional: true)
    :working_disk => set_disk_fault(:ok)
    :short_wait => wait(700ms)
    :long_wait => wait(12s)
    :next => if send("NEXT 0 604800\n").starts_with("OK ") {
      expect @is_due
      @is_due = false
    }
    :done => if send("DONE 1\n") == "OK" { @is_due = false }
    :withdraw => if send("WITHDRAW {@round} 0,0,0 0,0,0\n").starts_with("OK ") { @is_due = false }
    :restore => if send("RESTORE {@round}\n").starts_with("OK ") {
      self = SlabRecord { version: @version, round: @round + 1 }
    }
    :reimage => if upload("0,0,0", slab("a"), @version + 1) == "OK" {
      self = SlabRecord { version: @version + 1, round: @round + 1 }
    }
  }
}

test "whatever goes on around a hang-up, the brick is soon offered exactly if it's due" (
  before: Incidents,
  is_full: Bool,
  after: Incidents,
  has_short_lease: Bool,
) {
  set_time_limit(120s)
  with_stuck_caller(if has_short_lease { 5 } else { 604800 }, () => {
    var record = SlabRecord {}
    for incident in before { record.play(incident) }

    record.play(if is_full { :full_disk } else { :failing_syncs })
    close("stuck")
    for incident in after { record.play(incident) }

    set_disk_fault(:ok)
    wait(10s)
    expect send("NEXT 0 600\n").starts_with(if record.is_due { "OK " } else { "NONE" })
  })
}

// `simulate` kills the server at its end if a sync has failed, so this first gives it time to save.
fn with_failing_writes<T: Owned>(work: fn() -> T) -> T {
  simulate(only: [:error], () => {
    outcome = work()
    wait(11s)
    outcome
  })
}

test "whichever write fails, an unsent brick is offered again unless a racing DONE was confirmed" {
  set_time_limit(120s)
  with_stuck_caller(604800, () => {
    (done, _) = with_failing_writes(() => {
      tasks.all(() => send("DONE 1\n", "other"), () => close("stuck"))
    })

    expect next(0, 600) == if done == "OK" { "NONE" } else { "1 0,0,0" }
  })
}

test "whichever write fails, a caller who is refused a brick isn't left with its lease" {
  with_empty(short_row, () => {
    upload_short_row()
    offers = with_failing_writes(() => tasks.map_index(3, i => next(0, 604800, "analyst-{i}")))
    for _ in 0..offers.count(offer => offer == "ERR down") { expect next(0, 600).ends_with(",0,0") }

    expect next(0, 600) == "NONE"
  })
}

test "every brick that wasn't sent during a fault comes back, even if a shutdown follows at once" {
  with_empty(slabs(3), () => {
    for x in 0..3 { expect next(600, 604800, "stuck-{x}") == "" }
    for x in 0..3 {
      expect upload("{x},0,0", slab("a"), connection: "microscope") == "OK"
    }

    set_disk_fault(:error)
    tasks.each_index(3, x => close("stuck-{x}"))
    wait(2500ms)
    set_disk_fault(:ok)
    if each(false, true) { restart(:sigterm) }

    for x in 0..3 { expect next(60, 600) == "{x + 1} {x},0,0" }
  })
}
