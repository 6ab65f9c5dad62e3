// Withdrawing a region, and bringing it back with new images or RESTORE.
import random
import tasks
import server/scenarios { checkpoint, close, send_sigterm, set_disk_fault, start, wait }
import ./client { checksum, expect_syntax_error, next, send, upload }
import ./harness { Volume, restart, row, slab, slabs, with_empty }

with scenarios

const six_bricks = row(24)

// Five bricks of six have arrived. The first four have been handed out, and two of those are done.
fn with_analysis_under_way(scenario: fn()) {
  with_empty(six_bricks, () => {
    for x, samples in ["abcd", "efgh", "ijkl", "mnop", "qrst"] {
      expect upload("{x},0,0", samples, connection: "setup") == "OK"
    }

    for x in 0..4 { expect next(0, 600, "setup") == "{x + 1} {x},0,0" }
    for id in 1..=2 { expect send("DONE {id}\n", "setup") == "OK" }

    scenario()
  })
}

// ## One session, in stages

fn withdraw_the_fold() {
  expect send("WITHDRAW fold 2,0,0 3,0,0\n") == "OK 2,0,0 3,0,0 covered=2 remaining=2"
  expect send("STALE 0\n") == "OK 3\n1 2 1,0,0\n2 3 2,0,0\n3 4 3,0,0"
  expect send("DELIVERY 1\n") == "OK 0,0,0 current"
  expect send("FETCH 1,0,0\n") == "ERR waiting"
  expect next(0, 600) == "NONE"
  expect send("DONE 3\n") == "ERR stale"
  expect send("BRICK 2,0,0\n") == "WITHDRAWN 1"
  expect send("SUGGEST 9\n") == "OK 3\n2,0,0 1\n5,0,0 1\n3,0,0 0"
  expect send("STATUS\n") == "OK bricks=6 arrived=3 unfinished=0 deliveries=4 stale=3 withdrawn=2"
}

fn reimage_half_of_the_fold() {
  expect upload("2,0,0", "ijkl") == "ERR withdrawn"
  expect upload("2,0,0", "IJKL") == "ERR conflict"
  expect upload("2,0,0", "IJKL", version: 2) == "OK"
  expect send("NEXT 0 600\n") == six_bricks.delivery(5, 1, "defghI")
  expect next(0, 600) == "NONE"
  expect send("WITHDRAW fold 2,0,0 3,0,0\n") == "OK 2,0,0 3,0,0 covered=2 remaining=1"
  expect send("DELIVERY 5\n") == "OK 1,0,0 current"
}

fn withdraw_and_restore_the_blur() {
  expect send("WITHDRAW blur 3,0,0 5,0,0\n") == "OK 3,0,0 5,0,0 covered=2 remaining=2"
  expect send("BRICK 5,0,0\n") == "NONE"
  restart(:kill)
  expect send("WITHDRAWAL blur\n") == "OK 3,0,0 5,0,0 covered=2 remaining=2"
  expect send("RESTORE blur\n") == "OK 3,0,0 5,0,0 covered=2 remaining=0"
  expect send("WITHDRAW blur 3,0,0 5,0,0\n") == "OK 3,0,0 5,0,0 covered=2 remaining=0"
  expect send("BRICK 4,0,0\n") == "OK 1 {checksum("qrst")}"
  expect send("BRICK 3,0,0\n") == "WITHDRAWN 1"
}

const final_status = "OK bricks=6 arrived=5 unfinished=3 deliveries=7 stale=3 withdrawn=0"

fn restore_the_fold_for_a_waiting_caller() {
  since = checkpoint()
  (offer, _) = tasks.all(
    () => send("NEXT 30 600\n", "analyst"),
    () => {
      wait(2200ms)
      expect send("RESTORE fold\n") == "OK 2,0,0 3,0,0 covered=2 remaining=0"
    },
  )
  expect offer == six_bricks.delivery(6, 2, "hIJKLm")
  expect checkpoint().at - since.at < 2500
  expect send("NEXT 0 600\n", "analyst") == six_bricks.delivery(7, 3, "Lmnopq")
  expect send("STATUS\n") == final_status
}

fn send_bad_requests() {
  expect send("WITHDRAW fold 2,0,0 4,0,0\n") == "ERR conflict"
  expect send("WITHDRAW x 5,0,0 6,0,0\n") == "ERR outside"
  expect send("RESTORE x\n") == "ERR unknown"
  expect send("WITHDRAWAL Fold\n") == "ERR unknown"
  for line in ["WITHDRAW x 3,0,0 2,0,0", "WITHDRAW a_b 0,0,0 0,0,0", "WITHDRAW x 9,0,0 8,0,0"] {
    expect_syntax_error("{line}\n")
  }

  expect send("STATUS\n") == final_status
}

test "overlapping regions are withdrawn, partly reimaged and restored" {
  with_analysis_under_way(() => {
    withdraw_the_fold()
    reimage_half_of_the_fold()
    withdraw_and_restore_the_blur()
    restore_the_fold_for_a_waiting_caller()
    send_bad_requests()
  })
}

// ## Withdrawing

test "a bad upload of a withdrawn brick gets its usual refusal, and ends no hold" {
  with_analysis_under_way(() => {
    withdraw_the_fold()
    expect upload("2,0,0", "IJK", version: 2) == "ERR size"
    expect send("UPLOAD 2,0,0 1 4 {checksum("ijkl")}\nijXl") == "ERR checksum"
    expect upload("2,0,0", "ijkl", version: 3) == "ERR conflict"
    expect send("WITHDRAWAL fold\n") == "OK 2,0,0 3,0,0 covered=2 remaining=2"
  })
}

test "a withdrawal never holds a brick that arrives later, even if it's repeated" {
  with_analysis_under_way(() => {
    expect send("WITHDRAW gap 5,0,0 5,0,0\n") == "OK 5,0,0 5,0,0 covered=0 remaining=0"
    expect upload("5,0,0", "uvwx") == "OK"
    expect send("WITHDRAW gap 5,0,0 5,0,0\n") == "OK 5,0,0 5,0,0 covered=0 remaining=0"
    expect send("FETCH 4,0,0\n") == six_bricks.delivery(5, 4, "pqrstu")
  })
}

test "a box is refused for being outside, then too large, then not the one that its name has" {
  with_empty(Volume { size: [200, 101, 1], brick: [1, 1, 1], border: [1, 1, 0] }, () => {
    expect send("WITHDRAW a 0,0,0 199,99,0\n") == "OK 0,0,0 199,99,0 covered=0 remaining=0"
    for last in ["200,100,0", "199,101,0", "199,100,1", "1048576,1048576,1048576"] {
      expect send("WITHDRAW a 0,0,0 {last}\n") == "ERR outside"
    }

    expect send("WITHDRAW a 0,0,0 199,100,0\n") == "ERR size"
    expect send("WITHDRAW a 1,0,0 199,99,0\n") == "ERR conflict"
    expect send("WITHDRAW A 0,0,0 199,100,0\n") == "ERR size"
    expect send("WITHDRAWAL A\n") == "ERR unknown"
  })
}

test "a box may have 20,000 bricks and no more, whatever its shape" {
  with_empty(Volume { size: [60, 60, 200], brick: [1, 1, 1], border: [0, 0, 0] }, () => {
    expect send("WITHDRAW a 1,2,3 20,26,42\n") == "OK 1,2,3 20,26,42 covered=0 remaining=0"
    expect send("WITHDRAW b 1,1,3 3,59,115\n") == "ERR size"  // 3 × 59 × 113 is 20,001.
  })
}

test "a withdrawn brick still fixes the layout" {
  with_empty(six_bricks, () => {
    expect upload("0,0,0", "abcd") == "OK"
    expect send("WITHDRAW only 0,0,0 0,0,0\n") == "OK 0,0,0 0,0,0 covered=1 remaining=1"
    expect send("STATUS\n").contains(" arrived=0 ")

    send_sigterm()
    since = checkpoint()
    start(Volume { ..six_bricks, border: [2, 0, 0] }.flags())
    expect since.exit_codes() == [2]
  })
}

// ## Coming back

test "restoring offers a brick again under a new id, whether it was done or leased" {
  with_analysis_under_way(() => {
    withdraw_the_fold()
    expect send("RESTORE fold\n") == "OK 2,0,0 3,0,0 covered=2 remaining=0"
    expect send("NEXT 0 600\n") == six_bricks.delivery(5, 1, "defghi")
    expect [next(0, 600), next(0, 600), next(0, 600)] == ["6 2,0,0", "7 3,0,0", "NONE"]
    expect send("DONE 2\n") == "ERR stale"
    expect upload("2,0,0", "ijkl") == "OK"
  })
}

test "a repeated RESTORE ends no lease, and lifts no later withdrawal's hold" {
  with_analysis_under_way(() => {
    restored = "OK 2,0,0 3,0,0 covered=2 remaining=0"
    withdraw_the_fold()
    expect send("RESTORE fold\n") == restored
    for x in 1..=3 { expect next(0, 600) == "{x + 4} {x},0,0" }

    expect send("RESTORE fold\n") == restored
    expect next(0, 600) == "NONE"

    // One name begins with the other, and the two are stored side by side.
    expect send("WITHDRAW fold-2 2,0,0 3,0,0\n") == "OK 2,0,0 3,0,0 covered=2 remaining=2"
    expect send("RESTORE fold\n") == restored
    expect send("BRICK 2,0,0\n") == "WITHDRAWN 1"
  })
}

test "new images end every hold on a brick, and only a later withdrawal can hold them" {
  with_analysis_under_way(() => {
    for name in ["a", "b"] { expect send("WITHDRAW {name} 2,0,0 2,0,0\n").ends_with("=1") }

    expect upload("2,0,0", "IJKL", version: 2) == "OK"
    expect send("WITHDRAW c 2,0,0 2,0,0\n").ends_with(" remaining=1")
    expect upload("2,0,0", "IJKL", version: 2) == "ERR withdrawn"
    for name in ["a", "b"] { expect send("WITHDRAWAL {name}\n").ends_with(" remaining=0") }

    expect send("RESTORE c\n").ends_with(" remaining=0")
    expect send("FETCH 2,0,0\n") == six_bricks.delivery(5, 2, "hIJKLm")
  })
}

// Takes and finishes all that's on offer, and returns how many bricks that was.
fn analyze_all() -> Int {
  var count = 0
  while next(0, 600).cut(' ') is (id, some(_)) {
    expect send("DONE {id}\n") == "OK"
    count += 1
  }

  count
}

fn cube(side: Int, from: Int) -> List<Text> {
  List.filled_by(side.pow(3), i => {
    "{from + i % side},{from + i / side % side},{from + i / side / side}"
  })
}

test "reimaging a withdrawn cube costs one analysis of each brick that touches it" {
  set_time_limit(120s)
  with_empty(Volume { size: [10, 10, 10], brick: [1, 1, 1], border: [1, 1, 1] }, () => {
    for brick in cube(10, from: 0) { expect upload(brick, "a") == "OK" }

    expect analyze_all() == 1000
    expect send("WITHDRAW cube 3,3,3 6,6,6\n") == "OK 3,3,3 6,6,6 covered=64 remaining=64"
    marked = send("STALE 0\n").lines()[1..].map(line => Text(line.cut_last(' ').1 else line))
    expect marked == cube(6, from: 2)

    var bricks = cube(4, from: 3), rng = random.new(each(1, 2)), analyses = 0
    rng.shuffle(edit bricks)
    for brick in bricks {
      expect upload(brick, "b", version: 2) == "OK"
      analyses += analyze_all()
    }

    expect analyses == 216
    expect send("STATUS\n")
      == "OK bricks=1000 arrived=1000 unfinished=0 deliveries=1216 stale=216 withdrawn=0"
  })
}

// ## Callers who act at the same time

test "a brick that's asked for during a withdrawal is either refused or marked" {
  with_analysis_under_way(() => {
    expect upload("5,0,0", "uvwx") == "OK"
    (request, refusal) = each(("FETCH 4,0,0\n", "ERR waiting"), ("NEXT 0 600\n", "NONE"))
    (reply, withdrawn) = simulate(
      only: [],
      () => tasks.all(() => send(request, "analyst"), () => send("WITHDRAW end 5,0,0 5,0,0\n")),
    )
    expect withdrawn == "OK 5,0,0 5,0,0 covered=1 remaining=1"

    marked = send("DELIVERY 5\n")
    expect (reply == six_bricks.delivery(5, 4, "pqrstu") and marked == "OK 4,0,0 stale")
      or (reply == refusal and marked is "OK 4,0,0 stale" | "ERR unknown")
    expect next(0, 600) == "NONE"
  })
}

test "a delivery goes stale while it's being sent, and isn't offered again when the sending fails" {
  with_empty(slabs(1), () => {
    expect next(600, 600, "stuck") == ""
    expect upload("0,0,0", slab("a")) == "OK"
    expect send("DELIVERY 1\n") == "OK 0,0,0 current"
    expect send("WITHDRAW slab 0,0,0 0,0,0\n") == "OK 0,0,0 0,0,0 covered=1 remaining=1"
    expect send("DELIVERY 1\n") == "OK 0,0,0 stale"

    close("stuck")
    wait(11s)
    expect next(0, 600) == "NONE"
  })
}

test "when two callers take one name at once, only one box is withdrawn" {
  with_analysis_under_way(() => {
    replies = simulate(only: [], () => {
      tasks.map_index(2, x => send("WITHDRAW fold {x},0,0 {x},0,0\n", "caller-{x}"))
    })

    winner = if replies[0] == "ERR conflict" { 1 } else { 0 }
    expect replies[winner] == "OK {winner},0,0 {winner},0,0 covered=1 remaining=1"
    expect replies[1 - winner] == "ERR conflict"
    expect send("BRICK {winner},0,0\n") == "WITHDRAWN 1"
    expect send("BRICK {1 - winner},0,0\n").starts_with("OK 1 ")
  })
}

test "in any order, retries leave new images alone, and a restoring leaves other holds" {
  with_analysis_under_way(() => {
    withdraw_the_fold()
    replies = simulate(only: [], () => tasks.map_index(5, i => match i {
      0 => upload("2,0,0", "IJKL", 2, "microscope")
      1 => send("WITHDRAW fold 2,0,0 3,0,0\n", "retry")
      2 => send("WITHDRAW blur 3,0,0 4,0,0\n", "blur")
      else => send("RESTORE fold\n", "restore-{i}")
    }))

    expect replies.all(reply => reply.starts_with("OK"))
    expect send("WITHDRAWAL fold\n") == "OK 2,0,0 3,0,0 covered=2 remaining=0"
    expect send("WITHDRAWAL blur\n") == "OK 3,0,0 4,0,0 covered=2 remaining=2"
    expect send("NEXT 0 600\n") == six_bricks.delivery(5, 1, "defghI")
    expect next(0, 600) == "NONE"
  })
}

// ## Faults

// What can be seen of the fold, once a request that got no reply has settled and the power has
// failed.
fn fold_after_power_loss() -> List<Text> {
  wait(1m)
  restart(:power_loss)
  [send("WITHDRAWAL fold\n", "after"), send("STATUS\n", "after")]
}

const fold_is_withdrawn: List<Text> = [
  "OK 2,0,0 3,0,0 covered=2 remaining=2",
  "OK bricks=6 arrived=3 unfinished=0 deliveries=4 stale=3 withdrawn=2",
]

test "whatever fails, a withdrawal happens whole or not at all, and a confirmed one is kept" {
  with_analysis_under_way(() => {
    reply = simulate(() => send("WITHDRAW fold 2,0,0 3,0,0\n"))
    seen = fold_after_power_loss()
    if seen != fold_is_withdrawn {
      expect not reply.starts_with("OK")
      expect seen
        == ["ERR unknown", "OK bricks=6 arrived=5 unfinished=2 deliveries=4 stale=0 withdrawn=0"]
    }
  })
}

test "whatever fails, a restoring happens whole or not at all, and a confirmed one is kept" {
  with_analysis_under_way(() => {
    expect send("WITHDRAW fold 2,0,0 3,0,0\n").starts_with("OK ")
    replies = simulate(() => tasks.map_index(2, i => send("RESTORE fold\n", "try-{i}")))
    seen = fold_after_power_loss()
    if seen != fold_is_withdrawn or replies.any(reply => reply.starts_with("OK")) {
      expect seen == [
        "OK 2,0,0 3,0,0 covered=2 remaining=0",
        "OK bricks=6 arrived=5 unfinished=3 deliveries=4 stale=3 withdrawn=0",
      ]
    }
  })
}

test "on a full disk nothing is withdrawn, and the name stays free" {
  with_analysis_under_way(() => {
    set_disk_fault(:full)
    expect send("WITHDRAW fold 0,0,0 3,0,0\n") == "ERR down"
    expect send("WITHDRAWAL fold\n") == "ERR unknown"
    expect send("DELIVERY 2\n") == "OK 1,0,0 current"

    set_disk_fault(:ok)
    withdraw_the_fold()
  })
}
