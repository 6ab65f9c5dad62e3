// These tests withdraw regions from the real main, on a simulated network, disk and clock.
import server/scenarios { checkpoint, send_sigterm, start }
import ./client { checksum, flags, next, send, upload }
import ./main

with scenarios

fn with_server(settings: [Text], scenario: fn()) {
  scenarios.run(main.main, settings: settings.map(word => word[..]), scenario)
}

fn row_flags() -> List<Text> { flags("24,1,1", "4,1,1", "1,0,0") }

// Five bricks of six have arrived. The first four have been handed out, and two of those are done.
fn with_row(scenario: fn()) {
  with_server(row_flags(), () => {
    for x, samples in ["abcd", "efgh", "ijkl", "mnop", "qrst"] {
      expect upload("{x},0,0", samples, connection: "setup") == "OK"
    }

    for x in 0..4 { expect next(0, 600, "setup") == "{x + 1} {x},0,0" }
    for id in 1..=2 { expect send("DONE {id}\n", "setup") == "OK" }

    scenario()
  })
}

// The reply that delivers a brick from the middle of the row.
fn delivery(id: Int, x: Int, samples: Str) -> Text {
  "OK {id} {x},0,0 {4 * x - 1},0,0 6,1,1 6 {checksum(samples)}\n{samples}"
}

// ## One session, in stages

fn withdraw_the_fold() {
  expect send("WITHDRAW fold 2,0,0 3,0,0\n") == "OK 2,0,0 3,0,0 covered=2 remaining=2"
  expect send("STALE 0\n") == "OK 3\n1 2 1,0,0\n2 3 2,0,0\n3 4 3,0,0"
  expect send("DELIVERY 1\n") == "OK 0,0,0 current"
  expect send("FETCH 1,0,0\n") == "ERR waiting"
  expect next(0, 600) == "NONE"
  expect send("DONE 3\n") == "ERR stale"
  expect send("BRICK 2,0,0\n") == "WITHDRAWN 1"
  expect send("SUGGEST 9\n") == "OK 3\n2,0,0 1\n5,0,0 1\n3,0,0 0"
  expect send("STATUS\n") == "OK bricks=6 arrived=3 unfinished=0 deliveries=4 stale=3 withdrawn=2"
}

fn reimage_half_of_the_fold() {
  expect upload("2,0,0", "ijkl") == "ERR withdrawn"
  expect upload("2,0,0", "IJKL") == "ERR conflict"
  expect upload("2,0,0", "IJKL", version: 2) == "OK"
  expect send("NEXT 0 600\n") == delivery(5, 1, "defghI")
  expect next(0, 600) == "NONE"
  expect send("WITHDRAW fold 2,0,0 3,0,0\n") == "OK 2,0,0 3,0,0 covered=2 remaining=1"
  expect send("DELIVERY 5\n") == "OK 1,0,0 current"
}

test "a region is withdrawn and reimaged" {
  with_row(() => {
    withdraw_the_fold()
    reimage_half_of_the_fold()
  })
}

// ## Withdrawing

test "a bad upload of a withdrawn brick gets its usual refusal, and ends no hold" {
  with_row(() => {
    withdraw_the_fold()
    expect upload("2,0,0", "IJK", version: 2) == "ERR size"
    expect send("UPLOAD 2,0,0 1 4 {checksum("ijkl")}\nijXl") == "ERR checksum"
    expect upload("2,0,0", "ijkl", version: 3) == "ERR conflict"
    expect send("WITHDRAWAL fold\n") == "OK 2,0,0 3,0,0 covered=2 remaining=2"
  })
}

test "a withdrawal never holds a brick that arrives later, even if it's repeated" {
  with_row(() => {
    expect send("WITHDRAW gap 5,0,0 5,0,0\n") == "OK 5,0,0 5,0,0 covered=0 remaining=0"
    expect upload("5,0,0", "uvwx") == "OK"
    expect send("WITHDRAW gap 5,0,0 5,0,0\n") == "OK 5,0,0 5,0,0 covered=0 remaining=0"
    expect send("FETCH 4,0,0\n") == delivery(5, 4, "pqrstu")
  })
}

test "a box is refused for being outside, then too large, then not the one that its name has" {
  with_server(flags("200,101,1", "1,1,1", "1,1,0"), () => {
    expect send("WITHDRAW a 0,0,0 199,99,0\n") == "OK 0,0,0 199,99,0 covered=0 remaining=0"
    for last in ["200,100,0", "199,101,0", "199,100,1", "1048576,1048576,1048576"] {
      expect send("WITHDRAW a 0,0,0 {last}\n") == "ERR outside"
    }

    expect send("WITHDRAW a 0,0,0 199,100,0\n") == "ERR size"
    expect send("WITHDRAW a 1,0,0 199,99,0\n") == "ERR conflict"
    expect send("WITHDRAW A 0,0,0 199,100,0\n") == "ERR size"
    expect send("WITHDRAWAL A\n") == "ERR unknown"
  })
}

test "a withdrawn brick still fixes the layout" {
  with_server(row_flags(), () => {
    expect upload("0,0,0", "abcd") == "OK"
    expect send("WITHDRAW only 0,0,0 0,0,0\n") == "OK 0,0,0 0,0,0 covered=1 remaining=1"
    expect send("STATUS\n").contains(" arrived=0 ")

    send_sigterm()
    since = checkpoint()
    start(flags("24,1,1", "4,1,1", "2,0,0"))
    expect since.exit_codes() == [2]
  })
}
