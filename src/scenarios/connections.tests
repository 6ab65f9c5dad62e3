// How requests are read, and when a connection is closed.
import tasks
import server/scenarios { checkpoint, run_command, write_bytes }
import ./client { checksum, expect_syntax_error, send, upload }
import ./harness { row, short_row, with_empty }

with scenarios

test "a line that isn't a request closes the connection, and nothing after it is run" {
  with_empty(short_row, () => {
    line = each("HELLO", "UPLOAD 0,0,0 1 33554433 {checksum("")}", "x".repeat(300))
    expect_syntax_error("{line}\nUPLOAD 2,0,0 1 2 {checksum("IJ")}\nIJ")
    expect upload("2,0,0", "ij") == "OK"
  })
}

// ## One session, in stages

const three_bricks = row(12)

fn spell_requests_loosely() {
  expect send("  BRICK   00,0,0 \r\n") == "NONE"
  expect send("UPLOAD 0,0,0 1 4 {checksum("abcd").upper_ascii()}\nabcd") == "OK"
  expect send("BRICK 0,0,0\n") == "OK 1 {checksum("abcd").lower_ascii()}"
  for line in ["status", "", "BRICK +0,0,0"] { expect_syntax_error("{line}\n") }
}

fn send_an_empty_body_and_one_that_looks_like_a_request() {
  expect upload("1,0,0", "") == "ERR size"
  expect upload("3,0,0", "STATUS\n") == "ERR outside"
  expect send("BRICK 1,0,0\n") == "NONE"
}

// A scenario's named connections can't be half closed, so this uses a plain socket.
fn close_only_the_sending_side() {
  :ok(socket) = Net.connect("127.0.0.1", scenarios.port) else panic("the server is listening")
  expect Net.write(socket, "NEXT 600 600\nBRICK 1,0,0\n") is :sent
  Net.shutdown(socket)

  var replies = List<u8>()
  ending = tasks.limit_waits(2s, () => {
    loop {
      outcome = Net.read(socket, edit replies, 100)
      if outcome is not :ok(_) { return outcome }
    }
  })

  expect ending is :closed and replies == "NONE\nNONE\n"
}

fn reimage_with_the_same_samples() {
  expect upload("1,0,0", "efgh") == "OK"
  expect send("NEXT 0 600\n") == three_bricks.delivery(1, 0, "abcde")
  expect upload("1,0,0", "efgh", version: 2) == "OK"
  expect send("DONE 1\n") == "ERR stale"
  expect send("STALE 0\n") == "OK 1\n1 1 0,0,0"
  expect send("NEXT 0 600\n") == three_bricks.delivery(2, 0, "abcde")
}

fn start_second_servers() {
  flags = three_bricks.flags().join(" ")
  expect run_command(flags.replace(":8090", ":8091")).exit_code == 3
  expect run_command(flags.replace("--data data", "--data other")).exit_code == 1
  expect send("STATUS\n") == "OK bricks=3 arrived=2 unfinished=1 deliveries=2 stale=1 withdrawn=0"
}

fn fall_silent_inside_an_upload() {
  since = checkpoint()
  reply = write_bytes("silent", "UPLOAD 2,0,0 1 4 {checksum("ijkl")}\nij", 2m)
  expect reply.bytes().is_empty() and reply.is_closed()
  expect 60_000 <= checkpoint().at - since.at < 62_000

  // This connection has been idle all that time. If it had been closed, there'd be no reply.
  expect send("BRICK 2,0,0\n") == "NONE"
}

test "a connection keeps its place through odd requests, and other callers' and servers' failures" {
  with_empty(three_bricks, () => {
    spell_requests_loosely()
    send_an_empty_body_and_one_that_looks_like_a_request()
    close_only_the_sending_side()
    reimage_with_the_same_samples()
    start_second_servers()
    fall_silent_inside_an_upload()
  })
}
