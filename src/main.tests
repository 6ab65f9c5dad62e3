// These tests run the real main on a simulated network, disk and clock.
import server/scenarios { checkpoint, close, power_loss, send_sigterm, start, write_bytes }
import ./client { checksum, flags, send, upload }

with scenarios

// The volume is one row of samples, "abcdefghij", in the bricks "abcd", "efgh" and "ij".
fn row_flags() -> List<Text> { flags("10,1,1", "4,1,1", "1,0,0") }

fn with_row(scenario: fn()) { scenarios.run(main, settings: row_flags(), scenario) }

// ## Uploads

test "a brick that's damaged, the wrong size or outside the volume is refused" {
  with_row(() => {
    expect send("UPLOAD 0,0,0 4 {checksum("abcd")}\nabXd") == "ERR checksum"
    expect upload("0,0,0", "abc") == "ERR size"
    expect upload("2,0,0", "ijkl") == "ERR size"
    expect upload("3,0,0", "mn") == "ERR outside"
    expect upload("0,0,0", "abcd") == "OK"
    expect upload("2,0,0", "ij") == "OK"
  })
}

test "an upload can be repeated, but can't overwrite other samples, even after a power failure" {
  with_row(() => {
    expect upload("0,0,0", "abcd", "before") == "OK"
    power_loss()
    start(row_flags())
    expect upload("0,0,0", "ABCD") == "ERR conflict"
    expect upload("0,0,0", "abcd") == "OK"
  })
}

test "an upload that's cut off stores nothing" {
  with_row(() => {
    expect send("UPLOAD 0,0,0 4 {checksum("ABCD")}\nABC", "dropped") == ""
    close("dropped")
    expect upload("0,0,0", "abcd") == "OK"
  })
}

// ## Padded bricks

test "a padded brick is served as soon as its last neighbor arrives" {
  with_row(() => {
    expect send("LAYOUT\n") == "OK volume=10,1,1 brick=4,1,1 border=1,0,0 sample-bytes=1"
    expect upload("2,0,0", "ij") == "OK"
    expect send("FETCH 2,0,0\n") == "ERR waiting"
    expect upload("1,0,0", "efgh") == "OK"
    expect send("FETCH 2,0,0\n") == "OK 2,0,0 7,0,0 3,1,1 3 {checksum("hij")}\nhij"
    expect send("FETCH 1,0,0\n") == "ERR waiting"
    expect upload("0,0,0", "abcd") == "OK"
    expect send("FETCH 1,0,0\n") == "OK 1,0,0 3,0,0 6,1,1 6 {checksum("defghi")}\ndefghi"
    expect send("FETCH 3,0,0\n") == "ERR outside"
  })
}

test "a padded brick waits for whichever of its 27 bricks is last, even a diagonal one" {
  scenarios.run(main, settings: flags("3,3,3", "1,1,1", "1,1,1"), () => {
    last = each(0, 5, 12, 13, 26)  // Two corners, an edge, a face and the brick itself.
    letters = "abcdefghijklmnopqrstuvwxyz!"
    for step in 1..=27 {
      expect send("FETCH 1,1,1\n") == "ERR waiting"
      i = (last + step) % 27
      expect upload("{i % 3},{i / 3 % 3},{i / 9}", letters[i..i + 1]) == "OK"
    }

    expect send("FETCH 1,1,1\n") == "OK 1,1,1 0,0,0 3,3,3 27 {checksum(letters)}\n{letters}"
  })
}

// ## Connections, starting and stopping

test "a line that isn't a request closes the connection, and nothing after it is run" {
  with_row(() => {
    line = each("HELLO", "UPLOAD 0,0,0 33554433 {checksum("")}", "x".repeat(300))
    reply = write_bytes("stranger", "{line}\nUPLOAD 2,0,0 2 {checksum("IJ")}\nIJ", 1s)
    expect reply.bytes() == "ERR syntax\n"
    expect reply.is_closed()
    expect upload("2,0,0", "ij") == "OK"
  })
}

test "the layout can be corrected until the first brick arrives" {
  scenarios.run(main, settings: flags("99,1,1", "5,1,1", "1,0,0"), () => {
    send_sigterm()
    start(row_flags())
    expect upload("0,0,0", "abcd") == "OK"

    send_sigterm()
    since = checkpoint()
    start(flags("10,1,1", "4,1,1", "2,0,0"))
    expect since.exit_codes() == [2]
    expect since.was_logged("border=1,0,0")
  })
}

test "a shutdown doesn't wait for an idle client" {
  with_row(() => {
    expect upload("0,0,0", "abcd") == "OK"
    since = checkpoint()
    send_sigterm()
    expect since.exit_codes() == [0]
    expect checkpoint().at - since.at < 1000
  })
}
