// These tests run the real main on a simulated network, disk and clock.
import server/scenarios { checkpoint, close, power_loss, send_sigterm, start, write_bytes }
import ./client { checksum, flags, send, upload }

with scenarios

// The volume is one row of samples, "abcdefghij", in the bricks "abcd", "efgh" and "ij".
fn row_flags() -> List<Text> { flags("10,1,1", "4,1,1", "1,0,0") }

fn with_row(scenario: fn()) { scenarios.run(main, settings: row_flags(), scenario) }

// ## Uploads

test "a brick that's damaged, the wrong size or outside the volume is refused" {
  with_row(() => {
    expect send("UPLOAD 0,0,0 4 {checksum("abcd")}\nabXd") == "ERR checksum"
    expect upload("0,0,0", "abc") == "ERR size"
    expect upload("2,0,0", "ijkl") == "ERR size"
    expect upload("3,0,0", "mn") == "ERR outside"
    expect upload("0,0,0", "abcd") == "OK"
    expect upload("2,0,0", "ij") == "OK"
  })
}

test "an upload can be repeated, but can't overwrite other samples, even after a power failure" {
  with_row(() => {
    expect upload("0,0,0", "abcd", "before") == "OK"
    power_loss()
    start(row_flags())
    expect upload("0,0,0", "ABCD") == "ERR conflict"
    expect upload("0,0,0", "abcd") == "OK"
  })
}

test "an upload that's cut off stores nothing" {
  with_row(() => {
    expect send("UPLOAD 0,0,0 4 {checksum("ABCD")}\nABC", "dropped") == ""
    close("dropped")
    expect upload("0,0,0", "abcd") == "OK"
  })
}

// ## Connections, starting and stopping

test "a line that isn't a request closes the connection, and nothing after it is run" {
  with_row(() => {
    line = each("HELLO", "UPLOAD 0,0,0 33554433 {checksum("")}", "x".repeat(300))
    reply = write_bytes("stranger", "{line}\nUPLOAD 2,0,0 2 {checksum("IJ")}\nIJ", 1s)
    expect reply.bytes() == "ERR syntax\n"
    expect reply.is_closed()
    expect upload("2,0,0", "ij") == "OK"
  })
}

test "the layout can be corrected until the first brick arrives" {
  scenarios.run(main, settings: flags("99,1,1", "5,1,1", "1,0,0"), () => {
    send_sigterm()
    start(row_flags())
    expect upload("0,0,0", "abcd") == "OK"

    send_sigterm()
    since = checkpoint()
    start(flags("10,1,1", "4,1,1", "2,0,0"))
    expect since.exit_codes() == [2]
    expect since.was_logged("border=1,0,0")
  })
}

test "a shutdown doesn't wait for an idle client" {
  with_row(() => {
    expect upload("0,0,0", "abcd") == "OK"
    since = checkpoint()
    send_sigterm()
    expect since.exit_codes() == [0]
    expect checkpoint().at - since.at < 1000
  })
}
