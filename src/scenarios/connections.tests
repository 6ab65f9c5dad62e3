// How requests are read, and when a connection is closed.
import server/scenarios
import ./client { checksum, expect_syntax_error, upload }
import ./harness { short_row, with_empty }

with scenarios

test "a line that isn't a request closes the connection, and nothing after it is run" {
  with_empty(short_row, () => {
    line = each("HELLO", "UPLOAD 0,0,0 1 33554433 {checksum("")}", "x".repeat(300))
    expect_syntax_error("{line}\nUPLOAD 2,0,0 1 2 {checksum("IJ")}\nIJ")
    expect upload("2,0,0", "ij") == "OK"
  })
}
