// Uploads of new bricks, and the suggestions and counts that follow them.
import server/scenarios { close }
import ./client { checksum, next, send, upload }
import ./harness { restart, short_row, with_empty }

with scenarios

test "a brick that's damaged, the wrong size or outside the volume is refused" {
  with_empty(short_row, () => {
    expect send("UPLOAD 0,0,0 1 4 {checksum("abcd")}\nabXd") == "ERR checksum"
    expect upload("0,0,0", "abc") == "ERR size"
    expect upload("2,0,0", "ijkl") == "ERR size"
    expect upload("3,0,0", "mn") == "ERR outside"
    expect upload("0,0,0", "abcd") == "OK"
    expect upload("2,0,0", "ij") == "OK"
  })
}

test "an upload can be repeated, but can't overwrite other samples, even after a power failure" {
  with_empty(short_row, () => {
    expect upload("0,0,0", "abcd", connection: "before") == "OK"
    restart(:power_loss)
    expect upload("0,0,0", "ABCD") == "ERR conflict"
    expect upload("0,0,0", "abcd") == "OK"
  })
}

test "an upload that's cut off stores nothing" {
  with_empty(short_row, () => {
    expect send("UPLOAD 0,0,0 1 4 {checksum("ABCD")}\nABC", "dropped") == ""
    close("dropped")
    expect upload("0,0,0", "abcd") == "OK"
  })
}

test "suggestions and the status follow the uploads" {
  with_empty(short_row, () => {
    expect send("STATUS\n") == "OK bricks=3 arrived=0 unfinished=0 deliveries=0 stale=0 withdrawn=0"
    expect upload("2,0,0", "ij") == "OK"
    expect send("SUGGEST 5\n") == "OK 2\n1,0,0 1\n0,0,0 0"
    expect upload("1,0,0", "efgh") == "OK"
    expect send("SUGGEST 5\n") == "OK 1\n0,0,0 2"
    expect next(0, 60) == "1 2,0,0"
    expect send("STATUS\n") == "OK bricks=3 arrived=2 unfinished=1 deliveries=1 stale=0 withdrawn=0"
  })
}
