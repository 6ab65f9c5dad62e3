// Replacing a brick with its next version, and the deliveries that go stale.
import tasks
import server/scenarios
import ./client { checksum, send, upload }
import ./harness { short_row, upload_short_row, with_empty }

with scenarios

test "replacing a brick marks the deliveries that used it, and no others" {
  with_empty(short_row, () => {
    upload_short_row()
    for x in 0..3 { expect send("FETCH {x},0,0\n").starts_with("OK {x + 1} ") }

    expect upload("0,0,0", "ABCD", version: 2) == "OK"
    expect send("FETCH 1,0,0\n") == "OK 4 1,0,0 3,0,0 6,1,1 6 {checksum("Defghi")}\nDefghi"
    expect send("FETCH 2,0,0\n").starts_with("OK 3 ")
    expect send("DELIVERY 1\n") == "OK 0,0,0 stale"
    expect send("DELIVERY 2\n") == "OK 1,0,0 stale"
    expect send("DELIVERY 3\n") == "OK 2,0,0 current"
    expect send("DELIVERY 4\n") == "OK 1,0,0 current"
    expect send("DELIVERY 5\n") == "ERR unknown"
  })
}

test "a caller who follows the stale list sees each stale delivery once" {
  with_empty(short_row, () => {
    upload_short_row()
    for x in [0, 2] { expect send("FETCH {x},0,0\n").starts_with("OK ") }

    expect send("STALE 0\n") == "OK 0"
    expect upload("2,0,0", "IJ", version: 2) == "OK"
    expect send("STALE 0\n") == "OK 1\n1 2 2,0,0"
    expect upload("1,0,0", "EFGH", version: 2) == "OK"
    expect send("STALE 1\n") == "OK 1\n2 1 0,0,0"
    expect send("STALE 0\n") == "OK 2\n1 2 2,0,0\n2 1 0,0,0"
    expect send("STALE {each(2, Int.max_value())}\n") == "OK 0"
  })
}

test "a late retry neither undoes a reimaging nor marks anything" {
  with_empty(short_row, () => {
    expect send("BRICK 0,0,0\n") == "NONE"
    expect upload("0,0,0", "ABCD", version: 2) == "ERR conflict"
    upload_short_row()
    expect upload("0,0,0", "ABCD", version: 2) == "OK"
    expect send("FETCH 0,0,0\n").starts_with("OK 1 ")

    expect upload("0,0,0", "abcd", version: 1) == "ERR conflict"
    expect upload("0,0,0", "ABCD", version: 2) == "OK"
    expect upload("0,0,0", "WXYZ", version: each(2, 4, Int.max_value())) == "ERR conflict"
    expect send("BRICK 0,0,0\n") == "OK 2 {checksum("ABCD")}"
    expect send("BRICK 3,0,0\n") == "ERR outside"
    expect send("DELIVERY 1\n") == "OK 0,0,0 current"
  })
}

test "when two clients replace a brick at once, only one succeeds" {
  with_empty(short_row, () => {
    upload_short_row()
    images = ["ABCD", "WXYZ"]
    replies = simulate(only: [], () => tasks.map(images, image => upload("0,0,0", image, 2, image)))
    expect replies.sorted() == ["ERR conflict", "OK"]
    winner = if replies[0] == "OK" { images[0] } else { images[1] }
    expect send("FETCH 0,0,0\n").ends_with("\n{winner}e")
  })
}

test "a fetch that races a replacement is stale exactly if it got the old samples" {
  with_empty(short_row, () => {
    upload_short_row()
    (fetched, replaced) = simulate(
      only: [],
      () => tasks.all(
        () => send("FETCH 1,0,0\n", "analyst"),
        () => upload("0,0,0", "ABCD", 2, "microscope"),
      ),
    )
    expect replaced == "OK"

    id = fetched.words().get(1) else panic("no delivery")
    samples = fetched.cut('\n').1 else panic("no samples")
    outcome = "{samples} {send("DELIVERY {id}\n")}"
    expect outcome == "defghi OK 1,0,0 stale" or outcome == "Defghi OK 1,0,0 current"
  })
}
