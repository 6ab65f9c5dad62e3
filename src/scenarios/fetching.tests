// When FETCH serves a padded brick, and what it sends.
import server/scenarios
import ./client { checksum, send, upload }
import ./harness { Volume, short_row, with_empty }

with scenarios

test "a padded brick is served as soon as its last neighbor arrives" {
  with_empty(short_row, () => {
    expect send("LAYOUT\n") == "OK volume=10,1,1 brick=4,1,1 border=1,0,0 sample-bytes=1"
    expect upload("2,0,0", "ij") == "OK"
    expect send("FETCH 2,0,0\n") == "ERR waiting"
    expect upload("1,0,0", "efgh") == "OK"
    expect send("FETCH 2,0,0\n") == "OK 1 2,0,0 7,0,0 3,1,1 3 {checksum("hij")}\nhij"
    expect send("FETCH 1,0,0\n") == "ERR waiting"
    expect upload("0,0,0", "abcd") == "OK"
    expect send("FETCH 1,0,0\n") == "OK 2 1,0,0 3,0,0 6,1,1 6 {checksum("defghi")}\ndefghi"
    expect send("FETCH 3,0,0\n") == "ERR outside"
  })
}

test "a padded brick waits for whichever of its 27 bricks is last, even a diagonal one" {
  with_empty(Volume { size: [3, 3, 3], brick: [1, 1, 1], border: [1, 1, 1] }, () => {
    last = each(0, 5, 12, 13, 26)  // Two corners, an edge, a face and the brick itself.
    letters = "abcdefghijklmnopqrstuvwxyz!"
    for step in 1..=27 {
      expect send("FETCH 1,1,1\n") == "ERR waiting"
      i = (last + step) % 27
      expect upload("{i % 3},{i / 3 % 3},{i / 9}", letters[i..i + 1]) == "OK"
    }

    expect send("FETCH 1,1,1\n") == "OK 1 1,1,1 0,0,0 3,3,3 27 {checksum(letters)}\n{letters}"
  })
}
