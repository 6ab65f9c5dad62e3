// Uploads that give `auto` in place of a version.
import tasks
import server/scenarios { checkpoint, close, set_disk_fault, wait }
import ./client { checksum, expect_brick, expect_syntax_error, next, send, upload, upload_auto }
import ./harness { restart, row, with_empty }

with scenarios

// The tests image it as "abcd", "efgh" and "ijkl".
const three_bricks = row(12)

fn withdraw(name: Str, brick: Str) {
  expect send("WITHDRAW {name} {brick} {brick}\n") == "OK {brick} {brick} covered=1 remaining=1"
}

// ## One session, in stages

fn upload_and_lease_all() {
  expect upload_auto("0,0,0", "abcd") == "OK"
  expect upload_auto("1,0,0", "efgh") == "OK"
  expect upload("2,0,0", "ijkl", version: 1) == "OK"
  expect_brick("1,0,0", 1, "efgh")
  for x, samples in ["abcde", "defghi", "hijkl"] {
    expect send("NEXT 0 600\n") == three_bricks.delivery(x + 1, x, samples)
  }
}

fn send_bricks_that_have_arrived() {
  expect upload_auto("1,0,0", "efgh") == "OK"
  expect upload("1,0,0", "efgh", version: 1) == "OK"
  expect upload_auto("2,0,0", "ijkl") == "OK"
  expect upload_auto("1,0,0", "wxyz") == "ERR conflict"
  for x, samples in ["abcd", "efgh", "ijkl"] { expect_brick("{x},0,0", 1, samples) }

  expect next(0, 600) == "NONE"
  expect send("STATUS\n") == "OK bricks=3 arrived=3 unfinished=3 deliveries=3 stale=0 withdrawn=0"
}

fn send_bad_images_of_a_withdrawn_brick() {
  for name in ["fold", "blur"] { withdraw(name, "2,0,0") }

  expect upload_auto("2,0,0", "IJK") == "ERR size"
  expect send("UPLOAD 2,0,0 auto 4 {checksum("MNOP")}\nIJKL") == "ERR checksum"
  expect upload_auto("3,0,0", "IJKL") == "ERR outside"
  expect send("BRICK 2,0,0\n") == "WITHDRAWN 1"
}

fn reimage_for_a_waiting_caller() {
  since = checkpoint()
  (offer, _) = tasks.all(
    () => send("NEXT 30 600\n", "analyst"),
    () => {
      wait(2200ms)
      expect upload_auto("2,0,0", "IJKL") == "OK"
    },
  )
  expect offer == three_bricks.delivery(4, 1, "defghI")
  expect checkpoint().at - since.at < 2500
  for name in ["fold", "blur"] { expect send("WITHDRAWAL {name}\n").ends_with(" remaining=0") }

  expect send("STATUS\n") == "OK bricks=3 arrived=3 unfinished=3 deliveries=4 stale=2 withdrawn=0"
}

fn mix_numbers_and_auto() {
  restart(:kill)
  expect_brick("2,0,0", 2, "IJKL")
  expect upload("2,0,0", "MNOP", version: 3) == "OK"
  withdraw("tear", "2,0,0")
  expect upload_auto("2,0,0", "QRST") == "OK"
  expect_brick("2,0,0", 4, "QRST")
  expect send("FETCH 2,0,0\n") == three_bricks.delivery(5, 2, "hQRST")
  expect send("DELIVERY 1\n") == "OK 0,0,0 current"
}

fn send_other_words() {
  for word in ["AUTO", "next", "0", "Auto", "auto1"] {
    expect_syntax_error("UPLOAD 0,0,0 {word} 4 {checksum("abcd")}\nabcd")
  }
}

test "the server numbers missing and withdrawn bricks, and replaces no others" {
  with_empty(three_bricks, () => {
    upload_and_lease_all()
    send_bricks_that_have_arrived()
    send_bad_images_of_a_withdrawn_brick()
    reimage_for_a_waiting_caller()
    mix_numbers_and_auto()
    send_other_words()
  })
}

// ## Late retries

test "a retry doesn't bring back withdrawn images, though their next number does" {
  with_empty(three_bricks, () => {
    upload_and_lease_all()
    withdraw("fold", "0,0,0")
    expect upload_auto("0,0,0", "abcd") == "ERR withdrawn"
    expect send("BRICK 0,0,0\n") == "WITHDRAWN 1"
    expect next(0, 600) == "NONE"

    expect upload("0,0,0", "abcd", version: 2) == "OK"
    expect upload_auto("0,0,0", "abcd") == "OK"
    expect_brick("0,0,0", 2, "abcd")
  })
}

test "a retry doesn't bring back any earlier version, however that was sent or replaced" {
  with_empty(three_bricks, () => {
    expect upload_auto("0,0,0", "abcd") == "OK"
    withdraw("fold", "0,0,0")
    expect upload_auto("0,0,0", "ABCD") == "OK"
    expect upload("0,0,0", "wxyz", version: 3) == "OK"
    expect upload("0,0,0", "WXYZ", version: 4) == "OK"

    earlier = each("abcd", "ABCD", "wxyz")
    expect upload_auto("0,0,0", earlier) == "ERR conflict"
    withdraw("blur", "0,0,0")
    restart(:kill)
    expect upload_auto("0,0,0", earlier) == "ERR conflict"
    expect send("BRICK 0,0,0\n") == "WITHDRAWN 4"
    expect upload("0,0,0", earlier, version: 5) == "OK"
  })
}

test "a refused upload that's retried can end a withdrawal, and a number then replaces it" {
  with_empty(three_bricks, () => {
    expect upload_auto("0,0,0", "abcd") == "OK"
    expect upload_auto("0,0,0", "wxyz") == "ERR conflict"
    withdraw("a", "0,0,0")
    expect upload_auto("0,0,0", "abcd") == "ERR withdrawn"
    expect upload_auto("0,0,0", "wxyz") == "OK"
    expect upload_auto("0,0,0", "ABCD") == "ERR conflict"
    expect upload("0,0,0", "ABCD", version: 3) == "OK"
    expect_brick("0,0,0", 3, "ABCD")
  })
}

test "samples are new to a brick if they were only refused, or only another brick has had them" {
  with_empty(three_bricks, () => {
    upload_and_lease_all()
    expect upload("1,0,0", "EFGH", version: 2) == "OK"
    expect upload_auto("0,0,0", "ABCD") == "ERR conflict"
    withdraw("fold", "0,0,0")

    samples = each("ABCD", "efgh", "EFGH")
    expect upload_auto("0,0,0", samples) == "OK"
    expect_brick("0,0,0", 2, samples)
  })
}

// ## Callers who act at the same time

// Eight senders each send different new images of one brick.
fn race_for_version(version: Int) {
  images = List.filled_by(8, i => "v{version}-{i}")
  replies = tasks.map(images, image => upload_auto("0,0,0", image, connection: image))
  expect replies.sorted() == List.filled(7, Text("ERR conflict")) + ["OK"]
  expect_brick("0,0,0", version, images[replies.find("OK") else panic("one was accepted")])
}

test "when eight senders image a missing or a withdrawn brick at once, only one succeeds" {
  with_empty(three_bricks, () => {
    // On a slow disk, the others all come while the first is still being saved.
    if each(false, true) { set_disk_fault(:slow(200ms)) }
    simulate(only: [], () => {
      race_for_version(1)
      withdraw("fold", "0,0,0")
      race_for_version(2)
    })
  })
}

test "new images that race a restoring don't replace the restored brick" {
  with_empty(three_bricks, () => {
    upload_and_lease_all()
    withdraw("fold", "0,0,0")
    (reply, fetched) = simulate(
      only: [],
      () => tasks.all(
        () => upload_auto("0,0,0", "ABCD", "microscope"),
        () => {
          expect send("RESTORE fold\n").ends_with(" remaining=0")
          send("FETCH 0,0,0\n")
        },
      ),
    )

    expect (reply == "OK" and fetched == three_bricks.delivery(4, 0, "ABCDe"))
      or (reply == "ERR conflict" and fetched == three_bricks.delivery(4, 0, "abcde"))
    expect send("DELIVERY 4\n") == "OK 0,0,0 current"
  })
}

test "a retry that races a withdrawal leaves the brick withdrawn" {
  with_empty(three_bricks, () => {
    upload_and_lease_all()
    (reply, _) = simulate(only: [], () => {
      tasks.all(() => upload_auto("0,0,0", "abcd", "microscope"), () => withdraw("fold", "0,0,0"))
    })

    expect reply is "OK" | "ERR withdrawn"
    expect send("BRICK 0,0,0\n") == "WITHDRAWN 1"
  })
}

// ## Faults

test "whatever fails, a confirmed reimaging is kept, and its retries add no further version" {
  with_empty(three_bricks, () => {
    expect upload_auto("0,0,0", "abcd") == "OK"
    withdraw("fold", "0,0,0")
    close("client")
    replies = simulate(() => tasks.map_index(2, i => upload_auto("0,0,0", "ABCD", "try-{i}")))
    wait(1m)  // An upload whose connection was lost may still be on its way to the disk.
    restart(:power_loss)
    if replies.has("OK") or send("BRICK 0,0,0\n") != "WITHDRAWN 1" {
      expect_brick("0,0,0", 2, "ABCD")
    }

    expect upload_auto("0,0,0", "ABCD") == "OK"
    withdraw("blur", "0,0,0")
    expect upload_auto("0,0,0", "abcd") == "ERR conflict"
    expect send("BRICK 0,0,0\n") == "WITHDRAWN 2"
  })
}
