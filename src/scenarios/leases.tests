// Handing out work with NEXT, and finishing it with DONE.
import tasks
import server/scenarios { checkpoint, close, move_clock, send_sigterm, wait, write_bytes }
import ./client { checksum, next, send, upload }
import ./harness { restart, short_row, upload_short_row, with_empty }

with scenarios

test "a waiting caller gets a brick the moment that it's ready" {
  with_empty(short_row, () => {
    expect upload("0,0,0", "abcd") == "OK"
    expect next(0, 60) == "NONE"
    expect next(3, 60) == "NONE"

    since = checkpoint()
    (offer, _) = tasks.all(
      () => next(9, 60, "analyst"),
      () => {
        wait(2200ms)
        expect upload("1,0,0", "efgh") == "OK"
      },
    )
    expect offer == "1 0,0,0"
    expect checkpoint().at - since.at < 2500
  })
}

test "callers who wait together each get a different brick" {
  with_empty(short_row, () => {
    (offers, _) = simulate(only: [], () => {
      tasks.all(() => tasks.map_index(4, i => next(5, 60, "analyst-{i}")), upload_short_row)
    })

    expect offers.map(offer => Text(offer.cut_last(' ').1 else offer)).sorted()
      == ["0,0,0", "1,0,0", "2,0,0", "NONE"]
  })
}

test "a brick is offered again when its lease ends, until it's done" {
  with_empty(short_row, () => {
    expect upload("0,0,0", "abcd") == "OK"
    expect upload("1,0,0", "efgh") == "OK"
    expect next(0, 5) == "1 0,0,0"
    expect next(2, 5) == "NONE"
    expect next(9, 5) == "1 0,0,0"

    for _ in 0..2 { expect send("DONE 1\n") == "OK" }

    expect send("DONE 2\n") == "ERR unknown"
    expect next(9, 5) == "NONE"
  })
}

test "a lease and a finished brick both outlast a power failure" {
  with_empty(short_row, () => {
    upload_short_row()
    expect next(0, 600, "before") == "1 0,0,0"
    expect next(0, 600, "before") == "2 1,0,0"
    expect send("DONE 1\n", "before") == "OK"
    restart(:power_loss)
    expect [next(0, 6000), next(0, 6000)] == ["3 2,0,0", "NONE"]

    move_clock(10m)
    expect [next(0, 6000), next(0, 6000)] == ["2 1,0,0", "NONE"]
  })
}

test "callers who wait for the same lease to end don't both get its brick" {
  with_empty(short_row, () => {
    expect upload("0,0,0", "abcd") == "OK"
    expect upload("1,0,0", "efgh") == "OK"
    expect next(0, 2) == "1 0,0,0"
    offers = simulate(only: [], () => tasks.map_index(3, i => next(5, 60, "analyst-{i}")))
    expect offers.sorted() == ["1 0,0,0", "NONE", "NONE"]
  })
}

test "a caller whose offer races a replacement gets a brick, and the new samples are analyzed" {
  with_empty(short_row, () => {
    expect upload("0,0,0", "abcd") == "OK"
    expect upload("1,0,0", "efgh") == "OK"
    (offer, replaced) = simulate(
      only: [],
      () => tasks.all(
        () => send("NEXT 0 600\n", "analyst"),
        () => upload("0,0,0", "ABCD", 2, "microscope"),
      ),
    )
    expect replaced == "OK"

    id = offer.words().get(1) else panic("no delivery")
    samples = offer.cut('\n').1 else panic("no samples")
    outcome = "{samples} {send("DELIVERY {id}\n")}, then {next(0, 600)}"
    expect outcome == "abcde OK 0,0,0 stale, then 2 0,0,0"
      or outcome == "ABCDe OK 0,0,0 current, then NONE"
  })
}

test "a brick is offered again when finishing it races a replacement, whichever comes first" {
  with_empty(short_row, () => {
    upload_short_row()
    expect next(0, 600) == "1 0,0,0"
    (done, replaced) = simulate(
      only: [],
      () => tasks.all(
        () => send("DONE 1\n", "analyst"),
        () => upload("0,0,0", "ABCD", 2, "microscope"),
      ),
    )
    expect replaced == "OK" and (done == "OK" or done == "ERR stale")
    expect send("NEXT 0 600\n") == short_row.delivery(2, 0, "ABCDe")
  })
}

test "reimaging offers the affected bricks again, whether they were done or leased" {
  with_empty(short_row, () => {
    upload_short_row()
    for x in 0..3 { expect next(0, 600) == "{x + 1} {x},0,0" }

    expect send("DONE 1\n") == "OK"
    expect upload("0,0,0", "ABCD", version: 2) == "OK"
    expect send("DONE 2\n") == "ERR stale"
    expect [next(0, 600), next(0, 600), next(0, 600)] == ["4 0,0,0", "5 1,0,0", "NONE"]
  })
}

// ## Waits that are cut short

test "a shutdown answers a waiting caller" {
  with_empty(short_row, () => {
    (offer, _) = tasks.all(
      () => next(600, 600),
      () => {
        wait(1s)
        send_sigterm()
      },
    )
    expect offer == "NONE"
  })
}

test "a caller who left while waiting isn't leased a brick" {
  with_empty(short_row, () => {
    expect next(600, 600, "gone") == ""
    close("gone")
    upload_short_row()
    expect next(0, 600) == "1 0,0,0"
  })
}

test "a caller who left with a second NEXT on the way isn't leased a brick" {
  with_empty(short_row, () => {
    expect send("NEXT 600 600\nNEXT 600 600\n", "gone") == ""
    close("gone")
    upload_short_row()
    expect next(0, 600) == "1 0,0,0"
  })
}

type SentAhead = long_wait | short_wait | no_wait | fetch | suggest | status | upload
type RequestsAhead = List<SentAhead> where 1 <= it.size <= 8

table line_of(request: SentAhead) -> Text {
  :long_wait  => "NEXT 600 600\n"
  :short_wait => "NEXT 3 600\n"
  :no_wait    => "NEXT 0 600\n"
  :fetch      => "FETCH 0,0,0\n"
  :suggest    => "SUGGEST 1\n"
  :status     => "STATUS\n"
  :upload     => "UPLOAD 2,0,0 1 2 {checksum("ij")}\nij"
}

test "whatever a caller sent before it left, bricks that are ready later go to others" (
  requests: RequestsAhead,
) {
  with_empty(short_row, () => {
    _ = write_bytes("gone", requests.map(line_of).join(""), 1s)
    close("gone")
    upload_short_row()
    for x in 0..3 { expect next(0, 600) == "{x + 1} {x},0,0" }
  })
}
