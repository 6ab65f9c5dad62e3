// The store keeps its newest rows in memory, so these tests upload enough for reads to reach the
// disk, and then make those reads fail.
import io
import sim
import server/scenarios {
  read_file_bytes, send_sigterm, set_disk_fault, start, wait, write_bytes, write_file,
}
import ./client { checksum, flags, send, upload, upload_auto }
import ./main

with scenarios

const brick_bytes = 4 << 20

fn samples_of(x: Int) -> List<u8> { List.filled(brick_bytes, u8('a') + u8(x)) }

fn row_flags() -> List<Text> { flags("3072,256,64", "256,256,64", "0,0,0") }

fn with_bricks_on_disk(scenario: fn()) {
  scenarios.run(main.main, settings: row_flags(), () => {
    for x in 0..6 {
      expect upload("{x},0,0", samples_of(x), connection: "microscope") == "OK"
    }

    wait(60s)
    send_sigterm()
    start(row_flags())
    scenario()
  })
}

// Returns the first line of the reply, having checked any samples against it.
fn ask(connection: Str, request: Str, timeout: Duration = 10s) -> Text {
  reply = write_bytes(connection, request, timeout).bytes()
  (header, samples) = reply.cut('\n')
  if header.starts_with("OK ") { expect header.ends_with(checksum(samples else "")) }
  header.utf8_lossy()
}

fn delivery(id: Int, x: Int) -> Text {
  "OK {id} {x},0,0 {256 * x},0,0 256,256,64 {brick_bytes} {checksum(samples_of(x))}"
}

// The store gives up on a read after a minute, and much sooner while it makes room for uploads.
test "a brick is served even if the store gives up on the first read of it" {
  set_time_limit(120s)
  with_bricks_on_disk(() => {
    set_disk_fault(:stalled("data/store"))
    expect ask("analyst", "FETCH 0,0,0\n", 70s) == ""
    set_disk_fault(:ok)
    expect ask("analyst", "") == delivery(1, 0)
  })
}

// ## Damage

data FileCopy { path: Text, bytes: List<u8> }

// Stops the server, and changes the byte that's this far through its oldest table file. Returns the
// file as it was.
fn damage_table(percent: Int) -> FileCopy {
  send_sigterm()
  tables = io.list_names("data/store").filter(name => name.ends_with(".table")).sorted()
  path = "data/store/{tables[0]}"
  bytes = read_file_bytes(path) else panic("it was just listed")
  at = (bytes.size - 1) * percent / 100
  write_file(path, concat([bytes[..at], [~bytes[at]], bytes[at + 1..]]))
  FileCopy { path, bytes }
}

test "reimaging a damaged brick is refused and changes nothing, until its file is put back" {
  set_time_limit(120s)
  sim.allow_panics(2)  // That's how the store ends a change that reads a damaged row.
  with_bricks_on_disk(() => {
    intact = damage_table(10)
    start(row_flags())
    images = samples_of(20)
    expect ask("client", "FETCH 0,0,0\n") == "ERR down"
    expect upload("0,0,0", images, version: 2) == "ERR down"
    expect send("BRICK 0,0,0\n") == "OK 1 {checksum(samples_of(0))}"
    expect send("DELIVERY 1\n") == "OK 0,0,0 current"
    expect ask("client", "FETCH 1,0,0\n") == delivery(2, 1)

    withdrawn = "OK 0,0,0 0,0,0 covered=1 remaining=1"
    expect send("WITHDRAW w 0,0,0 0,0,0\n") == withdrawn
    expect upload_auto("0,0,0", images) == "ERR down"
    expect send("BRICK 0,0,0\n") == "WITHDRAWN 1"
    expect send("WITHDRAWAL w\n") == withdrawn
    expect upload("6,0,0", samples_of(6)) == "OK"

    send_sigterm()
    write_file(intact.path, intact.bytes)
    start(row_flags())
    expect ask("mended", "FETCH 6,0,0\n") == delivery(3, 6)
    expect send("BRICK 0,0,0\n", "mended") == "WITHDRAWN 1"
    expect upload_auto("0,0,0", images, "mended") == "OK"
    expect send("BRICK 0,0,0\n", "mended") == "OK 2 {checksum(images)}"
    expect ask("mended", "FETCH 0,0,0\n").ends_with(checksum(images))
  })
}
