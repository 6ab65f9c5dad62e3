// Requests that need samples which can't be read, or are damaged on disk.
import io
import random
import sim
import tasks
import server/scenarios {
  checkpoint, read_file_bytes, send_sigterm, set_disk_fault, start, wait, write_bytes, write_file,
}
import ../main { main_with_faulty_reads }
import ./client { checksum, next, send, upload, upload_auto }
import ./harness { Volume, restart, short_row, slabs, upload_short_row, with_empty }

with scenarios

// ## Unreadable samples

fn restart_with_reads(are_failing: Bool) { start(["UNREADABLE={if are_failing { 1 } else { 0 }}"]) }

// The whole short row has arrived, and none of its samples can be read.
fn with_unreadable_row(scenario: fn()) {
  flags = short_row.flags()
  scenarios.run(main_with_faulty_reads, settings: flags.map(word => word[..]), () => {
    upload_short_row()
    restart_with_reads(are_failing: true)
    scenario()
  })
}

test "a caller is told if the samples stay unreadable" {
  with_unreadable_row(() => {
    expect send("FETCH 0,0,0\n", "before") == "ERR down"
    restart_with_reads(are_failing: false)
    expect send("FETCH 0,0,0\n") == short_row.delivery(1, 0, "abcde")
  })
}

test "a sender is told if the samples that it would replace are unreadable" {
  with_unreadable_row(() => {
    expect upload("0,0,0", "ABCD", version: 2) == "ERR down"
    expect send("BRICK 0,0,0\n") == "OK 1 {checksum("abcd")}"
  })
}

test "a brick that couldn't be read doesn't stay leased to the caller who was refused" {
  with_unreadable_row(() => {
    for _ in 0..3 { expect next(0, 604800, "refused") == "ERR down" }

    restart_with_reads(are_failing: false)
    wait(10s)
    for x in 0..3 { expect next(0, 600) == "{x + 1} {x},0,0" }
  })
}

// ## Reads that reach the disk
// The store keeps its newest rows in memory, so these tests upload enough to move some to the disk.

const brick_bytes = 4 << 20

fn samples_of(x: Int) -> List<u8> { List.filled(brick_bytes, u8('a') + u8(x)) }

const large_bricks = Volume { size: [3072, 256, 64], brick: [256, 256, 64], border: [0, 0, 0] }

// Six large bricks of twelve have arrived, and the server has been restarted.
fn with_bricks_on_disk(scenario: fn()) {
  with_empty(large_bricks, () => {
    for x in 0..6 {
      expect upload("{x},0,0", samples_of(x), connection: "microscope") == "OK"
    }

    wait(60s)
    restart(:sigterm)
    scenario()
  })
}

// Returns the first line of the reply, having checked any samples against it.
fn ask(connection: Str, request: Str, timeout: Duration = 10s) -> Text {
  reply = write_bytes(connection, request, timeout).bytes()
  (header, samples) = reply.cut('\n')
  if header.starts_with("OK ") { expect header.ends_with(checksum(samples else "")) }
  header.utf8_lossy()
}

// The store gives up on a read after a minute, and much sooner while it makes room for uploads.
test "a brick is served even if the store gives up on the first read of it" {
  set_time_limit(120s)
  with_bricks_on_disk(() => {
    set_disk_fault(:stalled("data/store"))
    expect ask("analyst", "FETCH 0,0,0\n", 70s) == ""
    set_disk_fault(:ok)
    expect ask("analyst", "") == large_bricks.delivery_line(1, 0, samples_of(0))
  })
}

// ## Damaged files
// The store panics a task each time that it reads a damaged row, so these tests allow for that.

data FileCopy { path: Text, bytes: List<u8> }

// Stops the server, and changes the byte that's this far through its oldest table file. Returns the
// file as it was.
fn damage_table(percent: Int) -> FileCopy {
  send_sigterm()
  tables = io.list_names("data/store").filter(name => name.ends_with(".table")).sorted()
  path = "data/store/{tables[0]}"
  bytes = read_file_bytes(path) else panic("it was just listed")
  at = (bytes.size - 1) * percent / 100
  write_file(path, concat([bytes[..at], [~bytes[at]], bytes[at + 1..]]))
  FileCopy { path, bytes }
}

test "reimaging a damaged brick is refused and changes nothing, until its file is put back" {
  set_time_limit(120s)
  sim.allow_panics(3)
  with_bricks_on_disk(() => {
    intact = damage_table(10)
    start([])
    images = samples_of(20)
    expect ask("client", "FETCH 0,0,0\n") == "ERR down"
    expect upload("0,0,0", images, version: 2) == "ERR down"
    expect send("BRICK 0,0,0\n") == "OK 1 {checksum(samples_of(0))}"
    expect send("DELIVERY 1\n") == "OK 0,0,0 current"
    expect ask("client", "FETCH 1,0,0\n") == large_bricks.delivery_line(2, 1, samples_of(1))

    withdrawn = "OK 0,0,0 0,0,0 covered=1 remaining=1"
    expect send("WITHDRAW w 0,0,0 0,0,0\n") == withdrawn
    expect upload_auto("0,0,0", images) == "ERR down"
    expect send("BRICK 0,0,0\n") == "WITHDRAWN 1"
    expect send("WITHDRAWAL w\n") == withdrawn
    expect upload("6,0,0", samples_of(6)) == "OK"

    send_sigterm()
    write_file(intact.path, intact.bytes)
    start([])
    expect ask("mended", "FETCH 6,0,0\n") == large_bricks.delivery_line(3, 6, samples_of(6))
    expect send("BRICK 0,0,0\n", "mended") == "WITHDRAWN 1"
    expect upload_auto("0,0,0", images, "mended") == "OK"
    expect send("BRICK 0,0,0\n", "mended") == "OK 2 {checksum(images)}"
    expect ask("mended", "FETCH 0,0,0\n").ends_with(checksum(images))
  })
}

fn random_slab(seed: Int) -> List<u8> {
  var rng = random.new(seed)
  List.filled_by(256 * 256 * 4, _ => u8(rng.below(256)))
}

// Three slabs of four have arrived. The simulated store moves rows to disk early, so these will do.
fn with_slabs_on_disk(scenario: fn()) {
  with_empty(slabs(4, border: 1), () => {
    for x in 0..3 {
      expect upload("{x},0,0", random_slab(x), connection: "microscope") == "OK"
    }

    wait(60s)
    scenario()
  })
}

// The three slabs share one file, in order.
fn damage_slab(x: Int, percent: Int) {
  _ = damage_table((100 * x + percent) / 3)
  start([])
}

fn lookups(brick: Str) -> List<Text> {
  [send("BRICK {brick}\n"), send("WITHDRAWAL w\n"), send("STALE 0\n"), send("STATUS\n")]
}

test "wherever the damage is, every request is answered, and a refused upload changes nothing" {
  set_time_limit(120s)
  sim.allow_panics(5)
  with_slabs_on_disk(() => {
    damaged = each(0..3)
    damage_slab(damaged, each(15, 85))
    for x in 0..2 {
      expected = if damaged <= x + 1 { "ERR down" } else { "OK {x + 1} {x},0,0 " }
      expect ask("client", "FETCH {x},0,0\n").starts_with(expected)
      expect ask("client", "NEXT 0 600\n").starts_with(expected)
    }

    for request in [
      "SUGGEST 1",
      "LAYOUT",
      "DELIVERY 1",
      "DONE 1",
      "WITHDRAW r 0,0,0 2,0,0",
      "RESTORE r",
    ] {
      expect send("{request}\n").starts_with("OK")
    }

    is_auto = each(false, true)
    if is_auto {
      expect send("WITHDRAW w 0,0,0 2,0,0\n").ends_with(" remaining=3")
    }

    for x, version in [2, 2, 2, 1] {
      brick = "{x},0,0"
      before = lookups(brick)
      images = random_slab(10 + x)
      reply = if is_auto { upload_auto(brick, images) } else { upload(brick, images, version) }
      if x == damaged {
        expect reply == "ERR down" and lookups(brick) == before
      } else {
        expect reply == "OK" and lookups(brick)[0] == "OK {version} {checksum(images)}"
      }
    }
  })
}

test "an upload that meets damage doesn't spoil those that are saved alongside it" {
  set_time_limit(120s)
  sim.allow_panics(1)
  with_slabs_on_disk(() => {
    damage_slab(1, 50)
    replies = simulate(only: [], () => {
      tasks.map_index(3, x => upload("{x},0,0", random_slab(10 + x), 2, "sender-{x}"))
    })

    expect replies == ["OK", "ERR down", "OK"]
  })
}

test "damage at either end of a table file stops a start, until the file that's named is put back" {
  set_time_limit(120s)
  sim.allow_panics(1)
  with_slabs_on_disk(() => {
    intact = damage_table(each(0, 100))
    since = checkpoint()
    start([])
    expect since.exit_codes() == [4]
    expect since.was_logged("{intact.path.trim_prefix("data/store/")} is damaged")

    write_file(intact.path, intact.bytes)
    start([])
    expect ask("client", "FETCH 0,0,0\n").starts_with("OK 1 0,0,0 ")
  })
}
