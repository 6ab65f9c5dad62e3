// The store keeps its newest rows in memory, so these tests upload enough for reads to reach the
// disk, and then make those reads fail.
import server/scenarios { send_sigterm, set_disk_fault, start, wait, write_bytes }
import ./client { checksum, flags, upload }
import ./main

with scenarios

const brick_bytes = 4 << 20

fn samples_of(x: Int) -> List<u8> { List.filled(brick_bytes, u8('a') + u8(x)) }

fn with_bricks_on_disk(scenario: fn()) {
  settings = flags("1536,256,64", "256,256,64", "0,0,0")
  scenarios.run(main.main, settings: settings.map(word => word[..]), () => {
    for x in 0..6 {
      expect upload("{x},0,0", samples_of(x), connection: "microscope") == "OK"
    }

    wait(60s)
    send_sigterm()
    start(settings)
    scenario()
  })
}

// Returns the first line of the reply, having checked any samples against it.
fn ask(connection: Str, request: Str, timeout: Duration = 10s) -> Text {
  reply = write_bytes(connection, request, timeout).bytes()
  (header, samples) = reply.cut('\n')
  if header.starts_with("OK ") { expect header.ends_with(checksum(samples else "")) }
  header.utf8_lossy()
}

fn delivery(id: Int, x: Int) -> Text {
  "OK {id} {x},0,0 {256 * x},0,0 256,256,64 {brick_bytes} {checksum(samples_of(x))}"
}

// The store gives up on a read after a minute, and much sooner while it makes room for uploads.
test "a brick is served even if the store gives up on the first read of it" {
  set_time_limit(120s)
  with_bricks_on_disk(() => {
    set_disk_fault(:stalled("data/store"))
    expect ask("analyst", "FETCH 0,0,0\n", 70s) == ""
    set_disk_fault(:ok)
    expect ask("analyst", "") == delivery(1, 0)
  })
}
