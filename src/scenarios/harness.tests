// Starts and restarts the real main on a simulated network, disk and clock.
import server/scenarios { connect_to, kill, power_loss, send_sigterm, start }
import ./client { checksum, upload }
import ../main
import ../specimen { Point }

// A server's layout, in samples.
pub data Volume { size: Point, brick: Point, border: Point, sample_bytes: Int = 1 }

// A single row of samples, in bricks of four with a border of one.
pub fn row(length: Int) -> Volume {
  Volume { size: [length, 1, 1], brick: [4, 1, 1], border: [1, 0, 0] }
}

// A row of bricks that are each too large to be sent to a caller who isn't reading.
pub fn slabs(count: Int, border: Int = 0) -> Volume {
  Volume { size: [256 * count, 256, 4], brick: [256, 256, 4], border: [border, 0, 0] }
}

pub fn slab(letter: Str) -> Text { letter.repeat(256 * 256 * 4) }

pub fn show(point: Point) -> Text { "{point[0]},{point[1]},{point[2]}" }

pub fn Volume.flags(self) -> List<Text> {
  line = "--listen 127.0.0.1:8090 --data data --volume {show(@size)} --brick {show(@brick)} "
    + "--border {show(@border)} --sample-bytes {@sample_bytes}"
  line.words().map(word => Text(word))
}

// The line that begins a delivery of brick `x,0,0`, if the volume is a single row of bricks.
pub fn Volume.delivery_line(self, id: Int, x: Int, samples: [u8]) -> Text {
  origin = [max(x * @brick[0] - @border[0], 0), 0, 0]
  size = [samples.size / (@size[1] * @size[2] * @sample_bytes), @size[1], @size[2]]
  "OK {id} {x},0,0 {show(origin)} {show(size)} {samples.size} {checksum(samples)}"
}

pub fn Volume.delivery(self, id: Int, x: Int, samples: Str) -> Text {
  "{@delivery_line(id, x, samples)}\n{samples}"
}

// Runs the scenario against a server that has just started with an empty data folder.
pub fn with_empty(volume: Volume, scenario: fn()) {
  flags = volume.flags()
  scenarios.run(main.main, settings: flags.map(word => word[..]), scenario)
}

pub type Stop = sigterm | kill | power_loss

// Stops the server, and starts it with the same flags. The default connection is opened afresh.
pub fn restart(stop: Stop) {
  match stop {
    :sigterm => send_sigterm()
    :kill => kill()
    :power_loss => power_loss()
  }

  connect_to("client", scenarios.port)
  start([])
}

// ## The short row
// Most tests use these ten samples, "abcdefghij", in the bricks "abcd", "efgh" and "ij".

pub const short_row = row(10)

pub fn upload_short_row() {
  for x, samples in ["abcd", "efgh", "ij"] {
    expect upload("{x},0,0", samples, connection: "microscope") == "OK"
  }
}
