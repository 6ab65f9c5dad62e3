// A client for the tests that run the real main on a simulated network, disk and clock.
import codec
import sha256
import server/scenarios { write_bytes }

pub fn flags(volume: Str, brick: Str, border: Str, sample_bytes: Int = 1) -> List<Text> {
  line = "--listen 127.0.0.1:8090 --data data --volume {volume} --brick {brick} --border {border}"
  "{line} --sample-bytes {sample_bytes}".words().map(word => Text(word))
}

// Sends bytes on the named connection, which stays open. Returns the reply without its last
// newline, or "" if there was none.
pub fn send(bytes: [u8], connection: Str = "client") -> Text {
  write_bytes(connection, bytes, 10s).bytes().utf8_lossy().trim_suffix("\n")
}

pub fn checksum(samples: [u8]) -> Text { codec.hex(sha256.sha256(samples)) }

pub fn upload(brick: Str, samples: [u8], version: Int = 1, connection: Str = "client") -> Text {
  send_upload(brick, samples, "{version}", connection)
}

pub fn upload_auto(brick: Str, samples: [u8], connection: Str = "client") -> Text {
  send_upload(brick, samples, "auto", connection)
}

fn send_upload(brick: Str, samples: [u8], version: Str, connection: Str) -> Text {
  send(
    concat(["UPLOAD {brick} {version} {samples.size} {checksum(samples)}\n", samples]),
    connection,
  )
}

// Returns the delivery and its brick, or NONE.
pub fn next(wait_seconds: Int, lease_seconds: Int, connection: Str = "client") -> Text {
  words = send("NEXT {wait_seconds} {lease_seconds}\n", connection).words().list()
  if words is ["OK", id, brick, ..] { "{id} {brick}" } else { words.join(" ") }
}
