// A client for the tests that run the real main on a simulated network, disk and clock.
import codec
import sha256
import server/scenarios { close, write_bytes }

// Sends bytes on the named connection, which stays open. Returns the reply without its last
// newline, or "" if there was none.
pub fn send(bytes: [u8], connection: Str = "client") -> Text {
  write_bytes(connection, bytes, 10s).bytes().utf8_lossy().trim_suffix("\n")
}

pub fn checksum(samples: [u8]) -> Text { codec.hex(sha256.sha256(samples)) }

pub fn upload(brick: Str, samples: [u8], version: Int = 1, connection: Str = "client") -> Text {
  send_upload(brick, samples, "{version}", connection)
}

pub fn upload_auto(brick: Str, samples: [u8], connection: Str = "client") -> Text {
  send_upload(brick, samples, "auto", connection)
}

fn send_upload(brick: Str, samples: [u8], version: Str, connection: Str) -> Text {
  send(
    concat(["UPLOAD {brick} {version} {samples.size} {checksum(samples)}\n", samples]),
    connection,
  )
}

// Returns the delivery and its brick, or NONE.
pub fn next(wait_seconds: Int, lease_seconds: Int, connection: Str = "client") -> Text {
  words = send("NEXT {wait_seconds} {lease_seconds}\n", connection).words().list()
  if words is ["OK", id, brick, ..] { "{id} {brick}" } else { words.join(" ") }
}

pub fn expect_brick(brick: Str, version: Int, samples: Str) {
  expect send("BRICK {brick}\n") == "OK {version} {checksum(samples)}"
}

// The server has to refuse these bytes, say nothing else, and close the connection.
pub fn expect_syntax_error(bytes: [u8]) {
  reply = write_bytes("stranger", bytes, 1s)
  expect reply.bytes() == "ERR syntax\n" and reply.is_closed()
  close("stranger")
}
