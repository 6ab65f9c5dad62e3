// Handles one connection. A change gets its reply only once it's safely on disk, and a read sees
// only what's on disk.
import codec
import error
import net
import sha256
import server/listener
import server/rules
import server/store
import ./geometry { Brick }
import ./protocol { Request, UploadHeader }
import ./rejection { Rejection }
import ./state { database }
import ./upload

const max_line_size = 256

// Bodies aren't counted in memory_per_connection, since the listener makes large ones wait until
// there's memory for them.
pub const options: listener.Options = listener.Options {
  idle_timeout: 1h,  // A caller may analyze for a long time between requests.
  read_timeout: 60s,
  request_read_timeout: 30m,
  shutdown_timeout: 8s,
  files_per_connection: 0,
  memory_per_connection: 256 << 10,
}

pub fn handle_connection(edit connection: listener.Connection) {
  loop {
    connection.mark_idle()  // A shutdown doesn't wait for a connection that is between requests.
    line = connection.read_line(max_line_size)

    // After a bad line there's no telling where the next request begins.
    request = protocol.parse(line) else return connection.send("ERR syntax\n")
    respond(edit connection, request) catch e {
      match e {
        Rejection(reason) => connection.send("ERR {reason.name}\n")
        error.Error(failure) => {
          Log.line("the store failed: {failure}")
          connection.send("ERR down\n")
        }
        listener.EndReason(reason) => fail reason
      }
    }
  }
}

fn respond(edit connection: listener.Connection, request: Request) {
  match request {
    :upload(header) => receive_brick(edit connection, header)
    :fetch(brick) => send_padded_brick(edit connection, brick)
    :layout => connection.send("OK {database.state().layout}\n")
  }
}

fn receive_brick(edit connection: listener.Connection, header: UploadHeader) {
  samples = connection.read_exact(header.size)
  verified = upload.verify(database.state().layout, header.brick, samples, header.checksum)
  database.change(rules.no_caller(), (state, _) => state.accept(verified))
  connection.send("OK\n")
}

fn send_padded_brick(edit connection: listener.Connection, brick: Brick) {
  layout = database.state().layout

  // The samples are copied once, on their way out of the task that reads them.
  connection.reserve_memory(2 * layout.largest_padded_bytes())
  samples = store.read_state(database.state(), state => state.padded_samples(brick))
  checksum = codec.hex(sha256.sha256(samples))
  connection.send("OK {brick} {layout.padded_region(brick)} {samples.size} {checksum}\n")
  connection.send(samples)
}

pub fn send_goodbye(socket: net.Conn, reason: listener.EndReason) {
  match reason {
    :full => _ = Net.write(socket, "ERR busy\n")
    :too_long => _ = Net.write(socket, "ERR syntax\n")
    :draining | :idle | :stopped(_) | :closed | :aborted => {}
  }
}
