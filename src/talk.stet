// Handles one connection. A change gets its reply only once it's safely on disk, and a read sees
// only what's on disk.
import codec
import cores
import error
import net
import sha256
import server/listener
import server/rules
import server/saved_state
import server/slots
import ./deliveries { DeliveryId }
import ./geometry { Brick, Corners }
import ./protocol { Request, UploadHeader }
import ./queries
import ./rejection { Rejection }
import ./sample_io
import ./state { State, database }
import ./suggest
import ./unsent
import ./upload
import ./withdrawals { Name }

const max_line_size = 256

// Neither the end of a lease nor a shutdown wakes a waiting caller, so it looks this often.
const recheck_interval = 1s

const ranking_queue_timeout = 60s

// Bodies aren't counted in memory_per_connection, since the listener makes large ones wait until
// there's memory to read them. Saving one takes more, as README.md says under Limits.
pub const options: listener.Options = listener.Options {
  idle_timeout: 1h,  // A caller may analyze for a long time between requests.
  read_timeout: 60s,
  request_read_timeout: 30m,
  shutdown_timeout: 8s,
  files_per_connection: 0,
  memory_per_connection: 256 << 10,
}

// The listener reports a close to only one wait, so this remembers it for the requests behind.
type Caller { may_have_left: Bool = false }

pub fn handle_connection(edit connection: listener.Connection) {
  var caller = Caller {}
  loop {
    connection.mark_idle()  // A shutdown doesn't wait for a connection that is between requests.
    line = connection.read_line(max_line_size)

    // After a bad line there's no telling where the next request begins.
    request = protocol.parse(line) else return connection.send("ERR syntax\n")
    respond(edit connection, edit caller, request) catch e {
      match e {
        Rejection(reason) => connection.send("ERR {reason.name}\n")
        error.Error(failure) => {
          Log.line("the store failed: {failure}")
          connection.send("ERR down\n")
        }
        listener.EndReason(reason) => fail reason
      }
    }
  }
}

fn respond(edit connection: listener.Connection, edit caller: Caller, request: Request) {
  match request {
    :upload(header) => receive_brick(edit connection, header)
    :fetch(brick) => fetch(edit connection, brick)
    :next(wait, lease) => send_next(edit connection, edit caller, wait, lease)
    :done(id) => receive_done(edit connection, id)
    :suggest(count) => send_suggestions(edit connection, count)
    :withdraw(name, corners) => withdraw(edit connection, name, corners)
    :restore(name) => restore(edit connection, name)
    :query(query) => connection.send(queries.answer(database.state(), query))
  }
}

fn receive_brick(edit connection: listener.Connection, header: UploadHeader) {
  // An upload is confirmed only after the store has saved the change that accepted it.
  claim before listener.Connection.send(_, _) {
    saved_state.Database.change returned _ and State.accept returned _
  }

  claim before State.accept(_, accepted, numbering) {
    accepted.brick == header.brick
      and accepted.checksum == header.checksum
      and numbering == header.numbering
  }

  samples = connection.read_exact(header.size)
  verified = upload.verify(database.state().layout, header.brick, samples, header.checksum)
  sample_io.save_upload(verified, header.numbering)
  connection.send("OK\n")
}

fn withdraw(edit connection: listener.Connection, name: Name, corners: Corners) {
  claim before State.withdraw(_, asked, box) { asked == name and box == corners }
  claim before listener.Connection.send(_, _) {
    saved_state.Database.change returned _ and State.withdraw returned _
  }

  progress = database.change(rules.no_caller(), (state, _) => state.withdraw(name, corners))
  connection.send("OK {progress}\n")
}

fn restore(edit connection: listener.Connection, name: Name) {
  claim before State.restore(_, asked) { asked == name }
  claim before listener.Connection.send(_, _) {
    saved_state.Database.change returned _ and State.restore returned _
  }

  progress = database.change(rules.no_caller(), (state, _) => state.restore(name))
  connection.send("OK {progress}\n")
}

fn fetch(edit connection: listener.Connection, brick: Brick) {
  loop {
    // A delivery that's already saved needs no change, which a full disk could refuse.
    id = database.state().deliveries.current(brick)
      else database.change(rules.no_caller(), (state, _) => state.deliver(brick))
    if send_if_current(edit connection, id) { return }
  }
}

fn send_next(
  edit connection: listener.Connection,
  edit caller: Caller,
  wait: Duration,
  lease: Duration,
) {
  deadline = Clock.monotonic() + wait
  while wait_for_work(edit connection, edit caller, deadline) {
    // Another caller may have taken the brick first.
    offer = database.change(rules.no_caller(), (state, tx) => {
      state.deliver_next(tx.now, lease).map(id => unsent.Offer { id, lease_ends: tx.now + lease })
    }) else continue

    sending = unsent.Sending(offer)
    if send_if_current(edit connection, offer.id) {
      connection.flush()
      return sending.mark_sent()
    }
  }

  connection.send("NONE\n")
}

fn receive_done(edit connection: listener.Connection, id: DeliveryId) {
  claim before State.finish(_, finished) { finished == id }
  claim before listener.Connection.send(_, _) {
    saved_state.Database.change returned _ and State.finish returned _
  }

  database.change(rules.no_caller(), (state, _) => state.finish(id))
  connection.send("OK\n")
}

// Returns true once a brick is on offer. Returns false at the deadline, at a shutdown, or if the
// caller may have left.
fn wait_for_work(
  edit connection: listener.Connection,
  edit caller: Caller,
  deadline: MonotonicTime,
) -> Bool {
  loop {
    now = Clock.now()
    if database.state().work.next(now) is not none { return true }

    time_left = deadline - Clock.monotonic()
    if time_left <= 0s or caller.may_have_left or listener.is_draining() { return false }

    news = database.watch(state => state.work.next(now) is not none)
    connection.flush()
    outcome = connection.wait_for(news.key, min(time_left, recheck_interval), () => news.is_due())
    if outcome is :peer_closed {
      caller.may_have_left = true
      return false
    }
  }
}

// A delivery is saved before its samples are read, so no replacement or withdrawal can miss it. If
// one has come in between, this sends nothing and returns false, and the caller tries again.
fn send_if_current(edit connection: listener.Connection, id: DeliveryId) -> Bool {
  // Nothing is sent unless the delivery's samples were read, and the last thing sent is those.
  claim before listener.Connection.send(_, _) {
    any State.delivered_samples(_, asked) returned found { asked == id and found is not none }
  }

  claim if succeeds and result {
    any State.delivered_samples(_, asked) returned found {
      asked == id and last listener.Connection.send(_, sent) returned _ and found == sent
    }
  }

  layout = database.state().layout
  brick = database.state().delivery(id).brick
  region = layout.padded_region(brick)

  // The samples are copied once, on their way out of the task that reads them.
  connection.reserve_memory(2 * layout.byte_count(region))
  samples = sample_io.read_delivery(id) else return false
  checksum = codec.hex(sha256.sha256(samples))
  connection.send("OK {id} {brick} {region} {samples.size} {checksum}\n")
  connection.send(samples)
  true
}

// Rankings run one at a time, and pause to let other requests through, so a crowd that asks for
// them can't hold up the uploads or fill the memory.
fn send_suggestions(edit connection: listener.Connection, count: suggest.Count) {
  connection.flush()
  suggestions = slots.run_when_free("ranking", () => 1, ranking_queue_timeout, () => {
    state = database.state()
    cores.compute(() => state.suggestions(count)) else fail Rejection.busy
  }) else fail Rejection.busy

  connection.send(queries.listing(suggestions.map(it => "{it.brick} {it.unlocks}")))
}

pub fn send_goodbye(socket: net.Conn, reason: listener.EndReason) {
  match reason {
    :full => _ = Net.write(socket, "ERR busy\n")
    :too_long => _ = Net.write(socket, "ERR syntax\n")
    :draining | :idle | :stopped(_) | :closed | :aborted => {}
  }
}
