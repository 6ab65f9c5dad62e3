// Receives a microscope volume as bricks, and serves each with a border from its neighbors.
// README.md describes the protocol.
import cli
import net
import system
import tasks
import server/config
import server/listener
import server/rules
import server/saved_state
import server/saved_state_disk
import ./geometry { Triple }
import ./layout { Layout, SampleBytes }
import ./samples
import ./state { database }
import ./talk
import ./unsent
import ./work

// No request but DONE calls the function that finishes a brick.
claim never uses work.WorkQueue.finish except [talk.receive_done]

// Only a withdrawal takes a brick out of the queue unfinished.
claim never uses work.WorkQueue.withhold except [state.State.withdraw]

// Samples are only written by the change that takes a checked upload.
claim never uses samples.Samples.write except [state.State.accept]

data Options is cli.Cli {
  listen: net.Address,        // where clients connect
  data: cli.File,             // the folder that holds the volume
  volume: Triple,             // the size of the whole volume in samples, as X,Y,Z
  brick: Triple,              // the size of a brick in samples, as X,Y,Z
  border: Triple,             // how many samples to add on each side of a brick, as X,Y,Z
  sample_bytes: SampleBytes,  // the size of one sample in bytes
}

fn save_layout(layout: Layout) {
  // After a start on a full disk, the store may refuse even a change that would change nothing.
  if database.state().layout == layout { return }

  if not database.change(rules.no_caller(), (state, _) => state.set_layout(layout)) {
    fail config.exit_error(
      2,
      "the data folder has bricks of another layout: {database.state().layout}",
    )
  }
}

fn run_listener(address: net.Address) {
  with unsent.Retries = unsent.RetryQueue() {
    has_listened = listener.serve(
      address.host,
      address.port,
      talk.options,
      port => Console.line("listening on {address.line_with_port(port)}"),
      connection => talk.handle_connection(edit connection),
      talk.send_goodbye,
      background: unsent.keep_retrying,
    )
    if not has_listened { tasks.quit(1) }
  }
}

// The exit code is 2 for a bad option, 3 if the data is in use, 4 if it's damaged, and 1 for any
// other failure.
fn main() {
  system.private_file_modes()  // so that this machine's other users can't read what it saves
  options = cli.read<Options>("intake")
  layout = Layout(options.volume, options.brick, options.border, options.sample_bytes) catch e {
    fail cli.invalid("intake", "{e.message}")
  }

  with saved_state.Store = saved_state_disk.open_in(database, options.data.path()) {
    save_layout(layout)
    database.upkeep().run(() => run_listener(options.listen))
  }
}
