// Starting and stopping. The tests of each request are in scenarios/.
import server/scenarios { checkpoint, send_sigterm, start }
import ./scenarios/client { upload }
import ./scenarios/harness { Volume, row, short_row, with_empty }

with scenarios

test "the server doesn't start with an impossible layout" {
  scenarios.run(main, autostart: false, () => {
    since = checkpoint()
    wide_border = Volume { ..short_row, border: [5, 0, 0] }.flags()
    two_axes = short_row.flags().map(word => word.replace("10,1,1", "10,1"))
    start(each(wide_border, two_axes))
    expect since.exit_codes() == [2]
  })
}

test "the layout can be corrected until the first brick arrives" {
  with_empty(Volume { ..row(99), brick: [5, 1, 1] }, () => {
    send_sigterm()
    start(short_row.flags())
    expect upload("0,0,0", "abcd") == "OK"

    send_sigterm()
    since = checkpoint()
    start(Volume { ..short_row, border: [2, 0, 0] }.flags())
    expect since.exit_codes() == [2]
    expect since.was_logged("border=1,0,0")
  })
}

test "a shutdown doesn't wait for an idle client" {
  with_empty(short_row, () => {
    expect upload("0,0,0", "abcd") == "OK"
    since = checkpoint()
    send_sigterm()
    expect since.exit_codes() == [0]
    expect checkpoint().at - since.at < 1000
  })
}

// This is main, except that its store can't read any samples while UNREADABLE is 1.
// It's for scenarios/damage.tests, and is here since it needs main's private parts.
pub fn main_with_faulty_reads() -> u8 {
  {
    options = cli.read<Options>("intake")
    var opened = saved_state_disk.open_in(database, options.data.path())
    if Env.get("UNREADABLE") == "1" { opened.fail_reads("\0") }  // Every key has a zero byte.
    with saved_state.Store = edit opened {
      save_layout(Layout(options.volume, options.brick, options.border, options.sample_bytes))
      database.upkeep().run(() => run_listener(options.listen))
    }
  } catch _ {
    return 1
  }

  0
}
