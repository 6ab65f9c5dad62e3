// The two steps that read samples from the disk, and so can meet damage there.
//
// The store stops any task that reads a damaged row. Each step runs in a task of its own, so that
// the connection goes on, and fails with an `error.Error`, which the caller hears as `ERR down`.
import backoff
import error
import tasks
import server/listener
import server/rules
import server/store
import ./deliveries { DeliveryId }
import ./state { Numbering, database }
import ./upload { Upload }

// The store reads the samples that an upload replaces. If they're damaged, nothing is saved.
pub fn save_upload(upload: Upload, numbering: Numbering) {
  tasks.isolated(() => {
    database.change(rules.no_caller(), (state, _) => state.accept(upload, numbering))
  }) catch tasks.StopReport(stop) {
    if stop.code == tasks.damaged_row_code {
      fail error.other("the upload of {upload.brick} met damaged samples")
    }

    // Any other stop, as for memory, ends the connection.
    fail listener.EndReason.stopped(stop.reason)
  }
}

// Returns none if the delivery has gone stale. `read_state` makes the task, and turns damage into a
// failure. It also ends a long read when the store needs to compact its files, so each try gets the
// state afresh.
pub fn read_delivery(id: DeliveryId) -> List<u8>? {
  var retries = backoff.Backoff.new()
  loop {
    return store.read_state(
      database.state(),
      state => state.delivered_samples(id),
    ) catch error.Error(failure) {
      if backoff.is_retryable(failure) and retries.wait() { continue }
      fail failure
    }
  }
}
