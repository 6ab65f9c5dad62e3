// Storing a brick, or its next version.
part of state

// Stores a brick, or replaces it with its next version. A repeat of the current version changes
// nothing and an older one is refused, so a retry is safe however late it comes.
pub fn State.accept(edit self, upload: Upload, numbering: Numbering) {
  spec stored_version = (old @arrivals).row(upload.brick)?.version else 0
  spec was_withdrawn = (old @withdrawals).is_withdrawn(upload.brick)
  spec had_samples = (old self).has_had(upload.brick, upload.checksum)
  spec version = match numbering {
    :given(number) => Int(number)
    :auto if stored_version == 0 or (was_withdrawn and not had_samples) => stored_version + 1
    :auto => stored_version
  }

  spec is_repeat = (old @arrivals).row(upload.brick)
    == Arrival { version, checksum: upload.checksum }
  spec is_replacement = stored_version > 0 and version == stored_version + 1

  claim succeeds == ((is_repeat and not was_withdrawn) or version == stored_version + 1)
  claim if is_repeat or fails { identical(self, old self) }
  claim if succeeds {
    @arrivals.row(upload.brick) == Arrival { version, checksum: upload.checksum }
  }

  claim @arrivals.differs_only_at(old @arrivals, upload.brick) and @layout == old @layout

  // What's stored is what was uploaded, and no other brick's samples change.
  claim if succeeds and not is_repeat {
    @layout.has(upload.brick)
      and @samples.matches(@layout, upload.brick, @layout.region(upload.brick), upload.samples)
  }

  claim @samples.differs_only_at(old @samples, upload.brick)

  // A new version ends every hold on the brick, and no other.
  spec is_new = version == stored_version + 1
  claim identical(@withdrawals.by_name, old @withdrawals.by_name)
  claim every name: Text, other: Brick {
    @withdrawals.has_hold(name, other)
      == ((old @withdrawals).has_hold(name, other) and not (is_new and other == upload.brick))
  }

  claim every other: Brick {
    @withdrawals.is_withdrawn(other)
      == ((old @withdrawals).is_withdrawn(other) and not (is_new and other == upload.brick))
  }

  // A replacement marks precisely the deliveries that used the brick's samples.
  claim every id: Int {
    if (old @deliveries).by_id.row(id) is some(was) {
      is_marked = is_replacement and @layout.uses(was.brick, upload.brick)
      @deliveries.by_id.row(id) == Delivery { ..was, is_stale: was.is_stale or is_marked }
    }
  }

  // It offers precisely the ready bricks that have new samples, and ends nobody else's lease.
  claim every padded: Brick {
    if succeeds and not is_repeat and @layout.uses(padded, upload.brick) and @is_ready(padded) {
      @work.is_released(padded)
    } else {
      @work.same_at(old @work, padded)
    }
  }

  // With `auto`, the first new images of a missing or withdrawn brick win, and no others can
  // replace them. It makes no delivery stale, and a retry of stored samples never changes anything.
  spec is_auto = numbering is :auto
  spec was_usable = (old self).is_usable(upload.brick)
  claim if is_auto and not was_usable and not had_samples { succeeds and @is_usable(upload.brick) }
  claim if is_auto and was_usable { identical(self, old self) }
  claim if is_auto and had_samples and (old self).is_valid() { identical(self, old self) }
  claim every id: Int {
    if is_auto and (old self).is_valid() and (old @deliveries).is_current(id) {
      @deliveries.is_current(id)
    }
  }

  claim @remembers_precisely(old self)
  claim if (old self).is_valid() { @is_valid() }

  brick = upload.brick
  arrival = Arrival { version: @version_of(upload, numbering), checksum: upload.checksum }
  stored = @arrivals.get(brick)
  if stored == arrival {
    if @withdrawals.is_withdrawn(brick) { fail Rejection.withdrawn }
    return
  }

  if arrival.version - 1 != (stored?.version else 0) { fail Rejection.conflict }

  @arrivals.put(brick, arrival)
  @samples.write(@layout, brick, upload.samples)
  @withdrawals.end_holds(brick)

  users = @layout.neighborhood(brick).bricks()
  if stored is some(earlier) {
    @replaced.put((brick, earlier.checksum), Mark {})
    @deliveries.mark_stale(users)
  }

  // Any of these that's ready has either just become so, or has new samples to analyze.
  @release_ready(users)
}

// Samples that a withdrawn brick has had before may be a late retry, so they get no new version.
fn State.version_of(self, upload: Upload, numbering: Numbering) -> Version {
  if numbering is :given(version) { return version }

  brick = upload.brick
  stored = @arrivals.get(brick) else return 1
  is_reimaging = @withdrawals.is_withdrawn(brick) and not @has_had(brick, upload.checksum)
  if is_reimaging { stored.version + 1 } else { stored.version }
}

// Whether any version of the brick, including its present one, had samples with this checksum.
fn State.has_had(self, brick: Brick, checksum: Checksum) -> Bool {
  @arrivals.get(brick)?.checksum == checksum or @replaced.has((brick, checksum))
}

pub fn State.arrival(self, brick: Brick) -> Arrival? {
  if not @layout.has(brick) { fail Rejection.outside }
  @arrivals.get(brick)
}
