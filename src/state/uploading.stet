// Storing a brick, or its next version.
part of state

// An upload is stored if it's the brick's next version. Otherwise it changes nothing, and is
// refused unless it repeats the present version of a brick that isn't withdrawn.
//
// So it's safe to retry an upload that was stored, however late. That isn't true of a refused
// `auto`: its samples are still new, so they're stored if the brick has been withdrawn meanwhile.
pub fn State.accept(edit self, upload: Upload, numbering: Numbering) {
  spec version = (old self).version_meant(upload, numbering)
  spec is_stored = version == (old self).present_version(upload.brick) + 1
  spec is_repeat = (old @arrivals).row(upload.brick)
    == Arrival { version, checksum: upload.checksum }

  claim succeeds == (is_stored or (is_repeat and not (old @withdrawals).is_withdrawn(upload.brick)))
  claim if not is_stored { identical(self, old self) }
  claim if is_stored { @stores_only(old self, upload, version) }
  claim if is_stored { @ends_holds_on(old self, upload.brick) }
  claim if is_stored { @marks_users_of(old self, upload.brick) }
  claim if is_stored { @offers_users_of(old self, upload.brick) }
  claim if numbering is :auto { @auto_does_no_harm(old self, upload) }
  claim @remembers_precisely(old self)
  claim if (old self).is_valid() { @is_valid() }

  brick = upload.brick
  arrival = Arrival { version: @version_of(upload, numbering), checksum: upload.checksum }
  stored = @arrivals.get(brick)
  if stored == arrival {
    if @withdrawals.is_withdrawn(brick) { fail Rejection.withdrawn }
    return
  }

  if arrival.version - 1 != (stored?.version else 0) { fail Rejection.conflict }

  @arrivals.put(brick, arrival)
  @samples.write(@layout, brick, upload.samples)
  @withdrawals.end_holds(brick)

  users = @layout.neighborhood(brick).bricks()
  if stored is some(earlier) {
    @replaced.put((brick, earlier.checksum), Mark {})
    @deliveries.mark_stale(users)
  }

  // Any of these that's ready has either just become so, or has new samples to analyze.
  @release_ready(users)
}

// Samples that a withdrawn brick has had before may be a late retry, so they get no new version.
fn State.version_of(self, upload: Upload, numbering: Numbering) -> Version {
  if numbering is :given(version) { return version }

  brick = upload.brick
  stored = @arrivals.get(brick) else return 1
  is_reimaging = @withdrawals.is_withdrawn(brick) and not @has_had(brick, upload.checksum)
  if is_reimaging { stored.version + 1 } else { stored.version }
}

// Whether any version of the brick, including its present one, had samples with this checksum.
fn State.has_had(self, brick: Brick, checksum: Checksum) -> Bool {
  @arrivals.get(brick)?.checksum == checksum or @replaced.has((brick, checksum))
}

pub fn State.arrival(self, brick: Brick) -> Arrival? {
  if not @layout.has(brick) { fail Rejection.outside }
  @arrivals.get(brick)
}

// ## The terms in `accept`'s claims

// This is 0 for a brick that has never arrived.
spec fn State.present_version(self, brick: Brick) -> Int { @arrivals.row(brick)?.version else 0 }

// The version that an upload stands for. It's what `version_of` is checked against, so keep the two
// apart.
spec fn State.version_meant(self, upload: Upload, numbering: Numbering) -> Int {
  present = @present_version(upload.brick)
  is_withdrawn = @withdrawals.is_withdrawn(upload.brick)
  has_new_samples = not @has_had(upload.brick, upload.checksum)
  match numbering {
    :given(number) => number
    :auto if present == 0 or (is_withdrawn and has_new_samples) => present + 1
    :auto => present
  }
}

// What's stored is what was uploaded, and no other brick's version or samples change.
spec fn State.stores_only(self, before: State, upload: Upload, version: Version) -> Bool {
  brick = upload.brick
  @layout == before.layout
    and @layout.has(brick)
    and @arrivals.row(brick) == Arrival { version, checksum: upload.checksum }
    and @arrivals.differs_only_at(before.arrivals, brick)
    and @samples.matches(@layout, brick, @layout.region(brick), upload.samples)
    and @samples.differs_only_at(before.samples, brick)
}

// A new version ends every hold on its brick, and no other.
spec fn State.ends_holds_on(self, before: State, brick: Brick) -> Bool {
  others_are_held = every name: Text, other: Brick {
    @withdrawals.has_hold(name, other)
      == (before.withdrawals.has_hold(name, other) and other != brick)
  }

  others_are_withdrawn = every other: Brick {
    @withdrawals.is_withdrawn(other) == (before.withdrawals.is_withdrawn(other) and other != brick)
  }

  others_are_held
    and others_are_withdrawn
    and identical(@withdrawals.by_name, before.withdrawals.by_name)
}

// A replacement marks precisely the deliveries that used the brick, and a first version marks none.
spec fn State.marks_users_of(self, before: State, brick: Brick) -> Bool {
  every id: Int {
    if before.deliveries.by_id.row(id) is some(was) {
      is_marked = before.present_version(brick) > 0 and @layout.uses(was.brick, brick)
      @deliveries.by_id.row(id) == Delivery { ..was, is_stale: was.is_stale or is_marked }
    }
  }
}

// A new version offers precisely the ready bricks that use it, and ends nobody else's lease.
spec fn State.offers_users_of(self, before: State, brick: Brick) -> Bool {
  every padded: Brick {
    if @layout.uses(padded, brick) and @is_ready(padded) {
      @work.is_released(padded)
    } else {
      @work.same_at(before.work, padded)
    }
  }
}

// With `auto`, the first new images of a missing or withdrawn brick win, and no others can replace
// them. A retry of stored samples never changes anything, and no delivery goes stale.
spec fn State.auto_does_no_harm(self, before: State, upload: Upload) -> Bool {
  was_usable = before.is_usable(upload.brick)
  is_retry = before.has_had(upload.brick, upload.checksum)

  first_images_win = if not was_usable and not is_retry { @is_usable(upload.brick) }
  replaces_nothing = if was_usable { identical(self, before) }
  retry_changes_nothing = if is_retry and before.is_valid() { identical(self, before) }
  marks_nothing = every id: Int {
    if before.is_valid() and before.deliveries.is_current(id) { @deliveries.is_current(id) }
  }

  first_images_win and replaces_nothing and retry_changes_nothing and marks_nothing
}
