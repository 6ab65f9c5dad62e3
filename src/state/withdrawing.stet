// Withdrawing a region, and restoring it.
part of state

// Holds back the bricks in the box that have arrived. A repeat changes nothing, so however late it
// comes, it can't withdraw new images.
pub fn State.withdraw(edit self, name: Name, corners: Corners) -> Progress {
  spec earlier = (old @withdrawals).by_name.row(name)
  spec is_allowed = (old @layout).has(corners.first)
    and (old @layout).has(corners.last)
    and corners.brick_count() <= 20_000

  claim succeeds == (is_allowed and (earlier is none or earlier?.corners == corners))
  claim if fails or earlier is not none { identical(self, old self) }
  claim if succeeds { @withdrawals.by_name.row(name)?.corners == corners }
  claim @withdrawals.by_name.differs_only_at(old @withdrawals.by_name, name)
  claim identical(self, State {
    ..old self,
    deliveries: @deliveries,
    work: @work,
    withdrawals: @withdrawals,
  })

  // A new withdrawal holds just the bricks in its box that have arrived.
  spec is_new = is_allowed and earlier is none
  claim every holder: Text, brick: Brick {
    @withdrawals.has_hold(holder, brick)
      == ((old @withdrawals).has_hold(holder, brick)
        or (is_new and holder == name and corners.has(brick) and @arrivals.row(brick) is not none))
  }

  claim every brick: Brick {
    @withdrawals.is_withdrawn(brick)
      == ((old @withdrawals).is_withdrawn(brick)
        or (is_new and corners.has(brick) and @arrivals.row(brick) is not none))
  }

  // It marks the deliveries that used those, and ends the leases on them, and no others.
  claim @marks_precisely(old self) and @deliveries.keeps_stale_list(old @deliveries)
  claim every padded: Brick {
    if @withdraws_source_of(old self, padded) {
      not @work.has(padded)
    } else {
      @work.same_at(old @work, padded)
    }
  }

  claim if (old self).is_valid() { @is_valid() }

  if not @layout.has(corners.last) { fail Rejection.outside }
  if corners.brick_count() > withdrawals.max_box_bricks { fail Rejection.size }
  if @withdrawals.progress(name) is some(progress) {
    if progress.corners != corners { fail Rejection.conflict }
    return progress
  }

  covered = @layout.block(corners).bricks().filter(brick => @arrivals.has(brick))
  users = @layout.users_of(@withdrawals.add(name, corners, covered))
  @deliveries.mark_stale(users)
  @work.withhold(users)
  @withdrawal(name)
}

// Lifts the holds that the withdrawal still has. After that it has none, so a repeat does nothing.
pub fn State.restore(edit self, name: Name) -> Progress {
  claim succeeds == (@withdrawals.by_name.row(name) is not none)
  claim identical(@withdrawals.by_name, old @withdrawals.by_name)
  claim identical(self, State { ..old self, work: @work, withdrawals: @withdrawals })

  // It ends all of this withdrawal's holds, and no other's.
  claim every holder: Text, brick: Brick {
    @withdrawals.has_hold(holder, brick)
      == ((old @withdrawals).has_hold(holder, brick) and holder != name)
  }

  claim every brick: Brick {
    if @withdrawals.is_withdrawn(brick) { (old @withdrawals).is_withdrawn(brick) }
  }

  // It offers precisely the bricks that become ready, and ends nobody else's lease.
  claim every padded: Brick {
    if @is_ready(padded) and not (old self).is_ready(padded) {
      @work.is_released(padded)
    } else {
      @work.same_at(old @work, padded)
    }
  }

  claim if (old self).is_valid() { @is_valid() }

  returned = @withdrawals.lift(name)
  @release_ready(@layout.users_of(returned))
  @withdrawal(name)
}

pub fn State.withdrawal(self, name: Name) -> Progress {
  @withdrawals.progress(name) else fail Rejection.unknown
}
