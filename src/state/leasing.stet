// Handing out ready bricks for analysis, until each is done.
part of state

// Delivers a ready brick that nobody has finished or is working on, if there is one.
pub fn State.deliver_next(edit self, now: Moment, lease: Duration) -> DeliveryId? {
  // It gives a current delivery of a brick that's ready and on offer, and leases just that brick.
  claim if succeeds and result is some(id) {
    @deliveries.by_id.row(id) is some(Delivery { brick, is_stale: false })
      and @is_ready(brick)
      and (old @work).is_on_offer(brick, now)
      and @work.lease_ends(brick) == now + lease
      and @work.differs_only_at(old @work, brick)
      and @deliveries.adds_at_most(old @deliveries, id)
  }

  // It only comes back empty-handed if nothing is on offer, and has then changed nothing.
  claim every brick: Brick {
    if succeeds and (old @work).is_on_offer(brick, now) and now >= Moment.epoch() {
      result is not none
    }
  }

  claim if succeeds and result is none { identical(self, old self) }
  claim identical(self, State { ..old self, deliveries: @deliveries, work: @work })
  claim if (old self).is_valid() { succeeds and @is_valid() }

  brick = try @work.next(now)
  @work.lease(brick, now + lease)
  @deliver(brick)
}

// Brings forward the end of a lease that `deliver_next` gave, unless its brick has since been
// finished or leased again, or its delivery has gone stale by a reimaging or a withdrawal.
pub fn State.cut_lease_short(edit self, id: DeliveryId, ends: Moment, sooner: Moment) {
  claim identical(self, State { ..old self, work: @work })
  claim every brick: Brick {
    if @deliveries.by_id.row(id) == Delivery { brick, is_stale: false }
        and (old @work).lease_ends(brick) == ends {
      @work.lease_ends(brick) == min(ends, sooner)
    } else {
      @work.same_at(old @work, brick)
    }
  }

  claim if (old self).is_valid() { @is_valid() }

  Delivery { brick, is_stale } = @delivery(id)
  if not is_stale and @work.lease_ends(brick) == ends and sooner < ends {
    @work.lease(brick, sooner)
  }
}

// Records that a delivery has been analyzed. Work on old samples doesn't count.
pub fn State.finish(edit self, id: DeliveryId) {
  claim succeeds == @deliveries.is_current(id)

  // All that it may change is to take that delivery's brick out of the queue.
  claim if fails { identical(self, old self) }
  claim identical(self, State { ..old self, work: @work })
  claim if succeeds and @deliveries.by_id.row(id) is some(Delivery { brick, .. }) {
    not @work.has(brick) and @work.differs_only_at(old @work, brick)
  }

  claim if (old self).is_valid() { @is_valid() }

  delivery = @delivery(id)
  if delivery.is_stale { fail Rejection.stale }
  @work.finish(delivery.brick)
}
