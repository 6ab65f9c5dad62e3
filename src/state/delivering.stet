// Recording a delivery, and reading its samples.
part of state

pub fn State.deliver(edit self, brick: Brick) -> DeliveryId {
  // A brick is never delivered early, and never held back.
  claim succeeds == (old self).is_ready(brick)
  claim if succeeds {
    @deliveries.by_id.row(result) == Delivery { brick, is_stale: false }
  }

  // All that it may change is to add that delivery.
  claim if fails { identical(self, old self) }
  claim identical(self, State { ..old self, deliveries: @deliveries })
  claim if succeeds { @deliveries.adds_at_most(old @deliveries, result) }
  claim if (old self).is_valid() { @is_valid() }

  if not @layout.has(brick) { fail Rejection.outside }
  if not @has_usable_neighborhood(brick) { fail Rejection.waiting }
  @deliveries.record(brick)
}

pub fn State.delivery(self, id: DeliveryId) -> Delivery {
  @deliveries.by_id.get(id) else fail Rejection.unknown
}

// Whether these are the padded brick's samples, each as it's stored for the brick that owns it.
spec fn State.is_exact(self, brick: Brick, bytes: [u8]) -> Bool {
  if not @layout.has(brick) { return false }
  region = @layout.padded_region(brick)
  bytes.size == @layout.byte_count(region) and every source: Brick {
    if @layout.uses(brick, source) { @samples.matches(@layout, source, region, bytes) }
  }
}

// Returns none if the delivery has gone stale, since its samples are then gone.
pub fn State.delivered_samples(self, id: DeliveryId) -> List<u8>? {
  claim succeeds == (@deliveries.by_id.row(id) is not none)
  claim if succeeds and @deliveries.by_id.row(id) is some(Delivery { brick, is_stale }) {
    match result {
      none => is_stale
      some(bytes) => not is_stale and @is_exact(brick, bytes)
    }
  }

  // It never looks for samples that aren't there.
  claim if @is_valid() { samples.plane_is_missing never called }

  delivery = @delivery(id)
  if delivery.is_stale { return none }
  @samples.read_padded(@layout, delivery.brick)
}
