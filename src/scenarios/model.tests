// Runs generated sessions against the real server, and against a plain model of the spec that keeps
// the whole volume and works everything out from single samples.
import random
import server/scenarios { move_clock, set_disk_fault, write_bytes }
import ./client { checksum, send, upload, upload_auto }
import ./harness { Volume, restart, show, with_empty }
import ../specimen { Point, Specimen }

with scenarios

data Served { brick: Point, is_stale: Bool = false }

data Lease { brick: Point, ends_at_hour: Int }

data Pulled { first: Point, last: Point, covered: Int, held: List<Point> }

type Model {
  whole: Specimen,
  versions: Map<Point, Int> = Map(),
  images: Map<Point, List<List<u8>>> = Map(),  // The samples of each version, from the first.
  served: List<Served> = [],  // The delivery with id 1 is first.
  leases: List<Lease> = [],  // Each brick's latest, in the order that they were taken.
  finished: Set<Point> = Set(),
  stale_list: List<Text> = [],  // The lines that a caller who follows it has been sent.
  withdrawals: Map<Text, Pulled> = Map(),
  hour: Int = 0,
}

fn listing(lines: [Text]) -> Text { (["OK {lines.size}"] + lines).join("\n") }

fn Model.is_withdrawn(self, brick: Point) -> Bool {
  @withdrawals.any((_, pulled) => pulled.held.has(brick))
}

fn Model.is_missing(self, brick: Point) -> Bool { not @versions.has(brick) or @is_withdrawn(brick) }

fn Model.lacks(self, padded: Point) -> List<Point> {
  @whole.sources(padded).keys().filter(source => @is_missing(source))
}

// Sends a brick for the first time, or else reimages it.
fn Model.upload(edit self, brick: Point) {
  if @versions.has(brick) { @whole.reimage(brick) }
  version = (@versions.get(brick) else 0) + 1
  expect upload(show(brick), @whole.brick_bytes(brick), version) == "OK"
  @add_version(brick)
}

// Sends samples that the brick has never had, and leaves their version to the server.
fn Model.upload_auto(edit self, brick: Point) {
  var reimaged = copy @whole
  reimaged.reimage(brick)
  reply = upload_auto(show(brick), reimaged.brick_bytes(brick))
  if not @is_missing(brick) {
    expect reply == "ERR conflict"
    return
  }

  expect reply == "OK"
  expect send("STALE {@stale_list.size}\n") == "OK 0"
  @whole = reimaged
  @add_version(brick)
}

fn Model.add_version(edit self, brick: Point) {
  @versions.increment(brick)
  @images.get_or_insert(brick, []).push(@whole.brick_bytes(brick))
  for _, edit pulled in @withdrawals { pulled.held.retain(held => held != brick) }

  @void_work_on([brick])
}

// The analysis of any padded brick that has a sample of these bricks no longer counts.
fn Model.void_work_on(edit self, bricks: [Point]) {
  users = @whole.bricks().filter(padded => @whole.sources(padded).has_any(Set.of(bricks)))
  @mark_stale(users)

  @leases.retain(lease => not users.has(lease.brick))
  @finished.retain(padded => not users.has(padded))
}

// A caller who follows the stale list is told of just these bricks' current deliveries.
fn Model.mark_stale(edit self, bricks: [Point]) {
  seen = @stale_list.size
  for brick in bricks {
    index = @served.find(Served { brick }) else continue
    @served[index].is_stale = true
    @stale_list.push("{@stale_list.size + 1} {index + 1} {show(brick)}")
  }

  expect send("STALE {seen}\n") == listing(@stale_list[seen..])
}

fn Model.retry(self, brick: Point) {
  version = @versions.get(brick) else return
  expect upload(show(brick), @whole.brick_bytes(brick), version)
    == if @is_withdrawn(brick) { "ERR withdrawn" } else { "OK" }
}

// Sends every version that the brick has had again, with `auto`. None of them changes anything.
fn Model.retry_auto(self, brick: Point) {
  images = @images.get(brick) else return
  repeat_reply = if @is_withdrawn(brick) { "ERR withdrawn" } else { "OK" }
  for samples in images {
    expect upload_auto(show(brick), samples)
      == if samples == @whole.brick_bytes(brick) { repeat_reply } else { "ERR conflict" }
  }
}

fn Model.progress(self, name: Str) -> Text {
  Pulled { first, last, covered, held } = @withdrawals.get(name) else return "ERR unknown"
  "OK {show(first)} {show(last)} covered={covered} remaining={held.size}"
}

// Withdraws the box that has these two bricks at opposite corners.
fn Model.withdraw(edit self, name: Str, a: Point, b: Point) {
  first = [min(a[0], b[0]), min(a[1], b[1]), min(a[2], b[2])]
  last = [max(a[0], b[0]), max(a[1], b[1]), max(a[2], b[2])]
  reply = send("WITHDRAW {name} {show(first)} {show(last)}\n")
  if @withdrawals.get(name) is some(earlier) {
    is_repeat = earlier.first == first and earlier.last == last
    expect reply == if is_repeat { @progress(name) } else { "ERR conflict" }
    return
  }

  held = @versions.keys().filter(brick => [0, 1, 2].all(i => first[i] <= brick[i] <= last[i]))
  @withdrawals[name] = Pulled { first, last, covered: held.size, held }
  expect reply == @progress(name)
  @void_work_on(held)
}

fn Model.withdraw_again(edit self, name: Str) {
  Pulled { first, last, .. } = @withdrawals.get(name) else return
  @withdraw(name, first, last)
}

fn Model.restore(edit self, name: Str) {
  if edit @withdrawals.get(name) is some(pulled) { pulled.held.clear() }
  expect send("RESTORE {name}\n") == @progress(name)
}

fn Model.check_withdrawals(self) {
  for name in @withdrawals.keys() { expect send("WITHDRAWAL {name}\n") == @progress(name) }

  for brick, version in @versions {
    expect send("BRICK {show(brick)}\n")
      == if @is_withdrawn(brick) {
        "WITHDRAWN {version}"
      } else {
        "OK {version} {checksum(@whole.brick_bytes(brick))}"
      }
  }
}

fn Model.expect_delivery(edit self, request: Str, brick: Point) {
  if not @served.has(Served { brick }) { @served.push(Served { brick }) }
  id = (@served.find(Served { brick }) else panic("it was just added")) + 1
  (origin, size) = @whole.padded_box(brick)
  bytes = @whole.padded_bytes(brick)
  header = "OK {id} {show(brick)} {show(origin)} {show(size)} {bytes.size} {checksum(bytes)}\n"
  expect write_bytes("client", request, 10s).bytes() == concat([header, bytes])
}

fn Model.fetch(edit self, brick: Point) {
  request = "FETCH {show(brick)}\n"
  if @lacks(brick).is_empty() { return @expect_delivery(request, brick) }
  expect send(request) == "ERR waiting"
}

// The bricks that are on offer, in order.
fn Model.offers(self) -> List<Point> {
  never_leased = @whole.bricks().filter(brick => {
    @lacks(brick).is_empty() and not @leases.any(lease => lease.brick == brick)
  })

  ended = @leases.filter(lease => lease.ends_at_hour <= @hour).sorted_by(it => it.ends_at_hour)
  (never_leased + ended.map(lease => lease.brick)).filter(brick => not @finished.has(brick))
}

// Returns false if nothing was on offer. The model's clock moves only by whole hours, so a lease
// is half an hour short of those, and the seconds that a session takes don't matter.
fn Model.next(edit self, hours: Int) -> Bool {
  request = "NEXT 0 {hours * 3600 - 1800}\n"
  brick = @offers().first() else {
    expect send(request) == "NONE"
    return false
  }

  @expect_delivery(request, brick)
  @leases.retain(lease => lease.brick != brick)
  @leases.push(Lease { brick, ends_at_hour: @hour + hours })
  true
}

fn Model.move_clock(edit self, hours: Int) {
  move_clock(1h * hours)
  @hour += hours
}

fn Model.done(edit self, index: Int) {
  reply = send("DONE {index + 1}\n")
  served = @served.get(index) else {
    expect reply == "ERR unknown"
    return
  }

  expect reply == if served.is_stale { "ERR stale" } else { "OK" }
  if not served.is_stale { @finished.add(served.brick) }
}

fn Model.check_suggestions(self, count: Int) {
  waits = @whole.bricks().map(padded => @lacks(padded))
  missing = @whole.bricks().filter(brick => @is_missing(brick))
  rated = missing.map(brick => {
    unlocks = waits.count(lacks => lacks == [brick])
    fewest_missing = waits.filter(lacks => lacks.has(brick)).map(lacks => lacks.size).min()
    (brick, unlocks, fewest_missing else panic("it waits for itself"))
  })

  // The bricks are listed by z, y and x, and the sort keeps that order among ties.
  ranked = rated.sorted_by(((_, unlocks, fewest_missing)) => (-unlocks, fewest_missing))
  lines = ranked.first_items(count).map(((brick, unlocks, _)) => "{show(brick)} {unlocks}")
  expect send("SUGGEST {count}\n") == listing(lines)
}

fn Model.check_staleness(self) {
  for index, served in @served {
    state = if served.is_stale { "stale" } else { "current" }
    expect send("DELIVERY {index + 1}\n") == "OK {show(served.brick)} {state}"
  }

  expect send("STALE 0\n") == listing(@stale_list)
}

fn Model.check_status(self) {
  bricks = @whole.bricks()
  unfinished = bricks.count(brick => @lacks(brick).is_empty() and not @finished.has(brick))
  stale = @served.count(served => served.is_stale)
  arrived = bricks.count(brick => not @is_missing(brick))
  withdrawn = bricks.count(brick => @is_withdrawn(brick))
  expect send("STATUS\n")
    == "OK bricks={bricks.size} arrived={arrived} unfinished={unfinished} "
      + "deliveries={@served.size} stale={stale} withdrawn={withdrawn}"
}

// A full disk refuses a brick, and all that needs nothing saved goes on working.
fn Model.fill_disk(edit self, brick: Point, restarts: Bool) {
  set_disk_fault(:full)
  version = (@versions.get(brick) else 0) + 1
  expect upload(show(brick), @whole.brick_bytes(brick), version) == "ERR down"
  if restarts { restart(:power_loss) }

  @check_status()
  @check_staleness()
  @check_withdrawals()
  @check_suggestions(3)
  for served in @served.filter(it => not it.is_stale) { @fetch(served.brick) }

  set_disk_fault(:ok)
  restart(:power_loss)
}

type Shape = cube | sheet | rod | no_border

fn specimen_of(shape: Shape) -> Specimen {
  match shape {
    :cube => Specimen([5, 3, 4], [2, 1, 2], [1, 1, 2], 2)
    :sheet => Specimen([7, 8, 2], [2, 3, 1], [2, 1, 0], 1)
    :rod => Specimen([1, 2, 9], [3, 2, 2], [1, 0, 1], 3)
    :no_border => Specimen([4, 3, 2], [2, 2, 2], [0, 0, 0], 1)
  }
}

type Hours = Int where 1 <= it <= 3

// A u8 picks among the bricks, the deliveries or the withdrawals.
type Action =
  | upload(u8)
  | upload_auto(u8)
  | retry(u8)
  | retry_auto(u8)
  | fetch(u8)
  | next(lease: Hours)
  | done(u8)
  | suggest(u8)
  | withdraw(name: u8, u8, u8)
  | withdraw_again(u8)
  | restore(u8)
  | clock_forward(Hours)
  | clock_back
  | power_loss
  | full_disk(u8, restarts: Bool)

type Actions = List<Action> where it.size <= 24

// Picks a name that's in use, or the next new one.
fn Model.name(self, n: u8) -> Text { "w{n % (@withdrawals.size + 1)}" }

// The session begins with the first `head_start` bricks of a shuffled order, so that it often
// reaches bricks that are ready.
fn play(shape: Shape, seed: u8, head_start: u8, actions: [Action]) {
  whole = specimen_of(shape)
  volume = Volume {
    size: whole.size,
    brick: whole.brick,
    border: whole.border,
    sample_bytes: whole.sample_bytes,
  }

  var bricks = whole.bricks(), rng = random.new(seed), model = Model { whole }
  rng.shuffle(edit bricks)

  with_empty(volume, () => {
    for brick in bricks.first_items(head_start) { model.upload(brick) }

    for action in actions {
      match action {
        :upload(n) => model.upload(bricks[n % bricks.size])
        :upload_auto(n) => model.upload_auto(bricks[n % bricks.size])
        :retry(n) => model.retry(bricks[n % bricks.size])
        :retry_auto(n) => model.retry_auto(bricks[n % bricks.size])
        :fetch(n) => model.fetch(bricks[n % bricks.size])
        :next(lease) => _ = model.next(lease)
        :done(n) => model.done(n % (model.served.size + 1))
        :suggest(n) => model.check_suggestions(Int(n) + 1)
        :withdraw(n, a, b) => {
          model.withdraw(model.name(n), bricks[a % bricks.size], bricks[b % bricks.size])
        }
        :withdraw_again(n) => model.withdraw_again(model.name(n))
        :restore(n) => model.restore(model.name(n))
        :clock_forward(hours) => model.move_clock(hours)
        :clock_back => model.move_clock(-1)
        :power_loss => {
          model.check_status()
          restart(:power_loss)
        }
        :full_disk(n, restarts) => model.fill_disk(bricks[n % bricks.size], restarts)
      }
    }

    model.check_status()
    model.check_staleness()
    model.check_withdrawals()
    model.check_suggestions(9)
    while model.next(1) {}

    // Once every lease has ended, all that's unfinished comes around again.
    model.move_clock(30)
    while model.next(1) {}
  })
}

test "the server agrees with the model" (shape: Shape, seed: u8, head_start: u8, actions: Actions) {
  set_time_limit(120s)
  play(shape, seed, head_start, actions)
}

test "the server agrees with the model through a whole volume, and a reimaging of it" {
  var actions = List<Action>()
  for n in 0..36 {
    actions.extend([:suggest(3), :upload(u8(n)), :next(3), :next(1)])
    actions.extend([:done(u8(n)), :fetch(u8(n / 2))])
    if n % 4 == 3 { actions.push(:clock_forward(1)) }
  }

  play(each(Shape.all), 7, 0, actions)
}

test "the server agrees with the model through many overlapping withdrawals" {
  set_time_limit(120s)
  var actions = List<Action>(), rng = random.new(3)
  for n in 0..20 {
    for _ in 0..4 { actions.extend([:next(3), :fetch(u8(rng.below(256)))]) }

    actions.extend([:done(u8(rng.below(256))), :upload(u8(rng.below(256)))])
    actions.push(:withdraw(u8(n), u8(rng.below(256)), u8(rng.below(256))))
    actions.extend([:retry(u8(rng.below(256))), :upload(u8(rng.below(256))), :suggest(3)])
    actions.push(:withdraw_again(u8(rng.below(n + 1))))

    // Each withdrawal overlaps with the next, and every few rounds they've all been restored.
    if n > 0 { actions.push(:restore(u8(n - 1))) }
    if n % 3 == 2 { actions.extend([:power_loss, :restore(u8(n))]) }
  }

  play(each(Shape.all), 7, each(4, 200), actions)
}

test "the server agrees with the model when numbers, auto and retries are mixed on a few bricks" {
  var actions = List<Action>(), rng = random.new(5)
  for n in 0..16 {
    brick = u8(rng.below(3))
    actions.extend([:upload_auto(brick), :next(3), :fetch(brick), :upload(u8(rng.below(3)))])
    actions.extend([:withdraw(u8(n), brick, u8(rng.below(3))), :retry_auto(brick)])
    if n % 4 == 3 { actions.extend([:power_loss, :restore(u8(n))]) }
    actions.extend([:upload_auto(u8(rng.below(3))), :retry_auto(brick)])
  }

  play(each(Shape.all), 7, each(0, 200), actions)
}
