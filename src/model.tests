// Runs generated sessions against the real server, and against a plain model of the spec that keeps
// the whole volume and works everything out from single samples.
import random
import server/scenarios { power_loss, start, write_bytes }
import ./client { checksum, flags, send, upload }
import ./main
import ./specimen { Point, Specimen }

with scenarios

data Served { brick: Point, is_stale: Bool = false }

type Model {
  whole: Specimen,
  versions: Map<Point, Int> = Map(),
  served: List<Served> = [],  // The delivery with id 1 is first.
  leased: Set<Point> = Set(),
  finished: Set<Point> = Set(),
}

fn show(point: Point) -> Text { "{point[0]},{point[1]},{point[2]}" }

fn listing(lines: [Text]) -> Text { (["OK {lines.size}"] + lines).join("\n") }

fn Model.lacks(self, padded: Point) -> List<Point> {
  @whole.sources(padded).keys().filter(source => not @versions.has(source))
}

// Sends a brick for the first time, or else reimages it.
fn Model.upload(edit self, brick: Point) {
  if @versions.has(brick) { @whole.reimage(brick) }
  version = (@versions.get(brick) else 0) + 1
  @versions[brick] = version
  expect upload(show(brick), @whole.brick_bytes(brick), version) == "OK"

  users = @whole.bricks().filter(padded => @whole.sources(padded).has(brick))
  for edit served in @served {
    if users.has(served.brick) { served.is_stale = true }
  }

  @leased.retain(padded => not users.has(padded))
  @finished.retain(padded => not users.has(padded))
}

fn Model.retry(self, brick: Point) {
  version = @versions.get(brick) else return
  expect upload(show(brick), @whole.brick_bytes(brick), version) == "OK"
}

fn Model.expect_delivery(edit self, request: Str, brick: Point) {
  if not @served.has(Served { brick }) { @served.push(Served { brick }) }
  id = (@served.find(Served { brick }) else panic("it was just added")) + 1
  (origin, size) = @whole.padded_box(brick)
  bytes = @whole.padded_bytes(brick)
  header = "OK {id} {show(brick)} {show(origin)} {show(size)} {bytes.size} {checksum(bytes)}\n"
  expect write_bytes("client", request, 10s).bytes() == concat([header, bytes])
}

fn Model.fetch(edit self, brick: Point) {
  request = "FETCH {show(brick)}\n"
  if @lacks(brick).is_empty() { return @expect_delivery(request, brick) }
  expect send(request) == "ERR waiting"
}

// Returns false if nothing was on offer. No session lasts as long as this lease.
fn Model.next(edit self) -> Bool {
  request = "NEXT 0 86400\n"
  offered = @whole.bricks().filter(brick => {
    @lacks(brick).is_empty() and not @leased.has(brick) and not @finished.has(brick)
  })

  brick = offered.first() else {
    expect send(request) == "NONE"
    return false
  }

  @expect_delivery(request, brick)
  @leased.add(brick)
  true
}

fn Model.done(edit self, index: Int) {
  reply = send("DONE {index + 1}\n")
  served = @served.get(index) else {
    expect reply == "ERR unknown"
    return
  }

  expect reply == if served.is_stale { "ERR stale" } else { "OK" }
  if not served.is_stale { @finished.add(served.brick) }
}

fn Model.check_suggestions(self, count: Int) {
  waits = @whole.bricks().map(padded => @lacks(padded))
  missing = @whole.bricks().filter(brick => not @versions.has(brick))
  rated = missing.map(brick => {
    unlocks = waits.count(lacks => lacks == [brick])
    fewest_missing = waits.filter(lacks => lacks.has(brick)).map(lacks => lacks.size).min()
    (brick, unlocks, fewest_missing else panic("it waits for itself"))
  })

  // The bricks are listed by z, y and x, and the sort keeps that order among ties.
  ranked = rated.sorted_by(((_, unlocks, fewest_missing)) => (-unlocks, fewest_missing))
  lines = ranked.first_items(count).map(((brick, unlocks, _)) => "{show(brick)} {unlocks}")
  expect send("SUGGEST {count}\n") == listing(lines)
}

fn Model.check_staleness(self) {
  var expected = List<Text>()
  for index, served in @served {
    state = if served.is_stale { "stale" } else { "current" }
    expect send("DELIVERY {index + 1}\n") == "OK {show(served.brick)} {state}"
    if served.is_stale { expected.push("{index + 1} {show(served.brick)}") }
  }

  listed = send("STALE 0\n").lines()[1..].map(line => Text(line.cut(' ').1 else ""))
  expect listed.sorted() == expected.sorted()
}

fn Model.check_status(self) {
  bricks = @whole.bricks()
  unfinished = bricks.count(brick => @lacks(brick).is_empty() and not @finished.has(brick))
  stale = @served.count(served => served.is_stale)
  expect send("STATUS\n")
    == "OK bricks={bricks.size} arrived={@versions.size} unfinished={unfinished} "
      + "deliveries={@served.size} stale={stale}"
}

type Shape = cube | sheet | rod | no_border

fn specimen_of(shape: Shape) -> Specimen {
  match shape {
    :cube => Specimen([5, 3, 4], [2, 1, 2], [1, 1, 2], 2)
    :sheet => Specimen([7, 8, 2], [2, 3, 1], [2, 1, 0], 1)
    :rod => Specimen([1, 2, 9], [3, 2, 2], [1, 0, 1], 3)
    :no_border => Specimen([4, 3, 2], [2, 2, 2], [0, 0, 0], 1)
  }
}

// A number picks among the bricks or the deliveries.
type Action = upload(u8) | retry(u8) | fetch(u8) | next | done(u8) | suggest(u8) | power_loss
type Actions = List<Action> where it.size <= 24

// The session begins with the first `head_start` bricks of a shuffled order, so that it often
// reaches bricks that are ready.
fn play(shape: Shape, seed: u8, head_start: u8, actions: [Action]) {
  whole = specimen_of(shape)
  settings = flags(show(whole.size), show(whole.brick), show(whole.border), whole.sample_bytes)
  var bricks = whole.bricks(), rng = random.new(seed), model = Model { whole }
  rng.shuffle(edit bricks)

  scenarios.run(main.main, settings: settings.map(word => word[..]), () => {
    for brick in bricks.first_items(head_start) { model.upload(brick) }

    for action in actions {
      match action {
        :upload(n) => model.upload(bricks[n % bricks.size])
        :retry(n) => model.retry(bricks[n % bricks.size])
        :fetch(n) => model.fetch(bricks[n % bricks.size])
        :next => _ = model.next()
        :done(n) => model.done(n % (model.served.size + 1))
        :suggest(n) => model.check_suggestions(Int(n) + 1)
        :power_loss => {
          model.check_status()
          power_loss()
          scenarios.close("client")
          start(settings)
        }
      }
    }

    model.check_status()
    model.check_staleness()
    while model.next() {}
  })
}

test "the server agrees with the model" (shape: Shape, seed: u8, head_start: u8, actions: Actions) {
  set_time_limit(120s)
  play(shape, seed, head_start, actions)
}

test "the server agrees with the model through a whole volume, and a reimaging of it" {
  var actions = List<Action>()
  for n in 0..36 {
    actions.extend([:suggest(3), :upload(u8(n)), :next, :next, :done(u8(n)), :fetch(u8(n / 2))])
  }

  play(each(Shape.all), 7, 0, actions)
}
