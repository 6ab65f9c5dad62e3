// The regions that have been pulled for reimaging, and the bricks that each still holds back.
import server/store
import ./geometry { Brick, Corners }

// The most bricks that a withdrawal's box may have.
pub const max_box_bricks = 20_000

pub type Name = Text where 1 <= it.size <= 32 and it.bytes.all(is_name_byte)

fn is_name_byte(byte: u8) -> Bool { byte is 'a'..='z' | 'A'..='Z' | '0'..='9' | '-' }

// `covered` is how many bricks it held at first. It's kept for good, so that a repeat is known.
pub data Withdrawal { corners: Corners, covered: Size }

// What a caller is told about a withdrawal.
pub data Progress { corners: Corners, covered: Size, remaining: Int }

pub Progress is Shown {
  fn text(self) -> Text {
    "{@corners.first} {@corners.last} covered={@covered} remaining={@remaining}"
  }
}

// A row whose key says everything.
data Mark {}

data HoldIndexes { brick: store.Index<Brick> }

HoldIndexes is store.Indexes<(Text, Brick), Mark> {
  fn add_keys(edit self, hold: (Text, Brick), _mark: Mark) { @brick.add(hold.1) }
}

pub type Withdrawals {
  pub readonly by_name: store.Table<Text, Withdrawal> = store.Table(),
  // A row for each withdrawal and each brick that it still holds.
  holds: store.Table<(Text, Brick), Mark, store.InMemory, HoldIndexes> = store.Table(),
  // The bricks that have any hold, so that they can be counted without going through the holds.
  withdrawn: store.Table<Brick, Mark> = store.Table(),
}

pub Withdrawals is store.Tables

pub fn Withdrawals.new() -> Withdrawals { Withdrawals {} }

pub fn Withdrawals.is_withdrawn(self, brick: Brick) -> Bool { @withdrawn.has(brick) }

pub fn Withdrawals.withdrawn_count(self) -> Size { @withdrawn.size() }

pub fn Withdrawals.progress(self, name: Str) -> Progress? {
  Withdrawal { corners, covered } = try @by_name.get(name)
  Progress { corners, covered, remaining: @holds.count_under(name) }
}

// Records a new withdrawal that holds these bricks, and returns those that had no hold before.
pub fn Withdrawals.add(edit self, name: Str, corners: Corners, covered: [Brick]) -> List<Brick> {
  pulled = covered.filter(brick => not @is_withdrawn(brick))
  @by_name.insert(name, Withdrawal { corners, covered: covered.size })
  for brick in covered { @holds.put((name, brick), Mark {}) }
  for brick in pulled { @withdrawn.put(brick, Mark {}) }

  pulled
}

// Ends this withdrawal's holds, and returns the bricks that no other withdrawal holds.
pub fn Withdrawals.lift(edit self, name: Str) -> List<Brick> {
  var returned = List<Brick>()
  for hold in @holds.keys_in(:under(name)) {
    @holds.remove(hold)
    brick = hold.1
    if @holds.count_by(it => it.brick, brick) == 0 {
      @withdrawn.remove(brick)
      returned.push(brick)
    }
  }

  returned
}

// Ends every hold on the brick.
pub fn Withdrawals.end_holds(edit self, brick: Brick) {
  for hold in @holds.all_with_key(it => it.brick, brick).keys() { @holds.remove(hold) }

  @withdrawn.remove(brick)
}
