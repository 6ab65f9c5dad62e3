// The regions that have been pulled for reimaging, and the bricks that each still holds back.
import server/store
import ./geometry { Brick, Corners }
import ./mark { Mark }

// The most bricks that a withdrawal's box may have.
pub const max_box_bricks = 20_000

pub type Name = Text where 1 <= it.size <= 32 and it.bytes.all(is_name_byte)

fn is_name_byte(byte: u8) -> Bool { byte is 'a'..='z' | 'A'..='Z' | '0'..='9' | '-' }

// `covered` is how many bricks it held at first. It's kept for good, so that a repeat is known.
pub data Withdrawal { corners: Corners, covered: Size }

// What a caller is told about a withdrawal.
pub data Progress { corners: Corners, covered: Size, remaining: Int }

pub Progress is Shown {
  fn text(self) -> Text {
    "{@corners.first} {@corners.last} covered={@covered} remaining={@remaining}"
  }
}

data HoldIndexes { brick: store.Index<Brick> }

HoldIndexes is store.Indexes<(Text, Brick), Mark> {
  fn add_keys(edit self, hold: (Text, Brick), _mark: Mark) { @brick.add(hold.1) }
}

pub type Withdrawals {
  pub readonly by_name: store.Table<Text, Withdrawal> = store.Table(),
  // A row for each withdrawal and each brick that it still holds.
  holds: store.Table<(Text, Brick), Mark, store.InMemory, HoldIndexes> = store.Table(),
  // The bricks that have any hold, so that they can be counted without going through the holds.
  withdrawn: store.Table<Brick, Mark> = store.Table(),
}

pub Withdrawals is store.Tables

pub fn Withdrawals.new() -> Withdrawals { Withdrawals {} }

pub spec fn Withdrawals.has_hold(self, name: Text, brick: Brick) -> Bool {
  @holds.row((name, brick)) is not none
}

// A brick is withdrawn exactly while it has a hold, and each hold is inside its withdrawal's box.
pub spec fn Withdrawals.is_valid(self) -> Bool {
  withdrawn_are_held = every brick: Brick {
    if @is_withdrawn(brick) {
      any name: Text { @has_hold(name, brick) }
    }
  }

  held_are_withdrawn = every name: Text, brick: Brick {
    if @has_hold(name, brick) {
      @is_withdrawn(brick) and @by_name.row(name) is some(it) and it.corners.has(brick)
    }
  }

  withdrawn_are_held and held_are_withdrawn
}

pub fn Withdrawals.is_withdrawn(self, brick: Brick) -> Bool { @withdrawn.has(brick) }

pub fn Withdrawals.withdrawn_count(self) -> Size { @withdrawn.size() }

pub fn Withdrawals.progress(self, name: Str) -> Progress? {
  Withdrawal { corners, covered } = try @by_name.get(name)
  Progress { corners, covered, remaining: @holds.count_under(name) }
}

// Records a new withdrawal that holds these bricks, and returns those that had no hold before.
pub fn Withdrawals.add(edit self, name: Str, corners: Corners, covered: [Brick]) -> List<Brick> {
  claim @by_name.row(name) == Withdrawal { corners, covered: covered.size }
  claim @by_name.differs_only_at(old @by_name, name)
  claim every holder: Text, brick: Brick {
    @has_hold(holder, brick)
      == ((old self).has_hold(holder, brick) or (holder == name and covered.has(brick)))
  }

  claim every brick: Brick {
    @is_withdrawn(brick) == ((old self).is_withdrawn(brick) or covered.has(brick))
      and result.has(brick) == (covered.has(brick) and not (old self).is_withdrawn(brick))
  }

  claim if (old self).is_valid() and every brick in covered { corners.has(brick) } { @is_valid() }

  pulled = covered.filter(brick => not @is_withdrawn(brick))
  @by_name.insert(name, Withdrawal { corners, covered: covered.size })
  for brick in covered { @holds.put((name, brick), Mark {}) }
  for brick in pulled { @withdrawn.put(brick, Mark {}) }

  pulled
}

// Ends this withdrawal's holds, and returns the bricks that no other withdrawal holds.
pub fn Withdrawals.lift(edit self, name: Str) -> List<Brick> {
  claim identical(@by_name, old @by_name)
  claim every holder: Text, brick: Brick {
    @has_hold(holder, brick) == ((old self).has_hold(holder, brick) and holder != name)
  }

  claim every brick: Brick {
    @is_withdrawn(brick) == ((old self).is_withdrawn(brick) and not result.has(brick))
  }

  claim every brick in result { (old self).is_withdrawn(brick) }
  claim if (old self).is_valid() { @is_valid() }

  lifted = @holds.keys_in(:under(name))
  @remove_holds(lifted)
  returned = @unheld_among(lifted)
  for brick in returned { @withdrawn.remove(brick) }

  returned
}

// Ends every hold on the brick.
pub fn Withdrawals.end_holds(edit self, brick: Brick) {
  claim identical(@by_name, old @by_name)
  claim every name: Text, other: Brick {
    @has_hold(name, other) == ((old self).has_hold(name, other) and other != brick)
  }

  claim every other: Brick {
    @is_withdrawn(other) == ((old self).is_withdrawn(other) and other != brick)
  }

  claim if (old self).is_valid() { @is_valid() }

  @remove_holds(@holds.all_with_key(it => it.brick, brick).keys())
  @withdrawn.remove(brick)
}

// The bricks of these holds that are still withdrawn, though nothing holds them any more.
fn Withdrawals.unheld_among(self, holds: [(Text, Brick)]) -> List<Brick> {
  claim every brick in result { @is_withdrawn(brick) and not @is_held(brick) }
  claim every hold in holds {
    result.has(hold.1) or @is_held(hold.1) or not @is_withdrawn(hold.1)
  }

  holds.map(hold => hold.1).filter(brick => @is_withdrawn(brick) and not @is_held(brick))
}

fn Withdrawals.is_held(self, brick: Brick) -> Bool {
  claim result == any name: Text { @has_hold(name, brick) }

  @holds.count_by(it => it.brick, brick) > 0
}

fn Withdrawals.remove_holds(edit self, holds: [(Text, Brick)]) {
  claim identical(self, Withdrawals { ..old self, holds: @holds })
  claim every name: Text, brick: Brick {
    @has_hold(name, brick) == ((old self).has_hold(name, brick) and not holds.has((name, brick)))
  }

  for done, hold in holds {
    invariant every name: Text, brick: Brick {
      @has_hold(name, brick)
        == ((old self).has_hold(name, brick) and not holds[..done].has((name, brick)))
    }

    @holds.remove(hold)
  }
}
