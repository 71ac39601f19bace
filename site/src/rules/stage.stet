// Everything that the audience can see at one moment. Nothing here knows where the prize is.
import ./doors { Door, Reveals, Side, all_doors, door_count, last_reveal }

// Times are in milliseconds from the start of the round.
pub const entrance_ms = 1400
pub const spotlight_ms = 480
const first_stride_ms = 560
const further_stride_ms = 260

// A linger is the second half of a long pause. It's a move of its own because nobody can tell that
// a pause will be a long one until a short one would have ended.
pub type Move = walk | pause | linger | open | glance_left | glance_right

pub type Stage {
  pub readonly pick: Door,
  pub readonly opened: List<Door> = [],
  pub readonly spotlight: Door = 1,
  pub readonly spotlight_since: Int = entrance_ms,
  // The door that the host is at, or is walking to.
  pub readonly host: Door = 1,
  // The door that he last walked away from, which is none while he comes in from the wings.
  pub readonly came_from: Door? = none,
  pub readonly heading: Side = :right,
  pub readonly move: Move = :walk,
  pub readonly move_since: Int = 0,
  // How many doors he has left shut since he last opened one.
  pub readonly passes: Int = 0,
}
  // The player's door is never opened, and the spotlight is always on a closed door.
  claim not @opened.has(@pick)
  claim not @opened.has(@spotlight)
  // No door is opened twice, and two are always left.
  claim every later in 0..@opened.size {
    every earlier in 0..later { @opened[earlier] != @opened[later] }
  }
  claim @opened.size <= last_reveal
  claim @passes >= 0

pub fn Stage.new(pick: Door) -> Stage {
  claim result.pick == pick and result.opened.is_empty()

  Stage { pick }
}

pub fn Stage.is_open(self, door: Door) -> Bool { @opened.has(door) }

pub fn Stage.reveals(self) -> Reveals { @opened.size }

pub fn Stage.prize(self) -> Int { doors.prize_after(@reveals()) }

// Once the last goat is out, the host stands and waits for an answer.
pub fn Stage.is_last_call(self) -> Bool { @opened.size == last_reveal }

// Whether the audience would think it fair for the host to open the door that he's at.
pub fn Stage.may_open(self) -> Bool {
  @host != @pick and not @is_open(@host) and not @is_last_call()
}

// Whether `move` would be a clue if it came next. Walking on from an open door never is.
pub fn Stage.is_clue(self, move: Move) -> Bool { move != :walk or not @is_open(@host) }

fn next_closed(opened: [Door], from: Door, side: Side) -> Door? {
  match side {
    :right => all_doors.first_where(door => door > from and not opened.has(door))
    :left => all_doors.last_where(door => door < from and not opened.has(door))
  }
}

// The host goes to the next closed door ahead, and turns round when there isn't one.
pub fn Stage.next_stop(self) -> Door? {
  ahead = next_closed(@opened, @host, @heading)
  if ahead is not none { ahead } else { next_closed(@opened, @host, @heading.opposite()) }
}

// The spotlight goes from left to right, and then starts again.
fn next_lit(opened: [Door], from: Door) -> Door {
  next_closed(opened, from, :right)
    else all_doors.first_where(door => not opened.has(door))
    else panic("the player's door is always closed")
}

// How long the host takes to walk a number of doors along the row, when he isn't in a hurry.
pub fn stroll_ms(distance: Int) -> Int {
  first_stride_ms + further_stride_ms * max(distance - 1, 0)
}

// How long the current move takes. That never depends on anything hidden.
pub fn Stage.move_ms(self) -> Int {
  match @move {
    :walk => {
      from = @came_from else return entrance_ms
      stroll_ms(doors.distance(from, @host))
    }
    :pause => 900
    :linger => 1000
    :open => 1100
    :glance_left | :glance_right => 900
  }
}

// How far the spotlight has to go, which is a whole lap to come back to the same door.
spec fn steps_right(from: Door, to: Door) -> Int {
  if to > from { to - from } else { to - from + door_count }
}

// The spotlight has passed over no closed door on its way from `from`, so each gets its turn.
spec fn Stage.lights_door_after(self, from: Door) -> Bool {
  every door in all_doors {
    @opened.has(door) or steps_right(from, @spotlight) <= steps_right(from, door)
  }
}

pub fn Stage.move_spotlight(edit self, now: Int) {
  claim @opened == old @opened and @pick == old @pick
  claim @host == old @host and @move == old @move and @move_since == old @move_since

  claim @spotlight_since == now and @lights_door_after(old @spotlight)

  @spotlight = next_lit(@opened, @spotlight)
  @spotlight_since = now
}

pub fn Stage.begin(edit self, move: Move, now: Int) {
  proved require move != :open or @may_open()
  claim @opened == if move == :open { old @opened + [old @host] } else { old @opened }
  claim @pick == old @pick and @move == move and @move_since == now

  // The host moves the spotlight only by opening the door that it's on.
  claim if @opened.has(old @spotlight) {
    @lights_door_after(old @spotlight)
  } else {
    @spotlight == old @spotlight
  }

  // Every goat shrinks the prize, and no other move changes it.
  claim if move == :open { @prize() < old @prize() } else { @prize() == old @prize() }

  if move == :walk { @walk_on() }
  if move == :open { @open_door(now) }
  @move = move
  @move_since = now
}

fn Stage.walk_on(edit self) {
  stop = @next_stop() else panic("two doors are always closed")
  if not @is_open(@host) { @passes += 1 }
  @heading = if stop > @host { :right } else { :left }
  @came_from = @host
  @host = stop
}

fn Stage.open_door(edit self, now: Int) {
  proved require @may_open()

  @opened.push(@host)
  @passes = 0
  if @spotlight == @host {
    @spotlight = next_lit(@opened, @spotlight)
    @spotlight_since = now
  }
}
