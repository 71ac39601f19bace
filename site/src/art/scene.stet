// What to draw on the stage at one instant, in the drawing's own units.
import ../rules/doors { Door, door_count }
import ../rules/drumroll { roll_ms }
import ../rules/round { Outcome, Round }
import ../rules/show { Phase }
import ../rules/stage { Stage, entrance_ms, stroll_ms }

pub const width = 1200.0
pub const door_spacing = 90.0
const wings_x = -80.0

pub fn door_x(door: Door) -> F64 { 105.0 + door_spacing * F64(door - 1) }

pub type Gesture = stand | walk | ponder | sweat | present | look_left | look_right | cheer | shrug

pub data Pose {
  x: F64 = wings_x,
  gesture: Gesture = :stand,
  // Which way his face is turned: -1 for left, 0 for the audience and 1 for right.
  turn: Int = 0,
}

pub data Scene {
  pose: Pose = Pose {},
  // The host comes on from behind the curtains, but they mustn't hide his part in the drumroll.
  is_host_in_front: Bool = false,
  opened: List<Door> = [],
  // The player's door.
  held: Door? = none,
  spotlight: Door? = none,
  // This is known only once the round is over.
  prize_door: Door? = none,
}

pub fn Scene.during(stage: Stage, clock: Int) -> Scene {
  // The odds count every move, so each has to have a look of its own, at the door where it's made.
  claim match result.pose.gesture {
    :walk => stage.move == :walk
    :ponder => stage.move == :pause
    :sweat => stage.move == :linger
    :present | :stand => stage.move == :open
    :look_left => stage.move == :glance_left
    :look_right => stage.move == :glance_right
    :cheer | :shrug => false
  }

  claim stage.move == :walk or identical(result.pose.x, door_x(stage.host))

  Scene {
    pose: pose_during(stage, clock),
    opened: stage.opened,
    held: stage.pick,
    spotlight: if clock >= entrance_ms { stage.spotlight } else { none },
  }
}

// The choice has been made, and its door is still shut.
pub fn Scene.in_suspense(stage: Stage, clock: Int, choice: Door) -> Scene {
  pose = Pose { x: pose_during(stage, clock).x }
  Scene { pose, opened: stage.opened, held: choice, spotlight: choice }
}

// The player opens their door, and if that's a goat's, the prize is shown too.
pub fn Scene.revealed(take self, outcome: Outcome) -> Scene {
  @opened.push(outcome.choice)
  if not outcome.is_win() { @opened.push(outcome.prize_door) }
  @prize_door = outcome.prize_door
  @spotlight = outcome.prize_door
  @pose.gesture = if outcome.is_win() { :cheer } else { :shrug }
  self
}

pub fn scene_of(round: Round, phase: Phase, drumroll_clock: Int) -> Scene {
  spec thrown_open = drumroll.door_thrown_open(round, drumroll_clock)

  // Until the result, the only open doors are the host's, and the prize isn't in the scene.
  claim if phase != :result {
    result.prize_door is none
      and result.opened
        == if thrown_open is some(door) { round.stage.opened + [door] } else { round.stage.opened }
  }

  // He's at the door that he throws open, and it stays open through the result.
  claim if thrown_open is some(door) {
    result.opened.has(door) and identical(result.pose.x, door_x(door))
  }

  claim if phase != :result {
    every door in result.opened { not round.hides_prize_at(door) and result.held != door }
  }

  // The lit door is the one that a press would take, and then the one that it took.
  claim if round.can_press() { result.spotlight == round.stage.spotlight }
  claim if round.is_over() and phase != :result { result.spotlight == result.held }
  claim result.held == (round.outcome?.choice else round.stage.pick)

  // The result shows the prize where it has been all along.
  claim if round.is_over() and phase == :result {
    result.prize_door is some(door) and round.hides_prize_at(door) and result.opened.has(door)
  }

  outcome = round.outcome else return Scene.during(round.stage, round.clock)
  var scene = Scene.in_suspense(round.stage, round.clock, outcome.choice)
  if drumroll.follows_a_switch(round) {
    scene.pose = pose_going_back(scene.pose.x, round.stage.pick, drumroll_clock)
    scene.is_host_in_front = true
  }

  if drumroll.door_thrown_open(round, drumroll_clock) is some(door) {
    scene.opened.push(door)
    scene.pose.gesture = :present
  }

  if phase == :result { scene.revealed(outcome) } else { scene }
}

// The host strolls to the door, or hurries if he must, to be there when the first roll ends.
fn pose_going_back(from: F64, door: Door, drumroll_clock: Int) -> Pose {
  x = door_x(door)
  distance = ((x - from).abs() / door_spacing).ceil().to_int_clamped(0, door_count)
  walk_ms = min(stroll_ms(distance), roll_ms)
  if distance == 0 or drumroll_clock >= walk_ms { return Pose { x } }

  progress = F64(drumroll_clock) / F64(walk_ms)
  Pose { x: from + (x - from) * progress, gesture: :walk, turn: if x < from { -1 } else { 1 } }
}

fn pose_during(stage: Stage, clock: Int) -> Pose {
  x = door_x(stage.host)
  progress = F64(clock - stage.move_since) / F64(stage.move_ms())
  match stage.move {
    :walk => {
      from = stage.came_from.map(door => door_x(door)) else wings_x
      turn = if stage.heading == :left { -1 } else { 1 }
      Pose { x: from + (x - from) * progress, gesture: :walk, turn }
    }
    :pause => Pose { x, gesture: :ponder }
    :linger => Pose { x, gesture: :sweat }
    :open => Pose { x, gesture: if progress > 1.0 { :stand } else { :present } }
    :glance_left => Pose { x, gesture: :look_left, turn: -1 }
    :glance_right => Pose { x, gesture: :look_right, turn: 1 }
  }
}
