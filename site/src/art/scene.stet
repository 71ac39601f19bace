// What to draw on the stage at one instant, in the drawing's own units.
import ../rules/doors { Door }
import ../rules/stage { Stage, entrance_ms }

pub const width = 1200.0
pub const door_spacing = 90.0

pub fn door_x(door: Door) -> F64 { 105.0 + door_spacing * F64(door - 1) }

pub data Scene {
  opened: List<Door> = [],
  // The player's door.
  held: Door? = none,
  spotlight: Door? = none,
  // This is known only once the round is over.
  prize_door: Door? = none,
}

pub fn Scene.during(stage: Stage, clock: Int) -> Scene {
  Scene {
    opened: stage.opened,
    held: stage.pick,
    spotlight: if clock >= entrance_ms { stage.spotlight } else { none },
  }
}
