// A burst of paper from the prize's door.
import ./scene { door_x }
import ../rules/doors { Door }

pub view Confetti(door: Door) {
  <g class="confetti" transform="translate({door_x(door)} 170)">
    for piece in 0..60 {
      // The golden angle spreads the pieces evenly without looking regular.
      angle = 2.4 * F64(piece)
      reach = 40.0 * F64(piece + 1).sqrt()
      <rect
        class="paper-{piece % 4}"
        width="11"
        height="6"
        style.translate="{(1.4 * reach * angle.cos()).round()}px {(0.6 * reach * angle.sin()).round()}px"
        style.rotate="{piece * 47}deg"
      />
    }
  </g>
}
