// A door, and what's behind it. Each is drawn with the middle of its sill at the origin.
import ../rules/doors { Door }
import ./scene { Scene, door_x }

const arch = "M -35 0 V -112 A 35 35 0 0 1 35 -112 V 0 Z"

pub view Doorway(door: Door, scene: Scene) {
  live has_prize = scene.prize_door == door
  live is_open = scene.opened.has(door)

  <g
    class="doorway paint-{door % 4}"
    class.open={@is_open}
    class.lit={scene.spotlight == door}
    class.held={scene.held == door}
    class.winner={@has_prize}
    transform="translate({door_x(door)} 258)"
  >
    <path class="inside" d={arch}/>
    // A closed door has nothing drawn behind it, so there's nothing to find by peeking at the page.
    if @is_open {
      <g class="contents">
        if @has_prize { <Trophy/> } else { <Goat/> }
      </g>
    }
    <g class="leaf">
      <path class="paint" d={arch}/>
      <rect class="inset" x="-23" y="-62" width="46" height="50" rx="5"/>
      <circle class="knob" cx="26" cy="-72" r="4"/>
    </g>
    <path class="frame" d={arch}/>
    <g transform="translate(0 -104)"><text class="door-number" y="11">"{door}"</text></g>
  </g>
}

// The tag over the player's door.
pub view Tag(door: Door) {
  <g transform="translate({door_x(door)} 106)">
    <g class="tag">
      <path d="M -30 -34 H 30 q 8 0 8 8 v 10 q 0 8 -8 8 H 8 L 0 0 L -8 -8 H -30 q -8 0 -8 -8 v -10 q 0 -8 8 -8 Z"/>
      <text y="-15">"YOURS"</text>
    </g>
  </g>
}

view Goat() {
  <g class="goat">
    <path class="legs" d="M -11 -18 V -4 M 11 -18 V -4"/>
    <ellipse class="coat" cy="-29" rx="21" ry="18"/>
    <g class="goat-head">
      <path class="horns" d="M -7 -68 q -3 -15 -14 -15 M 7 -68 q 3 -15 14 -15"/>
      <path
        class="ears"
        d="M -10 -66 q -18 -4 -21 9 q 13 4 21 -2 Z M 10 -66 q 18 -4 21 9 q -13 4 -21 -2 Z"
      />
      <path class="ears" d="M -6 -38 L 0 -20 L 6 -38 Z"/>
      <path class="face" d="M -14 -62 q 0 -11 14 -11 t 14 11 q -2 28 -14 28 t -14 -28 Z"/>
      <path class="features" d="M -9 -58 h 4 M 5 -58 h 4 M -3 -45 l 3 3 l 3 -3"/>
    </g>
  </g>
}

view Trophy() {
  <g class="trophy">
    <path
      class="handles"
      d="M -18 -68 q -16 0 -11 13 q 3 8 15 10 M 18 -68 q 16 0 11 13 q -3 8 -15 10"
    />
    <path
      class="cup"
      d="M -20 -76 H 20 q 0 36 -16 42 V -20 h 10 v 8 H -14 v -8 h 10 V -34 q -16 -6 -16 -42 Z"
    />
    <rect class="plinth" x="-20" y="-13" width="40" height="11" rx="2"/>
    <path
      class="star"
      d="M 0 -68 l 3 8 h 8 l -6.5 5 l 2.5 8 l -7 -5 l -7 5 l 2.5 -8 l -6.5 -5 h 8 Z"
    />
  </g>
}
