// The host, drawn with his feet at the origin. His costume's colors are in figure.css.
import ../rules/hosts { Host }
import ./scene { Gesture, Pose, door_spacing, width }

pub view Figure(host: Host, pose: Pose) {
  // His legs follow the ground that he's covered, so they stop when the show does.
  live swing = if pose.gesture == :walk { (pose.x / 14.3).sin() } else { 0.0 }

  <g class="host as-{host.name} does-{pose.gesture.name}" transform="translate({pose.x} 428)">
    <g class="proportions">
      <ellipse class="shadow" rx="34" ry="7"/>
      <Leg x={-9} angle={@swing * 24.0} toe={if pose.turn == 0 { -1 } else { pose.turn }}/>
      <Leg x={9} angle={@swing * -24.0} toe={if pose.turn == 0 { 1 } else { pose.turn }}/>
      <g transform="translate(0 {@swing.abs() * 3.0})">
        <Torso/>
        <g transform="translate({pose.turn * 3} -129)">
          <Head host={host} gesture={pose.gesture} turn={pose.turn}/>
        </g>
        <Arms gesture={pose.gesture}/>
      </g>
      <Aside pose={pose}/>
    </g>
  </g>
}

pub view Portrait(host: Host) {
  <svg class="portrait as-{host.name}" viewBox="-42 -178 84 96" aria-hidden="true">
    <Torso/>
    <g transform="translate(0 -129)"><Head host={host} gesture={:stand} turn={0}/></g>
  </svg>
}

view Leg(x: Int, angle: F64, toe: Int) {
  <g transform="translate({x} -52) rotate({angle})">
    <path class="trouser" d="M 0 0 V 44"/>
    <path class="shoe" d="M 0 48 h {toe * 10}"/>
  </g>
}

view Torso() {
  <path class="jacket" d="M -24 -92 q 0 -12 14 -13 h 20 q 14 1 14 13 L 21 -46 H -21 Z"/>
  <path class="shirt" d="M -10 -105 H 10 L 0 -68 Z"/>
  <path class="tie" d="M 0 -97 l -11 -6 v 12 Z M 0 -97 l 11 -6 v 12 Z"/>
}

// Where his free arm bends and ends. The other one holds the microphone.
table free_arm(gesture: Gesture) -> (Int, Int, Int, Int) {
  :ponder  => (34, -76, 9, -106)
  :sweat   => (44, -112, 22, -143)
  :present => (42, -120, 34, -158)
  :cheer   => (42, -118, 50, -150)
  :shrug   => (38, -74, 56, -98)
  _        => (31, -76, 29, -56)
}

view Arms(gesture: Gesture) {
  (elbow_x, elbow_y, hand_x, hand_y) = free_arm(gesture)

  <path class="sleeve" d="M 21 -95 L {elbow_x} {elbow_y} L {hand_x} {hand_y}"/>
  <circle class="skin" cx={hand_x} cy={hand_y} r="6.5"/>
  <path class="sleeve" d="M -21 -95 L -34 -70 L -20 -76"/>
  <path class="microphone" d="M -20 -70 L -17 -92"/>
  <circle class="grille" cx="-16" cy="-96" r="6"/>
  <circle class="skin" cx="-19" cy="-77" r="6.5"/>
}

table mouth(gesture: Gesture) -> Str {
  :ponder                   => "M -6 14 l 12 -2 v 2 l -12 2 Z"
  :sweat                    => "M -9 11 h 18 v 6 h -18 Z"
  :look_left or :look_right => "M -3 14 a 3 3 0 1 0 6 0 a 3 3 0 1 0 -6 0"
  :shrug                    => "M -8 16 q 8 -8 16 0 q -8 -3 -16 0 Z"
  _                         => "M -11 9 H 11 q -2 11 -11 11 t -11 -11 Z"
}

view Head(host: Host, gesture: Gesture, turn: Int) {
  live is_worried = gesture is :ponder | :sweat
  live pupil_y = if @is_worried { -7 } else { -4 }

  <path class="ears" d="M -23 1 H 23"/>
  <ellipse class="skin" rx="23" ry="25"/>
  <g transform="translate({turn * 6} 0)">
    for side in [-1, 1] {
      <ellipse class="white" cx={side * 8} cy="-4" rx="6" ry="6.5"/>
      <circle class="pupil" cx={side * 8 + turn * 3} cy={@pupil_y} r="3"/>
      <path class="brow" d="M {side * 4} {if @is_worried { -16 } else { -13 }} L {side * 13} -13"/>
    }
    <path class="mouth" d={mouth(gesture)}/>
    <Disguise host={host}/>
  </g>
  <Hair host={host}/>
  if gesture == :sweat {
    <path class="sweat" d="M -31 -22 q -9 14 0 14 t 0 -14 M -37 -2 q -7 11 0 11 t 0 -11"/>
  }
}

view Hair(host: Host) {
  match host {
    :monty => <path
      class="hair"
      d="M -23 -6 q -5 -26 18 -24 l 5 -8 l 3 7 l 8 -6 v 8 q 15 4 12 23 q -4 -14 -14 -14 q -24 4 -32 14 Z"
    />
    :lou => <path
      class="hair"
      d="M -22 -2 a 9 9 0 0 1 -4 -17 a 11 11 0 0 1 14 -12 a 14 14 0 0 1 24 0 a 11 11 0 0 1 14 12 a 9 9 0 0 1 -4 17 q -2 -17 -22 -17 t -22 17 Z"
    />
    :dex => <path
      class="hair"
      d="M -23 -5 q -6 -28 16 -29 q 22 -1 37 -9 q 2 14 -7 21 v 17 q -2 -13 -10 -14 q -30 -2 -36 14 Z"
    />
    :percy => {
      <path class="hat" d="M -27 -18 v -5 h 10 l -2 -23 h 38 l -2 23 h 10 v 5 Z"/>
      <rect class="tie" x="-17" y="-29" width="34" height="6"/>
    }
    :sal => <path
      class="hair"
      d="M -23 -2 q -3 -28 23 -27 q 26 -1 23 27 q -2 -17 -12 -19 L 0 -14 L -11 -21 q -10 2 -12 19 Z"
    />
    :stranger => <path
      class="hat"
      d="M -36 -13 q 6 -9 17 -9 l 4 -20 q 15 7 30 0 l 4 20 q 11 0 17 9 q -36 -7 -72 0 Z"
    />
  }
}

view Disguise(host: Host) {
  match host {
    :monty => <path
      class="spectacles"
      d="M 0 -4 a 8 8 0 1 0 -16 0 a 8 8 0 1 0 16 0 a 8 8 0 1 0 16 0 a 8 8 0 1 0 -16 0"
    />
    :lou => <path class="skin" d="M -15 -6 v -5 h 14 v 5 Z M 1 -6 v -5 h 14 v 5 Z"/>
    :percy => <path
      class="hair"
      d="M 0 4 q -12 -2 -20 9 q 12 2 20 -4 q 8 6 20 4 q -8 -11 -20 -9 Z"
    />
    :sal => <path class="brow" d="M -2 6 q -10 2 -15 -2 M 2 6 q 10 2 15 -2"/>
    :stranger => <path
      class="hat"
      fill-rule="evenodd"
      d="M -19 -12 h 38 v 15 h -38 Z M -14 -4 a 6 5 0 1 0 12 0 a 6 5 0 1 0 -12 0 M 2 -4 a 6 5 0 1 0 12 0 a 6 5 0 1 0 -12 0"
    />
    :dex => {}
  }
}

// Tells are spelled out beside his head, so that nobody has to judge a pause with a stopwatch.
view Aside(pose: Pose) {
  // A bubble goes on the side that has more room.
  live side = if pose.x < width / 2.0 { 1 } else { -1 }

  match pose.gesture {
    :ponder => <Bubble x={@side * 84} half_width={42} words="hmm…"/>
    :sweat => <Bubble x={@side * 116} half_width={66} words="HMMMM…"/>
    :look_left | :look_right => {
      // Looking outward from an end door, there's room before the curtain for just the arrow's
      // head.
      has_room = 0.0 < pose.x + F64(pose.turn) * 2.0 * door_spacing < width
      <g class="gaze" transform="translate(0 -133) scale({pose.turn} 1)">
        if has_room { <path stroke-dasharray="1 11" d="M 40 0 H 90"/> }
        <path d="M {if has_room { 98 } else { 42 }} 0 m -12 -11 l 12 11 l -12 11"/>
      </g>
    }
    else => {}
  }
}

view Bubble(x: Int, half_width: Int, words: Str) {
  <g class="bubble" transform="translate({x} -128)">
    <rect x={-half_width} y="-18" width={half_width * 2} height="36" rx="18"/>
    <text y="7">{words}</text>
  </g>
}
