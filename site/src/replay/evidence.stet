// The replay's main graph: what the evidence said about each door at every moment.
import ../art/scene { door_x, width }
import ../press
import ../rules/doors { all_doors }
import ../rules/replay { Reading, Replay }
import ../rules/round { Outcome }
import ./shapes { height, ribbon, tick_seconds, time_y, trail }

pub view Evidence(replay: Replay, outcome: Outcome, at: Int, on.seek: Int) {
  fn seek_to(event: PointerEvent) {
    on.seek((event.y / event.height * F64(replay.length)).to_int_clamped(0, replay.length))
  }

  // A finger has to tap, since dragging one scrolls the page. The keyboard has the slider.
  fn drag_to(event: PointerEvent) {
    if not event.touch and not press.is_second_half(event) { seek_to(event) }
  }

  <div
    class="evidence"
    role="presentation"
    on.click={seek_to(event)}
    on.pointerdown={drag_to(event)}
    on.pointermove={if event.pressure > 0.0 { drag_to(event) }}
  >
    <Ribbons replay={replay} outcome={outcome}/>
    for second in tick_seconds(replay.length) {
      <span class="tick" style.top="{100 * 1000 * second / replay.length}%">"{second}s"</span>
    }
    <div class="future" style.top="{100.0 * F64(at) / F64(replay.length)}%"></div>
  </div>
  <p class="key">
    <span>"Wider is likelier, and time runs down."</span>
    <span><i class="prized"></i>"the prize"</span>
    <span><i class="chosen"></i>"your choice"</span>
    <span><i class="path"></i>"his walk"</span>
    <span><i class="dot"></i>"a pause"</span>
    <span><i class="bar"></i>"a goat"</span>
    <span><i class="look"></i>"a glance"</span>
  </p>
}

view Ribbons(replay: Replay, outcome: Outcome) {
  <svg
    viewBox="0 0 {width} {height}"
    preserveAspectRatio="none"
    role="img"
    aria-label="A ribbon under each door, as wide as its odds at each moment"
  >
    for second in tick_seconds(replay.length) {
      <path class="rule" d="M 0 {time_y(replay, second * 1000)} H {width}"/>
    }
    for door in all_doors {
      <polygon
        class="ribbon ribbon-{door}"
        class.chosen={door == outcome.choice}
        class.prized={door == outcome.prize_door}
        points={ribbon(replay, door)}
      />
    }
    <polyline class="trail" points={trail(replay)}/>
    for i, reading in replay.readings key i {
      if reading.is_new_move { <Tell reading={reading} y={time_y(replay, reading.at)}/> }
    }
  </svg>
}

// A dot is a line of almost no length, which stays round however the graph is stretched.
view Tell(reading: Reading, y: F64) {
  live start = "M {door_x(reading.stage.host)} {y}"

  match reading.stage.move {
    :pause | :linger => {
      <path class="halo" d="{@start} h 0.01"/>
      <path class="pause" d="{@start} h 0.01"/>
    }
    :open => <path class="opening" d="{@start} m -16 0 h 32"/>
    :glance_left => <path class="glance" d="{@start} h -36 m 12 -12 l -12 12 l 12 12"/>
    :glance_right => <path class="glance" d="{@start} h 36 m -12 -12 l 12 12 l -12 12"/>
    :walk => {}
  }
}
