// The whole stage, drawn from a Scene.
import ../rules/doors { all_doors }
import ../rules/hosts { Host }
import ./confetti { Confetti }
import ./doorway { Doorway, Tag }
import ./figure { Figure }
import ./scene { Scene, door_x, width }
import ./set { Backdrop, Curtains, Spotlight }

pub view Theater(host: Host, scene: Scene) {
  <svg
    class="theater"
    viewBox="0 0 {width} 440"
    preserveAspectRatio="none"
    role="img"
    aria-label="The stage, with {scene.opened.size} of its 12 doors open"
  >
    <Backdrop/>
    if scene.spotlight is some(lit) { <Spotlight x={door_x(lit)}/> }
    for door in all_doors { <Doorway door={door} scene={scene}/> }
    if scene.is_host_in_front { <Curtains/> }
    <Figure host={host} pose={scene.pose}/>
    if not scene.is_host_in_front { <Curtains/> }
    if scene.prize_door is some(door) and scene.held == door { <Confetti door={door}/> }
    // The tag comes last, so that nothing can hide it.
    if scene.held is some(door) { <Tag door={door}/> }
  </svg>
}
