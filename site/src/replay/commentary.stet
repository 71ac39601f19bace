// Puts the latest clue into words.
import ../rules/clues { Clue }
import ../words { percent }

fn deed(clue: Clue) -> Text {
  match clue.move {
    :walk => "leaves door {clue.door} shut"
    :pause => "pauses at door {clue.door}"
    :linger => "lingers at door {clue.door}"
    :open => "opens door {clue.door}"
    :glance_left => "glances left from door {clue.door}"
    :glance_right => "glances right from door {clue.door}"
  }
}

fn effect(clue: Clue) -> Text {
  swing = clue.swing else return "That says nothing about the prize."
  (from, to) = (percent(swing.from), percent(swing.to))
  if from == to { return "The odds hardly move." }
  "Door {swing.door} {if swing.to > swing.from { "climbs" } else { "drops" }} from {from} to {to}."
}

pub view Commentary(name: Str, clue: Clue?) {
  <section class="panel commentary" aria-label="The latest clue">
    if clue is some(latest) {
      <strong>"{name} {deed(latest)}."</strong>
      <span class="muted">{effect(latest)}</span>
    } else {
      <strong>"{name} comes on."</strong>
      <span class="muted">"Every door starts at 1 in 12."</span>
    }
  </section>
}
