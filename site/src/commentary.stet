// Puts the latest clue into words, in a practice and in a replay.
import ./rules/clues { Clue }
import ./words { chance, percent }

fn deed(clue: Clue) -> Text {
  match clue.move {
    :walk => "leaves door {clue.door} shut"
    :pause => "pauses at door {clue.door}"
    :linger => "lingers at door {clue.door}"
    :open => "opens door {clue.door}"
    :glance_left => "glances left from door {clue.door}"
    :glance_right => "glances right from door {clue.door}"
  }
}

fn effect(clue: Clue) -> Text {
  swing = clue.swing else return "That says nothing about the prize."
  (from, to) = (percent(swing.from), percent(swing.to))
  if from == to { return "The odds hardly move." }
  "Door {swing.door} {if swing.to > swing.from { "climbs" } else { "drops" }} from {from} to {to}."
}

// Only a door that's said to climb or drop has a reason.
fn reason(clue: Clue) -> Text? {
  swing = try clue.swing
  if percent(swing.from) == percent(swing.to) { return none }
  (there, elsewhere) = (chance(swing.reason.if_there), chance(swing.reason.if_elsewhere))
  "He does that {there} of the time if the prize is behind door {swing.door}, "
    + "and {elsewhere} if it isn't."
}

pub view Commentary(name: Str, clue: Clue?, gives_reasons: Bool) {
  <section class="commentary" aria-label="The latest clue">
    if clue is some(latest) {
      <strong>"{name} {deed(latest)}."</strong>
      <span class="muted">{effect(latest)}</span>
      if gives_reasons and reason(latest) is some(why) { <span class="muted reason">{why}</span> }
    } else {
      <strong>"{name} comes on."</strong>
      <span class="muted">"Every door starts at 1 in 12."</span>
    }
  </section>
}
