// The marks under the doors, which spare the player from remembering every pause.
import ./rules/doors { all_doors }
import ./rules/footage { Footage }
import ./rules/marks { Mark, marks_at }

// Only this many fit under a door (notes.css), so older ones drop off late in a round.
const most_marks = 8

pub view Notes(footage: Footage?) {
  <div class="notes">
    <ol class="door-columns" aria-label="What the host did at each door">
      for door in all_doors {
        marks = footage.map(seen => marks_at(seen, door)) else []
        <li class="notes-{door}">
          for i, mark in marks[max(marks.size - most_marks, 0)..] key i {
            <span class="mark {mark.name}" role="img" aria-label={mark.label}></span>
          }
        </li>
      }
    </ol>
    <p class="legend" aria-hidden="true">
      for mark in [Mark.passed, Mark.paused, Mark.lingered] {
        <span><span class="mark {mark.name}"></span>{mark.label}</span>
      }
      <span><span class="mark glanced_right"></span>"glance"</span>
    </p>
  </div>
}
