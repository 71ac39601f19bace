// The odds under the doors, in a practice and in a replay.
import ./rules/doors { all_doors }
import ./rules/replay { Reading }
import ./rules/round { Outcome }
import ./words { percent }

// An outcome picks out the player's door and the prize's, which is for a replay alone.
pub view OddsRow(reading: Reading, outcome: Outcome?) {
  <ol class="door-columns odds" aria-label="Each door's odds at this moment">
    for door in all_doors {
      <li class.chosen={outcome?.choice == door} class.prized={outcome?.prize_door == door}>
        if reading.stage.is_open(door) {
          <span class="gone">"goat"</span>
        } else {
          {percent(reading.odds.of(door))}
        }
      </li>
    }
  </ol>
}
