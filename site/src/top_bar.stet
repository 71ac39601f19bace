// The title, the score and the tools.
import icons { Icon }
import widgets/dialog
import ./game
import ./help
import ./rules/contest { round_count }
import ./saved
import ./sound
import ./words { dollars }

action ask_to_leave() {
  skip if running

  game.pause()
  if not game.has_match_to_lose { return game.leave() }
  (question, detail, decline) = if game.show.contest.is_over() {
    ("Leave without seeing your final score?", "Your winnings count either way.", "Stay")
  } else {
    ("Leave this match?", "Its winnings won't count.", "Keep playing")
  }

  is_sure = await dialog.confirm(question, detail: detail, accept: "Leave", decline: decline)
  if is_sure { game.walk_out() }
}

pub view TopBar() {
  live is_in_match = game.phase is not (:lobby | :summary)

  <header id="top" class="top-bar">
    <h1>"The Host Hesitates"</h1>
    if @is_in_match or game.is_practice {
      <p class="standing">
        if game.is_practice { <strong class="practice-tag">"Practice"</strong> }
        if @is_in_match {
          <span class="round-number">"Round {game.round_number} of {round_count}"</span>
          <span>"Won " <strong class="winnings">{dollars(game.winnings)}</strong></span>
        }
      </p>
    }
    <div class="tools">
      if game.is_running {
        <Tool label="Pause" icon={icons.pause} on.click={game.pause()}/>
      }
      <Tool
        label={if saved.is_muted { "Turn sound on" } else { "Turn sound off" }}
        icon={if saved.is_muted { icons.volume_x } else { icons.volume_2 }}
        on.click={sound.toggle()}
      />
      <Tool label="How to play" icon={icons.circle_question_mark} on.click={help.open()}/>
      if game.phase != :lobby {
        <Tool label="Back to the hosts" icon={icons.log_out} on.click={ask_to_leave()}/>
      }
    </div>
  </header>
}

view Tool(label: Str, icon: icons.Drawing, ...button) {
  <button class="ghost icon" aria-label={label} data-tip={label} ...><Icon name={icon}/></button>
}
