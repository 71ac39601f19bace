import ./game
import ./rules/contest { round_count }
import ./words { dollars }

pub view TopBar() {
  <header id="top">
    <h1>"The Host Hesitates"</h1>
    if game.phase is not (:lobby | :summary) {
      <p class="standing">
        <span class="round-number">"Round {game.round_number} of {round_count}"</span>
        <span>"Won " <strong class="winnings">{dollars(game.winnings)}</strong></span>
      </p>
    }
  </header>
}
