// The replay booth, where a finished round can be watched again with its odds.
import icons { Icon }
import ../art/scene { Scene }
import ../art/theater { Theater }
import ../game
import ../rules/replay { Replay }
import ../rules/round { Outcome, Round }
import ../words { seconds }
import ./evidence { Evidence, OddsRow }
import ./playhead { playhead }

pub view Booth(round: Round, outcome: Outcome) {
  live replay = Replay(round.habits, round.footage, round.clock)
  live head = playhead(@replay.length)
  live reading = @replay.reading_at(@head.at)
  live scene = if @head.at == @replay.length {
    Scene.revealed(@reading.stage, @head.at, outcome)
  } else {
    Scene.during(@reading.stage, @head.at)
  }

  <div class="booth">
    <section aria-label="Replay">
      <div class="proscenium">
        <Theater host={game.contest.host} scene={@scene}/>
        <OddsRow reading={@reading} outcome={outcome}/>
        <Evidence replay={@replay} outcome={outcome} at={@head.at} on.seek={@head.seek(value)}/>
      </div>
      <Transport replay={@replay} head={@head}/>
    </section>
    <aside>
      <button class="primary large" autofocus on.click={game.move_on()}>"Next round"</button>
    </aside>
  </div>
}

view Transport(replay: Replay, head: playhead) {
  <div class="transport">
    <button
      class="icon"
      aria-label={if head.is_running { "Stop" } else { "Play" }}
      on.click={head.toggle()}
    >
      <Icon name={if head.is_running { icons.pause } else { icons.play }}/>
    </button>
    <input
      type="range"
      aria-label="Time"
      aria-valuetext={seconds(head.at)}
      min="0"
      max={replay.length}
      value={head.at}
      on.input={head.seek(value)}
    />
    <span class="time">{seconds(head.at)}</span>
  </div>
}
