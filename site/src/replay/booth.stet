// The replay booth, where a finished round can be watched again with its odds.
import icons { Icon }
import ../art/scene { Scene }
import ../art/theater { Theater }
import ../commentary { Commentary }
import ../game
import ../odds_row { OddsRow }
import ../rules/clues { Clue, clues_in }
import ../rules/round { Outcome, Round }
import ../words { seconds }
import ./evidence { Evidence }
import ./playhead { playhead }
import ./timing { Timing }

// The slider's own step is a millisecond, so that it can rest on a clue or on the very end.
const arrow_step_ms = 100

pub view Booth(round: Round, outcome: Outcome) {
  live replay = round.replay()
  live clues = clues_in(@replay)
  live head = playhead(@replay.length)
  live reading = @replay.reading_at(@head.at)
  live scene = if @head.at == @replay.length {
    Scene.in_suspense(@reading.stage, @head.at, outcome.choice).revealed(outcome)
  } else {
    Scene.during(@reading.stage, @head.at)
  }

  <div class="booth">
    <section aria-label="Replay">
      <div class="proscenium">
        <Theater host={game.show.contest.host} scene={@scene}/>
        <OddsRow reading={@reading} outcome={outcome}/>
        <Evidence replay={@replay} outcome={outcome} at={@head.at} on.seek={@head.seek(value)}/>
      </div>
      <Transport length={@replay.length} clues={@clues} head={@head}/>
    </section>
    <aside>
      <div class="panel clue">
        <Commentary
          name={game.show.contest.host.first_name}
          clue={@clues.last_where(clue => clue.at <= @head.at)}
          gives_reasons={game.show.gives_reasons()}
        />
      </div>
      <Timing
        contest={game.show.contest}
        replay={@replay}
        outcome={outcome}
        at={@head.at}
        on.seek={@head.seek(value)}
      />
      <button class="primary large" on.click={game.move_on()}>{game.move_on_label}</button>
    </aside>
  </div>
}

view Transport(length: Int, clues: [Clue], head: playhead) {
  live previous = clues.last_where(clue => clue.at < head.at)?.at else 0
  live next = clues.first_where(clue => clue.at > head.at)?.at else length

  <div class="transport">
    <button class="icon" aria-label="Previous clue" on.click={head.seek(@previous)}>
      <Icon name={icons.step_back}/>
    </button>
    <button
      class="icon"
      aria-label={if head.is_running { "Stop" } else { "Play" }}
      autofocus
      on.click={head.toggle()}
    >
      <Icon name={if head.is_running { icons.pause } else { icons.play }}/>
    </button>
    <button class="icon" aria-label="Next clue" on.click={head.seek(@next)}>
      <Icon name={icons.step_forward}/>
    </button>
    <input
      type="range"
      aria-label="Time"
      aria-valuetext={seconds(head.at)}
      min="0"
      max={length}
      value={head.at}
      on.input={head.seek(value)}
      on.keydown.left.prevent={head.seek(head.at - arrow_step_ms)}
      on.keydown.down.prevent={head.seek(head.at - arrow_step_ms)}
      on.keydown.right.prevent={head.seek(head.at + arrow_step_ms)}
      on.keydown.up.prevent={head.seek(head.at + arrow_step_ms)}
    />
    <span class="time">{seconds(head.at)}</span>
  </div>
}
