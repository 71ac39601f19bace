// The end of a match: the total, each round's story, and the host's habits.
import extra/data_table
import ./art/figure { Portrait }
import ./dossier { Dossier }
import ./game
import ./rules/contest { Contest, star_winnings }
import ./rules/scorecard { Line, lines_of }
import ./stars { Stars }
import ./words { dollars, percent, rough_dollars }

pub view Summary(contest: Contest) {
  live lines = lines_of(contest)
  live host = contest.host
  live is_real = contest.mode == :real

  <div class="summary">
    <section class="panel total">
      <span class="frame"><Portrait host={@host}/></span>
      <h2>
        if @is_real { "You took " } else { "You'd have taken " }
        <strong>{dollars(contest.winnings())}</strong> " from {@host.first_name}"
      </h2>
      if @is_real { <Stars winnings={contest.winnings()}/> }
      <p class="remarks">
        if @is_real and game.is_new_best { <strong>"That's your best against him. "</strong> }
        "On the evidence, your choices were worth "
        "{rough_dollars(@lines.sum(line => line.odds * F64(line.stake)))}, and the difference was luck."
        if @is_real
            and star_winnings.first_where(needed => needed > contest.winnings()) is some(needed) {
          " The next star is at {dollars(needed)}."
        }
      </p>
      <div class="row">
        <button class="primary large" autofocus on.click={game.play_again(contest.mode)}>
          if @is_real { "Play again" } else { "Practice again" }
        </button>
        if not @is_real {
          <button class="large" on.click={game.play_again(:real)}>"Play for real"</button>
        }
        <button class="large" on.click={game.leave()}>"Choose another host"</button>
      </div>
    </section>
    <section class="panel rounds"><Rounds lines={@lines}/></section>
    <section class="panel habits">
      <h2>
        if contest.has_secret_habits() { "The Stranger, unmasked" } else { "His habits" }
      </h2>
      <Dossier habits={game.dossier}/>
    </section>
  </div>
}

view Rounds(lines: List<Line>) {
  live columns = [
    data_table.column("round", "Round"),
    data_table.column("choice", "Your door", numeric: true),
    data_table.column("odds", "Its odds", numeric: true),
    data_table.column("stake", "Prize", numeric: true),
    data_table.column("prize_door", "Prize door", numeric: true),
    data_table.column("won", "Won", numeric: true),
  ]
  live table = data_table.table(lines, line => "{line.round}", @columns)

  <data_table.Table table={@table} label="The rounds">
    view cell(line, field) {
      match field {
        "round" => {
          <button
            class="link"
            aria-label="Replay round {line.round}"
            on.click={game.show_replay(line.round)}
          >
            "Replay {line.round}"
          </button>
        }
        "odds" => "{percent(line.odds)}"
        "stake" => "{dollars(line.stake)}"
        "won" => <span class.paid={line.won > 0}>{dollars(line.won)}</span>
        else => "{@table.cell_text(line, field)}"
      }
    }
  </data_table.Table>
}
