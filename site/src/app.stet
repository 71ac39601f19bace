// A game of twelve doors, one switch, and a host who can't keep a straight face.
import ./floor { Floor }
import ./game
import ./keys
import ./lobby { Lobby }
import ./replay/booth { Booth }
import ./top_bar { TopBar }

view Page() {
  <main class="studio dark" on.keydown={keys.hear(event)}>
    <TopBar/>
    match game.phase {
      :lobby => <Lobby/>
      :picking | :playing | :drumroll | :result => <Floor/>
      :replay => if game.contest.rounds.last() is some(round) and round.outcome is some(outcome) {
        <Booth round={round} outcome={outcome}/>
      }
    }
  </main>
}
