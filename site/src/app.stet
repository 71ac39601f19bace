// A game of twelve doors, one switch, and a host who can't keep a straight face.
import ./floor { Floor }
import ./game
import ./keys
import ./lobby { Lobby }
import ./top_bar { TopBar }

view Page() {
  <main class="studio dark" on.keydown={keys.hear(event)}>
    <TopBar/>
    match game.phase {
      :lobby => <Lobby/>
      :picking | :playing | :drumroll | :result => <Floor/>
    }
  </main>
}
