// A game of twelve doors, one switch, and a host who can't keep a straight face.
import widgets/dialog
import widgets/tooltips
import ./floor { Floor }
import ./game
import ./help { Help }
import ./keys
import ./lobby { Lobby }
import ./press
import ./replay/booth { Booth }
import ./rules/show { Show }
import ./saved
import ./summary { Summary }
import ./top_bar { TopBar }

// Until its summary has been shown, a real match is left only when the player has said so.
claim before Show.walk_out(_) { dialog.confirm returned true }

// Only a real match has a score, so practice never changes the saved ones.
claim before saved.record(_, winnings) { Show.score(_) returned some(winnings) }

// Every match is dealt from a random number that has just been drawn.
claim before Show.start(_, _, _, seed) { Random.below(Int.max_value()) returned seed }
claim before Show.play_again(_, _, seed) { Random.below(Int.max_value()) returned seed }

// On a phone, the button that leads to a screen is often far below the top of the stage.
task show_the_stage {
  restart on game.phase

  if game.phase is :picking | :replay | :summary { Window.scroll_into_view("top") }
  if game.phase == :playing { Window.scroll_into_view("stage") }
}

view Page() {
  <main
    class="studio dark"
    on.keydown={
      press.hear_key(event)
      keys.hear(event)
    }
    on.pointerup={press.hear_pointer_up(event)}
  >
    <TopBar/>
    match game.phase {
      :lobby => <Lobby/>
      :picking | :playing | :drumroll | :result => <Floor/>
      :summary => <Summary contest={game.show.contest}/>
      :replay => if game.round is some(round) and round.outcome is some(outcome) {
        <Booth round={round} outcome={outcome}/>
      }
    }
    if help.is_open { <Help/> }
    <dialog.ConfirmDialog/>
    <tooltips.Tooltips/>
  </main>
}
