// How to play, and the settings.
import widgets/dialog
import widgets/shortcuts
import ./game
import ./keys
import ./saved

pub var is_open = false

pub fn open() {
  game.pause()
  @is_open = true
}

pub view Help() {
  <dialog.Dialog aria-label="How to play" on.close={@is_open = false}>
    <div class="stack">
      <div class="row">
        <h2>"How to play"</h2>
        <button class="primary end" autofocus on.click={@is_open = false}>"Got it"</button>
      </div>
      <ol>
        <li>
          <strong>"Pick a door."</strong> " One of the twelve hides the prize, and it never moves."
        </li>
        <li>
          <strong>"Watch the host."</strong>
          " He knows where it is, and never opens its door or yours. His habits give him away, "
          "though no tell is a sure thing. The marks under the doors keep track for you. "
          "A door keeps only its last eight marks, but the replay's odds count them all."
        </li>
        <li>
          <strong>"Press once."</strong>
          " That takes the door in the spotlight, which may be your own, and ends the round. "
          "Every goat shrinks the prize, so don't wait to be certain. "
          "If you switch, he first opens the door that you gave up, unless the prize is behind it. "
          "That's only for show, and costs you nothing."
        </li>
        <li>
          <strong>"Study the replay."</strong>
          " It shows the odds of a perfect observer, who knew his habits and saw only what you saw."
        </li>
      </ol>
      <p>"A match is five rounds, and the host keeps his habits throughout."</p>
      <p>
        <strong>"Practice"</strong>
        " is a match with the odds showing as you play, along with why they moved and what the lit "
        "door is worth. Pause it, and “Next clue” steps to the next thing that he gives away. "
        "It earns no stars, and never changes your scores."
      </p>
      <shortcuts.Sheet commands={keys.listed()}/>
      <label>
        <input
          type="checkbox"
          role="switch"
          checked={saved.is_relaxed}
          on.change={saved.set_relaxed(checked)}
        />
        "Relaxed pace"
      </label>
    </div>
  </dialog.Dialog>
}
