// The studio floor, where a round is played.
import ./art/scene { Scene, scene_of }
import ./art/theater { Theater }
import ./commentary { Commentary }
import ./controls { Controls }
import ./dossier { Dossier }
import ./game
import ./notes { Notes }
import ./odds_row { OddsRow }
import ./rules/doors { Reveals, all_doors, last_reveal, prize_after }
import ./rules/hints { Hints }
import ./words { dollars, rough_dollars }

pub view Floor() {
  live host = game.show.contest.host
  live round = game.round
  live scene = @round.map(round => scene_of(round, game.phase, game.show.drumroll_clock))
  live hints = game.show.hints()

  <div class="proscenium" class.practice={game.is_practice}>
    <div id="stage" class="boards">
      <Theater host={@host} scene={@scene else Scene {}}/>
      if game.phase == :picking { <DoorButtons/> }
    </div>
    if @hints is some(hints) { <OddsRow reading={hints.reading} outcome={none}/> }
    <Notes footage={@round?.footage}/>
  </div>
  <div class="console" class.with-hints={@hints is not none}>
    if @hints is some(hints) { <HintsPanel name={@host.first_name} hints={hints}/> }
    <section class="panel habits" aria-label="{@host.first_name}'s habits">
      <Dossier habits={game.dossier}/>
    </section>
    <Controls round={@round}/>
    <PrizeMeter reveals={@round?.stage.reveals() else 0}/>
  </div>
}

view DoorButtons() {
  <h2 class="prompt">"Pick a door"</h2>
  <div class="door-columns door-buttons">
    for door in all_doors {
      <button class="plain" aria-label="Pick door {door}" on.click={game.pick(door)}></button>
    }
  </div>
}

view HintsPanel(name: Str, hints: Hints) {
  <div class="panel hints">
    <Commentary name={name} clue={hints.clue} gives_reasons={game.show.gives_reasons()}/>
    if hints.price is some(price) {
      <p class="price">"Door {price.door} is worth {rough_dollars(price.worth)} now."</p>
    }
  </div>
}

view PrizeMeter(reveals: Reveals) {
  <section class="panel meter" aria-label="The prize">
    <div>
      <small>"The prize"</small>
      <strong class="prize" key={reveals}>{dollars(prize_after(reveals))}</strong>
    </div>
    <div class="ladder" aria-hidden="true">
      for step in 0..=last_reveal {
        <span
          class.spent={step < reveals}
          class.current={step == reveals}
          style.height="{prize_after(step) * 100 / prize_after(0)}%"
        ></span>
      }
    </div>
    <small class="next-prize">
      if game.phase is :drumroll | :result {
        "Locked in after {reveals.with_noun("goat", "goats")}."
      } else if reveals < last_reveal {
        "The next goat cuts it to {dollars(prize_after(reveals + 1))}."
      } else {
        "That was the last goat."
      }
    </small>
  </section>
}
