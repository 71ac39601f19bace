// The first screen, where the player sizes up the hosts and chooses one.
import ./art/figure { Portrait }
import ./dossier { Dossier }
import ./game
import ./rehearsal { Rehearsal }
import ./rules/contest { Mode }
import ./rules/hosts { Host, known_habits }
import ./saved
import ./sound
import ./stars { Stars }
import ./words { dollars }

var chosen = Host.monty

fn start(mode: Mode) {
  sound.wake()
  game.start(@chosen, mode)
}

pub view Lobby() {
  <div class="proscenium"><Rehearsal key={@chosen.name} host={@chosen}/></div>
  <div class="lobby">
    <section>
      <p class="pitch">
        "One door hides the prize, and he knows which. " <strong>"Read his pauses"</strong>
        ", then spend your one switch before the goats eat the money."
      </p>
      <div class="cast" role="group" aria-label="Choose a host">
        for host in Host.all { <HostCard host={host}/> }
      </div>
    </section>
    <section class="panel">
      <hgroup><h2>{@chosen.full_name}</h2><p>{@chosen.patter}</p></hgroup>
      <Dossier habits={known_habits(@chosen)}/>
      <div class="ways-to-play">
        <button class="primary large" on.click={start(:real)}>
          "Play against {@chosen.first_name}"
        </button>
        <button class="large" on.click={start(:practice)}>
          "Practice with {@chosen.first_name}"
        </button>
      </div>
    </section>
  </div>
}

view HostCard(host: Host) {
  live best = saved.best_against(host)

  <button
    class="plain host-card"
    aria-label={host.full_name}
    aria-pressed={host == @chosen}
    on.click={@chosen = host}
  >
    <span class="frame"><Portrait host={host}/></span>
    <span class="name">{host.first_name.strip_prefix("The ") else host.first_name}</span>
    <Stars winnings={@best else 0}/>
    <small class="best">
      if @best is some(amount) {
        <span class="wide-only">"Best "</span> {dollars(amount)}
      } else {
        "Not played"
      }
    </small>
  </button>
}
