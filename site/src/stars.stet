import icons { Icon }
import ./rules/contest { star_winnings, stars_for }

pub view Stars(winnings: Int) {
  <span class="stars" role="img" aria-label="{stars_for(winnings)} of {star_winnings.size} stars">
    for star in 0..star_winnings.size {
      <Icon
        name={icons.star}
        class={if star < stars_for(winnings) { "earned" } else { "unearned" }}
      />
    }
  </span>
}
