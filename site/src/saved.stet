// What the browser remembers between visits.
import json { Json }
import storage
import ./rules/hosts { Host }

// The most that has been won from each host, by his name in the code.
data Records { best: Map<Text, Int> = Map() }
Records is Json

data Settings { is_relaxed: Bool = false, is_muted: Bool = false }
Settings is Json

live settings = storage.slot("settings", Settings {})
live records = storage.slot("records", Records {})

pub live is_relaxed = @settings.value.is_relaxed
pub live is_muted = @settings.value.is_muted

pub fn toggle_sound() { @settings.change(it => it.is_muted = not it.is_muted) }

pub fn set_relaxed(is_on: Bool) { @settings.change(it => it.is_relaxed = is_on) }

pub fn best_against(host: Host) -> Int? { @records.value.best.get(host.name) }

// Returns true if this beats an earlier match.
pub fn record(host: Host, winnings: Int) -> Bool {
  @records.change(it => {
    earlier = it.best.get(host.name)
    is_better = winnings > (earlier else winnings)
    if is_better or earlier is none { it.best[host.name] = winnings }
    is_better
  })
}
