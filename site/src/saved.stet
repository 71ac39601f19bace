// What the browser remembers between visits.
import json { Json }
import storage
import ./rules/hosts { Host }

// The most that has been won from each host, by his name in the code.
data Records { best: Map<Text, Int> = Map() }
Records is Json

live records = storage.slot("records", Records {})

pub fn best_against(host: Host) -> Int? { @records.value.best.get(host.name) }

// Returns true if this beats an earlier match.
pub fn record(host: Host, winnings: Int) -> Bool {
  @records.change(it => {
    earlier = it.best.get(host.name)
    is_better = winnings > (earlier else winnings)
    if is_better or earlier is none { it.best[host.name] = winnings }
    is_better
  })
}
