// What a practice shows of a round as it's played. It all comes from the round's replay so far.
import ./clues { Clue, clues_in }
import ./doors { Door }
import ./replay { Reading }
import ./round { Round }

// What a press on the lit door would pay on average, in dollars.
pub data Price { door: Door, worth: F64 }

pub data Hints { reading: Reading, clue: Clue?, price: Price? }

pub fn Hints.new(round: Round) -> Hints {
  claim identical(result.reading, round.replay().reading_at(round.clock))

  // There's a price just while a press would count, and it's for the door that the press would
  // take.
  claim (result.price is not none) == round.can_press()
  claim if result.price is some(price) {
    price.door == round.stage.spotlight
      and identical(price.worth, result.reading.odds.of(price.door) * F64(round.stage.prize()))
  }

  replay = round.replay()
  reading = replay.reading_at(round.clock)
  lit = round.stage.spotlight
  price = if round.can_press() {
    some(Price { door: lit, worth: reading.worth(lit) })
  } else {
    none
  }

  Hints { reading, clue: clues_in(replay).last(), price }
}
