// What the browser remembers between visits.
import json { Json }
import storage
import ./rules/game { Game }
import ./rules/rivals { Dishes }
import ./rules/sizes { Pair }

// The answers aren't saved, since the cupboard gives the same ones again. So no saved game, however
// it has been edited, can hold an answer that breaks the rules.
pub data SavedGame { dishes: Dishes = :twelve, tries: List<Pair> = [], is_helped: Bool = false }
SavedGame is Json

data Records { fewest_tries: Map<Text, Int> = Map() }
Records is Json

live latest = storage.slot("game", SavedGame {})
live records = storage.slot("records", Records {})

pub fn load() -> SavedGame { @latest.value }

pub fn save(dishes: Dishes, game: Game, is_helped: Bool) {
  @latest.set(SavedGame { dishes, tries: game.known.clues.map(clue => clue.pair()), is_helped })
}

pub fn SavedGame.replayed(self) -> Game {
  var game = Game(@dishes.count)
  for pair in @tries {
    if not game.attempt(pair) { break }
  }

  game
}

pub fn best(dishes: Dishes) -> Int? { @records.value.fewest_tries.get(dishes.name) }

pub fn record(dishes: Dishes, tries: Int) {
  @records.change(it => {
    edit fewest = it.fewest_tries.get_or_insert(dishes.name, tries)
    fewest = min(fewest, tries)
  })
}
