// What the browser remembers between visits.
import json { Json }
import storage
import ./rules/game { Game }
import ./rules/rivals { Dishes }
import ./rules/sizes { Pair }

// The answers aren't saved, since the cupboard gives the same ones again. So no saved game, however
// it has been edited, can hold an answer that breaks the rules.
pub data SavedGame { dishes: Dishes = :twelve, tries: List<Pair> = [], is_helped: Bool = false }
SavedGame is Json

data Records { fewest_tries: Map<Text, Int> = Map() }
Records is Json

// Whether another tab has saved a game that this one has yet to take up.
pub var has_news = false

live latest = storage.slot("game", SavedGame {}, on.outside_change: @has_news = true)
live records = storage.slot("records", Records {})

// The grid's switches are saved apart, so that a tab that moves one can't put back the other.
live deduce = storage.slot("deduce", true)
live sort = storage.slot("sort", true)
pub live shows_deductions = @deduce.value
pub live is_sorted = @sort.value

pub fn set_deduce(is_on: Bool) { @deduce.set(is_on) }

pub fn set_sort(is_on: Bool) { @sort.set(is_on) }

pub fn load() -> SavedGame { @latest.value }

// The game that another tab has saved since the last call, unless it has been erased or damaged.
pub fn take_news() -> SavedGame? {
  // A tab that the browser had frozen hasn't heard of the saves that were made meanwhile.
  @latest.read_again()
  if not @has_news { return none }
  @has_news = false
  @latest.found
}

pub fn save(dishes: Dishes, game: Game, is_helped: Bool) {
  @latest.set(SavedGame { dishes, tries: tries_in(game), is_helped })
}

fn tries_in(game: Game) -> List<Pair> { game.known.clues.map(clue => clue.pair()) }

// A replay can take seconds, so this goes on from `so_far` if the saved game began that way.
pub fn SavedGame.replayed(self, so_far: Game? = none) -> Game {
  var game = if so_far is some(begun) and @goes_on_from(begun) {
    begun
  } else {
    Game(@dishes.count)
  }

  for pair in @tries[game.turns.size..] {
    if not game.attempt(pair) { break }
  }

  game
}

fn SavedGame.goes_on_from(self, game: Game) -> Bool {
  made = tries_in(game)
  game.known.count == @dishes.count and made.size <= @tries.size and @tries[..made.size] == made
}

pub fn best(dishes: Dishes) -> Int? { @records.value.fewest_tries.get(dishes.name) }

pub fn record(dishes: Dishes, tries: Int) {
  @records.change(it => {
    edit fewest = it.fewest_tries.get_or_insert(dishes.name, tries)
    fewest = min(fewest, tries)
  })
}
