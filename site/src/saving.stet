// What the browser remembers between visits.
import json { Json }
import storage
import ./rules/backstory { Backstory, Origin }
import ./rules/game { Game }
import ./rules/notebook { Notebook }
import ./rules/playthrough { Playthrough, replayed }
import ./rules/rivals { Dishes }
import ./rules/sizes { Pair }

// The answers aren't saved, since the cupboard gives the same ones again. So no saved game, however
// it has been edited, can hold an answer that breaks the rules.
pub type SavedGame {
  pub readonly dishes: Dishes = :twelve,
  pub readonly tries: List<Pair> = [],
  // These three are a Backstory, in the form that browsers already hold. `helped_from` means
  // nothing without help. Older saves lack it, so their help counts from their first try.
  is_helped: Bool = false,
  helped_from: Int = 1,
  origin: Origin? = none,
  // This goes up whenever the player leaves a game for another, and stays the same at a try.
  pub readonly serial: Int = 0,
}

pub SavedGame is Json

pub fn SavedGame.new(
  dishes: Dishes,
  tries: List<Pair>,
  story: Backstory = Backstory {},
  serial: Int = 0,
) -> SavedGame {
  SavedGame {
    dishes,
    tries,
    is_helped: story.had_help(),
    helped_from: story.first_help else 1,
    origin: story.origin,
    serial,
  }
}

pub fn SavedGame.resumed(self, so_far: Game? = none) -> Playthrough {
  Playthrough {
    dishes: @dishes,
    game: replayed(@dishes.count, @tries, so_far: so_far),
    story: Backstory { first_help: if @is_helped { @helped_from } else { none }, origin: @origin },
  }
}

data Records { fewest_tries: Map<Text, Int> = Map() }
Records is Json

data Notebooks { by_set: Map<Text, Notebook> = Map() }
Notebooks is Json

// Whether another tab has saved a game that this one has yet to take up.
pub var has_news = false

live latest = storage.slot("game", SavedGame {}, on.outside_change: @has_news = true)
live records = storage.slot("records", Records {})
live notebooks = storage.slot("notebooks", Notebooks {})

// The grid's switches are saved apart, so that a tab that moves one can't put back the other.
live deduce = storage.slot("deduce", true)
live sort = storage.slot("sort", true)
pub live shows_deductions = @deduce.value
pub live is_sorted = @sort.value

pub fn set_deduce(is_on: Bool) { @deduce.set(is_on) }

pub fn set_sort(is_on: Bool) { @sort.set(is_on) }

pub fn load() -> SavedGame { @latest.value }

// The game that another tab has saved since the last call, unless it has been erased or damaged.
pub fn take_news() -> SavedGame? {
  // A tab that the browser had frozen hasn't heard of the saves that were made meanwhile.
  @latest.read_again()
  if not @has_news { return none }
  @has_news = false
  read_notebooks_again()
  @latest.found
}

pub fn save(played: Playthrough, serial: Int) {
  @latest.set(SavedGame(played.dishes, played.game.tries(), story: played.story, serial: serial))
}

pub fn best(dishes: Dishes) -> Int? { @records.value.fewest_tries.get(dishes.name) }

pub fn notebook(dishes: Dishes) -> Notebook {
  @notebooks.value.by_set.get(dishes.name) else Notebook()
}

pub fn read_notebooks_again() { @notebooks.read_again() }

pub fn note_finished(played: Playthrough) {
  Playthrough { dishes, game, story } = played
  @notebooks.change(it => it.by_set.get_or_insert(dishes.name, Notebook()).add(game, story))
  if not story.had_help() { record(dishes, game.turns.size, story) }
}

fn record(dishes: Dishes, tries: Int, story: Backstory) {
  proved require not story.had_help()  // A game that a rival had a hand in sets no record.

  @records.change(it => {
    edit fewest = it.fewest_tries.get_or_insert(dishes.name, tries)
    fewest = min(fewest, tries)
  })
}
