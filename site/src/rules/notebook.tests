import random
import ./backstory { Origin }

// Each of these numbers gives different tries, and from one to six of them.
fn game_for(code: Int) -> Game {
  var game = Game(2), rest = code
  while rest > 0 {
    game.try_on(Pair { lid: 0, bowl: rest % 2 })
    rest /= 2
  }

  game
}

fn story_for(had_help: Bool) -> Backstory {
  Backstory { first_help: if had_help { 1 } else { none } }
}

fn numbers(notebook: Notebook) -> List<Int> { notebook.entries.map(entry => entry.number) }

// The model keeps its rows in the order that they're listed, and counts the games that it has
// added.
data Row { number: Int, tries: List<Pair>, had_help: Bool }
data Model { rows: List<Row> = [], added: Int = 0 }

fn Model.add(edit self, tries: List<Pair>, had_help: Bool, source: Int?) {
  for edit row in @rows {
    if row.tries != tries { continue }
    row.had_help = row.had_help and had_help
    return
  }

  @added += 1
  place = @rows.count(row => row.tries.size <= tries.size)
  @rows.insert(place, Row { number: @added, tries, had_help })
  if @rows.size == 21 {
    best = @rows.first_where(row => not row.had_help)?.number
    oldest =
      @rows.map(row => row.number).filter(number => number != best and number != source).min()
    @rows.retain(row => row.number != oldest)
  }
}

test "a notebook agrees with a plain list, whichever games have help or come from others" (
  seed: u8,
) {
  var rng = random.new(seed), notebook = Notebook(), model = Model {}
  for _ in 0..70 {
    (game, had_help) = (game_for(1 + rng.below(45)), rng.below(10) < seed % 11)

    // It's the oldest few that are at risk. A game may also have no source, or one that has gone.
    source = [numbers(notebook).get(rng.below(3)), some(rng.below(45)), none][rng.below(3)]
    origin = source.map(number => Origin { game: number, departure: :played_on(1) })
    notebook.add(game, Backstory { ..story_for(had_help), origin })
    model.add(game.turns.map(turn => turn.clue.pair()), had_help, source)
    expect model.rows == notebook.listed().map(entry => Row {
      number: entry.number,
      tries: entry.tries,
      had_help: entry.story.had_help(),
    })
  }

  expect json.try_decode<Notebook>(json.encode(notebook)) == notebook
}

test "the oldest entry is safe only while it's the best" {
  var notebook = Notebook()
  for code in 2..=22 { notebook.add(game_for(code), story_for(false)) }
  expect numbers(notebook)[..2] == [1, 3]
  notebook.add(game_for(1), story_for(false))
  expect numbers(notebook)[..2] == [3, 4] and notebook.listed()[0].number == 22
}

test "a game that's played again with help leaves its entry as it was" {
  var notebook = Notebook()
  notebook.add(game_for(9), Backstory { first_help: each(none, some(2)) })
  before = copy notebook
  notebook.add(game_for(9), Backstory { first_help: 3 })
  expect notebook == before
}

test "an entry's figures are its game's, and are saved to the last digit" {
  var game = Game(12), notebook = Notebook()
  for bowl in [0, 1, 0] { game.try_on(Pair { lid: 0, bowl }) }
  notebook.add(game, Backstory {})
  entry = json.decode<Notebook>(json.encode(notebook)).entries[0]

  // Of 12! × 12! orders, lid A is below one given bowl in 11/24, and below two in 10/36.
  expect entry.wasted == 1
    and entry.orders_left == [
      229_442_532_802_560_000,
      105_161_160_867_840_000,
      63_734_036_889_600_000,
      63_734_036_889_600_000,
    ]
}
