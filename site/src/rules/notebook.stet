// The finished games of one size of set.
import json { Json }
import ./backstory { Backstory }
import ./game { Game }
import ./sizes { Pair }

const room = 20

// A replay can take seconds, so an entry keeps the figures that the list and the chart show.
// Opening it uses only its tries and its story.
pub data Entry {
  key number: Int,
  tries: List<Pair>,
  story: Backstory,
  wasted: Int,
  orders_left: List<Int>,
}

pub Entry is Json

fn Entry.rank(self) -> (Int, Int) { (@tries.size, @number) }

// The entries run from the oldest to the newest.
pub type Notebook { pub readonly entries: List<Entry> = [] }

pub Notebook is Json

pub fn Notebook.new() -> Notebook { Notebook {} }

pub fn Notebook.listed(self) -> List<Entry> { @entries.sorted_by(entry => entry.rank()) }

pub fn Notebook.numbered(self, number: Int) -> Entry? {
  @entries.first_where(entry => entry.number == number)
}

pub fn Notebook.with_tries(self, tries: [Pair]) -> Entry? {
  @entries.first_where(entry => entry.tries == tries)
}

// Whether it's the first listed without help.
pub fn is_best(entry: Entry, entries: [Entry]) -> Bool {
  not entry.story.had_help()
    and entries.all(other => other.story.had_help() or entry.rank() <= other.rank())
}

pub fn Notebook.add(edit self, game: Game, story: Backstory) {
  tries = game.tries()
  if @entries.find_where(entry => entry.tries == tries) is some(at) {
    if not story.had_help() { @entries[at].story.first_help = none }
    return
  }

  // The newest entry is never pushed out, so no number comes round again.
  number = (@entries.last()?.number else 0) + 1
  wasted = game.tally(:wasted)
  @entries.push(Entry { number, tries, story, wasted, orders_left: game.orders_left() })
  if @entries.size > room {
    _ = @entries.remove(if is_best(@entries[0], @entries) { 1 } else { 0 })
  }
}
