// The finished games of one size of set.
import json { Json }
import ./backstory { Backstory }
import ./game { Game }
import ./sizes { Pair }

const room = 20

// A replay can take seconds, so an entry keeps the figures that the list and the chart show.
// Opening it uses only its tries and its story.
pub data Entry {
  key number: Int,
  tries: List<Pair>,
  story: Backstory,
  wasted: Int,
  orders_left: List<Int>,
}

pub Entry is Json

fn Entry.rank(self) -> (Int, Int) { (@tries.size, @number) }

// The entries run from the oldest to the newest.
pub type Notebook { pub readonly entries: List<Entry> = [] }
  claim @entries.size <= room
  // No two entries have the same number, or the same tries.
  // allow(slow-guard): there are at most 20.
  claim every later in 0..@entries.size {
    every earlier in 0..later {
      @entries[earlier].number < @entries[later].number
        and @entries[earlier].tries != @entries[later].tries
    }
  }

pub Notebook is Json

pub fn Notebook.new() -> Notebook { Notebook {} }

pub fn Notebook.listed(self) -> List<Entry> {
  claim is_permutation(result, @entries)
  claim every at in 1..result.size { comes_no_later(result[at - 1], result[at]) }

  @entries.sorted_by(entry => entry.rank())
}

spec fn comes_no_later(a: Entry, b: Entry) -> Bool {
  a.tries.size < b.tries.size or (a.tries.size == b.tries.size and a.number <= b.number)
}

pub fn Notebook.numbered(self, number: Int) -> Entry? {
  @entries.first_where(entry => entry.number == number)
}

pub fn Notebook.with_tries(self, tries: [Pair]) -> Entry? {
  @entries.first_where(entry => entry.tries == tries)
}

// Whether it's the first listed without help.
pub fn is_best(entry: Entry, entries: [Entry]) -> Bool {
  claim result
    == (entry.story.first_help is none and every other in entries {
      other.story.first_help is not none or comes_no_later(entry, other)
    })

  not entry.story.had_help()
    and entries.all(other => other.story.had_help() or entry.rank() <= other.rank())
}

pub fn Notebook.add(edit self, game: Game, story: Backstory) {
  spec before = old @entries
  spec is_new = every earlier in before { earlier.tries != game.tries() }

  // The game has an entry afterward, which is marked as helped only if the game was.
  claim any entry in @entries {
    entry.tries == game.tries() and (story.had_help() or not entry.story.had_help())
  }

  // A new game gets a higher number than any before it, and costs an entry only if there's no room.
  claim if is_new {
    @entries.size == min(before.size + 1, room)
      and @entries.last() is some(added)
      and added.tries == game.tries()
      and added.story == story
      and every earlier in before { earlier.number < added.number }
  } else {
    @entries.map(entry => entry.number) == before.map(entry => entry.number)
  }

  // Any other entry is as it was, unless this game repeats it without help and so clears its mark.
  claim every entry in @entries {
    (is_new and entry.tries == game.tries())
      or before.has(entry)
      or (entry.tries == game.tries() and not story.had_help() and any earlier in before {
        entry == Entry { ..earlier, story: Backstory { ..earlier.story, first_help: none } }
      })
  }

  // The entry that goes is the oldest, apart from the best and the one that this game came from.
  claim every gone in before {
    if @entries.all(entry => entry.number != gone.number) {
      every entry in @entries {
        gone.number < entry.number or is_best(entry, @entries) or entry.number == story.origin?.game
      }
    }
  }

  // Improving on a game never loses it, so the two can be compared.
  claim every source in before {
    if story.origin is some(origin) and origin.game == source.number {
      any entry in @entries {
        entry.number == source.number and entry.tries == source.tries
      }
    }
  }

  // Whatever goes, no game without help is lost unless a better one stays.
  claim every earlier in before {
    earlier.story.had_help() or any entry in @entries {
      not entry.story.had_help() and comes_no_later(entry, earlier)
    }
  }

  tries = game.tries()
  if @entries.find_where(entry => entry.tries == tries) is some(at) {
    if not story.had_help() { @entries[at].story.first_help = none }
    return
  }

  // The newest entry is never pushed out, so no number comes round again.
  number = (@entries.last()?.number else 0) + 1
  wasted = game.tally(:wasted)
  @entries.push(Entry { number, tries, story, wasted, orders_left: game.orders_left() })
  if @entries.size > room {
    _ = @entries.remove(first_to_go(@entries, story.origin?.game))
  }
}

// At most two entries have to stay, so one of the oldest three can go.
fn first_to_go(entries: [Entry], source: Int?) -> Size {
  for at in 0..2 {
    if not is_best(entries[at], entries) and entries[at].number != source { return at }
  }

  2
}
