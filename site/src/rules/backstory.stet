// What a game's tries don't say about how it came to be played.
import json { Json }

// A game is made from another by keeping its first few tries, or all but the one with some number.
pub type Departure = played_on(kept: Int) | struck_out(number: Int)

// The number of the entry that a game came from, and how it was made from that.
pub data Origin { game: Int, departure: Departure }

// Browsers hold origins in this form, where `tries` is the number that either departure has.
data SavedOrigin { game: Int, tries: Int, is_struck_out: Bool = false }
pub SavedOrigin is Json

pub Origin is StandIn {
  fn stand_in(self) -> SavedOrigin {
    match @departure {
      :played_on(kept) => SavedOrigin { game: @game, tries: kept }
      :struck_out(number) => SavedOrigin { game: @game, tries: number, is_struck_out: true }
    }
  }

  fn from_stand_in(take saved: SavedOrigin) -> Origin? {
    Origin {
      game: saved.game,
      departure: if saved.is_struck_out {
        :struck_out(saved.tries)
      } else {
        :played_on(saved.tries)
      },
    }
  }
}

// Neither form loses anything of the other.
pub proof fn origins_read_back(origin: Origin, game: Int, tries: Int, is_struck_out: Bool) {
  spec saved = SavedOrigin { game, tries, is_struck_out }
  claim Origin.from_stand_in(origin.stand_in()) == origin
  claim Origin.from_stand_in(saved)?.stand_in() == saved
}

// `first_help` is the number of the first try that a rival made, counting from 1.
pub data Backstory { first_help: Int? = none, origin: Origin? = none }
pub Backstory is Json

pub fn Backstory.had_help(self) -> Bool { @first_help is not none }

// After a rival has made the try with this number.
pub fn Backstory.helped_at(self, number: Int) -> Backstory {
  Backstory { ..self, first_help: @first_help else number }
}

// For a game that keeps just this many of the tries. `entry` is this game's number in the notebook.
pub fn Backstory.played_on(self, kept: Size, entry: Int?) -> Backstory {
  Backstory {
    first_help: if @first_help is some(first) and first <= kept { first } else { none },
    origin: entry.map(game => Origin { game, departure: :played_on(kept) }),
  }
}

// For a game that has lost this many tries, from the one with this number on.
pub fn Backstory.struck_out(self, number: Size, lost: Size, entry: Int?) -> Backstory {
  Backstory {
    first_help: @first_help.map(first => if first > number { first - lost } else { first }),
    origin: entry.map(game => Origin { game, departure: :struck_out(number) }),
  }
}

// Whether the story is true of a game in which a rival made just the tries that are marked.
spec fn is_true_of(story: Backstory, by_rival: [Bool]) -> Bool {
  match story.first_help {
    none => not by_rival.has(true)
    some(first) =>
      1 <= first <= by_rival.size and by_rival[first - 1] and not by_rival[..first - 1].has(true)
  }
}

// However a game is made, it had help exactly if a rival made one of its tries, kept ones included.
pub proof fn help_is_tracked(story: Backstory, by_rival: [Bool], kept: Size, entry: Int?) {
  require is_true_of(story, by_rival), kept <= by_rival.size, by_rival.size < Int.max_value()
  claim story.had_help() == by_rival.has(true)
  claim is_true_of(Backstory {}, [])
  claim is_true_of(story, by_rival + [false])
  claim is_true_of(story.helped_at(by_rival.size + 1), by_rival + [true])
  claim is_true_of(story.played_on(kept, entry), by_rival[..kept])
  claim every lost in 1..=by_rival.size - kept {
    if story.first_help is not some(first) or first <= kept or first > kept + lost {
      is_true_of(
        story.struck_out(kept + 1, lost, entry),
        by_rival[..kept] + by_rival[kept + lost..],
      )
    }
  }
}
