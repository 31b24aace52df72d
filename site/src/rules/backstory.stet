// What a game's tries don't say about how it came to be played.
import json { Json }

// The entry that a game was played on from, and how many of its tries were kept.
pub data Origin { game: Int, tries: Int }
pub Origin is Json

// `first_help` is the number of the first try that a rival made, counting from 1.
pub data Backstory { first_help: Int? = none, origin: Origin? = none }
pub Backstory is Json

pub fn Backstory.had_help(self) -> Bool { @first_help is not none }

// After a rival has made the try with this number.
pub fn Backstory.helped_at(self, number: Int) -> Backstory {
  Backstory { ..self, first_help: @first_help else number }
}

// For a game that keeps just this many of the tries. `entry` is this game's number in the notebook.
pub fn Backstory.played_on(self, kept: Size, entry: Int?) -> Backstory {
  Backstory {
    first_help: if @first_help is some(first) and first <= kept { first } else { none },
    origin: entry.map(game => Origin { game, tries: kept }),
  }
}
