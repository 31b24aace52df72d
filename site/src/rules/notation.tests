// Tries as the tests write them: "A1 B12" is lid A on bowl 1, and then lid B on bowl 12.
import ./game { Game }
import ./sizes { Count, Pair }

pub fn pair_of(name: Str) -> Pair {
  Pair {
    lid: Int(name[0] - 'A'),
    bowl: (name[1..].to_int() else panic("a try ends with its bowl")) - 1,
  }
}

pub fn pairs_of(tries: Str) -> List<Pair> { tries.words().list().map(pair_of) }

pub fn played(count: Count, tries: [Pair]) -> Game {
  var game = Game(count)
  for pair in tries { game.try_on(pair) }
  game
}
