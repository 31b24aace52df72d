import ./game { Game }
import ./model { knowing, orders_giving }
import ./sizes { Pair, all_pairs }
import ./survey { survey }

fn expect_readable(layout: Layout) {
  for knot in layout.knots {
    expect layout.knots.count(other => other.spot == knot.spot) == 1
    expect 0 <= knot.spot.lane < layout.lanes and 0 <= knot.spot.column < 2 * layout.known.count - 1
  }

  for thread in layout.threads {
    (smaller, larger) = layout.tie_of(thread) else panic("a thread has a loose end")
    expect layout.knots[smaller].spot.column < layout.knots[larger].spot.column
  }
}

test "no pieces overlap, and every thread runs from small to large" (drawn: [Pair; 20]) {
  var game = Game(6)
  var layout = Layout(game.known)
  for pair in drawn {
    game.try_on(Pair { lid: pair.lid % 6, bowl: pair.bowl % 6 })
    layout = Layout(game.known, previous: layout)
    expect_readable(layout)
  }
}

test "as many lanes are empty on one side as on the other, give or take one" (drawn: [Pair; 20]) {
  var game = Game(6)
  var layout = Layout(game.known)
  for pair in drawn {
    game.try_on(Pair { lid: pair.lid % 6, bowl: pair.bowl % 6 })
    layout = Layout(game.known, previous: layout)
    before = layout.knots.map(knot => knot.spot.lane).min() else never
    after = layout.knots.map(knot => layout.lanes - 1 - knot.spot.lane).min() else never
    expect (before - after).abs() <= 1
  }
}

// What a reader would take from the picture: a lid on a bowl fits it, and the left end of a thread
// is the smaller.
fn read_off(layout: Layout) -> List<Clue> {
  var clues = List<Clue>()
  for pair in all_pairs(layout.known.count) {
    lid = layout.spot_of(:lid(pair.lid)) else continue
    bowl = layout.spot_of(:bowl(pair.bowl)) else continue
    if lid == bowl { clues.push(pair.answered(:fits)) }
    if layout.threads.any(thread => thread.pair() == pair) {
      clues.push(pair.answered(if lid.column < bowl.column { :falls_in } else { :overhangs }))
    }
  }

  clues
}

test "the picture leaves the same orders as the answers, and has no thread that others overtook" (
  drawn: [Pair; 10],
) {
  var game = Game(4)
  for pair in drawn {
    game.try_on(Pair { lid: pair.lid % 4, bowl: pair.bowl % 4 })
    layout = Layout(game.known)
    shown = read_off(layout)
    orders = orders_giving(4, game.known.clues)
    expect orders_giving(4, shown) == orders
    expect Set.of(layout.threads).size == layout.threads.size

    // A thread that follows only by elimination stays. With four spare pairs, none does.
    for thread in layout.threads {
      expect survey(8, shown.filter(clue => clue != thread)).orders > survey(8, shown).orders
    }
  }
}

test "a crowded column gets more lanes" {
  layout = Layout(knowing(12, "A<1 B>2 C<3 D>4 E<5 F>6 G<7 H>8 I<9 J>10 K<11 L>12"))
  expect layout.lanes == 12
  expect_readable(layout)
}

test "with less room there are fewer lanes, unless a column needs them" {
  expect Layout(knowing(12, "A<1 A<2"), room: 3).lanes == 3
  expect Layout(knowing(12, "A<1 A<2 A<3 A<4"), room: 3).lanes == 4
}

test "a fitted lid sits on its bowl, and an untried piece has no spot" {
  layout = Layout(knowing(3, "A=2 A<1"))
  expect layout.spot_of(:lid(0))?.column == 1
  expect layout.spot_of(:lid(0)) == layout.spot_of(:bowl(1))
  expect layout.spot_of(:lid(1)) is none
}
