import ./game { Game }
import ./model { knowing }
import ./sizes { Pair }

fn expect_readable(layout: Layout) {
  for knot in layout.knots {
    expect layout.knots.count(other => other.spot == knot.spot) == 1
    expect 0 <= knot.spot.lane < layout.lanes and 0 <= knot.spot.column < 2 * layout.known.count - 1
  }

  for thread in layout.threads {
    (smaller, larger) = layout.tie_of(thread) else panic("a thread has a loose end")
    expect layout.knots[smaller].spot.column < layout.knots[larger].spot.column
  }
}

test "no pieces overlap, and every thread runs from small to large" (drawn: [Pair; 20]) {
  var game = Game(6)
  var layout = Layout(game.known)
  for pair in drawn {
    game.try_on(Pair { lid: pair.lid % 6, bowl: pair.bowl % 6 })
    layout = Layout(game.known, previous: layout)
    expect_readable(layout)
  }
}

test "a crowded column gets more lanes" {
  layout = Layout(knowing(12, "A<1 B>2 C<3 D>4 E<5 F>6 G<7 H>8 I<9 J>10 K<11 L>12"))
  expect layout.lanes == 12
  expect_readable(layout)
}

test "a fitted lid sits on its bowl, and an untried piece has no spot" {
  layout = Layout(knowing(3, "A=2 A<1"))
  expect layout.spot_of(:lid(0))?.column == 1
  expect layout.spot_of(:lid(0)) == layout.spot_of(:bowl(1))
  expect layout.spot_of(:lid(1)) is none
}
