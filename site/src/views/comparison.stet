// A finished game beside another of its set.
import ../current
import ../rules/game { shared_opening }
import ../rules/notebook { Entry }
import ../saving
import ../winding
import ./chart { Chart }
import ./steady { Steady }

live others =
  saving.notebook(current.dishes).listed().filter(entry => entry.number != current.entry?.number)

// A game that repeats the very entry that it came from goes by that entry's own origin.
fn first_choice() -> Int? {
  [current.story.origin, current.entry?.story.origin]
    .filter_map(origin => origin?.game)
    .first_where(number => number != current.entry?.number)
}

fn sharing(tries: Size) -> Text {
  match tries {
    0 => "They share no opening tries."
    1 => "They share their first try."
    else => "They share their first {tries} tries."
  }
}

fn standing(other: Entry, shown: Size, ours: Int) -> Text {
  orders = "{ours.with_commas()} size {if ours == 1 { "order" } else { "orders" }}"
  theirs = match other.orders_left.get(shown) {
    some(left) => "has {left.with_commas()}"
    none => "had already ended, at try {other.tries.size}"
  }

  "At try {shown}, this game has {orders} left, and game {other.number} {theirs}."
}

pub view Comparison() {
  var chosen = first_choice()

  live other = @others.first_where(entry => entry.number == @chosen)

  if @others.is_empty() { return }

  <section class="panel comparison" aria-labelledby="comparison-title">
    <header>
      <h2 id="comparison-title">
        if current.entry is some(entry) { "Game {entry.number}" } else { "This game" }
        " beside another"
      </h2>
      <label>
        "Compare with"
        <select value="{@other?.number else 0}" on.change={@chosen = value.to_int()}>
          <option value="0">
            if @other is none { "Choose a game" } else { "No other game" }
          </option>
          for entry in @others {
            <option value="{entry.number}">"Game {entry.number}, {entry.tries.size} tries"</option>
          }
        </select>
      </label>
    </header>
    if @other is some(other) {
      shared = shared_opening(current.game.tries(), other.tries)
      <Chart
        ours={current.game.orders_left()}
        theirs={other.orders_left}
        their_name="game {other.number}"
        shared={shared}
        shown={winding.tries}
      />
      <Standing other={other} shared={shared}/>
    }
  </section>
}

view Standing(other: Entry, shared: Size) {
  live wordings = {
    left = current.game.orders_left()
    List.filled_by(left.size - 1, at => "{sharing(shared)} {standing(other, at + 1, left[at + 1])}")
  }

  <Steady>
    <p class="standing">{@wordings[winding.tries - 1]}</p>
    view room_for() {
      for wording in @wordings { <p class="standing">{wording}</p> }
    }
  </Steady>
}
