// What takes the place of the shelves once every lid is on.
import ../current
import ../rules/rivals { Rival, score }
import ../saving
import ./line_up { LineUp }

pub view Ending() {
  known = current.game.known
  wasted = current.game.tally(:wasted)

  <div class="ending">
    <hgroup>
      <h2 tabindex="-1" autofocus>"A lid on every bowl, in {known.clues.size} tries"</h2>
      <p>
        if wasted == 0 {
          "Not one was wasted. "
        } else {
          "{wasted.with_noun("was", "were")} wasted. "
        }
        if known.possible.orders == 1 {
          "Only this size order is left."
        } else {
          "This is one of {known.possible.orders.with_commas()} size orders that are left."
        }
      </p>
    </hgroup>
    <LineUp known={known}/>
  </div>
}

data ScoreLine { key name: Text, tries: Int, is_this_game: Bool = false }

fn score_lines() -> List<ScoreLine> {
  name = if current.story.had_help() { "With help" } else { "You" }
  var all: List<ScoreLine> = [
    ScoreLine { name, tries: current.game.turns.size, is_this_game: true },
  ]
  if saving.best(current.dishes) is some(tries) { all.push(ScoreLine { name: "Your best", tries }) }
  all += Rival.all.map(rival => ScoreLine {
    name: rival.title,
    tries: score(rival, current.dishes),
  })

  all.sorted_by(line => line.tries)
}

pub view Scoreboard() {
  ranked = score_lines()
  most = ranked.last()?.tries else return

  <section class="panel" aria-labelledby="scores-title">
    <header><h2 id="scores-title">"Tries against this cupboard"</h2></header>
    <ol class="scores">
      for line in ranked {
        <li class.this-game={line.is_this_game}>
          <span>"{line.name} "</span>
          <i style.width="{100 * line.tries / most}%"></i>
          <b>"{line.tries}"</b>
        </li>
      }
    </ol>
  </section>
}
