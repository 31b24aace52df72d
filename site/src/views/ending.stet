// What takes the place of the shelves once every lid is on.
import ../play
import ../rules/rivals { Rival, score }
import ../saving
import ./line_up { LineUp }

pub view Ending() {
  known = play.game.known
  wasted = play.game.tally(:wasted)

  <div class="ending">
    <hgroup>
      <h2 tabindex="-1" autofocus>"A lid on every bowl, in {known.clues.size} tries"</h2>
      <p>
        if wasted == 0 {
          "Not one was wasted. "
        } else {
          "{wasted.with_noun("was", "were")} wasted. "
        }
        if known.possible.orders == 1 {
          "Only this size order is left."
        } else {
          "This is one of {known.possible.orders.with_commas()} size orders that are left."
        }
      </p>
    </hgroup>
    <LineUp known={known}/>
  </div>
}

data Entry { key name: Text, tries: Int, is_this_game: Bool = false }

fn entries() -> List<Entry> {
  name = if play.story.had_help() { "With help" } else { "You" }
  var all: List<Entry> = [Entry { name, tries: play.game.turns.size, is_this_game: true }]
  if saving.best(play.dishes) is some(tries) { all.push(Entry { name: "Your best", tries }) }
  all += Rival.all.map(rival => Entry { name: rival.title, tries: score(rival, play.dishes) })
  all.sorted_by(entry => entry.tries)
}

pub view Scoreboard() {
  ranked = entries()
  most = ranked.last()?.tries else return

  <section class="panel" aria-labelledby="scores-title">
    <header><h2 id="scores-title">"Tries against this cupboard"</h2></header>
    <ol class="scores">
      for entry in ranked {
        <li class.this-game={entry.is_this_game}>
          <span>"{entry.name} "</span>
          <i style.width="{100 * entry.tries / most}%"></i>
          <b>"{entry.tries}"</b>
        </li>
      }
    </ol>
  </section>
}
