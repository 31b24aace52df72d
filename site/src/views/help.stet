// How to play, with the cupboard's evidence that it plays fair.
import widgets/dialog
import ../current
import ./line_up { LineUp }

pub view Help(on.close) {
  <dialog.Dialog class="help" aria-labelledby="help-title" on.close={on.close()}>
    <h2 id="help-title" tabindex="-1" autofocus>"How it works"</h2>
    <p>
      "Each lid fits exactly one bowl. You can’t compare two lids or two bowls. You can only try a "
      "lid on a bowl, and see it fall in, overhang or fit. The game ends when every lid is on."
    </p>
    <ul>
      <li>"Click a lid and then a bowl, drag a lid to a bowl, or click a square of the grid."</li>
      <li>
        "Or type a lid’s letter and a bowl’s number. Bowls 10, 11 and 12 are "
        <kbd>"0"</kbd>" "<kbd>"-"</kbd>" "<kbd>"="</kbd>"."
      </li>
      <li>"Matched lids and bowls can still be tried with others, and make good yardsticks."</li>
      <li>
        "A pair is settled once only one answer is left for it. In the grid, ≤, ≥ and ≠ mean that "
        "two are left. For a harder game, turn off Deduce. That hides only the grid’s deduced "
        "marks: the diagram and Sort use deductions regardless."
      </li>
    </ul>
    <h3>"Playing on, striking out and the notebook"</h3>
    <ul>
      <li>
        "The slider that winds a finished game back stays at the top of the window, so you can watch "
        "the diagram or the chart as you move it."
      </li>
      <li>
        "Wind a finished game back, and choose Play on from here. The tries up to the one shown "
        "are kept and count toward your score, and what the later ones taught is forgotten."
      </li>
      <li>
        "Or choose Strike out this try, to make a new finished game of all the other tries, with the "
        "answers that they had. A try that’s left twice running counts once. The new game goes into "
        "the notebook, keeps any help, and can set a best score like any other."
      </li>
      <li>
        "A try has to stay if it first put a lid on its bowl, if it’s a rival’s first, or if the "
        "cupboard would have answered a later try differently without it. That’s true of most useful "
        "tries, but a wasted one never changes a later answer."
      </li>
      <li>
        "The notebook keeps up to 20 finished games of each set, and the same tries only once. One "
        "more pushes out the oldest, but never your best, or the game that it came from. Open one "
        "to wind it back or play on."
      </li>
      <li>
        "A game had help if a rival made any of its tries, kept ones included, and then it sets no "
        "best score. Play on from before the rival’s first try, and it can."
      </li>
      <li>
        "Compare a finished game with another of its set, to see where they part and how many size "
        "orders each had left."
      </li>
    </ul>
    <h3>"Is the cupboard cheating?"</h3>
    <p>
      "Nearly. It hasn’t chosen the sizes, and gives whichever answer settles the fewest other "
      "pairs. But it never contradicts itself. Here’s a size order that agrees with everything "
      "it has said so far:"
    </p>
    <div class="cupboard evidence"><div><LineUp known={current.game.known}/></div></div>
    <p class="muted">"Don’t rely on it. The cupboard may swap it for another at your next try."</p>
    <footer><button class="primary" on.click={on.close()}>"Back to the bowls"</button></footer>
  </dialog.Dialog>
}
