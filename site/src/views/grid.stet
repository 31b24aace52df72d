// A square for each lid and bowl, which shows the answers that they might still give.
import page
import widgets/list_keys
import ../current
import ../hand
import ../play
import ../rules/sizes { Answer, Count, Pair, Piece, Span, all_pairs, pieces }
import ../saving
import ../winding
import ../words { letter, number }

// The lids from top to bottom, and the bowls from left to right.
data Axes { lids: List<Piece>, bowls: List<Piece> }

// The one square that the Tab key stops at.
var visited = Pair { lid: 0, bowl: 0 }

live cursor = if @visited.is_among(winding.known.count) {
  @visited
} else {
  Pair { lid: 0, bowl: 0 }
}

// Where the latest square to be clicked was at the time.
var clicked: page.Rect? = none

live axes = Axes {
  lids: arranged(winding.known.count, winding.known.possible.lid_spans),
  bowls: arranged(winding.known.count, winding.known.possible.bowl_spans),
}

fn arranged(count: Count, spans: [Span]) -> List<Piece> {
  pieces(count).sorted_by(piece => if saving.is_sorted { spans[piece].twice_middle() } else { 0 })
}

fn place_of(piece: Piece, axis: [Piece]) -> Size {
  axis.find(piece) else panic("an axis has every piece")
}

fn moved(piece: Piece, axis: [Piece], move: list_keys.Move) -> Piece {
  place =
    list_keys.item_after(move, place_of(piece, axis), axis.size, :stop, _ => true) else return piece
  axis[place]
}

fn move_cursor(event: KeyEvent) {
  var next = copy @cursor
  if list_keys.move_for(event.key, :row) is some(move) {
    next.bowl = moved(next.bowl, @axes.bowls, move)
  } else {
    move = list_keys.move_for(event.key, :column) else return
    next.lid = moved(next.lid, @axes.lids, move)
  }

  event.prevent_default()
  Window.focus("square-{next.lid}-{next.bowl}")
}

// By the second click of a double click, another square may have slid under the pointer. But a
// quick tap on a neighbor is numbered as a second click too, so this goes by where the click fell.
fn click_square(pair: Pair, event: PointerEvent) {
  tip = page.Rect { x: event.client_x, y: event.client_y, width: 1.0, height: 1.0 }
  if event.click_count > 1 and @clicked is some(box) and box.overlaps(tip) { return }

  (x, y) = (tip.x - event.x, tip.y - event.y)
  @clicked = page.Rect { x, y, width: event.width, height: event.height }
  play.try_pair(pair)
}

pub view Grid() {
  <section class="panel" aria-labelledby="grid-title">
    <header>
      <h2 id="grid-title">"Every pair"</h2>
      <label>
        <input
          type="checkbox"
          role="switch"
          checked={saving.shows_deductions}
          on.change={saving.set_deduce(checked)}
        />
        "Deduce"
      </label>
      <label>
        <input
          type="checkbox"
          role="switch"
          checked={saving.is_sorted}
          on.change={saving.set_sort(checked)}
        />
        "Sort"
      </label>
    </header>
    <div
      class="grid"
      role="group"
      aria-label="Lids by bowls"
      style.--cells={winding.known.count + 1}
      on.keydown={move_cursor(event)}
    >
      for piece in pieces(winding.known.count) {
        <b
          class="row-name"
          class.held={hand.held == piece}
          style.--row={place_of(piece, @axes.lids) + 1}
        >
          {letter(piece)}
        </b>
        <b class="column-name" style.--column={place_of(piece, @axes.bowls) + 1}>{number(piece)}</b>
      }
      for pair in all_pairs(winding.known.count) key (pair.lid, pair.bowl) { <Square pair={pair}/> }
    </div>
    <Legend/>
  </section>
}

view Square(pair: Pair) {
  live is_tried = winding.known.is_tried(pair)
  live mark = if @is_tried or saving.shows_deductions {
    mark_for(winding.known.open_answers(pair))
  } else {
    Mark.unknown
  }

  <button
    class="plain square {@mark.name}"
    class.over={current.is_finished}
    class.tried={@is_tried}
    class.latest={winding.turn?.clue.pair() == pair}
    id="square-{pair.lid}-{pair.bowl}"
    aria-label="Lid {letter(pair.lid)} on bowl {number(pair.bowl)}"
    aria-description={@mark.meaning}
    data-tip="{letter(pair.lid)} on {number(pair.bowl)}: {@mark.meaning}"
    tabindex={if pair == @cursor { 0 } else { -1 }}
    style.--row={place_of(pair.lid, @axes.lids) + 1}
    style.--column={place_of(pair.bowl, @axes.bowls) + 1}
    on.focus={@visited = pair}
    on.click={click_square(pair, event)}
  >
    {@mark.sign}
  </button>
}

table Mark   | sign: Str | meaning: Str {
  falls_in   | "<"       | "falls in"
  fits       | "="       | "fits"
  overhangs  | ">"       | "overhangs"
  no_larger  | "≤"       | "can’t overhang"
  no_smaller | "≥"       | "can’t fall in"
  no_fit     | "≠"       | "can’t fit"
  unknown    | ""        | "not tried"
}

fn mark_for(open: [Answer]) -> Mark {
  match open {
    [:falls_in] => :falls_in
    [:fits] => :fits
    [:overhangs] => :overhangs
    [:falls_in, :fits] => :no_larger
    [:fits, :overhangs] => :no_smaller
    [:falls_in, :overhangs] => :no_fit
    else => :unknown
  }
}

view Legend() {
  <footer class="legend">
    for mark in [Mark.falls_in, :fits, :overhangs] {
      <span><i class="tried {mark.name}">{mark.sign}</i>{mark.meaning}</span>
    }
    <span class="high-contrast"><i class="tried"></i>"tried"</span>
    <span class="high-contrast"><i class="tried latest"></i>"latest try"</span>
    if saving.shows_deductions {
      <span><i class="falls_in">"<"</i>"deduced"</span>
      for mark in [Mark.no_larger, :no_smaller, :no_fit] {
        <span><i class="narrowed">{mark.sign}</i>{mark.meaning}</span>
      }
    }
  </footer>
}
