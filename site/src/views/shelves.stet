// The two shelves. Every piece is drawn at one size, since none of them has a size yet.
import ../dragging
import ../hand
import ../play
import ../rules/sizes { Pair, Piece, pieces }
import ../winding
import ../words { letter, number, outcome }
import ./pottery { Bowl, Lid }

pub view Shelves() {
  <div class="shelves">
    <div class="shelf" role="group" aria-label="Lids">
      for lid in pieces(winding.known.count) { <LidButton lid={lid}/> }
    </div>
    <div class="shelf" role="group" aria-label="Bowls">
      for bowl in pieces(winding.known.count) { <BowlButton bowl={bowl}/> }
    </div>
  </div>
}

// A lid that has found its bowl can still be borrowed, to try on others.
view LidButton(lid: Piece) {
  live home = winding.known.bowl_under(lid)
  live offset = if dragging.carry is some(carry) and carry.lid == lid { carry.offset } else { none }

  (x, y) = @offset else (0.0, 0.0)

  <button
    class="plain piece lid"
    class.carried={@offset is not none}
    class.away={@home is not none}
    id="lid-{lid}"
    aria-label="Lid {letter(lid)}"
    aria-description={@home.map(bowl => "Fits bowl {number(bowl)}")}
    aria-pressed={hand.held == lid}
    on.pointerdown={dragging.begin(lid, event)}
    on.pointermove={dragging.move(event)}
    on.pointerup={dragging.drop(event)}
    on.pointercancel={dragging.cancel()}
    on.click={
      // A pointer has picked the lid up already, and may since have dropped it on its bowl.
      if event.click_count == 0 { play.pick_up(lid) }
    }
  >
    <svg viewBox="-32 -50 64 50" aria-hidden="true" style.translate="{x}px {y}px">
      <Lid mark={letter(lid)}/>
    </svg>
  </button>
}

view BowlButton(bowl: Piece) {
  live cover = winding.known.lid_on(bowl)
  live seen = if hand.held is some(lid) { winding.known.seen(Pair { lid, bowl }) } else { none }

  <button
    class="plain piece bowl"
    class.aimed-at={dragging.carry?.over == bowl}
    id="bowl-{bowl}"
    aria-label="Bowl {number(bowl)}"
    aria-description={@cover.map(lid => "Has lid {letter(lid)}")}
    on.click={
      // After a fit the hand is empty, and the second click of a double click isn't a mistake.
      if hand.chosen is not none or event.click_count < 2 { play.try_held_on(bowl) }
    }
  >
    <svg viewBox="-32 -32 64 68" aria-hidden="true">
      <Bowl mark={number(bowl)}/>
      if @cover is some(lid) { <g class="cover"><Lid mark={letter(lid)}/></g> }
    </svg>
    if @seen is some(answer) { <span class="tag {answer.name}">{outcome(answer)}</span> }
  </button>
}
