// A size order, drawn as a shelf of lidded bowls with their differences much enlarged.
import ../rules/knowledge { Knowledge }
import ../rules/sizes { Piece, pieces }
import ../words { letter, number }
import ./pottery { Bowl, Lid }

pub view LineUp(known: Knowledge) {
  lids = pieces(known.count).sorted_by(lid => known.witness.lids[lid])
  bowls = pieces(known.count).sorted_by(bowl => known.witness.bowls[bowl])

  <ol class="shelf line-up" aria-label="From smallest to largest">
    for size in pieces(known.count) {
      <li class="piece" style.--size={size}>
        <Pot lid={lids[size]} bowl={bowls[size]}/>
      </li>
    }
  </ol>
}

view Pot(lid: Piece, bowl: Piece) {
  <svg viewBox="-32 -32 64 68" role="img" aria-label="Bowl {number(bowl)} with lid {letter(lid)}">
    <Lid mark={letter(lid)}/>
    <Bowl mark={number(bowl)}/>
  </svg>
}
