// The latest try from close by, with the bowl cut away so that a fallen lid shows.
import ../current
import ../hand
import ../rules/game { Turn }
import ../rules/sizes { Clue }
import ../winding
import ../words { letter, number, sentence }
import ./pottery { Lid }
import ./steady { Steady }

pub view CloseUp() {
  <div class="close-up">
    <CutAway clue={winding.turn?.clue} key={winding.tries}/>
    <Steady>
      <p role="status">
        if hand.state == :wanting {
          <strong>"Pick up a lid first"</strong>
          <span>"Bowls can’t be compared with each other."</span>
        } else if winding.turn is some(turn) {
          <Caption turn={turn}/>
        } else if hand.held is some(lid) {
          <strong>"Now choose a bowl"</strong>
          <span>"Lid {letter(lid)} will fall in, overhang or fit."</span>
        } else {
          <strong>"Pick up a lid"</strong>
          <span>"Then try it on any bowl."</span>
        }
      </p>
      view room_for() {
        if not current.is_finished { return }
        for at, turn in current.game.turns key at { <p><Caption turn={turn}/></p> }
      }
    </Steady>
  </div>
}

view Caption(turn: Turn) {
  <strong>{sentence(turn.clue)}</strong>
  <span>{remark(turn)}</span>
}

fn remark(turn: Turn) -> Text {
  size = match turn.clue.answer {
    :falls_in => "Too small."
    :fits => "Just right."
    :overhangs => "Too large."
  }

  settled = turn.settled()
  if settled == 0 { return size }
  "{size} That settles {settled.with_noun("other pair", "other pairs")}."
}

view CutAway(clue: Clue?) {
  <svg viewBox="-130 -76 260 160" aria-hidden="true">
    <path class="inside" d="M-68 0C-68 38-46 66 0 66S68 38 68 0Z"/>
    <path class="foot" d="M-28 64H28L31 80H-31Z"/>
    <path class="wall" d="M-72 0C-72 42-48 71 0 71S72 42 72 0H64C64 37 43 63 0 63S-64 37-64 0Z"/>
    <path class="guide" d="M-72-34V14M72-34V14"/>
    if clue is some(tried) {
      <text x="82" y="72">{number(tried.bowl)}</text>
      if tried.answer == :fits {
        <path
          class="sparks"
          d="M-84-8l-14-5M-62-42l-10-11M-32-60l-5-11M32-60l5-11M62-42l10-11M84-8l14-5"
        />
      }
      <g class="tried {tried.answer.name}"><Lid mark={letter(tried.lid)}/></g>
    } else {
      <g class="waiting"><Lid mark={hand.held.map(letter) else "?"}/></g>
    }
  </svg>
}
