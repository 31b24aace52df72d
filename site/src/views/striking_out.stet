// The button that strikes out the try shown, and the line that says what came of that.
import ../current
import ../play
import ../refusals
import ../rules/sizes { Clue }
import ../rules/striking { Refusal }
import ../winding
import ../words { letter, number }
import ./steady { Steady }

// By the second click of a double click, the page is showing the new game's last try.
fn press_strike(event: PointerEvent) {
  if event.click_count < 2 { play.strike_out() }
}

pub view StrikeButton() {
  <button on.click={press_strike(event)}>"Strike out this try"</button>
}

pub view StrikeOutcome() {
  <Steady>
    <p class="striking" role="status">
      if refusals.latest is some(refused) and refused.is_shown {
        <Refused/>
      } else if not winding.is_wound_back {
        <Source/>
      }
    </p>
    view room_for() {
      <p class="striking"><Refused/></p>
      <p class="striking"><Source/></p>
    }
  </Steady>
}

view Refused() {
  refused = refusals.latest else return

  <b>"Try {refused.number} can’t be struck out."</b>
  " {reason(refused.why, current.game.turns[refused.number - 1].clue)}"
}

fn reason(refusal: Refusal, shown: Clue) -> Text {
  match refusal {
    :first_fit => "It first put lid {letter(shown.lid)} on bowl {number(shown.bowl)}."
    :first_help => "It’s where a rival’s help began."
    :other_answer(turn) => {
      (lid, verb, bowl) =
        (letter(turn.clue.lid), words.verb(turn.clue.answer), number(turn.clue.bowl))
      "Without it, a later answer would change: the cupboard would say that lid {lid} {verb} bowl {bowl}."
    }
  }
}

view Source() {
  if current.story.origin is some(origin) and origin.departure is :struck_out(_) {
    "This is {words.source(origin).lower_ascii()}."
  }
}
