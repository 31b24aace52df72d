// A bar for each try of a finished game. Choosing one winds the whole page back to it.
import ../current
import ../lessons { Lesson, verdict_name }
import ../play
import ../refusals
import ../rules/sizes { Clue }
import ../rules/striking { Refusal }
import ../winding
import ../words { letter, number }
import ./steady { Steady }
import ./winder { wind_in_place }

const bar_step = 10
const tallest = 60.0

// The button goes as it's pressed, so the focus moves to the shelves.
fn play_on() {
  play.play_on()
  Window.focus("lid-0")
}

// By the second click of a double click, the page is showing the new game's last try.
fn press_strike(event: PointerEvent) {
  if event.click_count < 2 { play.strike_out() }
}

fn reason(refusal: Refusal, shown: Clue) -> Text {
  match refusal {
    :first_fit => "It first put lid {letter(shown.lid)} on bowl {number(shown.bowl)}."
    :first_help => "It’s where a rival’s help began."
    :other_answer(turn) => {
      (lid, verb, bowl) =
        (letter(turn.clue.lid), words.verb(turn.clue.answer), number(turn.clue.bowl))
      "Without it, a later answer would change: the cupboard would say that lid {lid} {verb} bowl {bowl}."
    }
  }
}

pub view Timeline(lessons: [Lesson]) {
  shown = winding.tries

  <section class="panel" id="timeline" aria-labelledby="timeline-title">
    <header>
      <h2 id="timeline-title">"What each try taught"</h2>
      <div class="legend">
        <span><i class="informative"></i>"bits learned"</span>
        <span><i class="closing"></i>"sure fit"</span>
        <span><i class="wasted"></i>"wasted"</span>
      </div>
    </header>
    <Bars lessons={lessons} shown={shown}/>
    <Steady>
      if lessons.first_where(lesson => lesson.number == shown) is some(lesson) {
        <Taught lesson={lesson}/>
      }
      view room_for() {
        for lesson in lessons { <Taught lesson={lesson}/> }
      }
    </Steady>
    <footer>
      <Steady>
        if winding.is_wound_back { <PlayOn/> } else { <WindBackFirst/> }
        view room_for() { <PlayOn/><WindBackFirst/> }
      </Steady>
      <button on.click={press_strike(event)}>"Strike out this try"</button>
    </footer>
    <Steady>
      <p class="striking" role="status">
        if refusals.latest?.is_shown == true {
          <Refused/>
        } else if not winding.is_wound_back {
          <Source/>
        }
      </p>
      view room_for() {
        <p class="striking"><Refused/></p>
        <p class="striking"><Source/></p>
      }
    </Steady>
  </section>
}

view PlayOn() { <button on.click={play_on()}>"Play on from here"</button> }

view WindBackFirst() {
  <small class="muted">"Wind back to an earlier try to play on from it."</small>
}

view Taught(lesson: Lesson) {
  <p class="lesson">
    <b>
      "Try {lesson.number}: {verdict_name(lesson.verdict).lower_ascii()}"
      if lesson.verdict == :informative { ", {lesson.bits.to_fixed(2)} bits" }
    </b>
    ". {lesson.why}"
  </p>
}

view Refused() {
  refused = refusals.latest else return

  <b>"Try {refused.number} can’t be struck out."</b>
  " {reason(refused.why, current.game.turns[refused.number - 1].clue)}"
}

view Source() {
  if current.story.origin is some(origin) and origin.departure is :struck_out(_) {
    "This is {words.source(origin).lower_ascii()}."
  }
}

// The tries that taught nothing hang below the line.
view Bars(lessons: [Lesson], shown: Size) {
  most = lessons.max_by(lesson => lesson.bits)?.bits else return

  <svg viewBox="0 -62 {bar_step * lessons.size} 78" preserveAspectRatio="none" aria-hidden="true">
    for lesson in lessons {
      x = bar_step * (lesson.number - 1)
      height = tallest * lesson.bits / most
      // The slider does the same job for the keyboard.
      <g
        role="presentation"
        class.shown={lesson.number == shown}
        on.click={wind_in_place(lesson.number)}
      >
        <rect class="slot" x={x} y="-62" width={bar_step} height="78"/>
        if lesson.verdict == :informative {
          <rect class="informative" x={x + 1} y={-height} width="8" height={height}/>
        } else {
          <rect class={lesson.verdict.name} x={x + 1} y="2" width="8" height="12"/>
        }
      </g>
    }
  </svg>
}
