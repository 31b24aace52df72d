// A bar for each try of a finished game. Choosing one winds the whole page back to it.
import ../lessons { Lesson }
import ./winder { wind_in_place }

const bar_step = 10
const tallest = 60.0

// The tries that taught nothing hang below the line.
pub view Bars(lessons: [Lesson], shown: Size) {
  most = lessons.max_by(lesson => lesson.bits)?.bits else return

  <svg viewBox="0 -62 {bar_step * lessons.size} 78" preserveAspectRatio="none" aria-hidden="true">
    for lesson in lessons {
      x = bar_step * (lesson.number - 1)
      height = tallest * lesson.bits / most
      // The slider does the same job for the keyboard.
      <g
        role="presentation"
        class.shown={lesson.number == shown}
        on.click={wind_in_place(lesson.number)}
      >
        <rect class="slot" x={x} y="-62" width={bar_step} height="78"/>
        if lesson.verdict == :informative {
          <rect class="informative" x={x + 1} y={-height} width="8" height={height}/>
        } else {
          <rect class={lesson.verdict.name} x={x + 1} y="2" width="8" height="12"/>
        }
      </g>
    }
  </svg>
}

pub view BarsLegend() {
  <div class="legend">
    <span><i class="informative"></i>"bits learned"</span>
    <span><i class="closing"></i>"sure fit"</span>
    <span><i class="wasted"></i>"wasted"</span>
  </div>
}
