// What each try of a finished game taught, and the two ways to make another game from one.
import ../lessons { Lesson, verdict_name }
import ../winding
import ./bars { Bars, BarsLegend }
import ./playing_on { PlayOn }
import ./steady { Steady }
import ./striking_out { StrikeButton, StrikeOutcome }

pub view Timeline(lessons: [Lesson]) {
  <section class="panel" id="timeline" aria-labelledby="timeline-title">
    <header>
      <h2 id="timeline-title">"What each try taught"</h2>
      <BarsLegend/>
    </header>
    <Bars lessons={lessons} shown={winding.tries}/>
    <Steady>
      if lessons.first_where(lesson => lesson.number == winding.tries) is some(lesson) {
        <Taught lesson={lesson}/>
      }
      view room_for() {
        for lesson in lessons { <Taught lesson={lesson}/> }
      }
    </Steady>
    <footer><PlayOn/><StrikeButton/></footer>
    <StrikeOutcome/>
  </section>
}

view Taught(lesson: Lesson) {
  <p class="lesson">
    <b>
      "Try {lesson.number}: {verdict_name(lesson.verdict).lower_ascii()}"
      if lesson.verdict == :informative { ", {lesson.bits.to_fixed(2)} bits" }
    </b>
    ". {lesson.why}"
  </p>
}
