// Every try of a finished game, to sort or filter.
import extra/data_table
import ../lessons { Lesson, verdict_name }
import ../winding

pub view Ledger(lessons: List<Lesson>) {
  var only_wasted = lessons.any(lesson => lesson.verdict == :wasted)

  live columns = [
    data_table.column("number", "Try", width: 70),
    data_table.column("answer", "Answer", width: 230),
    data_table.column("verdict", "Verdict", width: 110),
    data_table.column("bits", "Bits", width: 80),
    data_table.column("why", "Why", sortable: false, cell_class: "wrap"),
  ]
  live rows = lessons.filter(lesson => lesson.verdict == :wasted or not @only_wasted)
  live table = data_table.table(@rows, lesson => "{lesson.number}", @columns, is_paged: false)

  <section class="panel" aria-labelledby="ledger-title">
    <header>
      <h2 id="ledger-title">"Try by try"</h2>
      <label><input type="checkbox" role="switch" checked={edit @only_wasted}/>"Only wasted"</label>
    </header>
    <data_table.Table
      table={@table}
      label="Tries"
      empty="No try was wasted."
      style.max-height="70vh"
    >
      view cell(lesson, field) { <Cell lesson={lesson} field={field}/> }
    </data_table.Table>
  </section>
}

// This scrolls away to the timeline, so it has no place to keep, and doesn't use `wind_in_place`.
fn go_to(lesson: Lesson) {
  winding.wind_to(lesson.number)
  Window.scroll_to("timeline")
}

view Cell(lesson: Lesson, field: Str) {
  match field {
    "number" => "{lesson.number}"
    "answer" => <button class="link" on.click={go_to(lesson)}>{lesson.answer}</button>
    "verdict" => <span
      class="badge"
      class.danger={lesson.verdict == :wasted}
      class.warning={lesson.verdict == :closing}
    >
      {verdict_name(lesson.verdict)}
    </span>
    "bits" => "{lesson.bits.to_fixed(2)}"
    else => "{lesson.why}"
  }
}
