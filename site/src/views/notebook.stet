// The finished games of each set, to read at any time.
import fields
import extra/data_table
import widgets/dialog
import widgets/tabs
import ../current
import ../rules/notebook { Notebook, is_best }
import ../rules/rivals { Dishes }
import ../saving
import ../words

data Line {
  number: Int,
  name: Text,
  tries: Int,
  wasted: Int,
  help: Text,
  origin: Text,
  is_best: Bool,
}

Line is fields.Fields

fn lines_of(notebook: Notebook) -> List<Line> {
  notebook.listed().map(entry => Line {
    number: entry.number,
    name: "Game {entry.number}",
    tries: entry.tries.size,
    wasted: entry.wasted,
    help: if entry.story.had_help() { "With help" } else { "No help" },
    origin: entry.story.origin.map(words.source) else "–",
    is_best: is_best(entry, notebook.entries),
  })
}

pub view NotebookDialog(on.open: (Dishes, Int), on.close) {
  var dishes = current.dishes

  // A tab that the browser had frozen hasn't heard of the games that were finished meanwhile.
  task catch_up { saving.read_notebooks_again() }

  <dialog.Dialog class="notebook" aria-labelledby="notebook-title" on.close={on.close()}>
    <h2 id="notebook-title" tabindex="-1" autofocus>"Notebook"</h2>
    <p class="muted">"Choose a game to wind it back, play on from it or strike out a try."</p>
    <tabs.Tabs
      id="sets"
      aria-label="Sets"
      items={Dishes.all}
      selected={@dishes}
      on.select={@dishes = value}
    >
      view label(set) { "{set.count} bowls" }
    </tabs.Tabs>
    <tabs.Panel id="sets">
      <Entries dishes={@dishes} key={@dishes} on.open={on.open((@dishes, value))}/>
    </tabs.Panel>
    <footer><button class="primary" on.click={on.close()}>"Back to the bowls"</button></footer>
  </dialog.Dialog>
}

view Entries(dishes: Dishes, on.open: Int) {
  live columns = [
    data_table.column("name", "Game", sortable: false),
    data_table.column("tries", "Tries", sortable: false, width: 90),
    data_table.column("wasted", "Wasted", sortable: false, width: 100),
    data_table.column("help", "Help", sortable: false),
    data_table.column("origin", "Came from", sortable: false, width: 200, cell_class: "wrap"),
  ]
  live lines = lines_of(saving.notebook(dishes))
  live table = data_table.table(@lines, line => "{line.number}", @columns, is_paged: false)

  <data_table.Table
    table={@table}
    label="Finished games of {dishes.count} bowls"
    empty="No game of {dishes.count} bowls has been finished yet."
  >
    view cell(line, field) {
      if field == "name" {
        <button class="link" aria-label="Open game {line.number}" on.click={on.open(line.number)}>
          {line.name}
        </button>
        if line.is_best { " " <span class="badge success">"Best"</span> }
      } else {
        "{@table.cell_text(line, field)}"
      }
    }
  </data_table.Table>
}
