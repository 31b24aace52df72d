import site
import widgets/dialog
import widgets/tooltips
import ./views/toolbar { Toolbar }
import ./keys
import ./views/close_up { CloseUp }
import ./views/diagram { Diagram }
import ./views/figures { Figures }
import ./views/grid { Grid }
import ./views/shelves { Shelves }

const config = site.Config { wasm: ["site/src/rules/survey"] }

view Page() {
  <main on.keydown={keys.press(event)}>
    <header class="masthead">
      <hgroup>
        <h1>"A Lid for Every Bowl"</h1>
        <p>"They all shrank differently in the kiln, and the cupboard hasn’t decided how."</p>
      </hgroup>
      <Toolbar/>
    </header>
    <section class="cupboard" aria-label="The cupboard">
      <Shelves/>
      <CloseUp/>
    </section>
    <Figures/>
    <div class="panels">
      <Diagram/>
      <Grid/>
    </div>
    <dialog.ConfirmDialog/>
    <tooltips.Tooltips/>
  </main>
}
