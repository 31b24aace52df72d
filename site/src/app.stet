import site
import widgets/dialog
import widgets/tooltips
import ./views/toolbar { Toolbar }
import ./keys
import ./play
import ./views/close_up { CloseUp }
import ./views/diagram { Diagram }
import ./views/ending { Ending, Scoreboard }
import ./views/figures { Figures }
import ./views/grid { Grid }
import ./views/shelves { Shelves }

const config = site.Config { wasm: ["site/src/rules/survey"] }

view Page() {
  <main on.keydown={keys.press(event)}>
    <header class="masthead">
      <hgroup>
        <h1>"A Lid for Every Bowl"</h1>
        <p>"They all shrank differently in the kiln, and the cupboard hasn’t decided how."</p>
      </hgroup>
      <Toolbar/>
    </header>
    <section class="cupboard" aria-label="The cupboard">
      if play.is_finished { <Ending/> } else { <Shelves/> }
      <CloseUp/>
    </section>
    if play.is_finished { <div class="panels"><Scoreboard/></div> }
    <Figures/>
    <div class="panels">
      <Diagram/>
      <Grid/>
    </div>
    <dialog.ConfirmDialog/>
    <tooltips.Tooltips/>
  </main>
}
