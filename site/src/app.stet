import site
import widgets/dialog
import widgets/toasts
import widgets/tooltips
import ./current
import ./keys
import ./lessons { lessons_of }
import ./views/close_up { CloseUp }
import ./views/comparison { Comparison }
import ./views/diagram { Diagram }
import ./views/ending { Ending, Scoreboard }
import ./views/figures { Figures }
import ./views/grid { Grid }
import ./views/ledger { Ledger }
import ./views/shelves { Shelves }
import ./views/timeline { Timeline }
import ./views/toolbar { Toolbar }
import ./views/winder { Winder }
import ./winding

const config = site.Config { wasm: ["site/src/rules/survey", "site/src/rules/routing"] }

live hindsight = if current.is_finished { lessons_of(current.game) } else { [] }

// One finished game can follow another directly, and what was chosen for one doesn't suit the next.
live which_game = (current.dishes, current.entry?.number, current.story.origin?.game)

view Page() {
  <main
    class.finished={current.is_finished}
    style.--count={winding.known.count}
    style.min-height="{winder.held_height}px"
    on.keydown={keys.press(event)}
    on.pointerup={diagram.look_away()}
  >
    <header class="masthead">
      <hgroup>
        <h1>"A Lid for Every Bowl"</h1>
        <p>
          "Each shrank differently in the kiln, and the cupboard is making up the sizes as you go. Match them in the fewest tries."
        </p>
      </hgroup>
      <Toolbar/>
    </header>
    <section class="cupboard" aria-label="The cupboard">
      if current.is_finished { <Ending/> } else { <Shelves/> }
      <CloseUp/>
    </section>
    if current.is_finished {
      <Winder/>
      <div class="panels">
        <Timeline lessons={@hindsight}/>
        <Scoreboard/>
        <Comparison key={@which_game}/>
      </div>
    }
    <Figures/>
    <div class="panels">
      <Diagram/>
      <Grid/>
    </div>
    if current.is_finished { <Ledger lessons={@hindsight} key={@which_game}/> }
    <dialog.ConfirmDialog/>
    <toasts.ToastList/>
    <tooltips.Tooltips/>
  </main>
}
