// The buttons beside the title.
import icons { Icon }
import widgets/dialog
import widgets/menus
import ./help { Help }
import ./notebook { NotebookDialog }
import ../clinks
import ../current
import ../dragging
import ../play
import ../rules/rivals { Dishes, Rival, score }
import ../watching

// Asks first if leaving would lose an unfinished game's tries.
fn may_leave(accept: Str) -> Bool {
  dragging.cancel()
  play.put_down()
  _ = play.catch_up()
  if current.is_finished or current.game.turns.is_empty() { return true }
  detail = "The tries that have been made so far will be lost."
  await dialog.confirm("Leave this game?", detail: detail, accept: accept)
}

action start_over(dishes: Dishes) {
  skip if running

  if await may_leave("Start over") { play.start(dishes) }
}

pub view Toolbar() {
  var shows_help = false
  var shows_notebook = false

  action open_entry(dishes: Dishes, number: Int) {
    skip if running

    if await may_leave("Open it") and play.open(dishes, number) { @shows_notebook = false }
  }

  <div class="row toolbar">
    <button
      class="ghost icon"
      aria-label={if clinks.is_muted { "Turn sound on" } else { "Turn sound off" }}
      on.click={clinks.toggle()}
    >
      <Icon name={if clinks.is_muted { icons.volume_x } else { icons.volume_2 }}/>
    </button>
    <button class="ghost" on.click={@shows_help = true}>"How it works"</button>
    if @shows_help { <Help on.close={@shows_help = false}/> }
    <button class="ghost" on.click={@shows_notebook = true}>
      <Icon name={icons.notebook_text}/>"Notebook"
    </button>
    if @shows_notebook {
      <NotebookDialog on.open={open_entry(value.0, value.1)} on.close={@shows_notebook = false}/>
    }
    if not current.is_finished { <Watch/> }
    <menus.Menu class.primary={current.is_finished}>
      view label() { <Icon name={icons.rotate_ccw}/>"New game" }
      for dishes in Dishes.all.reversed() {
        <menus.MenuItem on.click={start_over(dishes)}>"{dishes.count} bowls"</menus.MenuItem>
      }
    </menus.Menu>
  </div>
}

view Watch() {
  if watching.rival is some(rival) {
    <button class="primary" autofocus on.click={play.put_down()}>
      <Icon name={icons.pause}/>"Stop {rival.title}"
    </button>
  } else {
    <menus.Menu>
      view label() { <Icon name={icons.play}/>"Watch" }
      for rival in Rival.all {
        <menus.MenuItem aria-label="Let {rival.title} take over" on.click={watching.start(rival)}>
          <span class="rival">
            <b>"Let {rival.title} take over"</b>
            <small class="muted">
              "{rival.method} Needs {score(rival, current.dishes)} tries from the start."
            </small>
          </span>
        </menus.MenuItem>
      }
    </menus.Menu>
  }
}
