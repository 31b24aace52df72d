// The moves that a player can make, here or in another tab, and what each does to the page's state.
import ./clashes
import ./clinks
import ./current
import ./hand
import ./refusals
import ./rules/game { Game }
import ./rules/playthrough { Playthrough, replayed }
import ./rules/rivals { Dishes }
import ./rules/sizes { Pair, Piece }
import ./rules/striking { without_try }
import ./saving
import ./watching
import ./winding

// A page from before the notebook leaves its finished game without an entry.
fn note_if_missing() {
  if current.is_finished and current.entry is none { saving.note_finished(current.playthrough) }
}

task note_an_old_game { note_if_missing() }

// Takes up the game as another tab has left it, and says whether one had changed it.
pub fn catch_up() -> Bool {
  saved = saving.take_news() else return false
  dropped = clashes.give_way_to(saved)
  take_up(saved.resumed(so_far: current.game))
  hand.snatch()
  clashes.report_dropped(dropped)
  note_if_missing()
  true
}

task follow_other_tabs {
  run while saving.has_news

  _ = catch_up()
}

fn take_up(take next: Playthrough) {
  watching.stop()
  current.switch_to(next)
  winding.follow_latest_try()
  refusals.forget()
}

fn leave_for(take next: Playthrough) {
  take_up(next)
  hand.empty()
  clashes.note_game_left()
}

fn save() { saving.save(current.playthrough, clashes.serial) }

pub fn start(dishes: Dishes) {
  leave_for(Playthrough { dishes, game: Game(dishes.count) })
  save()
}

// Begins a game with the tries up to the one that's shown.
pub fn play_on() {
  // If another tab has moved on, its game isn't the one that the player meant to leave.
  if catch_up() or not winding.is_wound_back { return }
  kept = winding.tries
  story = current.story.played_on(kept, current.entry?.number)
  leave_for(Playthrough { dishes: current.dishes, game: current.game.opening(kept), story })
  save()
}

// Makes a finished game of all the tries but the one that's shown.
pub fn strike_out() {
  if catch_up() or not current.is_finished { return }
  Playthrough { dishes, game, story } = current.playthrough
  struck = without_try(game, story, winding.tries, entry: current.entry?.number) catch why {
    return refusals.show(winding.tries, why)
  }

  leave_for(Playthrough { dishes, game: struck.game, story: struck.story })
  saving.note_finished(current.playthrough)
  save()
}

// Makes an entry the current game, unless another tab has just pushed it out.
pub fn open(dishes: Dishes, number: Int) -> Bool {
  saving.read_notebooks_again()
  opened = saving.notebook(dishes).numbered(number) else return false
  game = replayed(dishes.count, opened.tries, so_far: current.game)
  leave_for(Playthrough { dishes, game, story: opened.story })
  save()
  true
}

pub fn pick_up(lid: Piece) {
  put_down()
  if not current.is_finished { hand.hold(lid) }
}

// Whatever the player does with a lid takes the game back from a rival.
pub fn put_down() {
  hand.empty()
  watching.stop()
}

pub fn try_held_on(bowl: Piece) {
  match hand.state {
    :holding(lid) => try_pair(Pair { lid, bowl })
    :snatched(lid) => {
      clashes.report_dropped([Pair { lid, bowl }])
      hand.empty()
    }
    :empty | :wanting => if not current.is_finished { hand.want_a_lid() }
  }
}

// The lid stays in hand after a miss, so that it can be taken along the shelf.
pub fn try_pair(pair: Pair) {
  if current.is_finished { return }
  pick_up(pair.lid)

  // The same try twice running is a slip of the finger, and its answer is still showing.
  if current.game.known.clues.last()?.pair() != pair { make_try(pair) }
  if current.game.known.bowl_under(pair.lid) == pair.bowl { put_down() }
}

pub fn make_try(pair: Pair, by_rival: Bool = false) {
  // A try that was meant for a game that has since moved on isn't made.
  if catch_up() { return clashes.report_dropped([pair]) }
  if not current.attempt(pair, by_rival) { return }
  clashes.note_own_try()
  if winding.turn is some(turn) { clinks.play(turn.clue.answer) }
  if hand.state == :wanting { hand.empty() }

  // The entry is saved first, so that a tab that hears of the finished game finds it there.
  if current.is_finished { saving.note_finished(current.playthrough) }
  save()
}
