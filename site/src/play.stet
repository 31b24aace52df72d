// The game in progress, which all of the browser's tabs share.
import ./clinks
import ./rules/game { Game }
import ./rules/rivals { Dishes, Rival }
import ./rules/sizes { Pair, Piece }
import ./saving

const rivals_pace = 900ms

pub var dishes = saving.load().dishes
pub var game = saving.load().replayed()

// A game that a rival had a hand in sets no record.
pub var is_helped = saving.load().is_helped
pub var watched: Rival? = none

// A lid stays in hand after a miss, so that it can be taken along the shelf.
pub var held: Piece? = none
pub var needs_a_lid = false

// A finished game can be wound back to how it stood after this many tries.
var reviewed: Size? = none

// The knowledge and the turn that the page shows.
pub live known = @game.known_after(@reviewed else @game.turns.size)
pub live turn = @game.turns[..@known.clues.size].last()
pub live is_finished = @game.known.is_finished()

// Takes up the game as another tab has left it, and says whether one had changed it.
pub fn catch_up() -> Bool {
  saved = saving.take_news() else return false
  put_down()
  @dishes = saved.dishes
  @game = saved.replayed(so_far: @game)
  @is_helped = saved.is_helped
  @reviewed = none
  true
}

task follow_other_tabs {
  run while saving.has_news

  _ = catch_up()
}

pub fn start(chosen: Dishes) {
  put_down()
  @dishes = chosen
  @game = Game(chosen.count)
  @is_helped = false
  @reviewed = none
  saving.save(@dishes, @game, @is_helped)
}

pub fn pick_up(lid: Piece) {
  put_down()
  if not @is_finished { @held = lid }
}

// Whatever the player does with a lid takes the game back from a rival.
pub fn put_down() {
  @held = none
  @needs_a_lid = false
  @watched = none
}

pub fn try_held_on(bowl: Piece) {
  if @held is some(lid) { try_pair(Pair { lid, bowl }) } else { @needs_a_lid = not @is_finished }
}

pub fn try_pair(pair: Pair) {
  if @is_finished { return }
  pick_up(pair.lid)

  // The same try twice running is a slip of the finger, and its answer is still showing.
  if @game.known.clues.last()?.pair() != pair { make_try(pair) }
  if @game.known.bowl_under(pair.lid) == pair.bowl { put_down() }
}

fn make_try(pair: Pair) {
  // A try that was meant for a game that has since moved on isn't made.
  if catch_up() or not @game.attempt(pair) { return }
  if @turn is some(turn) { clinks.play(turn.clue.answer) }
  @needs_a_lid = false
  saving.save(@dishes, @game, @is_helped)
  if @is_finished and not @is_helped { saving.record(@dishes, @game.turns.size) }
}

pub fn review(tries: Size) {
  if @is_finished and tries <= @game.turns.size { @reviewed = tries }
}

pub fn watch(rival: Rival) {
  put_down()
  @watched = rival
}

task play_for_rival {
  restart on @watched

  while @watched?.next_try(@game.known) is some(pair) {
    @is_helped = true
    make_try(pair)
    await sleep(rivals_pace)
  }

  @watched = none
}
