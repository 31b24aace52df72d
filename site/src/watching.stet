// A rival that has taken over the game, and plays while the player watches.
import ./current
import ./hand
import ./play
import ./rules/rivals { Rival }

const pace = 900ms

pub var rival: Rival? = none

pub fn start(rival: Rival) {
  hand.empty()
  @rival = rival
}

pub fn stop() { @rival = none }

task play_for_rival {
  restart on @rival

  while @rival?.next_try(current.game.known) is some(pair) {
    play.make_try(pair, by_rival: true)
    await sleep(pace)
  }

  stop()
}
