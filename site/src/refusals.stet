// The try of this game that last couldn't be struck out. That's only found out when the player asks
// for the strike, since it can take a replay.
import ./rules/striking { Refusal }

pub data RefusedStrike { number: Size, why: Refusal, is_shown: Bool }

pub var latest: RefusedStrike? = none

pub fn show(number: Size, why: Refusal) { @latest = RefusedStrike { number, why, is_shown: true } }

// A hidden refusal is kept, so that the page can go on leaving room for its words. Otherwise all
// that's below them would jump up as the game is wound.
pub fn hide() {
  if edit @latest is some(refused) { refused.is_shown = false }
}

pub fn forget() { @latest = none }
