// Playing by keyboard. A letter picks up a lid, and the top row of keys stands for the bowls.
import widgets/shortcuts { Command }
import ./dragging
import ./play
import ./rules/sizes { Count, Piece, pieces }
import ./winding
import ./words { letter, number }

type Move = pick_up(Piece) | try_on(Piece) | put_down

const bowl_keys: List<Text> = ["1", "2", "3", "4", "5", "6", "7", "8", "9", "0", "-", "="]

var listener = shortcuts.Listener()

fn commands(count: Count) -> List<Command<Move>> {
  lids = pieces(count).flat_map(lid => {
    small = letter(lid).lower_ascii()
    [small, "shift+{small}"].map(keys => Command {
      id: Move.pick_up(lid),
      label: "Lid {letter(lid)}",
      keys,
    })
  })

  bowls = pieces(count).map(bowl => Command {
    id: Move.try_on(bowl),
    label: "Bowl {number(bowl)}",
    keys: bowl_keys[bowl],
  })

  lids + bowls + [Command { id: Move.put_down, label: "Put the lid down", keys: "escape" }]
}

pub fn press(event: KeyEvent) {
  if event.repeat { return }
  move = @listener.press(event, commands(winding.known.count)) else return
  dragging.cancel()
  match move {
    :pick_up(lid) => play.pick_up(lid)
    :try_on(bowl) => play.try_held_on(bowl)
    :put_down => play.put_down()
  }
}
