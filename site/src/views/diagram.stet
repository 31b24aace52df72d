// The player's knowledge as threads between pieces, which tighten into one line.
import browser
import viewport
import widgets/list_keys
import ../current
import ../hand
import ../rules/chains { Item }
import ../rules/layout { Layout, span_of }
import ../rules/legs { Pixel }
import ../rules/reasons { giveaways }
import ../rules/sizes { Clue, pieces }
import ../winding
import ../words
import ./frame { Frame, Point, Sheet }

// Few threads ever go through more points than this.
const gliding_points = 10

var laid_out = Layout(winding.known)
var panel_width = F64(viewport.width)

live sheet = Sheet(@panel_width, viewport.width <= 620)
live room_for_lanes = @sheet.room_for_lanes()
live frame = Frame(@sheet, @laid_out)

// In a finished game, a wasted try lights the answers that had implied it, in place of its own.
live cited: List<Clue> = match winding.turn {
  some(turn) if current.is_finished and turn.verdict == :wasted => giveaways(turn)
  some(turn) => [turn.clue]
  none => []
}

// A cited miss is drawn even if others have overtaken it, once the layout has caught up with it.
live threads = @laid_out.threads + @cited.filter(clue => {
  clue.answer != :fits and @laid_out.known.clues.has(clue) and not @laid_out.threads.has(clue)
})

live routes = @frame.routes(@laid_out, @threads)

// The piece that was tapped, or that the pointer or the focus has come to.
var singled_out: Item? = none

live lit = match @singled_out {
  some(item) => @threads.filter(thread => @laid_out.is_tied_to(item, thread))
  none => @cited
}

// The pieces in the order that the arrow keys take, and the one that the Tab key stops at.
live items =
  pieces(@frame.count).map(lid => Item.lid(lid)) + pieces(@frame.count).map(bowl => Item.bowl(bowl))

var visited = Item.lid(0)
live cursor = @items.find(@visited) else 0

pub fn look_away() { @singled_out = none }

fn look_away_from(item: Item) {
  if @singled_out == item { look_away() }
}

task look_away_as_the_game_changes {
  restart on winding.known

  look_away()
}

// A finger or a pen leaves a piece as soon as it has tapped it.
fn can_hover(event: PointerEvent) -> Bool { not event.touch and not event.pen }

task follow_the_game {
  restart on winding.known, @room_for_lanes

  @laid_out = Layout(winding.known, previous: @laid_out, room: @room_for_lanes)
}

// The header is as wide as the drawing, and isn't itself resized by what's drawn.
fn measure(header: HTMLElement) {
  ResizeObserver(_ => @panel_width = header.get_bounding_client_rect().width).observe(header)
}

fn move_cursor(event: KeyEvent) {
  move = list_keys.move_for(event.key, :row) else list_keys.move_for(event.key, :column) else return
  event.prevent_default()
  next = list_keys.item_after(move, @cursor, @items.size, :stop, _ => true) else return
  Window.focus("token-{words.mark(@items[next])}")
}

fn sizes_of(item: Item) -> Text { words.size_of(item, span_of(@laid_out.known, item)) }

pub view Diagram() {
  <section class="panel" aria-labelledby="diagram-title">
    <header on.mount={measure(element)}>
      <h2 id="diagram-title">"From smallest to largest"</h2>
      <small class="muted">
        "Each piece hangs midway along the band of sizes that it might have."
      </small>
    </header>
    if @singled_out is some(item) {
      <p class="reading">{sizes_of(item)}</p>
    } else {
      <p class="hint muted">"Tap or point at a piece to single it out."</p>
    }
    <svg
      class="diagram"
      viewBox="0 0 {@sheet.width} {@frame.height()}"
      role="group"
      aria-label="The sizes that each piece might have"
      on.keydown={move_cursor(event)}
    >
      <Backdrop/>
      if @singled_out is some(item) {
        if @laid_out.spot_of(item) is not none { <Band item={item} key={words.mark(item)}/> }
      } else if @laid_out.known.clues.last() is some(clue) {
        <Band item={:lid(clue.lid)}/>
        <Band item={:bowl(clue.bowl)}/>
      }
      for at, thread in @threads key (thread.lid, thread.bowl) {
        <Thread clue={thread} route={@routes[at]}/>
      }
      for piece in pieces(@frame.count) { <Token item={:lid(piece)}/> }
      for piece in pieces(@frame.count) { <Token item={:bowl(piece)}/> }
    </svg>
  </section>
}

view Backdrop() {
  <g aria-hidden="true">
    // Upright, a staggered column is boxed in, so that its rows aren't taken for different sizes.
    for at, tier in @frame.tiers key at {
      if @sheet.is_upright and tier.rows > 1 {
        <rect
          class="crowd"
          x="-8"
          y={tier.top}
          width={@sheet.width + 16.0}
          height={tier.height()}
          rx="6"
        />
      }
    }
    for size in pieces(@frame.count) {
      (from, to) = @frame.rule(size)
      tick = @frame.tick(size)
      <Stroke class="rule" from={from} to={to}/>
      <text class="tick" style.translate="{tick.x}px {tick.y}px">{words.ordinal(size)}</text>
    }
    if pieces(@frame.count).any(
      piece => @laid_out.spot_of(:lid(piece)) is none or @laid_out.spot_of(:bowl(piece)) is none
    ) {
      top = @frame.tray_top
      <rect class="tray" y={top} width={@sheet.width} height={@frame.height() - top} rx="6"/>
    }
  </g>
  if @laid_out.known.clues.is_empty() {
    middle = @sheet.width / 2.0
    top = min(170.0, @frame.tray_top / 2.0)
    <text class="invitation" x={middle} y={top}>"Each try ties a lid to a bowl."</text>
    <text class="invitation" x={middle} y={top + 30.0}>
      "The more you learn, the tighter they pull."
    </text>
  }
}

// A path can glide to its new place, where a <line> would jump.
view Stroke(from: Point, to: Point, ...path) {<path d="M{from.x} {from.y}L{to.x} {to.y}" .../>}

view Thread(clue: Clue, route: [Pixel]) {
  <path
    class="thread"
    class.lit={@lit.has(clue)}
    id="thread-{clue.lid}-{clue.bowl}"
    d={path_along(route)}
  />
}

// A path glides only to one with as many points, so the last is repeated to make up the number.
fn path_along(route: [Pixel]) -> Text {
  points = List.filled_by(max(route.size, gliding_points), at => route[min(at, route.size - 1)])
  "M" + points.map(point => "{point.x} {point.y}").join("L")
}

view Band(item: Item) {
  at = @frame.place(@laid_out, item)
  span = span_of(@laid_out.known, item)

  <Stroke
    class="band"
    class.of-lid={item is :lid(_)}
    class.singled-out={@singled_out == item}
    from={@frame.at_size(span.smallest, at)}
    to={@frame.at_size(span.largest, at)}
  />
}

view Token(item: Item) {
  at = @frame.place(@laid_out, item)

  <g
    class="token"
    class.single={not @laid_out.is_matched(item)}
    class.of-lid={item is :lid(_)}
    class.held={item is :lid(lid) and hand.held == lid}
    id="token-{words.mark(item)}"
    role="img"
    aria-label={sizes_of(item)}
    tabindex={if @items.find(item) == @cursor { 0 } else { -1 }}
    style.scale={@frame.scale(@laid_out, item)}
    style.translate="{at.x}px {at.y}px"
    on.focus={
      @visited = item
      @singled_out = item
    }
    on.blur={look_away_from(item)}
    on.pointerup={
      // The page looks away at any tap that reaches it.
      event.stop_propagation()
      @singled_out = item
    }
    on.pointermove={
      // It takes a move, so that a piece isn't singled out by gliding under a resting pointer.
      if can_hover(event) { @singled_out = item }
    }
    on.pointerleave={if can_hover(event) { look_away_from(item) }}
  >
    if item is :lid(_) {
      <path class="lid" d="M-14.5 0C-13-10-8-14-3-14.5V-17H3V-14.5C8-14 13-10 14.5 0Z"/>
      <text y="-2.5">{words.mark(item)}</text>
    } else {
      <path class="bowl" d="M-14.5 0C-14 9-11 13-6 15H6C11 13 14 9 14.5 0Z"/>
      <text y="11">{words.mark(item)}</text>
    }
  </g>
}
