// Keeps a part of the page at one height while a game is wound back, so that the chart and the
// diagram below it keep still.
//
// How many lines some words take depends on the window and the type, so only the browser can say.
// It's given hidden copies of all that the part might show, stacked in the same place, and the
// tallest sets the height.

// Shows its children, in enough room for any one of the elements that `room_for` draws.
pub view Steady(children: view(), room_for: view()) {
  <div class="steady">
    children()
    // The copies have a box of their own, which the browser needn't lay out again at each try.
    <div class="steady copies">room_for()</div>
  </div>
}
