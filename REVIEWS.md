# Reviews

## 2027-01-08, at b919202

One small bug, in the layout on a phone. No wrong answer, wrong figure or panic turned up.
"A1" means trying lid A on bowl 1.

### Bug: on a phone, winding back at the chart scrolls it up under the slider

- **Input.** In a window 320 by 800, with twelve bowls, try A1 A2 A1, let Quicksort take over, and
  strike out try 3. Scroll until the chart is just under the slider, 60 pixels from the top of the
  window. Drag the slider from try 77 back to try 1, or use the left arrow.
- **Right answer.** The chart stays where it is. README.md says that it keeps still from 320 to 1280
  wide, and the ticket asks to wind back at the chart "without scrolling between tries".
- **What it did.** The page scrolled by itself, by 23 pixels at try 49 and 22 more at try 11. From
  there down to try 1, the top of the chart and the dot for the try shown were hidden behind the
  slider. At 390 wide it jumps once, at try 73. It jumped wherever the chart began 50 to 150 pixels
  down the window, but not from 200 down, and not at 1280 wide.

### For the owner to decide

README.md names each of these gaps, and each was tried.

1. **Most useful tries can't be struck out,** though the ticket says that any can, bar two kinds.
   With four bowls, try A1 A2 A3 C3 B1 B2 C1 D4. Striking out try 1, 2 or 5 is refused, since "a
   later answer would change". For try 1, the two answers differ only by the checkerboard that
   breaks a dead heat. In drawn games, 22 useful tries went, and 183 strikes were refused, counting
   first fits. This is README.md's open question.
2. **A strike can delete the game that it came from, with no warning.** With four bowls, finish A1
   A2 A1 A3 A4 B3 B4 B1 B2 C1 D1 C4 D2, and then 19 other games, one of them shorter. Open game 1,
   and strike out try 3. The page says "This is game 1 without try 3", but game 1 has left the
   notebook, and there's no comparison. The ticket says that the new game starts out compared with
   it, and that its tries never change.
3. **Lucky fits can be hunted, and striking out widens the lead.** The 49-try game that README.md
   cites comes down to 45 by striking out tries 17, 16, 12 and 9, and sets that best score. The best
   rival takes 60. The spec wants lucky fits to be rare, and that game had seven.
4. **Two tabs can lose a try, with no warning.** With twelve bowls, try A1 B2 C3 D4 E5 F6 G7 H8 I9
   J10. Try K11 in one tab, and L12 in another 0.1 seconds later. Both end with 11 tries, and no
   K11. One person is unlikely to be that quick.

### What was tried

All of it was on the built site, in Chromium.

- Two tabs took drawn steps against a separately written model, through 125 finished games of four
  and eight bowls. The steps were tries, strikes, playing on, opening, comparing, reloading and
  resizing, with 78 entries pushed out. The answers, verdicts, cited tries, figures, grid, ranges of
  sizes, threads, notebook and best scores all agreed.
- Some 50 scattered games of twelve agreed with that model from their 17th try on. The slowest try
  took 0.6 seconds, and the slowest reload 2.4. From 280 to 1280 wide, no diagram was blank, and
  none had an overlap or a thread through a third piece. Nor did one of 79 threads.
- Keys pressed in dialogs and menus, Ctrl with a bowl's key, and double clicks or taps on buttons
  that vanish made no stray try. Two rivals in two tabs left one game, marked as helped.
- With storage full, the page says that it couldn't save, and plays on. It opens with a saved game
  or notebook that's cut short.
- Not tried: other browsers, a screen reader, the sounds, and whether threads merge.

## 2027-01-08, at 21b0ec5

A second look at the same code, where the review above didn't go. One more small bug, in the diagram
on a phone. No wrong answer, wrong figure, lost data or panic turned up. The bug and the four
questions above are still open.

### Bug: on a phone, threads merge well short of README.md's limit

- **Input.** On a phone 320 wide, in a new game of twelve, take lids F, E, I, J, C, B, K, H, A and L
  in that order. Try F, J, B, H and L on bowls 1 3 5 7 9 11, and the others on bowls 2 4 6 8 10 12.
  That's 60 tries, and 60 threads. Don't reload, which lays the diagram out afresh.
- **Right answer.** No two threads that share no piece stay within 2.5 pixels for a piece's width,
  which is 29. README.md promises that up to "about 70 threads", from 320 wide. The ticket "The
  diagram ties together pieces that never met" allows a merge only past the limit that it gives.
- **What it did.** Once the pieces had come to rest, the threads of L5 and E10 stayed that close for
  53 pixels. Two more inputs, each in a new game of twelve:
  - **47 threads,** the fewest found, 320 wide. Take lids B, J, A, F, C, I, H and E. Try B, J, F and
    H on the even bowls and the others on the odd ones, from left to right, and stop after E9. The
    threads of H12 and B4 merge for 34 pixels.
  - **56 threads, 390 wide.** Try A on the odd bowls, B on the even ones, C on the odd ones and so
    on, and stop after J4. The threads of I1 and C3 merge for 35 pixels.
- **How common.** Only games that follow a pattern had one: a checkerboard over the grid, or A to E
  on bowls 1 to 5 and then the other lids on the other bowls. None had one from 621 wide up.

### What was tried

All of it was on the released site, in Chromium.

- The first 17 tries of 24 games of twelve, against a separately written exact model. Every answer,
  count of pairs settled, number of orders, mark in the grid and range of sizes agreed. Numbers of
  orders up to 18 digits long came back unchanged in a comparison, after a reload.
- Some 17,000 diagrams of patterned and partly scattered games, with up to 72 threads and from 320
  to 1280 wide, were searched for merges. None was blank, or had a thread's ends the wrong way round.
- Each rival took over six scattered games. All finished, wasted no try, were marked as helped from
  the right try, and set no best score.
- Back in the browser's history, with and without its cache, a frozen tab, and another tab changing
  to four bowls while lid L was being carried. With storage blocked, the page says that it couldn't
  save, and its notebook works for that visit.
- Dragging by touch, the tones asked for on a miss, muting, Escape in dialogs and menus, a held
  Enter on Strike out, the order of Tab, and sorting "Try by try". Every control of a finished game
  has a name in the accessibility tree. A game of 1,075 tries opens, and strikes, in under a second.
- Seen, but not counted as bugs. In forced colors, the legends lose their swatches, and only bold
  type tells a tried square from a deduced one. With the browser's font at 24 pixels, a finished
  game scrolls sideways by 6 pixels at 320 wide. On a French keyboard, the 6 key without Shift types
  `-`, and so tries bowl 11.
- Not tried: other browsers, a real phone or screen reader, and listening to the sounds.
