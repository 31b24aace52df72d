# A Lid for Every Bowl

Twelve bowls and twelve lids shrank by different amounts in the kiln. You can only try a lid on a
bowl, and see it fall in, overhang or fit. The cupboard hasn't chosen the sizes, and answers as
awkwardly as it can. Get every lid on in the fewest tries.

- Click a lid and then a bowl, drag a lid to a bowl, or click a square of the grid. Or type a lid's
  letter and a bowl's number, with `0`, `-` and `=` for 10 to 12.
- A diagram and a grid show what you know so far. For a harder game, turn off Deduce. That
  hides only the grid's deduced marks: the diagram and Sort use deductions regardless.
- Tap a piece in the diagram, point at it, or reach it by Tab and the arrows, to single it out. The
  diagram gives its range of sizes in words, draws its band, and lights its threads.
- Afterward, wind back through the game to see what each try taught, and why a wasted one was.
  The slider stays at the top of the window as you scroll down to the chart or the diagram.
  Both keep still as you wind, since the words above them have room for their longest form.
- Play on from here begins a game that keeps the tries up to the one shown, and counts them.
  Strike out this try makes a finished game of all the others.
- The notebook keeps your finished games, to open again or compare with.
- Watch lets Quicksort or another rival take over. New game also has sets of four and eight.
- The browser keeps the latest game and your best scores. A game that a rival helped with sets none.
  All of its tabs show that one game, and a try in any of them carries it on. If two tries clash,
  one is dropped, and the tab where it was made says so.
- It also remembers Deduce and Sort, through reloads and new games. Both are on to begin with.
- In a high-contrast theme, the grid fills in the squares that were tried and makes the latest one
  round, as its legend then says. The other legends keep their swatches, and the scores their bars.

It's written in Stet, whose pages are experimental. It has been tried only in Chromium.

    stet run --watch    # serves it locally, and needs Node 22.15 or later
    stet prove --thorough && stet test --thorough --scripts
    stet release        # writes the site to site/dist

The checks on the second line fail if the site can't be published. Their scripts, in `test/`, build
it and release it in a copy of the project, and play both sites in Chromium. `slow/keeping_still.sh`
takes about 20 minutes, and is run by hand.

## Striking out a try

- Striking out the try shown makes a finished game of all the other tries, in the same order and
  with the same answers. It becomes the current game, shown at its end.
- If that leaves the same try twice running, it counts once.
- A try can't be struck out if it first put a lid on its bowl, if it's a rival's first, or if the
  cupboard would have answered a later try differently without it. Pressing the button then says
  why, and changes nothing. That holds even in a game that sets no score. It rules out most useful
  tries, such as all 65 of Quicksort's misses with twelve bowls, but a wasted try never changes a
  later answer.
- A game that had help still has it, from that same try of the rival's. In an old game, whose help
  counts from its first try, that's the one that has to stay.
- The new game goes into the notebook, and can set a best score, like any other.

## The notebook

- Each size of set has its own list, which is the same in every tab. Games are numbered from 1 as
  they're added, and no number is used twice. They're listed by fewest tries, and then by number.
- An entry says how many tries it took and wasted, whether it had help, and any game and try that it
  came from: "Try 5 of game 1" if it was played on, or "Game 1 without try 3".
- A game *had help* if a rival made any of its tries, kept ones included. So one that's played on
  from before a rival's first try can set a best score.
- A game with the same tries as an entry, in the same order, isn't added again. But if it had no
  help, that entry loses its mark of help.
- A list has room for 20. One more pushes out the oldest, but never the best, and never the entry
  that it came from. The best is the first listed without help, counting the newcomer. So a new best
  may push out the one that it beat, unless it came from that one. An entry that was spared may be
  pushed out by the next newcomer as usual.
- Reading the notebook doesn't disturb the game. Opening an entry makes it the current game, and
  asks first if that would lose an unfinished game's tries.
- A finished game can be compared with any other entry of its set, starting with the one that it
  came from. A chart draws the size orders that each had left, with each halving an equal step, and
  marks where they part. Words give both numbers at the try shown.
- A finished game that was saved before there was a notebook becomes its set's game 1. An old game
  that had help had it from its first try. Old best scores stand, even without an entry.

## Two tabs at once

- If two tabs are working out a try at the same time, the one that saves last is kept. Both end
  with that game. The other tab names the try that was dropped, and counts any that followed it, in
  a notice that stays until it's dismissed. The same try in both tabs counts once.
- A try or a new game in another tab takes the lid out of the hand, and stops a rival. If the player
  goes on to try that lid without picking it up again, the try is dropped, with the same notice.
- A tab that had missed a save catches up at its next try, and drops that try with the notice too.
- There's no notice for tries that go because the player has left their game for another.
- **The limit:** a tab remembers which tries were its own only while it's open. So if it's closed or
  reloaded before the other tab's save reaches it, a try can still be lost silently. The risk
  lasts as long as the other tab takes over its answer, which is usually under a second.

## What's proved

A *size order* gives each size to exactly one lid and one bowl. An answer is *possible* if some size
order that agrees with the earlier answers gives it, and *implied* if all of them do. A pair whose
answer is implied is *settled*. `site/src/rules/sizes.stet` defines these words for the claims.

These hold for every game of up to twelve pairs. They're about the game's rules, and not the page
that uses them. So it's only tested that a click or a key reaches the right rule, that the result is
drawn and worded rightly, and that it's saved and outlasts a reload. The number of size orders left,
and each piece's range of sizes, are only tested too.

1. **Every answer leaves a size order** that agrees with all the answers so far.
2. **No possible answer would settle fewer other pairs** than the one that the cupboard gives. It
   weighs every possible answer, and counts rightly the pairs that each would settle. A lid fits
   only if every possible miss would have settled more.
3. **A try is called wasted only if earlier answers implied it.** None is missed, either: every
   implied try is called wasted, unless it puts a lid on its bowl for the first time.
4. **Winding back gives what was known at that try:** the answers up to it and no others, and just
   the answers that those left possible.
5. **Working out a try's answer never crashes, and always ends,** short of running out of memory.
   Nothing says how soon. A try is refused only if the game is over or its set has no such pieces.
   Otherwise just that pair is tried, and the earlier tries stay as they were.
6. **The tries that are cited for a wasted one** came before it, and imply its answer by themselves.
   If just one is cited, it had the same pair and answer. The reason is "elimination" only if no
   chain of earlier answers leads from the smaller piece to the larger.
7. **The diagram's threads say all that the answers did.** Each is a miss that was seen. With the
   lids that sit on their bowls, they allow exactly the size orders that the answers do. It's only
   tested that a thread's smaller piece hangs to the left, or on a phone, above.
8. **A thread's route joins its own two pieces, and stays out of the box round any other.** It's
   only tested that the boxes match the pieces as drawn, that a route is always found, and that
   routes don't merge.
9. **Playing on from a try starts from exactly the game as it stood then,** with no trace of the
   later tries.
10. **A game is marked as helped exactly if a rival made one of its tries,** kept ones included, and
    a marked game sets no best score. It's only tested that the page reports who made each try, and
    that opening an entry brings back its mark.
11. **Adding a game to the notebook never edits another entry,** except that a repeat without help
    clears its entry's mark. A new game gets a higher number than any that's listed. It pushes one
    out only if the list is full, and that's the oldest apart from the best and the one that it came
    from, which always stays. An entry without help goes only if a better one stays. No two entries
    have the same tries, and the list is in order. It's only tested that each finished game is
    added, with its own tries, figures and origin.
12. **Striking out a try keeps the others' order and answers,** with one that's left twice running
    counted once. The answers are checked on every strike: the later tries are made again, and the
    strike is refused if one is answered differently. A first fit and a rival's first try are always
    refused, and there's no other reason to refuse. The new game is still finished, 1 to 4 hold of
    it, and any help begins at the same try. It's only tested that a wasted try never changes a
    later answer.

| Rules | Their claims, in `site/src/` |
|-|-|
| 1 to 5, and 9 | `rules/game.stet` |
| 6 | `rules/reasons.stet` |
| 7 | `rules/layout.stet` |
| 8 | `rules/routing.stet` |
| 10 | `rules/backstory.stet` and `saving.stet` |
| 11 | `rules/notebook.stet` |
| 12 | `rules/striking.stet` |

The proofs trust the definitions in `sizes.stet`, and for 6, what `chains.stet` counts as a step of
a chain. The code shares some of those, so a slip in one could get past the proofs. `stet prove` may
list `Knowledge.after` as assumed to return, but 5 proves that it does whenever a try calls it.

The cupboard also checks at run time each size order that its search proposes. That check is proved
never to refuse one.

## What's only tested

Two plain models share no logic with the search. One lists every order, for up to four pairs and one
case of five. The other counts orders without listing them. It follows generated games of six pairs,
and four full games of twelve from their 20th try on.

- The number of orders left, and the smallest and largest size that each piece might have, are
  compared with both models, and after winding back with a fresh search. Earlier in a game of
  twelve, the number is checked by arithmetic, and by each try's answers sharing it out.
- Of two misses that settle equally few pairs, the cupboard takes the one that leaves more orders.
  That's proved only by its own number of orders. The first model checks the whole choice, dead
  heats included, and so checks the definitions too.
- The words of each wasted try's reason are read back and checked against the first model, in
  generated games. That the shortest chain is cited has one example.
- The diagram's layout is read back in the same way, and has no overlaps and no overtaken threads.
- That the diagram can be read is measured in Chromium, at every point of four drawn games, in
  windows from 320 to 1920 wide. Each thread is followed a pixel at a time, to see what it touches
  and whether it merges. Many more games, both drawn and patterned, are checked by their
  coordinates, which also shows that each piece hangs at its size.
- Those four games read back the bands too. Every piece of one game is singled out by finger, mouse
  and keyboard, and the switches are followed through drawn steps in two tabs. Both tests check that
  the game doesn't change.
- That no try is lost is checked on drawn steps in three tabs, and on quick keys and clicks in the
  built site. That each try is either kept or reported is checked on drawn late saves, and by racing
  two real tabs from 0 to 0.3 seconds apart.
- The notebook is compared with a plain list. Drawn games, with rivals, reloads, playing on and
  opening, are followed in two tabs by a model that knows who made each try.
- Every try of drawn games of three and four is struck out, and compared with a new game of the
  others. Drawn strikes, with a rival's help, reloads and opening, are followed in two tabs.
- That the chart and the diagram keep still is measured at every try of a game of four and one of
  twelve. The windows are from 320 to 1920 wide and 500 to 1400 high, and the one that's watched
  begins at drawn places in the top half, sometimes in large type or just after a refused strike.
- With forced colors, light and dark, the pixels of every swatch, score's bar and mark in the grid
  are checked for contrast. That's in Chromium's emulation, and not a real high-contrast theme.
- The comparison's words are read back, and its chart is read off against its own labels.
- The built site is timed with an empty notebook and a full one. Sixty entries added about 15 ms to
  the page's opening and 20 ms to a game's last try, and nothing to any other try.
- The rivals' scores, how seldom they're lucky, saving, and all that the page shows have tests too.
  No test listens to the sounds.

## A crowded diagram

- No label is under 11.5 pixels, and no two pieces overlap once they've glided into place, except a
  lid on its own bowl. The diagram grows taller to make room, and never scrolls sideways.
- The pieces that have been tried are centered across the diagram, as a group.
- Pieces that would leave no gap for threads are staggered over several rows. On a phone, where
  sizes run downward, a shaded box joins the rows that hang at one size.
- A thread touches its own two pieces and no other, and bends round any that are in its way. A lid
  and the bowl that it sits on are one piece.
- Threads that share a piece may run together. Others may cross, but don't merge, which means
  staying within 2.5 pixels for a piece's width. **The limit is 70 threads in a window at least 390
  wide, and 60 threads from 320 to 389.** Past that two may have to merge, though they still touch
  no third piece.
- That limit is measured, and not proved. Some 400 games that follow a pattern over the grid gave
  68,000 diagrams of 40 to 76 threads. Two had a merge, among 66 and 68 threads, both in a window
  320 wide that had lost room to a scroll bar.
- A thread's smaller end is always to the left, or on a phone, above. On the way, it may double back
  a little to get round a piece.
- A piece's band runs from its smallest possible size to its largest. Some in between may be taken.

## Where the brief was silent

- A game ends when every lid has been put on its bowl, even if several size orders are left.
- Putting a lid on a bowl that it was sure to fit counts as a try, but isn't called wasted unless
  it had been on before. The same try made twice running counts once, and so does a double click.
- Choosing a new game drops a lid that's being carried, without trying it.
- A repeat doesn't make its entry any newer, or change where it came from.
- A game that has no origin, or whose origin has gone, is compared with none until one is chosen.
  One that repeats the entry that it was played on from starts with that entry's own origin.
- Opening an entry drops the lid in hand and stops a rival, even if it's then declined, as New game
  does. An entry that another tab pushes out during the question isn't opened. A tab that had missed
  a save catches up in place of playing on or striking out.
- A lid and the bowl that it sits on light the same threads. One piece is singled out at a time, by
  whichever of a finger, the pointer and the focus came last. A finger that scrolls doesn't end it.
- Between answers that settle equally few pairs, the cupboard takes a miss, and then the one that
  leaves more orders. A dead heat goes by a checkerboard over the grid. It uses no chance, so the
  same tries always get the same answers, and repeating a good game repeats its score.
- So a lid fits before it has to only when every miss would settle more. That's common once a lid
  has few bowls left, where a miss would usually give away a match anyway. A fit is *lucky* if it
  could have been refused without giving one away.
- A pair counts as settled only when one answer is left, so the cupboard ignores that a fit rules
  out every other match for its two pieces. The rivals get at most two lucky fits. A player who
  hunts them down has earned them, and can get seven, and finish in 49 tries to the best rival's 60.

## The code

`site/src/rules/` has no vars or views. Its search is exact, and runs as Wasm. Most answers take a
few hundredths of a second. After a dozen tries that share no piece, one took 0.4 seconds. A
reload replays the game, which took up to 3.5 seconds after two or three dozen scattered tries.
The search for the threads' routes is Wasm too, and adds a few thousandths of a second to most
tries, but up to a second or so with 70 threads on the narrowest phone. An entry keeps its wasted
count and its numbers of orders, so listing and comparing replay nothing. Opening one replays it,
from where it parts from the current game. Striking out a try replays the later ones, so it can take
as long as a reload, and winding back doesn't look ahead to whether it would be refused. `play.stet`
has the state, and `views/` draws it.

The page uses Stet's look, icons, menus, dialogs, tabs, toasts, tooltips, shortcuts, list keys and
data table. The chart is drawn by hand, since Stet has no part for one, and a plain select picks its
game. The page leaves the data table's grid, since the grid of pairs is a picture whose rows and
columns both glide into order, and has no records to edit. It leaves extra/sortable, since dropping
a lid reorders nothing, and extra/zoomable, since the diagram turns upright and grows taller to fit
a phone. A piece's sizes aren't a tooltip, which a finger can't bring up, and which would cover its
threads.
