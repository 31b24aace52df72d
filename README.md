# A Lid for Every Bowl

This web page is a puzzle for people who enjoy sorting. Twelve bowls and twelve lids shrank by
different amounts in the kiln, and each lid fits just one bowl. You can only try a lid on a bowl,
and see it fall in, overhang or fit. The cupboard hasn't chosen the sizes, and answers as awkwardly
as it can without contradicting itself. Your aim is to get every lid on in the fewest tries.
Afterward, the page shows which of your tries taught you nothing.

## Running it

The page is written in Stet, whose pages are experimental, and it needs Node 22.15 or later. Run
this in the project's folder, and open the address that it prints.

    stet run --watch

To publish it, run `stet release`, which writes the site to `site/dist`.

## A first game

Click **New game**, and choose **4 bowls**. Lids have letters and bowls have numbers. Type these
keys, and watch the count of *size orders*, which are the ways in which the sizes could still be
shared out. It starts at 576.

| You type | The page says | Size orders left |
|-|-|-|
| `a` `1` | Lid A falls into bowl 1 | 216 |
| `2` | Lid A falls into bowl 2 | 96 |
| `3` | Lid A fits bowl 3 | 48 |
| `b` `1` | Lid B falls into bowl 1 | 18 |
| `2` | Lid B fits bowl 2 | 8 |
| `c` `1` | Lid C fits bowl 1 | 4 |
| `d` `4` | Lid D fits bowl 4 | 4 |

The page now says "A lid on every bowl, in 7 tries" and "Not one was wasted." A game ends when every
lid has been put on its bowl, even if several size orders are left.

## Playing

A set has four, eight or twelve bowls. To make a try, click a lid and then a bowl, drag a lid to a
bowl, or click a square of the grid. On the keyboard, `0`, `-` and `=` stand for bowls 10 to 12. The
same try made twice running counts once, and so does a double click.

A try is *wasted* if the earlier answers implied its own. Putting a lid on a bowl that it was sure
to fit counts as a try, but isn't wasted unless the lid had been on before.

**The grid** shows what you know of each pair. For a harder game, turn off Deduce. That hides only
the grid's deduced marks, since the diagram and Sort use deductions regardless. In a high-contrast
theme, the squares that were tried are filled in and the latest is round, as the legend then says.
The other legends keep their swatches, and the scores keep their bars.

**The diagram** hangs the pieces by size, and ties them with a thread for each miss that still
matters. Tap a piece, point at it, or reach it by Tab and the arrows to single it out. The diagram
then lights its threads, which a lid shares with the bowl that it sits on. It also gives the piece's
smallest and largest possible size, in words and as a band, though some in between may be taken.
One piece is singled out at a time, by whichever of a finger, the pointer and the focus came last. A
finger that scrolls doesn't end that.

**Watch** lets Quicksort or another rival take over. A game *had help* if a rival made any of its
tries, including those that it kept from another game, and then it sets no best score.

**New game** asks first if it would lose an unfinished game's tries. Even if you decline, it stops a
rival, and drops a lid that you're holding or carrying without trying it.

### How the cupboard answers

A pair is *settled* once only one answer is left for it. The cupboard gives the answer that settles
the fewest other pairs. Between equals it takes a miss, and then the one that leaves more orders. A
dead heat goes by a checkerboard over the grid. It uses no chance, so the same tries always get the
same answers and the same score.

So a lid fits before it has to only when every miss would settle more, which is common once it has
few bowls left. Such a fit is *lucky* if it could have been refused without giving a match away. The
cupboard ignores that a fit rules out every other match for its two pieces, so lucky fits can be
hunted. The rivals get at most two, and the best of them takes 60 tries. A player can get seven and
finish in 49, or in 45 after striking tries out.

### After a game

**The slider** winds the game back, to show what each try taught and why a wasted one was wasted. It
stays at the top of the window as you scroll, and the chart and the diagram keep still as you wind.

**Play on from here** begins a game that keeps the tries up to the one shown, and counts them. If
you play on from before a rival's first try, the new game has had no help.

**Strike out this try** makes a finished game of all the other tries, in the same order and with the
same answers. A try that's left twice running counts once. The new game is shown at its end, and is
noted and scored like any other. Any help still begins at the same try of the rival's.

A try can't be struck out if it first put a lid on its bowl, if it's a rival's first, or if the
cupboard would have answered a later try differently without it. The button then says why and
changes nothing, even in a game that sets no score. That rules out most useful tries, such as all 65
of Quicksort's misses with twelve bowls, but a wasted try never changes a later answer.

### The notebook

- The notebook keeps your finished games, in a list for each size of set. Games are numbered from 1
  as they're added, and no number is used twice. They're listed by fewest tries, and then by number.
- An entry says how many tries it took and wasted, whether it had help, and where it came from. That
  reads "Try 5 of game 1" if it was played on, and "Game 1 without try 3" after a strike.
- A game with the same tries as an entry, in the same order, isn't added again. That entry gets no
  newer and keeps its origin, but it loses its mark of help if the repeat had none.
- A list has room for 20. One more pushes out the oldest, but never the best, and never the entry
  that it came from. The best is the first listed without help, counting the newcomer. So a new best
  may push out the one that it beat, and an entry that was spared may go the next time.
- Reading the notebook doesn't disturb the game. Opening an entry leaves the current game for it,
  just as New game would. It isn't opened if another tab pushes it out while you're being asked.
- A finished game can be compared with any other entry of its set. A chart draws the size orders
  that each had left, with each halving an equal step, and marks where they part. A sentence gives
  both numbers at the try shown.
- A game is first compared with the entry that it came from or, if it only repeats that entry, with
  that entry's own origin. If there's none, or it has gone, nothing is compared until you choose.

### Saving, and several tabs

The browser keeps the latest game, the notebook, your best scores, and the switches Deduce and Sort,
which are on to begin with. If its storage is full or blocked, the page says that it couldn't save,
and plays on with a notebook for that visit. A damaged save doesn't stop the page from opening.

Older saves still open. A finished game from before the notebook becomes its set's game 1, and old
best scores stand even without an entry. If an old game doesn't say where its help began, its first
try counts as the rival's first.

All of the browser's tabs show the same game and notebook, and a try in any of them carries it on.

- If two tabs are working out a try at once, both end with the game that's saved last. The other tab
  names its dropped try, and counts any that followed it, in a notice that stays until it's
  dismissed. The same try in both tabs counts once.
- A try or a new game in another tab takes the lid out of your hand, and stops a rival. If you go on
  to try that lid without picking it up again, the try is dropped, with the same notice.
- A tab that had missed a save catches up in place of its next try, which gets the notice too. It
  also catches up in place of playing on or striking out.
- There's no notice for tries that go because you've left their game for another.

## Limits

- The page has been tried only in Chromium, and never with a real phone, a screen reader or a real
  high-contrast theme. Nobody has checked its sounds by ear.
- A try can be lost without a notice if its tab is closed or reloaded before another tab's save
  reaches it. That risk lasts while the other tab works out its answer, usually under a second.
- Two tabs that strike out at the same instant can lose one strike without a notice.
- Most answers take a few hundredths of a second, but one can take about half a second after a dozen
  scattered tries. A reload replays the game, which can take 3.5 seconds. Striking out and opening
  an entry replay the tries that differ, so they can take as long.
- Threads that share a piece may run together. Others may cross, but don't *merge*, which means
  staying within 2.5 pixels for a piece's width. That holds up to 70 threads in a window at least
  390 wide, and up to 60 from 320 to 389, and is measured but not proved. Past that, two may merge.
  With 70 threads on the narrowest phone, a try can take a second or so to draw.
- With the browser's font at 24 pixels, a finished game can scroll sideways in a window 320 wide.
- On a French keyboard, the 6 key without Shift types `-`, and so tries bowl 11.

## What's proved

A *size order* gives each size to exactly one lid and one bowl. An answer is *possible* if some size
order that agrees with the earlier answers gives it, and *implied* if all of them do.

These hold for every game of up to twelve pairs. They're about the game's rules, and not the page
that uses them.

1. **Every answer leaves a size order** that agrees with all the answers so far.
2. **No possible answer would settle fewer other pairs** than the one that the cupboard gives. It
   weighs every possible answer, and counts rightly the pairs that each would settle. A lid fits
   only if every possible miss would have settled more.
3. **A try is called wasted only if earlier answers implied it.** None is missed, either: every
   implied try is called wasted, unless it puts a lid on its bowl for the first time.
4. **Winding back gives what was known at that try:** the answers up to it and no others, and just
   the answers that those left possible.
5. **Working out a try's answer never crashes, and always ends,** short of running out of memory.
   Nothing says how soon. A try is refused only if the game is over or its set has no such pieces.
   Otherwise just that pair is tried, and the earlier tries stay as they were.
6. **The tries that are cited for a wasted one** came before it, and imply its answer by themselves.
   If just one is cited, it had the same pair and answer. The reason is "elimination" only if no
   chain of earlier answers leads from the smaller piece to the larger.
7. **The diagram's threads say all that the answers did.** Each is a miss that was seen. With the
   lids that sit on their bowls, they allow exactly the size orders that the answers do. It's only
   tested that a thread's smaller piece hangs to the left, or on a phone, above.
8. **A thread's route joins its own two pieces, and stays out of the box round any other.** It's
   only tested that the boxes match the pieces as drawn, that a route is always found, and that
   routes don't merge.
9. **Playing on from a try starts from exactly the game as it stood then,** with no trace of the
   later tries.
10. **A game is marked as helped exactly if a rival made one of its tries,** kept ones included, and
    a marked game sets no best score. It's only tested that the page reports who made each try, and
    that opening an entry brings back its mark.
11. **Adding a game to the notebook never edits another entry,** except that a repeat without help
    clears its entry's mark. A new game gets a higher number than any that's listed. It pushes one
    out only if the list is full, and that's the oldest apart from the best and the one that it came
    from, which always stays. An entry without help goes only if a better one stays. No two entries
    have the same tries, and the list is in order. It's only tested that each finished game is
    added, with its own tries, figures and origin.
12. **Striking out a try keeps the others' order and answers,** with one that's left twice running
    counted once. The answers are checked on every strike: the later tries are made again, and the
    strike is refused if one is answered differently. A first fit and a rival's first try are always
    refused, and there's no other reason to refuse. The new game is still finished, 1 to 4 hold of
    it, and any help begins at the same try. It's only tested that a wasted try never changes a
    later answer.

| Rules | Their claims, in `site/src/` |
|-|-|
| 1 to 5, and 9 | `rules/game.stet` |
| 6 | `rules/reasons.stet` |
| 7 | `rules/layout.stet` |
| 8 | `rules/routing.stet` |
| 10 | `rules/backstory.stet` and `saving.stet` |
| 11 | `rules/notebook.stet` |
| 12 | `rules/striking.stet` |

The proofs trust the definitions in `sizes.stet`, and for 6, what `chains.stet` counts as a step of
a chain. The code shares some of those, so a slip in one could get past the proofs. `stet prove` may
list `Knowledge.after` as assumed to return, but 5 proves that it does whenever a try calls it.

The cupboard also checks at run time each size order that its search proposes. That check is proved
never to refuse one.

## What's only tested

- **The page itself is only tested.** Its tests check that a click or a key reaches the right rule,
  that the result is drawn and worded rightly, and that it's saved and outlasts a reload. They also
  cover the rivals' scores and luck, singling out, the switches, the comparison, forced colors, and
  that the chart and the diagram keep still.
- **The number of orders left, and each piece's range of sizes,** are compared with two plain models
  that share no logic with the search. One lists every order of a small set. The other counts them,
  for six pairs and for twelve from the 20th try on. Earlier counts are checked by arithmetic.
- **Of two misses that tie, the cupboard takes the one that leaves more orders.** That's proved only
  by its own count. The first model checks the whole choice, and so checks the definitions too.
- **A wasted try's reason** is read back from its words and checked against the first model. That
  the shortest chain is cited has one example.
- **Each try is kept or reported,** whatever several tabs do, within the limits above. That's tested
  on generated steps, and by racing two real tabs.
- **The notebook and striking out** are compared with plain models, through generated games in two
  tabs.
- **The diagram can be read** in windows from 320 to 1920 wide.
  - No label is under 11.5 pixels. No two pieces overlap once they've glided into place, except a
    lid on its own bowl. The diagram grows taller to make room, and never scrolls sideways.
  - Each piece that has been tried hangs at its size, and they're centered as a group. Pieces that
    would leave no gap for threads are staggered over several rows. On a phone, where sizes run
    downward, a shaded box joins the rows that hang at one size.
  - A thread goes once others have overtaken it. However many there are, each touches only its own
    two pieces, counting a lid on its bowl as one. It may double back a little to get round another.

## Working on it

This line proves the claims and runs the tests, and fails if the site can't be published.

    stet prove --thorough && stet test --thorough --scripts

Its scripts, in `test/`, play the built site and a released copy in Chromium.
`slow/keeping_still.sh` takes about 20 minutes, and is run by hand.

| In `site/src/` | What's there |
|-|-|
| `rules/` | The rules, with no vars or views. The searches for orders and for routes run as Wasm. |
| `rules/proofs/` | The longer proofs, none of which is built. |
| `play.stet` | The player's moves. Start reading here. |
| `current`, `hand`, `winding`, `refusals`, `watching`, `clashes` | One part of the state each. |
| `saving.stet` | What the browser stores. |
| `views/` | What the page draws. |

Tests are in `.tests` files that are named for their subjects. The steps that they share are in
`steps`, `stored_games`, `rules/notation` and `views/diagram_steps`, and the scripts' in `test/lib/`.

The page uses Stet's look, icons, widgets and data table. Stet has no chart, so that's drawn by
hand, with a plain select. The page leaves out the data table's grid and extra/sortable, since
nothing is edited or reordered, and extra/zoomable, since the diagram fits a phone. A piece's sizes
aren't a tooltip, which a finger can't bring up.
