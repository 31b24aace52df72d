# A Lid for Every Bowl

Twelve bowls and twelve lids shrank by different amounts in the kiln. You can only try a lid on a
bowl, and see it fall in, overhang or fit. The cupboard hasn't chosen the sizes, and answers as
awkwardly as it can. Get every lid on in the fewest tries.

- Click a lid and then a bowl, drag a lid to a bowl, or click a square of the grid. Or type a lid's
  letter and a bowl's number, with `0`, `-` and `=` for 10 to 12.
- A diagram and a grid show what you know so far. For a harder game, turn off Deduce.
- Afterward, wind back through the game to see what each try taught, and why a wasted one was.
- Watch lets Quicksort or another rival take over. New game also has sets of four and eight.
- The browser keeps the latest game and your best scores. A game that a rival helped with sets none.

It's written in Stet, whose pages are experimental. It has been tried only in Chromium.

    stet run --watch    # serves it locally, and needs Node 22.15 or later
    stet prove --thorough && stet test --thorough --scripts
    stet release        # writes the site to site/dist

## The rules, which are proved

A *size order* gives each size to exactly one lid and one bowl. These hold for every game of up to
twelve pairs, and their claims are in `site/src/rules/game.stet` and `knowledge.stet`.

1. **Every answer leaves a size order** that agrees with all the answers so far. The cupboard holds
   one, and checks any other that its search proposes. It always has an answer that it can verify.
2. **No answer that the cupboard can verify would settle fewer other pairs** than the one it gives.
   That's by its own count, in which a pair is settled when its search leaves it one answer.
3. **A try is called wasted only if earlier answers implied it,** which means that every size order
   that agrees with them gives the same answer. The proof goes down through the search, which never
   rules out an answer that some order would give.

The proofs are about calls that return. That a try never panics or hangs is only tested.

## What's only tested

These are compared with a model that lists every order, on generated games of up to four pairs:

- The cupboard can verify every possible answer, and its count of settled pairs is right.
- Every implied answer is noticed, so no wasted try is missed.
- The number of orders left, and the sizes that each piece might have.

For twelve pairs, the number of orders is checked by arithmetic and through whole games. The
tie-breaks, the rivals' scores, the explanations, the diagram's layout, saving, and all that the
page shows have tests too. No test listens to the sounds.

## Where the brief was silent

- A game ends when every lid has been put on its bowl, even if several size orders are left.
- Putting a lid on a bowl that it was sure to fit counts as a try, but isn't called wasted unless
  it had been on before. The same try made twice running counts once.
- Between answers that settle equally few pairs, the cupboard takes a miss, and then the one that
  leaves more orders. It uses no chance, so the same tries always get the same answers.
- So a lid fits before it has to only when every miss would settle more. That's common once a lid
  has few bowls left, where a miss would usually give away a match anyway. A fit that could have
  been refused without giving one away is rare, at no more than two in any rival's game.

## The code

`site/src/rules/` has no vars or views. Its search is exact, and runs as Wasm. Most answers take a
few hundredths of a second. After a dozen tries that share no piece, one took 0.4 seconds, and a
reload, which replays the game, took 1.4. `play.stet` has the state, and `views/` draws it.

The page uses Stet's look, icons, menus, dialogs, tooltips, shortcuts, list keys and data table. It
leaves the data table's grid, since the grid of pairs is a picture whose rows and columns both glide
into order, and has no records to edit. It leaves extra/sortable, since dropping a lid reorders
nothing, and extra/zoomable, since the diagram turns upright to fit a phone.
