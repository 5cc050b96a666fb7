# The Moss Ball Herd

A logic puzzle in a web page. Balls of moss creep over a glacier in a herd. Surveys in April, July
and October are laid over one another on a grid of hexagons, and you work out which dot became which.

- **Set each season's compass** by picking the wedge between the herd's two directions.
- **Link the dots** by dragging from one to another, by tapping both, or with the arrow keys and
  Enter. A track that breaks a rule is refused, with the reason. Tap a track to rub it out.
- **Hint** first shows where to look, or what's wrong. Press it again and it makes the move.
- There are four levels, of 4 to 14 balls. Each herd has a number and a link to share, and your
  marks are kept in the browser.

It's written in Stet, whose pages are experimental. It has only been tried in Chromium.

    stet run --watch                   # serves it at http://127.0.0.1:8080
    stet prove --thorough
    stet test --thorough --scripts     # needs Node 22.15 or later, and Chromium
    stet release                       # writes the site to site/dist

## The rules

[laws.stet](site/src/laws.stet) states them for the prover.

1. Each dot links to exactly one dot in the next survey.
2. In a season, a ball rolls one to three cells in a straight line.
3. In a season, the whole herd keeps to two adjacent directions.
4. Tracks of one season never cross.
5. A ball never shrinks, even across a survey in which it wasn't measured.
6. A ball with pips rolls exactly that many cells in the season that follows.

### Where the brief was open

- A ball doesn't turn within a season, and tracks cross if they share any cell, even an end. So a
  track can't run over another dot from either end of its season.
- Those two readings are strict enough that a patient player can do without the clues. So the clues
  are shortcuts: each is placed where it rules out a false track that fits the drift.
- Every dot is drawn at one size, so that an unmeasured ball doesn't seem to shrink.
- A herd is solved when every dot is linked and both compasses are set.

## What's proved

These hold for every call that returns.

- **The marks on a board keep rules 2 to 6,** and no ball splits or merges, whatever moves are made
  or restored from storage. A refused track changes nothing.
- **A board counts as solved exactly when it keeps all six rules** and has both compasses set.
- **While your marks are right, a track of the answer is never refused.**
- **Every puzzle has exactly one answer,** compasses included. The setter only proposes dots. They
  become a puzzle if a solver finishes them by steps that are each proved to be forced.
- **A hint's move is true.** It never calls a right mark wrong, never adds a wrong one, and never
  passes over a mistake.

One more rule is checked on every call of the setter, which tries again until it holds: in each
season, at least half of the balls have a wrong dot nearer than the right one. The counting behind
that is only tested.

## What's only tested

- The setter finishes, gives each level its dots and clues, and gives the same puzzle for the same
  number. Each clue rules out a track.
- Two tracks share a cell exactly when their drawn lines touch.
- Hints lead from any position to the answer, and the dots that they ring settle the compass.
- Everything that the page shows and does: the drawing, the wording, taps, drags, touch, keys, Undo,
  addresses, saving, two tabs at once, the replay, and the fit on a phone.

## The code

It's all in site/src, where a file's styles and tests sit beside it.

| Part | Files |
|-|-|
| Rules | hex, survey, laws, rules, board |
| Solving and setting | deduce, hints, herd, setter |
| State | play, gestures, address, notebook |
| Drawing | plane, glacier, pieces, map, parade |
| Panels | app, guide, words, compass, tools, picker, legend, ending, help |

Links and saved games name a puzzle by its level and number, so a change to the setter's random
draws changes everyone's puzzles. A test pins them.

The page uses Stet's look, icons, dialog, toasts, tooltips, shortcuts and extra/undo. It leaves out
extra/zoomable, whose drags and arrow keys the map needs for itself, and widgets/list_keys, which
moves along one axis where the dots are scattered over two. It also leaves out widgets/tabs, since
the levels are links and the season switch filters one map.
