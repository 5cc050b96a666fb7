# The Moss Ball Herd

A logic puzzle in a web page. Balls of moss creep over a glacier in a herd. Surveys in April, July
and October are laid over one another on a grid of hexagons, and you work out which dot became which.

- **Set each season's compass** by picking the wedge between the herd's two directions, or let your
  tracks set it, which they do once they go in two directions.
- **Link the dots** by dragging from one to another, by tapping both, or with the arrow keys and
  Enter. A track that breaks a rule is refused, with the reason. Tap a track, or both of its ends,
  to rub it out.
- **Hint** first shows where to look, or what's wrong. Press it again and it makes the move.
- A key that's held down acts once, apart from Undo, Redo and the arrows.
- There are five levels, of 4 to 14 balls. In Stroll, Ramble, Trek and Stampede, a season's tracks
  never touch. In **Tangle** they may, and the clues decide.
- Each herd has a number and a link to share, and your marks are kept in the browser.

It's written in Stet, whose pages are experimental. It has only been tried in Chromium.

    stet run --watch                   # serves it at http://127.0.0.1:8080
    stet prove --thorough
    stet test --thorough --scripts     # needs Node 22.15 or later, and Chromium
    stet release                       # writes the site to site/dist

## Limits

These are about all five levels, except where they name some.

- Outside Tangle, a puzzle seldom needs its clues: 9,997 of 10,000 herds that were tried can be
  deduced without any. Those levels keep their puzzles, since links and saved games depend on them.
- A Stroll may repeat another's dots, as Stroll 132 does those of Stroll 33.
- A phone on its side may need scrolling between Hint and its words.
- A browser that's killed may lose its last minute's moves.
- A browser has no lock on its storage, so if two tabs save within a few milliseconds, one move may
  be lost, even if they're on different herds.
- Clear and Start over don't ask first. Undo brings the marks back, but not after a reload or a
  visit to another herd.
- An older game that only lacked its compasses is checked against its puzzle each time that the page
  opens, until the next save. That takes about 40 ms for a Tangle.

## The rules

Rules 1 to 8 are about all five levels, and so is the rest of this section, except where it names
some. [laws.stet](site/src/laws.stet) states them for the prover, apart from rule 7, which is on the
type `Puzzle` in [deduce.stet](site/src/deduce.stet).

1. Each dot links to exactly one dot in the next survey.
2. In a season, a ball rolls one to three cells in a straight line.
3. In a season, the whole herd keeps to two adjacent directions.
4. Tracks of one season never cross, by their own level's rule.
   - In the first four levels, they cross if they share any cell, even an end. So a track can't run
     over another dot from either end of its season.
   - In Tangle, they cross only if they share a start, share an end, share two or more cells, or
     both roll through the same cell. So a ball may roll over a cell where another starts or stops,
     and a dot is never in the way.
5. A ball never shrinks, even across a survey in which it wasn't measured.
6. A ball with pips rolls exactly that many cells in the season that follows.

And the setter owes the player two things:

7. A puzzle has one answer, which can be deduced without guessing.
8. In each season, at least half of the balls have a wrong dot nearer than the right one.

### The compass

- While a season's tracks go in two directions, its compass is set to the wedge between them, and is
  never blank. It looks and counts like a picked one, so the last track solves the herd.
- Such a compass refuses no track of its own accord, so a track that replaces another may turn it.
  It goes blank once the tracks no longer go in two directions.
- A wedge that was picked, by the player or by a hint, stays whatever happens to the tracks.
- While the tracks go in two directions, picking the lit wedge changes nothing, and the guidance
  says that they hold it there. Picking another rubs out the tracks that go against it.
- When a new track sets or turns a compass, the guidance ends "That sets the compass." It does so
  even for a season's last track, after which it would otherwise say what's left to do.
- No hint asks for a compass that's set, or offers to clear one that the tracks hold. If that one is
  wrong then so is a track, and the hint is about a wrong track.
- Only picked wedges are saved, so all of this holds after Undo, Redo or a reload, in another tab and
  for older games. One that was saved with every track drawn and a blank compass counts as solved.

### The guidance

- A dot has *one way to go* if the page would accept just one track from it without replacing another.
- Once there's a mark, the guidance turns to a season that starts with such a dot, unlinked, or else
  to one whose compass is blank, even if that season is put aside. If both would do, it's the one
  that's showing, or the thaw. It asks for that season's compass if it's blank, and otherwise for
  such a dot.
- If neither season will do, it says that some tracks are missing, whether the marks are right or wrong.
- Advice names no dot, and isn't counted as a hint.

### Tangle

A Tangle has 10 balls on Trek's grid, with no two dots on a cell. The setter also owes these:

9. It has three to eight clues, of both kinds. One dot's size is a clue, and so is one dot's pips.
10. Every clue is needed: with any one hidden, there's more than one answer.
11. With all clues hidden, each season can be linked in more than one way.
12. The seasons are tied together: if sizes were compared only between neighboring surveys, there
    would be more than one answer.
13. No two tracks of the answer share two or more cells, even if their seasons differ.

To keep the map plain, no track of the answer rolls over a dot of the third survey, and no dot is
under two of them. The player's own tracks may do both.

Tangles are numbered 1 to 999,999, and each opens within a second. Only in a Tangle:

- If the dot that a hint names would have another partner with the clues hidden and the marks as
  they are, the hint adds that the clues rule out the rest. It puts purple corners, and not a ring,
  round every dot whose clue rules out such a partner. It's the same hint for the count. A compass
  hint names no one dot, and says nothing of clues.
- When a track is refused because a ball would shrink, the two measured dots are ringed, even if one
  is in the third survey. The other levels ring the track's own ends.

### Where the brief was open

- A ball doesn't turn within a season.
- In the first four levels, that and their rule for crossing are so strict that the clues are almost
  never needed. So there they're shortcuts: each is placed where it rules out a false track that
  fits the drift.
- Every dot is drawn at one size, so that an unmeasured ball doesn't seem to shrink.
- A herd is solved when every dot is linked and both compasses are set, by picks or by tracks.

### The count of hints

- It's the number of different hints that have been pointed out for the herd. Two are the same if
  they'd draw the same track, rub out the same track, set the same compass or clear the same compass.
- A hint is never counted twice, even after Undo, Clear, Start over or a reload, or in another tab.
- The first release saved a count but not which hints it had counted, so any hint adds to that once.

### Damaged storage

- An entry that can't be read costs that herd alone, which opens as new. If a herd has two entries,
  it gets the last that can be read. If the whole text can't be read, a new notebook starts.
- In each case the guidance says that some saved marks couldn't be read, as the page opens or as an
  open page loses an entry. The next save, of a move or a hint, ends that.
- Without a word, a mark that breaks a rule is left out, an unreadable bookmark is forgotten, a
  negative count of hints is read as none, and a count that can go no higher stays as it is.

### On the map

- In a phone's window of 390 by 664, the five levels, the whole map, the guidance, Hint and Undo are
  in view together.
- At any size of window, a track between neighbors shows that they're linked, and which way. No dot,
  clue, ring or compass arrow covers an arrowhead.
- A measured ball shows both its survey and its size.
- A track that rolls over a dot plainly goes on: it's drawn over the moss and under any pips, or
  round the rim of a ball that has a size. That dot's own tracks stay plain, and a tap on it picks
  the dot. In the first four levels, only a wrong track can do that, over a dot of the third survey.
- A finger counts where its middle lands, however wide it is. On a ball that's in play, out to its
  rim, it's on that dot. Elsewhere on a track, it's on that track, even one that's a cell long.
- Two fingers zoom and move the page, as they do off the map. One finger taps and drags dots at any
  zoom, and doesn't scroll.
- Once a second finger is down, on the map or off it, nothing is picked, drawn, refused or rubbed
  out until all have lifted. A drag that had begun is called off, and a dot that was tapped stays picked.
- An arrow key goes to the nearest dot in play that lies its way, and favors one that's straight
  ahead. Where that would leave a dot out of reach, an arrow goes along its row or to the next row
  instead. So the arrows lead from any dot in play to every other, whichever seasons show.
- A dot that's pointed out shows in full, even if its survey has been put aside.
- The rules beside the map are those of the open level.

## What's proved

The proofs are about the game behind the page. What the page draws and says, and which move a tap, a
drag or a key makes, are only tested.

Here your *marks* are your tracks and the wedges that you've picked, and the *board* is a herd's dots
with those marks. The *notebook* is what the browser keeps, with an entry for each herd.

**The board**

- Your marks keep rules 2 to 6, and no ball splits or merges, whatever moves are made or restored
  from storage. So no two tracks ever cross, by their level's rule.
- A herd counts as solved exactly when every dot is linked. It then keeps rules 1 to 6, and both
  compasses are set.
- A compass is never blank while its season's tracks go in two directions, and no track goes against
  it. A picked wedge always shows, and an unpicked one shows only while the tracks go in two
  directions. That pressing the lit wedge then changes nothing is only tested.
- A track is accepted exactly when it keeps rules 2 to 6 beside the tracks that it doesn't replace,
  follows any picked wedge and, outside Tangle, has no dot in its way. It needn't be in the answer.
  While your marks are right, a track of the answer is never refused.
- A refused track changes no mark, and the reason for refusing it is true, down to the two dots
  between which a ball would shrink.

**Puzzles**

- Every puzzle has exactly one answer, compasses included. From any right marks, made in any order,
  some step is forced, so nobody has to guess. A solver checks this each time that a puzzle is set,
  and the setter tries layouts until one passes. That it always finds one is only tested.
- A puzzle has three dots for each of its level's balls, all on the grid, and no two on one cell.

**Hints**

- There's a hint until the herd is solved. It never calls a right mark wrong, and while any mark is
  wrong, it's about a wrong one. It never asks for a compass that's set, or offers to clear one that
  the tracks hold.
- Its reason is true, given your marks: the dot that it names has just one partner, or the dots
  chosen for a compass hint leave just one wedge.
- In a Tangle, the search for the clues that rule out a dot's other partners finds all of those and
  no others. It finds none exactly when hiding the clues would give the dot no new partner. That a
  hint runs this search on its own dot is only tested.
- Its move changes just the track or the wedge that it names, and is never refused. It never takes
  away a right mark or adds a wrong one, so hints lead from any position to the answer, at every level.
- A hint that's waiting for "Show me" is true of the board as it is now.

**The guidance**

- It only asks for a dot with one way to go when the season that it names starts with an unlinked
  one, and only asks for a compass that's blank. It chooses the season as "The guidance" says above,
  and is never shown the answer. Putting that choice into words is only tested.

**The open game**

- The board always has the open herd's dots and its level's rule for crossing, after any mix of
  moves, Undo, Redo, Back and other tabs' moves. Opening a herd, or taking in another tab's moves,
  leaves nothing to undo. That Undo brings back the right marks, that the page hears of another tab's
  moves, and that the open herd is the one in the address, are only tested.
- A new track only replaces one that left the same dot or arrived at the same dot. Rubbing out a
  track takes just that one, and picking a wedge only rubs out the tracks that go against it.
- A herd's level and number are read back as that herd. Putting them into a link, and getting them
  out of it, are only tested.

**The arrow keys**

- Among any dots at all, the arrows lead from each to every other. An arrow only moves in its own
  direction, and moves whenever a dot lies that way. The page checks its routes at each press, and
  mends them until they lead everywhere. That this comes to an end, and that the page hands it the
  dots in play and moves the focus, are only tested.

**Saving**

- A board that's written in the notebook comes back the same, and so does a notebook that's turned
  into JSON. A board is only written under its own herd's name, and other herds' entries are left
  alone. A herd that was solved stays solved. That the page saves after each move is only tested.
- Marking older, finished games as solved, which the page does as it reads the notebook, changes
  nothing else in it. Finding which games those are is only tested.
- Counting a new hint adds one, unless the count can go no higher. Counting one again changes
  nothing, and saving a move leaves the count alone. Two hints count as one exactly when they'd make
  the same move. That the page counts each hint that it points out is only tested.
- Once a damaged notebook has been split into entries, each herd gets what its own entry says,
  whatever is in the others. Splitting it, and noticing a loss, are only tested.
- Once a notebook has been read, nothing in it can crash the page as it restores a board, counts a
  hint or chooses the herd to open. That reading it never crashes is only tested.

Unless a rule says so, its proof doesn't rule out a crash or a hang, and none rules out overflow in
sums on the dots' cells, which never come from storage. The proofs take on trust the rules as
laws.stet states them, the tables of directions, seasons and levels, Stet's own libraries, and its
model of pages. They also share a few short helpers with the code, such as `Drift.has` and
`Marks.is_linked`, so a slip in one of those is left to the tests.

## What's checked at run time

Rule 8 is checked on every call of the setter, which tries again until it holds. The counting in
that check is proved to match the law.

Rules 9 to 13 are checked in the same way for every Tangle, and it's proved that a puzzle that
passes keeps them. For rules 10 to 12, a search proposes two ways to link the dots, and a board has
to accept both. For rule 12, that's two ways to link one season with every clue showing.

## What's only tested

- The setter finishes and gives each level its clues, and each clue rules out a track. It keeps a
  Tangle's answer plain on the map.
- The numbered puzzles don't change: every dot, clue and position is pinned for 103 herds of each
  level. A game saved by the first release still opens.
- The laws say what the brief does. For 100 puzzles of the first four levels, a brute-force search
  that shares no rule with them finds the same single answer. For Tangles 1 to 100 and 999,999, it
  bears out rules 7 to 13. Two tracks share a cell exactly when their drawn lines touch.
- A Tangle opens within a second. That was measured by hand, and no test times it. All 999,999 were
  set once, and the five slowest then opened in Chromium in 0.4 s or less, though not on a phone.
- A hint's track never sets a compass, so its words needn't say so.
- A Tangle's hint speaks of clues just when really hiding them would give its dot another partner.
- Undo and Redo match a plain list of boards, and two tabs that take random steps, with Back and
  reloads, match a plain model. So does each herd's count of hints.
- The open herd is the one in the address, the notebook holds the board that's showing, and a picked
  dot is in play. These are tested claims, which page tests check as they go.
- Everything that the page shows and does: the drawing, the wording, taps, drags, touch, keys,
  addresses, storage that's full or damaged, the replay, and the fit on a phone held either way.
  Tests measure where arrowheads and clues lie, but how plain they look was judged from pictures.
- Wide fingers, pinches and zoom. A page test can't give a finger a width or keep a zoom, so the
  scripts in test/ drive the built site on Chromium's emulated phone. No real phone has been tried.

## The code

Apart from those scripts, it's all in site/src, where a file's styles and tests sit beside it.

| Part | Files |
|-|-|
| Rules | hex, survey, laws, rules, board |
| Solving and setting | deduce, ambiguity, hints, advice, clues, herd, knots, tangles, setter |
| State | game, play, gestures, arrows, address, notebook |
| Drawing | plane, glacier, pieces, map, parade |
| Panels | app, guide, words, compass, tools, picker, legend, ending, help |

A herd that's scattered by chance can hardly ever be linked in two ways. So a Tangle is built round
two to four *knots*, each of three balls whose season can go either way, and is then given just
enough clues to rule out every wrong answer.

Links and saved games name a puzzle by its level and number, so a change to the setter's random
draws changes everyone's puzzles. A test pins them.

The page uses Stet's look, icons, dialog, toasts, tooltips, shortcuts and extra/undo. It leaves out
extra/zoomable, whose drags and arrow keys the map needs for itself, so a pinch zooms the whole page.
It also leaves out widgets/list_keys, which moves along one axis where the dots are scattered over
two, and widgets/tabs, since the levels are links and the season switch filters one map. Lost marks
are told in the guidance and not a toast, so that the words stay until the player acts.
