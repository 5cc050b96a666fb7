# The Moss Ball Herd

This is a logic puzzle in a web page. Balls of moss creep over a glacier in a herd. Surveys in April,
July and October are laid over one another on a grid of hexagons, and you work out which dot became
which. The season from April to July is the *thaw*, and the one from July to October is the *frost*.

- **Link two dots** with a *track* by dragging from one to the other, by tapping both, or with the
  arrow keys and Enter. Tap a track, or both of its ends, to rub it out.
- **Set each season's compass** by picking the *wedge* between the herd's two directions, or let your
  tracks set it. Your tracks and the wedges that you pick are your *marks*.
- **Use the clues.** A number is a ball's size, and *pips* count the cells that it rolls next.
- **Put one season aside** to see the other more clearly. The dots that are left are *in play*.
- **Read the guidance,** which says what just happened or what to do next. Hint first shows where to
  look, or what's wrong, and makes the move if you press it again.

The five levels are Stroll, Ramble, Trek, Stampede and Tangle, and have 4 to 14 balls. Each herd has
a number and a link to share. The browser keeps your marks in a *notebook*, with an entry for each
herd.

## Running it

The page is written in Stet. It needs Node 22.15 or later to serve it, and Chromium to test it.

    stet run --watch                   # serves it at http://127.0.0.1:8080
    stet prove --thorough
    stet test --thorough --scripts
    stet release                       # writes the site to site/dist

Try Ramble 1, at <http://127.0.0.1:8080/?level=ramble&herd=1>. Here 1/2 means the top row's second
cell from the left. April's dots are pale green, July's are dark green and October's are orange.

1. Tap 1/2 and then 1/4. The guidance says "Linked: 2 cells east in the thaw."
2. The dot at 3/2 has one pip, so link it to its neighbor 2/2. Your tracks now go two ways, and the
   guidance says "Linked: 1 cell north-east in the thaw. That sets the compass."
3. Try to link 3/5 to 3/6. The guidance says "A ball never shrinks, so 11 cm can't become 9 cm."
4. Press Hint, which rings 1/5. Press Show me, and it draws the track from 3/5 to 1/5.

## The rules

A rule holds at all five levels unless it names some.

### Tracks

1. Each dot links to exactly one dot in the next survey.
2. In a season, a ball rolls one to three cells in a straight line, with no turn.
3. In a season, the whole herd keeps to two adjacent directions.
4. Tracks of one season never cross.
   - In the first four levels, they cross if they share any cell, even an end. So a track can't run
     over another dot from either end of its season.
   - In Tangle, they cross only if they share a start, share an end, share two or more cells, or
     both roll through the same cell. So a ball may roll over a dot.
5. A ball never shrinks, even across a survey in which it wasn't measured.
6. A ball with pips rolls exactly that many cells in the season that follows.

A track that breaks a rule is refused, with the reason. If a ball would shrink, a Tangle rings the
two measured dots, even if one is in the third survey, and the other levels ring the track's ends.
A herd is solved when every dot is linked and both compasses are set.

### Puzzles

7. A puzzle has one answer, which can be deduced without guessing.
8. In each season, at least half of the balls have a wrong dot nearer than the right one.

A level and a number always give the same puzzle. Numbers run from 1 to 999,999, and no two dots
share a cell. In the first four levels, each clue is a shortcut that rules out a false track which
fits the herd's directions. In a Tangle, which has 10 balls on Trek's grid, the clues decide:

9. It has three to eight clues, of both kinds. One dot's size is a clue, and so is one dot's pips.
10. Every clue is needed: with any one hidden, there's more than one answer.
11. With all clues hidden, each season can be linked in more than one way.
12. The seasons are tied together: if sizes were compared only between neighboring surveys, there
    would be more than one answer.
13. No two tracks of the answer share two or more cells, even if their seasons differ.

Every Tangle opens within a second. To keep its map plain, no track of the answer rolls over a dot
of the third survey, and no dot is under two of them. Your own tracks may do both.

### The compass

- A wedge that you or a hint has picked stays, whatever happens to the tracks.
- While a season's tracks go in two directions, they *hold* its compass at the wedge between them.
  That wedge looks and counts like a picked one, so the last track solves the herd. Pressing it
  changes nothing, and the guidance says that the tracks hold it there.
- A wedge that's only held refuses no track of its own accord, so a track that replaces another may
  turn the compass. It goes blank once the tracks no longer go in two directions.
- Picking a wedge rubs out the tracks that go against it.
- Only picked wedges are saved, so all of this holds after Undo, Redo or a reload, in another tab and
  in older games. One that was saved with every track drawn and a blank compass counts as solved.

### The guidance

- A dot has *one way to go* if the page would accept just one track from it without replacing another.
- Once there's a mark, the guidance turns to a season that starts with such a dot, unlinked, or else
  to one whose compass is blank, even if that season is put aside. If both would do, it takes the one
  that's showing, or the thaw. It asks for that season's compass if it's blank, and otherwise for
  such a dot.
- If neither season will do, it says that some tracks are missing, whether the marks are right or
  wrong. This advice never names a dot, and isn't counted as a hint.
- When a new track sets or turns a compass, the guidance ends "That sets the compass." It does so
  even for a season's last track, after which it would otherwise say what's left to do.

### Hints

- No hint asks for a compass that's set, or offers to clear one that the tracks hold. If that one is
  wrong then so is a track, and the hint is about a wrong track.
- In a Tangle, if the dot that a hint names would have another partner with the clues hidden and the
  marks as they are, the hint adds that the clues rule out the rest. It puts purple corners, and not
  a ring, round every dot whose clue rules out such a partner. A compass hint says nothing of clues.
- A herd counts each different hint that's pointed out just once, even after Undo, Clear, Start over
  or a reload, or in another tab. Two hints are the same if they'd draw or rub out the same track, or
  set or clear the same compass, whatever their reasons.
- The first release saved a count but not which hints it had counted, so any hint adds to that once.

### Damaged storage

- An entry that can't be read costs that herd alone, which opens as new. If a herd has two entries,
  it gets the last that can be read. If the whole text can't be read, a new notebook starts.
- In each case the guidance says that some saved marks couldn't be read, as the page opens or as an
  open page loses an entry. The next save, of a move or a hint, ends that.
- Without a word, a mark that breaks a rule is left out, an unreadable bookmark is forgotten, a
  negative count of hints is read as none, and a count that can go no higher stays as it is.

### The map

- In a phone's window of 390 by 664, the five levels, the whole map, the guidance, Hint and Undo are
  in view together. The rules beside the map are those of the open level.
- Every dot is drawn at one size, so that an unmeasured ball doesn't seem to shrink. A measured ball
  shows both its survey and its size. A dot that's pointed out shows in full, even if it's put aside.
- At any size of window, a track between neighbors shows that they're linked, and which way. No dot,
  clue, ring or compass arrow covers an arrowhead.
- A track that rolls over a dot plainly goes on: it's drawn over the moss and under any pips, or
  round the rim of a ball that has a size, and that dot's own tracks stay plain. In the first four
  levels, only a wrong track can do that, over a dot of the third survey.

### Touch and keys

- A tap on a ball that's in play, out to its rim, is on that dot, even under a track. Elsewhere on a
  track, it's on that track, even one that's a cell long. A finger counts where its middle lands,
  however wide it is.
- One finger taps and drags dots at any zoom, and doesn't scroll. Two zoom and move the page.
- Once a second finger is down, on the map or off it, nothing is picked, drawn, refused or rubbed out
  until all have lifted. A drag that had begun is called off, and a dot that was tapped stays picked.
- An arrow key goes to the nearest dot in play that lies its way, and favors one that's straight
  ahead. Where that would leave a dot out of reach, it goes along its row or to the next row instead.
  So the arrows lead from any dot in play to every other, whichever seasons show.
- A key that's held down acts once, apart from Undo, Redo and the arrows.

## What's proved

The proofs are about the game behind the page. The *board* is a herd's dots with your marks.

- **Marks** keep rules 2 to 6, and no ball splits or merges, whatever moves are made or restored from
  storage. A herd counts as solved exactly when every dot is linked, and it then keeps rules 1 to 6
  and has both compasses set.
- **A track** is accepted exactly when it keeps rules 2 to 6 beside the tracks that it doesn't
  replace, follows any picked wedge and, outside Tangle, has no dot in its way. So while your marks
  are right, a track of the answer is never refused. A refusal changes no mark, and its reason is
  true, down to the two dots between which a ball would shrink.
- **A new track** only replaces one that left the same dot or arrived at the same dot. Rubbing out a
  track takes just that one, and picking a wedge only rubs out the tracks that go against it.
- **A compass** shows its picked wedge, or else one exactly while its season's tracks go in two
  directions. No track goes against it.
- **A puzzle** has three dots for each ball, each on its own cell of the grid. Rules 7 to 13 are
  checked every time that one is set, and the setter tries layouts until one passes. It's proved that
  a puzzle which passes keeps them. Its one answer includes the compasses, and some step is forced
  from any right marks, made in any order.
- **There's a hint** until the herd is solved. It never calls a right mark wrong, and while any mark
  is wrong, it's about a wrong one. It never asks for a compass that's set, or offers to clear one
  that's held. Its reason is true of the board as it is now: its dot has just one partner, or the
  dots chosen for a compass hint leave just one wedge.
- **A hint's move** changes just what it names, is never refused, and never takes away a right mark
  or adds a wrong one. So hints lead from any position to the answer.
- **The search for a Tangle's clues** finds all that rule out a dot's other partners, and no others.
  It finds none exactly when hiding the clues would give the dot no new partner.
- **The guidance** chooses its season and its request as the rules say, so it only asks for a dot
  that's there or a compass that's blank. It's never shown the answer.
- **The open game** has its herd's dots and its level's rule for crossing, after any mix of moves,
  Undo, Redo, Back and other tabs' moves. Opening a herd, or taking in another tab's moves, leaves
  nothing to undo. A herd's level and number are read back as that herd.
- **The arrows** lead from each dot to every other, among any dots at all, since the page checks and
  mends its routes at each press. An arrow only moves its own way, and moves whenever a dot lies there.
- **A saved board** comes back the same, and so does a notebook that's turned into JSON. A board is
  only written under its own herd's name, other entries are left alone, and a solved herd stays
  solved. Marking older, finished games as solved changes nothing else.
- **The count of hints** goes up by one for a new hint, unless it can go no higher. A repeated hint
  or a saved move leaves it alone, and two hints count as one exactly when they'd make the same move.
- **Damage** to one entry doesn't change what another herd gets, once the text has been split into
  entries. Nothing in a notebook that has been read can crash the page as it restores a board, counts
  a hint or chooses the herd to open.

Unless it says so, a proof doesn't rule out a crash or a hang, and none rules out overflow in sums on
the dots' cells, which never come from storage. The proofs take on trust the rules as
[laws.stet](site/src/laws.stet) states them (rule 7 is on the type `Puzzle` in
[deduce.stet](site/src/deduce.stet)), the tables of directions, seasons and levels, and Stet's
libraries and model of pages. They also share a few short helpers with the code, such as `Wedge.has`
and `Marks.is_linked`, so a slip in one of those is left to the tests.

## What's only tested

- **The laws** say what the rules do. A brute-force search that shares nothing with them finds the
  same single answer for 100 puzzles of the first four levels, and bears out rules 7 to 13 for Tangles
  1 to 100 and 999,999. Two tracks share a cell exactly when their drawn lines touch.
- **The setter** finishes, gives each level its clues, makes each clue rule out a track, and keeps a
  Tangle's map plain. Every dot, clue and position is pinned for 103 herds of each level.
- **A Tangle's hint** searches for clues on its own dot, and speaks of them just when really hiding
  them would give it another partner. A hint's track never sets a compass.
- **Undo and Redo** match a plain list of boards. Two tabs that take random steps, with Back and
  reloads, match a plain model, and so does each herd's count of hints.
- **The page** saves each move, counts each hint that it points out, and hears of other tabs' moves.
  It keeps the open herd in its address and its link, and only lets a dot in play be picked.
- **Reading saved text** never crashes. It splits damaged text, notices a loss, finds the older games
  that are finished, and opens a game from the first release.
- **The arrows'** search for routes ends, is given the dots in play, and moves the focus.
- **All that the page draws and says** is only tested, and so is which move a tap, a drag or a key
  makes. That covers the example above, a press on a held wedge, full storage, the replay, and the
  fit on a phone held either way. The scripts in test/ try wide fingers, pinches and zoom on the built
  site, since a page test can't give a finger a width or keep a zoom.

Two things were judged by hand. Pictures showed that arrowheads and clues look plain. All 999,999
Tangles were set once, and the five slowest then opened in Chromium in 0.4 s or less.

## Limits

- Stet's pages are experimental. This one has only been tried in Chromium, and on no real phone.
- Outside Tangle, a puzzle seldom needs its clues, since the rules are so strict. Of 10,000 herds that
  were tried, 9,997 can be deduced without any.
- A Stroll may repeat another's dots, as Stroll 132 does those of Stroll 33.
- A phone on its side may need scrolling between Hint and its words.
- A browser that's killed may lose its last minute's moves.
- A browser has no lock on its storage, so if two tabs save within a few milliseconds, one move may
  be lost, even if they're on different herds.
- Clear and Start over don't ask first. Undo brings the marks back, but not after a reload or a
  visit to another herd.
- An older game that only lacked its compasses is checked against its puzzle each time that the page
  opens, until the next save. That takes about 40 ms for a Tangle.

## The code

Apart from the scripts in test/, it's all in site/src, where a file's styles and tests sit beside it.
The tests share helpers.tests and pages.tests.

| Part | Files |
|-|-|
| Rules | hex, survey, laws, rules, board |
| Solving | deduce, hints, clues, advice |
| Setting every level | setter, herd |
| Setting the first four | scatter, decoys |
| Setting Tangle | knots, tangles, ambiguity |
| State | game, play, address |
| Saving | notebook, hint_count, salvage, upgrade |
| Input | gestures, targets, keys, arrows |
| Drawing | plane, glacier, pieces, map, parade |
| Panels | app, guide, words, compass, tools, picker, legend, ending, help |

A herd that's scattered by chance can hardly ever be linked in two ways. So a Tangle is built round
two to four *knots*, each of three balls whose season can go either way, and is then given just
enough clues to rule out every wrong answer. Links and saved games name a puzzle by its level and
number, so don't change the setter's random draws.

The page uses Stet's look, icons, dialog, toasts, tooltips, shortcuts and extra/undo. It leaves out
extra/zoomable, whose drags and arrow keys the map needs for itself, so a pinch zooms the whole page.
It also leaves out widgets/list_keys, which moves along one axis where the dots are scattered over
two, and widgets/tabs, since the levels are links and the season switch filters one map. Lost marks
are told in the guidance and not a toast, so that the words stay until the player acts.
