# Reviews

## 2027-01-09, of 817263b

Two bugs, both in how a dot is picked. A place is written as row and cell, so 5/9 is row 5, cell 9.

### 1. A finger's tap on a dot can rub out another ball's track

- **Input.** Open Tangle 1 at 390 by 664, with a touch screen. Link 3/7 to 6/10, a track of the
  answer that rolls over the July dot 5/9. Tap that dot's moss, 7 pixels above its middle. The ball
  is 21 pixels wide. In a page test, that's
  `tab.finger_down(css(".dot[aria-label='July, row 5, cell 9'] .coat"), 10.5, 3.0)` and then
  `tab.finger_up()`.
- **Right answer.** 5/9 is picked, and the track stays. README.md says of a dot under a track that
  "a tap on it picks the dot", and a mouse does pick it, 6 or 8 pixels above its middle.
- **What it did.** No dot is picked, the guidance says "Track rubbed out.", and the track is gone.
  Undo brings it back, but not after a reload.
- **How often.** Of 81 points spread over that ball, 7 do it with a touch 2 pixels wide, and 14 with
  one 30 pixels wide. In Tangles 1 to 20, with all but one track drawn, the wider touch did it 6
  pixels left of the middle of 22 of the 122 dots that are under a track. It never did within 3
  pixels of a middle.
- **Also beside a track.** With all but one track drawn, a tap on a ball's rim can rub out a track
  that only passes by. In Stampede 1, a touch 20 pixels wide, 4 pixels right of the middle of 12/4
  and 7 above it, rubbed out 10/5 to 12/5.

This was Chromium's emulated touch screen, and not a real phone.

### 2. In some herds, the arrow keys can't reach a dot

- **Input.** Open Ramble 15, with both seasons showing. Try each of the four arrow keys from each dot.
- **Right answer.** Some way leads to every dot, since each has to be linked, and README.md says that
  dots can be linked "with the arrow keys and Enter". The help gives no other keys for it.
- **What it did.** No arrow from any dot leads to the July dots 2/3 or 4/7. The same goes for 5/2 in
  Stroll 140, 9/4 in Trek 20, 6/3 in Stampede 34 and 10/2 in Tangle 32. Tab reaches Ramble 15's two,
  and in all five herds the arrows reach every dot while just one season shows.
- **How often.** A model of the keys finds such a dot in 52 of 3,000 herds, at every level.

### What was tried, and held

All of it was on the built page, in Chromium.

- 102 random games across the five levels, with 10,666 steps, matched a model that was written from
  README.md. They mixed clicks, drags, wedges, Undo, Redo, Clear, hints, reloads and a second tab, and
  compared the tracks, the compasses, "That sets the compass.", each hint's reason and the count.
- 600 herds of each level, from its start, middle and end, each have one answer by a separate search,
  and keep rule 8. The Tangles keep rules 9, 10 and 13. The slowest herd opened in 0.7 s.
- A page that comes back by Back, or from being frozen, takes in the moves that it missed. Full or
  blocked storage is reported, and play goes on. Fourteen odd or damaged notebooks, twelve odd
  addresses and held keys did no harm.
- A tap within about 0.1 s of a quick drag can be lost. Chromium does that on a plain page too.

### For the owner

No gap needs a new decision. The owner has already settled the limits in README.md that can lose a
move, and its newest limit is mild: 100 older, finished Tangles made the page open in 1.6 s, and in
0.2 s after the next save.

## 2027-01-09, second review, of f8ca7ca

Three more bugs. The code hasn't changed since the review above, so its two are still open. Bugs 4
and 5 were seen with Chromium's emulated touch screen at 390 by 664, and not on a real phone.

### 3. In about half of the Tangles, the guidance sends the player to a dot that isn't there

- **Input.** Open Tangle 1, and draw these tracks of its answer: 2/3 to 5/6, 5/2 to 5/5, 5/4 to 8/5,
  6/7 to 6/8, 3/7 to 6/10, 10/1 to 10/2, and 5/7 to 5/9. Then press Escape, or reload.
- **Right answer.** Advice that can be followed without guessing. The April dots that are left, 5/3,
  6/2 and 7/2, each have two ways to go, and the page accepts all six tracks. Only the frost can
  settle them, as rule 12 intends, and Hint does turn to the frost here.
- **What it did.** It says "Link each April dot to its July dot. Start with one that has only one
  way to go." No dot has. It moves on to the frost once the thaw is all linked, even the wrong way:
  5/3 to 7/4, 6/2 to 6/4, and 7/2 to 9/2.
- **How often.** By a separate model, a player who starts with the thaw, as the guidance says, comes
  to such a stop in 109 of Tangles 1 to 200, such as 1, 2 and 7. In herds 1 to 200 of each other
  level, that never happens.

### 4. A pinch on the map can rub out a track, or draw one

- **Input.** In Ramble 1, link 6/5 to 3/6. Put one finger on the ice, 20 pixels left of 6/5 and 35
  below it, and then a second on 6/5. Spread them, as if to zoom in, until the second is on 3/6, and
  lift both.
- **Right answer.** No mark changes, whether or not the map zooms. A pinch is neither a drag nor a
  tap, and it's what a player will try when the balls are about 20 pixels wide.
- **What it did.** Nothing zooms, the guidance says "Track rubbed out.", and the track is gone, even
  after a reload.
- **How often.** Of 600 random pinches on Stampede 1 and Tangle 1, with three quarters of the tracks
  drawn, 10 rubbed out a track and 12 drew one. Another 98 were refused as tracks that break a rule.

### 5. A player who zooms in can be stuck on the map

- **Input.** Open Stampede 1. Spread two fingers on the guidance, to zoom in 2.4 times. Flick down
  from the guidance to bring the map into view, so that the page comes to rest with only the map
  showing. Three of ten speeds of flick did that, between 1,200 and 1,500 pixels a second.
- **Right answer.** The player can scroll on, or zoom out. style.css gives the rule: "A finger on the
  map can't scroll the page, so the map must never fill the window."
- **What it did.** Swipes from all four edges, a pinch and a double tap all leave the view where it
  is. The rest of the map, the guidance, Hint and Undo are out of reach. In two of the three, a
  reload and turning the phone didn't help either. Going to another herd's address did.

### What was tried, and held

- Herds 1 to 50,000 of each level were set by a native build. By a separate search, each has one
  answer and its level's clues, keeps rule 8 as the eye measures distance, and has no answer's track
  over a dot where README.md rules that out. The built page shows the same herds 1 to 100.
- Double presses on Start over and Next herd change no other mark. Quick taps on neighboring dots
  and quick presses on Hint, Undo and Following herd all count.
- Undo and Redo work from the keys after their button is disabled, and across Start over. The
  replay's slider, dark mode, forced colors and the longest title at 320 pixels wide were fine.
- Moves made while storage is full outlast a hint and a visit to another herd, and are saved by the
  first move after there's room. With 5,000 solved herds, the page opens in 0.6 s, and a move takes
  0.35 s or less. With the processor slowed four times, 60 Tangles each opened within 0.2 s.

### For the owner

- **Should a hint's words be in view on a large phone that's on its side?** At 844 by 390, 915 by 360
  and 932 by 430, scrolling to Hint takes the guidance out of sight. With a wrong compass, pressing
  Hint then only changes the button to "Show me", and the hint is counted. README.md promises the two
  together only at 390 by 664.
- **May Strolls repeat?** Stroll 132 has the same dots as Stroll 33, with other clues. Of the first
  1,000 Strolls, 15 repeat an earlier one's dots, and of the first 50,000, a third do. Changing that
  would change numbered puzzles.

## 2027-01-09, since those reviews

Bugs 1 to 5 are fixed. The owner answered both questions by making them limits, which README.md gives.
