# Reviews

## 2027-01-09, of 817263b

Two bugs, both in how a dot is picked. A place is written as row and cell, so 5/9 is row 5, cell 9.

### 1. A finger's tap on a dot can rub out another ball's track

- **Input.** Open Tangle 1 at 390 by 664, with a touch screen. Link 3/7 to 6/10, a track of the
  answer that rolls over the July dot 5/9. Tap that dot's moss, 7 pixels above its middle. The ball
  is 21 pixels wide. In a page test, that's
  `tab.finger_down(css(".dot[aria-label='July, row 5, cell 9'] .coat"), 10.5, 3.0)` and then
  `tab.finger_up()`.
- **Right answer.** 5/9 is picked, and the track stays. README.md says of a dot under a track that
  "a tap on it picks the dot", and a mouse does pick it, 6 or 8 pixels above its middle.
- **What it did.** No dot is picked, the guidance says "Track rubbed out.", and the track is gone.
  Undo brings it back, but not after a reload.
- **How often.** Of 81 points spread over that ball, 7 do it with a touch 2 pixels wide, and 14 with
  one 30 pixels wide. In Tangles 1 to 20, with all but one track drawn, the wider touch did it 6
  pixels left of the middle of 22 of the 122 dots that are under a track. It never did within 3
  pixels of a middle.
- **Also beside a track.** With all but one track drawn, a tap on a ball's rim can rub out a track
  that only passes by. In Stampede 1, a touch 20 pixels wide, 4 pixels right of the middle of 12/4
  and 7 above it, rubbed out 10/5 to 12/5.

This was Chromium's emulated touch screen, and not a real phone.

### 2. In some herds, the arrow keys can't reach a dot

- **Input.** Open Ramble 15, with both seasons showing. Try each of the four arrow keys from each dot.
- **Right answer.** Some way leads to every dot, since each has to be linked, and README.md says that
  dots can be linked "with the arrow keys and Enter". The help gives no other keys for it.
- **What it did.** No arrow from any dot leads to the July dots 2/3 or 4/7. The same goes for 5/2 in
  Stroll 140, 9/4 in Trek 20, 6/3 in Stampede 34 and 10/2 in Tangle 32. Tab reaches Ramble 15's two,
  and in all five herds the arrows reach every dot while just one season shows.
- **How often.** A model of the keys finds such a dot in 52 of 3,000 herds, at every level.

### What was tried, and held

All of it was on the built page, in Chromium.

- 102 random games across the five levels, with 10,666 steps, matched a model that was written from
  README.md. They mixed clicks, drags, wedges, Undo, Redo, Clear, hints, reloads and a second tab, and
  compared the tracks, the compasses, "That sets the compass.", each hint's reason and the count.
- 600 herds of each level, from its start, middle and end, each have one answer by a separate search,
  and keep rule 8. The Tangles keep rules 9, 10 and 13. The slowest herd opened in 0.7 s.
- A page that comes back by Back, or from being frozen, takes in the moves that it missed. Full or
  blocked storage is reported, and play goes on. Fourteen odd or damaged notebooks, twelve odd
  addresses and held keys did no harm.
- A tap within about 0.1 s of a quick drag can be lost. Chromium does that on a plain page too.

### For the owner

No gap needs a new decision. The owner has already settled the limits in README.md that can lose a
move, and its newest limit is mild: 100 older, finished Tangles made the page open in 1.6 s, and in
0.2 s after the next save.
