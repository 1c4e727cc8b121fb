# Reviews

## 2027-01-09, of 94e6b11

Three bugs were found. None loses a tune or misjudges one. Each was seen in the built site, in Chromium, with touch emulated. Boards are written as they are in saves.

### Bugs, worst first

**1. With the page scrolled to its foot, a dragged tile lands at the wrong height.**

- Input: on a first visit with a touch screen of 820 by 1180, an upright tablet, swipe up to read the rules. The page stops after 136 pixels, with the whole sky still in sight. Drag the amber tile straight up by one step, which is 38 pixels, and let go.
- Right answer: the tile is one step higher, `1ef-2-0af-1`. That's what the same drag gives before scrolling.
- What it did: the page jumped up and down by 63 pixels under the finger, the tile flickered between heights, and it landed three steps higher, `1eh-2-0af-1`. It did so every time, and also at 768 by 1024, and with a mouse at 900 by 1000.
- The buttons jump too. On a first visit at 390 by 844, scroll to the foot, and tap Backward twice without moving the finger. That should restore `1ee-2-0af-1`, as it does higher up the page. But the first tap moved the page by 169 pixels, so the second landed on the sky, and the board stayed `0ee-2-0af-1`.

**2. On a narrow phone, the notice that says to slide a tile covers the buttons that slide it.**

- Input: on a first visit with a touch screen of 360 by 700, tap Lower three times, then Upside down. The notice says "Slide it higher first." Tap the middle of Higher's place.
- Right answer: Higher can be seen and tapped, and gives `1ec-2-0af-1`, as it does at 390 by 844. The notice asks for just that, and 360 by 700 is one of the owner's three screens.
- What it did: the notice hid all of Higher, Lower, Earlier and Later but a sliver at each side, and the board stayed `1eb-2-0af-1`. With a tap there each second, the notice was still up after 8 s, though it's meant to last for 5. It hides Higher at 360 by 640 too.

**3. Unmuting just after Play leaves the sound behind the playhead.**

- Input: on a first visit, click Mute, press P, and press M 0.3 s later.
- Right answer: the sound keeps up with the playhead, as README.md says. Each tone is set to start 0.08 s after its tick, both without Mute and when M comes a second after P.
- What it did: each tone was set to start 0.39 s after its tick, which is most of a beat late. That was still so 20 s later, on the third time round.

### For the owner to decide

- **Should Upside down ever be refused?** This is README.md's open question. The ticket asks for a turn and names no exception, but three presses of Lower on a first visit are enough for a refusal. By README.md's count, a third of the tiles in finished trail tunes have no room.
- **Is it enough that a tune outlasts a crash only after a moment?** README.md promises it outright. Killing the browser as soon as it said "That’s a tune!" lost that tune in 4 of 10 tries. A quarter of a second later, it lost none in 5.
- **Should a save that's cut short keep its whole entries?** With only its last `}` missing, a save of two solved puzzles gave the message and a fresh start. That follows your ruling on a save that isn't JSON, but both tunes were still whole in the text.

### What else was tried

- 3,600 random keys, clicks and drags, some with a flip or Escape in midair, in the twelve and 24 trail puzzles. After each, the complaints, the verdict, the count of flips and any turn agreed with a separate model that read the drawing. So did those 24 pars. Undo, Redo and a reload brought back the same boards, and hints finished each one.
- Crashes followed by a plain visit, a friend's link or two tabs lost no earlier tune. Full storage gives a warning.
- Two tabs that finished puzzles 0.3 s apart kept both tunes. When a script finished both in the same instant, one tune was lost, but no player could do that. A stale tab still replaces another's unfinished board, as the owner has settled.
- Double clicks, keys behind each dialog and on a button that has just been disabled, broken links, changing puzzle during Save sound, and ten screen sizes showed nothing more.
- No other browser or real phone was tried, and nobody listened to the sound.
