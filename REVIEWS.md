# Reviews

## 2027-01-09, of 94e6b11

Three bugs were found. None loses a tune or misjudges one. Each was seen in the built site, in Chromium, with touch emulated. Boards are written as they are in saves.

### Bugs, worst first

**1. With the page scrolled to its foot, a dragged tile lands at the wrong height.**

- Input: on a first visit with a touch screen of 820 by 1180, an upright tablet, swipe up to read the rules. The page stops after 136 pixels, with the whole sky still in sight. Drag the amber tile straight up by one step, which is 38 pixels, and let go.
- Right answer: the tile is one step higher, `1ef-2-0af-1`. That's what the same drag gives before scrolling.
- What it did: the page jumped up and down by 63 pixels under the finger, the tile flickered between heights, and it landed three steps higher, `1eh-2-0af-1`. It did so every time, and also at 768 by 1024, and with a mouse at 900 by 1000.
- The buttons jump too. On a first visit at 390 by 844, scroll to the foot, and tap Backward twice without moving the finger. That should restore `1ee-2-0af-1`, as it does higher up the page. But the first tap moved the page by 169 pixels, so the second landed on the sky, and the board stayed `0ee-2-0af-1`.

**2. On a narrow phone, the notice that says to slide a tile covers the buttons that slide it.**

- Input: on a first visit with a touch screen of 360 by 700, tap Lower three times, then Upside down. The notice says "Slide it higher first." Tap the middle of Higher's place.
- Right answer: Higher can be seen and tapped, and gives `1ec-2-0af-1`, as it does at 390 by 844. The notice asks for just that, and 360 by 700 is one of the owner's three screens.
- What it did: the notice hid all of Higher, Lower, Earlier and Later but a sliver at each side, and the board stayed `1eb-2-0af-1`. With a tap there each second, the notice was still up after 8 s, though it's meant to last for 5. It hides Higher at 360 by 640 too.

**3. Unmuting just after Play leaves the sound behind the playhead.**

- Input: on a first visit, click Mute, press P, and press M 0.3 s later.
- Right answer: the sound keeps up with the playhead, as README.md says. Each tone is set to start 0.08 s after its tick, both without Mute and when M comes a second after P.
- What it did: each tone was set to start 0.39 s after its tick, which is most of a beat late. That was still so 20 s later, on the third time round.

### For the owner to decide

- **Should Upside down ever be refused?** This is README.md's open question. The ticket asks for a turn and names no exception, but three presses of Lower on a first visit are enough for a refusal. By README.md's count, a third of the tiles in finished trail tunes have no room.
- **Is it enough that a tune outlasts a crash only after a moment?** README.md promises it outright. Killing the browser as soon as it said "That’s a tune!" lost that tune in 4 of 10 tries. A quarter of a second later, it lost none in 5.
- **Should a save that's cut short keep its whole entries?** With only its last `}` missing, a save of two solved puzzles gave the message and a fresh start. That follows your ruling on a save that isn't JSON, but both tunes were still whole in the text.

### What else was tried

- 3,600 random keys, clicks and drags, some with a flip or Escape in midair, in the twelve and 24 trail puzzles. After each, the complaints, the verdict, the count of flips and any turn agreed with a separate model that read the drawing. So did those 24 pars. Undo, Redo and a reload brought back the same boards, and hints finished each one.
- Crashes followed by a plain visit, a friend's link or two tabs lost no earlier tune. Full storage gives a warning.
- Two tabs that finished puzzles 0.3 s apart kept both tunes. When a script finished both in the same instant, one tune was lost, but no player could do that. A stale tab still replaces another's unfinished board, as the owner has settled.
- Double clicks, keys behind each dialog and on a button that has just been disabled, broken links, changing puzzle during Save sound, and ten screen sizes showed nothing more.
- No other browser or real phone was tried, and nobody listened to the sound.

## 2027-01-09, a second review, of ee78db2

The code is the same as in the review above, so its three bugs stand. This one looked elsewhere, and found two more. Neither loses a finished tune or misjudges one. Each was seen in the built site, in Chromium, with touch emulated.

### Bugs, worst first

**1. On a smaller phone that's held sideways, a trail puzzle has no usable Undo or Mute, and Play is off the screen.**

- Input: on a first visit with a touch screen of 667 by 375, or 700 by 360, choose Easy. Tap Lay down and Higher, which gives `0af-0-0-0`, and then tap Undo's icon.
- Right answer: the board goes back to `0ae-0-0-0`, and Play is in sight, as at 800 by 380. The twelve are fine at these sizes, and the trails' ticket says that all else works as in the twelve. 700 by 360 is the owner's narrow phone on its side.
- What it did: Undo, Redo, Clear and Mute had no width, and their four icons were drawn in one heap over the end of "Start over". Tapping the heap did nothing, and a tap 9 pixels right of its middle gave a hint. After Start over, tapping it didn't bring the board back. Hint was cut off, and Play lay wholly past the right edge until the page was swiped sideways.
- Easy 1, Medium 999 and Hard 37 were laid out that way at all ten sizes tried from 560 to 767 wide and under 512 high, with a mouse too. At 559 and 768 wide they were fine.

**2. On a narrow phone, a hint's notice covers the tray, so the next tile can't be picked up.**

- Input: with a touch screen of 360 by 700, open Easy 1 and tap Hint. A second and a half later, drag from the teal tile's place in the tray straight up into the sky.
- Right answer: the teal tile is laid, `0ae-0ec-0-0`, as it is once the notice has gone. Laying the next tile is what a player does after a hint.
- What it did: the notice hid nearly all of the tray for its 3 s. The drag scrolled the page by over 300 pixels, and the board stayed `0ae-0-0-0`.
- These notices also pile up. In Hard 37, three hints half a second apart covered the tray and all seven of the tile's tools. At 800 by 380, they covered five of the tools. This is like bug 2 above, but it's a different notice.

### For the owner to decide

- **Should Next puzzle bring the new board into view?** On a phone you scroll down to reach that button, and the page stays scrolled. At 800 by 380, Easy 2 opened with its name, its par, Play and nearly half of the sky above the top of the screen. At 360 by 700 it was the same, with a fifth of the sky.
- **Should the tray be in sight at 360 by 700 in the twelve too?** README.md promises it only for the trails. With touch, it runs off the foot in First Light, Night Sky and The Notebook. On a first visit, barely any of the two waiting tiles can be seen.
- **Should Play recover from an interruption, such as a phone call?** A script suspended the page's audio for 21 s while a tune looped. The page stayed silent when a tile was moved. When the script resumed the audio, the missed notes came in one burst, loud enough to clip, and 3 s later the sound was still 0.37 s further behind the playhead than usual. It isn't counted as a bug, since no real phone was tried.
- **Should the stripes show in a high-contrast theme?** With forced colors, Hard 37 said "Flipped 2", but no tile was striped, and the bass line and the lines for steps and bars couldn't be seen.

### What else was tried

- All 2,997 trail puzzles were opened in the built site, and a separate solver read their tiles and rings from the drawing. Every par was right, no puzzle had too many tunes, and no two had the same tiles. Every one's tray was on the screen at 360 by 700 and 800 by 380, with touch.
- Five puzzles were tried at 30 screen sizes, by mouse and by touch, for buttons that were hidden or too small. Only bug 1 showed.
- Eleven odd values in a save, in both its new place and its old one, lost no tune. They included half a surrogate pair, `1e999` and 2,000 nested lists. Nor did a frozen tab, a tab brought back by Back, or two crashes in a row. Blocked storage gives a warning.
- With 500 tunes in one puzzle, or a save with an entry for every trail puzzle, a move or a hint took under 0.2 s on a processor slowed four times.
- Twelve saved sound files were neither clipped nor cut off. A tune that looped for three minutes kept in step with the playhead.
- Two fingers at once, a cancelled touch, Ctrl and Alt with the game's keys, Caps Lock, and links with extra parameters showed nothing more.
- No other browser or real phone was tried, and nobody listened to the sound.
