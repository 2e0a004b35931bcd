# Reviews

## 2027-01-08, at 26386d6

One bug was found, in the layout on a phone. No count, level, hint or link was wrong.

### What was tried

The release build was driven in Chromium, with real clicks and keys.

- **Against a separate model,** which subdivides real triangles and tries all 2^27 sets of stencils:
  249 random designs, with the page's pins or their own. The counts, the level, the warning, whether
  there's a link and what it opens all agreed. Hints were followed to the end in 28 of them. The model
  also agrees that each of the book's 39 puzzles has one answer, and with the levels of the 36 that
  aren't warm-ups.
- **The studio:** switching all 81 pins and undoing it all, 60 quick cuts and shuffles, the keyboard,
  the pins' roles and states, and that each pin can be clicked at six widths from 320 to 1280.
- **Saved work:** another tab's changes while this one is on another screen or another site, Start
  over and Undo, damaged saves, and storage that's full or denied.
- **The rest:** 18 odd links, no worker, Back after a deal, and some 1,600 random clicks.
- **Searches** for slow links, which found none slower in Chromium than those in README.md, and for
  crowded pins, which found the bug.

### Bug

**On a phone, crowded pins shrink the lace by far more than README.md allows.**

- Input: on a screen 390 pixels wide, open
  `?play=lace-4eaa43f-A15-A21-A22-A23-A24-A25-A26-A27-B9-C16-C19-C23-C24-C25-C26-C27`. The studio
  gives that link when those 16 pins are chosen for `#.#.##.## ##.#####. #.######.`.
- Right answer: a lace about 200 pixels wide or more. It's 304 in `lace-4eaa43f`, and README.md says
  under Pins that it's drawn smaller "by up to about a third".
- What it did: the lace is 119 pixels wide, which is 61% smaller, and no larger than one of the
  stencils below it. A tile is about 4 pixels across. A21 to A27 stand in one row, with their shafts
  under one another's heads, so the picture doesn't show which count is which strip's.

### For the owner to decide

These follow README.md or aren't ruled out by it, but could hurt a user.

1. **An obvious puzzle can be called "Trial and error".** In `lace-30e435d-A18-A27-B27-C27`, every
   pin's strip is full, as in 53 of 53, so each cell is plainly kept. The studio warns of trial and
   error, and the first hint says "There's no short argument from here". Hints pass over a strip with
   more than nine open cells, and designers can now choose just such strips.
2. **A damaged save is dropped without a word.** With one mark missing from Gentle 2's record, Gentle
   1 opens blank too. With one unknown pin in a saved design, its lace goes as well. The old text is
   kept under another key, but the page neither says so nor offers it back.
3. **Shuffle and then a reload loses a hand-cut lace for good.** So do Start over and then leaving the
   puzzle, for its marks. Neither asks first, and Undo's history has ended.
4. **Two links to one lace can look the same in the book.** Begin `lace-4eaa43f-A6-B9-C2-C4-C16-C19`
   and `lace-4eaa43f-A6-A14-A22-B12-B15-B27-C2-C5-C7-C10`. Both are listed as "lace-4eaa43f, Fiendish,
   begun", though they keep separate marks.
5. **Ctrl+Z does nothing in the studio.** How to play lists it for Undo, just below the keys for the
   studio's pins, and doesn't say that it's only for puzzles.
6. **Pins that are all 0 are refused even when SPEC.md would allow them.** Keep only each stencil's top
   corner, and choose the 78 pins that show 0. The studio says "Other stencils fit your pins too",
   though only a set with an empty stencil does.

## 2027-01-08, at dd526ce

No new bug was found. The one above is still there, and has a slightly worse case:
`lace-30e435d-A14-A15-A21-A22-A23-A24-A25-A26-A27-C16-C19-C23-C24-C25-C26-C27` draws the lace 112
pixels wide on a screen of 390.

### What was tried

The release build was driven in Chromium, at what the review above left out.

- **What's drawn and worded partway through a puzzle,** against a separate model made of real
  triangles. There were 344 games from random marks, some of them wrong, at widths of 390 and 1280.
  Every tile's shade, and each pin's count and verdict along the line that its shaft points, agreed.
  So did 1,032 strip cards on all 81 strips, with their factors, splits, lit tiles and outlined cells,
  and 2,633 hints, of which 17 weighed two strips.
- **Input:** a touch on every cell and on each of the studio's pins, a long press, turning the phone,
  double clicks that change the screen, a held Enter, and shortcuts or Back with How to play open.
- **Hosting:** copied links from a subfolder or an address with extra parameters, a link cut short at
  each letter of its pins, dealing once the scripts can't be fetched, and a worker that takes 20 s to
  load. The studio's link waits for it, and then comes.
- **Two windows:** marking in turn, or after one was frozen, lost nothing. A script that clicked in both
  at once, on different puzzles, did lose some marks, but one person couldn't click that way.
- **Size and time:** with 1,000 saved links, the book appears in 0.2 s, its last section fills in over
  23 s, and a mark takes 0.1 s. The slowest hint with 81 pins took 0.12 s, and the slowest of some 2,700
  cuts in the studio took 0.24 s. After 400 shuffles there was still just one worker.
- **The loops that place pins and their names on a phone,** which have no bound. Searches on a copy of
  them in JavaScript found no pins for which they fail to end.

### For the owner to decide

Neither SPEC.md nor README.md rules these out, but they could hurt a user.

1. **A light high-contrast theme hides the lace.** With forced colors on white, the tiles that are sure
   to remain, the pins' shafts and the book's puzzle numbers stay ivory, and can hardly be seen. In the
   studio, the pins that are off are the ones that stand out.
2. **The top row of links doesn't fit a small phone.** With a touch screen, every screen is about 366
   pixels wide at least. So at 360 the page slides sideways a little, and at 320 "How to play" is cut
   off as "How to". The test of a small phone passes, and without touch the row does fit in 360.
