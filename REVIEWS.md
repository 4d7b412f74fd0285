# Reviews

## 2027-01-09, at 16f72d8

**No bug was found.**

### What was tried

All of it was on the built page, in Chromium.

- About 18,000 random moves, hints and Undos, in the twelve urns and about 160 fresh piles. After each,
  the shelf, the lines, the piece's figures and Share's link matched a separate model. No hint took off
  a ring that a search could keep, and following hints always reached a winning urn.
- About 500 of those links, opened in a friend's browser that had its own saved urns. Also odd links:
  `1ff`, `0`, `%FF`, a 20-digit number, a list given twice, a fragment, and the last seed and one past it.
- Share with the clipboard really denied, at 320 pixels: the link is shown and selected, and keys
  pressed there make no move. Over plain HTTP, it's still copied.
- Back, Forward and reloads around a link, board moves while a link's urn is poured, two tabs,
  dragging, keys under a dialog, 51 fresh piles, and full storage, which gives a warning.
- The finished stack of 132 puzzles, on the wheel and on the board, at four sizes of screen. No figure
  covers another, and none is cut off by more than about a pixel.

### For the owner to decide

None of these breaks SPEC.md or README.md, but each could hurt a player. The worst is first.

1. **One touch of a friend's link replaces your own urn, without a word.** Take seven hints in urn 12,
   open `?urn=12&wheel=6f-11`, flip ring 4 on the shelf, and reload. The seven rings are gone, and Undo
   is disabled. Pressing F in place of the flip does the same, though it changes nothing, since ring 11
   is the same either way up. Undo would have brought yours back before the reload, but the page never
   says so. Should yours be kept until you give it up, or should the message warn you?
2. **An older tab overwrites a newer one.** Take one hint in urn 12. In a second tab, take six more, and
   close it. Flip ring 4 on the first tab's shelf, and reload. The urn has one ring, not seven.
3. **Sharing a bare wheel shows a friend their own urn.** With nothing set out in urn 3, Share copies
   `?urn=3`. A friend who left two rings there sees those two, with the usual message. The ticket's
   case 3 asks for that link, but its first "must hold" asks for the sender's rings.
4. **The oldest fresh pile's urn goes without a word.** Begin `large-7`, then begin 50 other fresh
   piles, then open any other puzzle, even just to look at a link. `large-7` is bare again.
5. **One damaged number in what's saved empties the cabinet, without a word.** Win urn 1, begin urn 2,
   change a saved ring's `cups` to 21, and reload. The cabinet counts 0 of 12, and the old text is left
   under `measuring-urn.unread`. That took an edit by hand. No way was found for play to cause it.
6. **The urn's line tags are very small on a small phone.** At 320 by 568, with urn 12 stacked, their
   text is about 7 pixels high.

## 2027-01-09, a second review, at b8adc48

**One bug was found.** This review looked where the first didn't, and its six points still stand open.

### The bug

**On a touch screen, a slow tap to take a ring off puts that ring straight back on.**

- **Input:** Open `?urn=1` on a touch screen, and tap rings 1, 3 and 2. Rest a finger on ring 3's
  place on the shelf for 0.3 seconds, and lift it without moving. In a test, that's
  `tab.finger_down("Take off ring 3", 60.0, 40.0)`, `wait(300ms)` and `tab.finger_up()`.
- **Right answer:** The urn is ring 1 alone, and one Undo brings back all three. README.md says "Click
  it again to take it off, along with any rings over it", and that Undo takes any move back. A quick
  tap does just that, and so does a slow click of a mouse.
- **What it did:** The urn is 1, 3. Ring 2 came off, but the ring that was pressed is still on. One
  Undo then leaves ring 1 alone, which the player never saw, and it takes a second to get 1, 3, 2
  back. If the ring is the top one, the tap seems to do nothing.

It happened at every hold that was tried from 260 to 1,200 milliseconds, and at none up to 220. That
was with Chromium's emulated touch, as no real phone was at hand.

### What was tried

All of it was on the built page, in Chromium. Nothing else went wrong, apart from the points below.

- Touch: slow taps, a cancelled drag, a second finger during a drag, and scrolling from a ring.
- 1,500 random taps, drags and keys, by finger and by mouse, with keys pressed during drags and pours.
  Nothing panicked or stuck to the pointer, and a reload after every 60 gave the same urn and piece.
- 6,000 fresh piles, which have the same rims, cups, lines and jugs on the page as in native code,
  where slow/every_pile.stet pins them. The slowest opened in 0.12 seconds.
- Loading a link in the same tab and going Back to the page that the browser had kept, also in the
  middle of a pour. No win was lost.
- Saves in both older forms, and a browser that blocks storage, which gives a warning.
- Keys after the focused button is disabled or gone, dark mode, high contrast, and twelve sizes of
  touch screen, upright and on their sides.

### For the owner to decide

These go on from the first review's six. The worst is first.

7. **Back can show an urn that's no longer saved.** Take seven hints in urn 12, load
   `?urn=12&wheel=6f-11` in the same tab, flip ring 4, and go Back. Your seven rings are on the wheel,
   so they look safe, but a reload leaves the link's two. It's points 1 and 2 together, in one tab.
8. **In a light high-contrast theme, the cups can hardly be read.** With forced colors, the shelf and
   the niche turn white, but a plain ring's cups and the piece's figures stay cream. The puzzle can't
   be reasoned out without them.
9. **A reload can swap twin rings.** In `?urn=small-250`, stack ring 3 and reload. Ring 2, which is
   just like it, is in the urn instead. The urn is the same, but the shelf's numbers aren't.
