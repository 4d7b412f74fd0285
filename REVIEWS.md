# Reviews

## 2027-01-09, at 16f72d8

**No bug was found.**

### What was tried

All of it was on the built page, in Chromium.

- About 18,000 random moves, hints and Undos, in the twelve urns and about 160 fresh piles. After each,
  the shelf, the lines, the piece's figures and Share's link matched a separate model. No hint took off
  a ring that a search could keep, and following hints always reached a winning urn.
- About 500 of those links, opened in a friend's browser that had its own saved urns. Also odd links:
  `1ff`, `0`, `%FF`, a 20-digit number, a list given twice, a fragment, and the last seed and one past it.
- Share with the clipboard really denied, at 320 pixels: the link is shown and selected, and keys
  pressed there make no move. Over plain HTTP, it's still copied.
- Back, Forward and reloads around a link, board moves while a link's urn is poured, two tabs,
  dragging, keys under a dialog, 51 fresh piles, and full storage, which gives a warning.
- The finished stack of 132 puzzles, on the wheel and on the board, at four sizes of screen. No figure
  covers another, and none is cut off by more than about a pixel.

### For the owner to decide

None of these breaks SPEC.md or README.md, but each could hurt a player. The worst is first.

1. **One touch of a friend's link replaces your own urn, without a word.** Take seven hints in urn 12,
   open `?urn=12&wheel=6f-11`, flip ring 4 on the shelf, and reload. The seven rings are gone, and Undo
   is disabled. Pressing F in place of the flip does the same, though it changes nothing, since ring 11
   is the same either way up. Undo would have brought yours back before the reload, but the page never
   says so. Should yours be kept until you give it up, or should the message warn you?
2. **An older tab overwrites a newer one.** Take one hint in urn 12. In a second tab, take six more, and
   close it. Flip ring 4 on the first tab's shelf, and reload. The urn has one ring, not seven.
3. **Sharing a bare wheel shows a friend their own urn.** With nothing set out in urn 3, Share copies
   `?urn=3`. A friend who left two rings there sees those two, with the usual message. The ticket's
   case 3 asks for that link, but its first "must hold" asks for the sender's rings.
4. **The oldest fresh pile's urn goes without a word.** Begin `large-7`, then begin 50 other fresh
   piles, then open any other puzzle, even just to look at a link. `large-7` is bare again.
5. **One damaged number in what's saved empties the cabinet, without a word.** Win urn 1, begin urn 2,
   change a saved ring's `cups` to 21, and reload. The cabinet counts 0 of 12, and the old text is left
   under `measuring-urn.unread`. That took an edit by hand. No way was found for play to cause it.
6. **The urn's line tags are very small on a small phone.** At 320 by 568, with urn 12 stacked, their
   text is about 7 pixels high.
