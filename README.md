# The Measuring Urn

A pottery puzzle in one web page, drawn in SVG. Stack and flip the potter's rings into an urn where
every jug that's poured stops exactly on a painted line. Get it right, and the urn is fired and
turns on the wheel with its bands of liquid.

It's written in Stet, whose pages are experimental. It has only been tried in Chromium.

    stet run --watch    # serves it at http://127.0.0.1:8080
    stet test           # runs the tests, many of them in Chromium
    stet prove          # proves the claims
    stet release        # writes the site to site/dist

## Playing

- Click a ring, or drag it to the wheel, to put it on the urn. Click it again to take it off, along
  with any rings over it. The ↑↓ button flips it, and a ring that only fits upside down flips itself.
- The round stamps are a ring's rim sizes. The numbers beside it are the cups that it holds, counted
  apart over and under its line.
- **Pour** empties the jugs in order, and stops at the first that misses. Changing the urn drains it.
- **Hint** makes one move toward a win, and **Undo** takes any move back. The **?** lists the keys.
- The **Cabinet** has twelve urns, and shows each in the shape that you gave it. It also offers
  fresh piles in three sizes. A puzzle's address can be sent to a friend.

The browser keeps your wins, apart from those of fresh piles before the last 50. It keeps an
unfinished urn only for the puzzle that was played last.

## The rules

1. Rings join only where their whole-number rims are equal.
2. Flipping a ring never changes its capacity.
3. A level is worked out from the volume of the round vessel.
4. An urn wins if every pour ends on a line, whatever its shape.
5. No two jugs are equal, and there's one line for each jug.
6. Each jug is poured in its own color.
7. A winning urn is shown turning, with a band for each jug.

Where the brief is silent, I decided that plain rings may be left over, that any ring can be the
lowest, and that a ring has at most one line. So that a player can reason exactly, each ring holds a
whole number of cups, and is made just as tall as its shape needs for that.

## What's proved

These are claims in site/src/rules/, and hold for every input.

- Every joint in an urn has equal rims, no ring is in it twice, and nothing is ever done to a ring
  but to flip it. A ring from the shelf is refused only if neither of its rims fits.
- A flipped ring holds the same, both in cups and by the formula for its volume. What was under any
  level is then over it, and two flips change nothing.
- A level inside a ring is the one that the volume formula gives, rounded down to a two-hundredth
  of the ring's height. That the formula is the volume of the wall that's drawn is only tested.
- An urn wins exactly when each jug's running total is the level of one of its lines.
- If a pile has as many lines as jugs, a winning urn has every painted ring, and meets every line.
- Every urn that the solver finds does win, and a hint says to pour exactly when the urn wins.
- A puzzle's code, as it's put in the address, reads back as the same puzzle.

Rule 5 is checked whenever a puzzle is made, and it's proved that no puzzle gets past that check.

## What's only tested

- That the twelve urns, and a sample of the fresh piles, can be won.
- That the solver misses no way to win, by trying every stack of the twelve piles, and that hints
  lead to a win from generated stacks.
- That the volume formula agrees with adding up thin discs, and that a drawn band holds its cups.
- All of the page: its figures, drawings and messages, dragging, keys, saving and addresses, and
  that it hands the rules the right urn and jugs.

No test listens to the sounds, and how the page looks was judged from pictures.

## The code

| In site/src/ | What it has |
|-|-|
| rules/ | Rings, stacking, pouring, the puzzles and the solver, with no vars or views |
| pictures/ | The paths and drawings of rings, liquid and finished urns |
| views/ | The parts of the page, each with its styles |
| game, pour, hand, progress, sound | The page's state, and what changes it |

It uses Stet's look, icons, dialogs, shortcuts, undo history and `extra/sortable/dragging`. It leaves
`extra/sortable`'s lists, which let any row go anywhere, since a ring may only go on top, and is
drawn as part of one picture. It leaves toasts, since every message belongs under the urn that it's
about, and tooltips, since a phone couldn't show them.
