# The Measuring Urn

A pottery puzzle in one web page, drawn in SVG. Stack and flip the potter's rings into an urn where
every jug that's poured stops exactly on a painted line. Get it right, and the urn is fired and
turns on the wheel with its bands of liquid.

It's written in Stet, whose pages are experimental. It has only been tried in Chromium.

    stet run --watch        # serves it at http://127.0.0.1:8080
    stet test --scripts     # runs the tests, many of them in Chromium
    stet prove              # proves the claims
    stet release --scripts  # writes the site to site/dist

Without `--scripts`, the tests of colors are left out. test/colors.sh runs those for the usual
colors, and test/high_contrast.sh those for Chromium's two high-contrast themes.

After a change to the potter or the solver, also run `stet run slow/every_pile.stet`. It throws all
300,000 fresh piles, which takes about two minutes.

## The rules

This is the only place where the rules are written down. Rings are numbered as they lie on the shelf.

### Rings

1. Rings join only where their rims, which are whole numbers, are equal. Any ring can be the lowest.
2. Every ring is in just one place: on the shelf, in the urn or on the board. A ring that's in use
   keeps its place on the shelf, which says where it is.
3. A ring holds a whole number of cups, is just as tall as its shape needs for that, and has at most
   one line. Its round stamps are its rims. The numbers beside it are its cups, counted apart over and
   under its line.
4. Clicking a ring, or dragging it to the wheel, stacks it on the urn. Clicking it again takes it off,
   along with any rings over it.
5. The ↑↓ button flips a ring, unless that would break a joint. A flip never changes what a ring holds.
6. Whatever is stacked, lifted or put on joins as it stands if it fits, and otherwise turned over. If
   neither end fits, nothing changes, and the message names the rim that it lacks.
7. **Undo** takes any move back, until you reload or open another puzzle. The **?** lists the keys.

### The board

8. The board beside the wheel holds one *piece* of joined rings. **Lift**, or dragging, moves a shelf
   ring there, or a ring of the urn with all those over it, and they go under any piece that's there.
   Lift is refused for a ring that's on the board already.
9. **Put on**, or dragging the piece to the wheel, moves it to the top of the urn. If it's dropped
   anywhere else, it stays on the board. **Turn over** turns it upside down. Clicking one of its rings
   returns that ring to the shelf, along with any rings under it.
10. The figures beside the piece are the cups from its bottom to its first line, from each line to the
    next, and from there to its top.
11. Pointing at a ring, or at Put on, previews where its lines would be in the urn, unless the urn is
    being poured or is turning.

### Pouring

12. No two jugs are equal, there's one line for each jug, and each is poured in its own color.
13. **Pour** empties the jugs into the urn in order, and stops at the first that misses. The piece is
    never poured or judged. Each level is worked out from the volume of the round vessel, and a line
    turns green only once its jug has met it.
14. An urn wins if every pour ends on a line, whatever its shape. Plain rings may be left over.
15. An urn is *fired*, and kept as a win, only once that very urn has been poured and has won, even if
    it came from a link. It's then shown turning, with a band for each jug.
16. Any change to the urn drains it, and the poured jugs are shown empty until then. A move that leaves
    the urn alone leaves its liquid too.

### Hints

17. **Hint** makes one move toward a win, and counts the board's rings as available. Following hints
    from any urn ends in a win, and never flips a ring back and forth.
18. A hint is the first of these that applies. A *foot* is any number of the urn's lowest rings, and a
    flip *in place* is one that the ring's own button allows, as it always does for a lone ring.
    - If the urn wins, the hint says to pour.
    - If adding rings can win, it adds one, or follows rule 19 if there's a piece.
    - If flips in place, and perhaps more rings, can win, it flips the lowest ring that has to be flipped.
    - Otherwise it takes rings off, down to the tallest foot that can win in those ways, so it never
      takes off a ring that could have stayed. Any flip is left for the next hint.
19. A win *keeps* the piece if it needs none of its rings, or has them all still joined, either way up
    and perhaps with flips in place. It may have plain rings of the piece over its last line. The hint
    looks at the wins that begin with the urn as it stands, and no other hint touches the board.
    - If one has the piece next, it puts the piece on as that win has it, unchanged if that can win.
    - If one keeps the piece, it adds that win's next ring from the shelf.
    - Only if none does are the piece's rings returned to the shelf.

### Puzzles and links

20. The **Cabinet** has twelve urns, and shows each in the shape that you gave it. It also offers fresh
    piles in three sizes. Every puzzle can be won, and its address always means the same jugs and
    rings, so it can be sent to a friend.
21. A link that names no puzzle opens the one that was played last, says so, and costs you no urn and
    no win. An address with no `urn`, or an empty one, opens that puzzle without a word.
22. **Share** copies a link to your urn and piece as they stand, and changes nothing in the game. It
    says "Link copied." in a toast, so the message under the urn stays as it was. If the browser won't
    copy, the link is shown, to be copied by hand.
23. That link is the puzzle's whole address, then `&wheel=` and `&board=`, as in
    `?urn=12&wheel=6f-11&board=9-3-1f`. Each lists rings from the bottom up, with an `f` on any that's
    upside down from how the potter left it. An empty list is left out, so with a bare wheel and an
    empty board the link is the plain address, and a friend sees their own urn.
24. Opening a link shows the sender's rings in the same order and the same way up, with the others as
    the potter left them, and says so. A list can't be read if it has a ring twice, a joint whose rims
    differ, or a spelling such as `01`, `+1` or `1F`, and no ring is flipped to make it fit. The puzzle
    then opens as it does from its plain address, and the message says why.
25. Your own urn and piece stay saved, and the link stays in the address, until you change the link's
    urn or piece, or win with that urn. So a flip on the shelf, a move that changes nothing, a hint to
    pour and a pour that misses all cost you nothing. Undo goes back to yours even once they've been
    replaced.
26. If you had rings on the wheel or the board, and the link shows something else, the message warns
    that playing on replaces yours. Swapping a ring for one that's just like it isn't something else.

### What's saved

27. The browser keeps your wins, and each puzzle's urn and piece as you left them, with these limits:
    - Of fresh piles, it keeps the last 50 wins and the last 50 urns that were set aside, each with its
      piece. A bare wheel with a piece counts as one. Older ones go without a word.
    - Two tabs on the same puzzle each have their own urn and piece. The one that was played last is
      saved, even if the other had got further. A page that Back brings back counts as an older tab.
    - After a reload, a ring may trade places with one that's just like it.
28. A saved urn, piece or win that can't be read, or whose code names no puzzle, is dropped. A piece
    whose urn is dropped stands beside a bare wheel, even in a puzzle that has been won. If the save as
    a whole can't be read, the game starts again. Either way the message says so, after any word about
    a link, and the damaged text is left in the browser, under `measuring-urn.unread`.
    - A damaged number that a ring could have can still be read, so it brings no warning. That urn or
      piece is set out only as far as the pile allows, and that win counts only if it still wins.
29. Damage to one urn, piece or win never costs you another. If two urns or two pieces have come to
    have the same code, the one that can be made from that puzzle's pile is kept. There are two
    exceptions, where the damage looks like a sound save:
    - If both can be made from that pile, the later one is kept.
    - If an urn's ring becomes another of the pile, it can take that ring from the piece.

### The page

30. A word about a link or about damage stays under the urn until the next move, hint, pour or puzzle.
31. A finger drags a ring by resting on it first. If it lifts without having strayed more than 15
    pixels, that's a tap, which makes at most one move, and the same one however long the finger
    rested. A long press on a plain button, such as Hint, is left to the browser.
32. From 320 by 568 or 568 by 320 up, a line's tag has text at least 11 pixels high, points to its
    line, and is neither covered by another nor cut off, and the jugs' totals don't overlap. The
    mouth's stamp and the bare wheel's sketch are small on a phone.
33. In a high-contrast theme, each figure stands out from its ground by 4.5 to 1, or as well as it does
    without the theme.

## What's proved

These claims hold for every input. Nearly all are in site/src/rules/, the code that decides the game.
It's only tested that the page gives that code the right rings and jugs, gets an answer, and shows it.

**Rings and levels**
- Every joint in an urn has equal rims, no ring is in it twice, and nothing is ever done to a ring
  but to flip it. A ring from the shelf is refused only if neither of its rims fits, and a flip only
  if it would break a joint.
- A flipped ring holds the same, both in cups and by the formula for its volume. What was under any
  level is then over it, and two flips change nothing.
- A level inside a ring is the one that the volume formula gives, rounded down to a two-hundredth
  of the ring's height. Sharing the liquid out among an urn's rings is only tested, and so is that
  the formula is the volume of the wall that's drawn.

**The board**
- No ring is in both the urn and the piece, or twice in the piece, and the piece's joints have equal
  rims. The shelf is all the other rings.
- What's lifted goes under the piece, and what's put on goes on top of the urn, as it stands if that
  fits and otherwise turned over. Rings that could move are refused only if neither end fits, and
  then nothing changes. The message is only tested.
- Turning the piece over reverses it and flips each ring, and leaves the urn alone.
- The piece's figures add up to the level of each of its lines in turn, and in all to what it holds.

**Winning and pouring**
- An urn wins exactly when each jug's running total is the level of one of its lines.
- If a pile has as many lines as jugs, a winning urn has every painted ring, and meets every line.
- A jug is tipped only after all those before it have ended on lines. It's judged only when it's
  empty, and is called a miss exactly when it's off a line. The pace of a pour is only tested.
- An urn that changes in any way is drained, and is no longer fired. A move that leaves the urn alone
  leaves its liquid too.
- An urn is fired only if it wins, and either that very urn was poured or it was opened as one of
  the puzzle's earlier wins. That the page takes those from what's saved is only tested.
- No two jugs are given the same color. That the colors look different is only tested.

**Puzzles and hints**
- A puzzle's jugs meet the lines of the potter's own urn.
- The solver finds every way to win that a player could stack, each just once, and nothing else.
  Plain rings over the last line don't make another way. Counting those that a player has found is
  only tested.
- A hint says to pour exactly when the urn wins. After any other hint, the wheel is bare or the urn
  can still win, perhaps by flips or with rings from the piece. What's proved about hints is about the
  move that's chosen. That it's then made as chosen is only tested.
- It keeps the tallest foot of the urn that can win, as it stands or with rings flipped in place.
- It flips only a ring that its button could flip, and that every win from that urn needs flipped.
  No such win needs a lower one flipped.
- It never takes apart a piece that a win from the urn could keep. A piece that it puts on is the
  player's own, either way up and perhaps with flips, and the urn can then still win. No other kind
  of hint changes the piece.
- A hint that takes account of the piece puts it on whenever a win has it next, and unchanged if that
  can win. If it adds a ring instead, that's the next ring of a win that keeps the piece. That a hint
  always takes account of the piece before it adds a ring is only tested.
- A puzzle's code, as it's put in the address, reads back as the same puzzle. The next puzzle is
  never the one that's open.

**Links**
- Share's lists for the wheel and the board read back as the sender's rings, in the same order and the
  same way up, with the shelf's rings as the potter left them. Putting the lists in an address, and
  taking them out again, is only tested. If both are empty, the link has neither, and a friend sees
  their own urn.
- A link that's read gives just the rings that it lists, each the way up that it says. Like any
  other urn and piece, they have equal rims at their joints, and no ring twice.

**What's saved**

These are about what the page has read from a save. That it reads all that can be read is only tested.

- A piece that's read always has an urn beside it, even if that's a bare wheel.
- A win is added only for an urn that's fired, under its own puzzle's code. Saving never drops a
  win of one of the twelve urns, nor any win until there are fifty.
- A saved urn counts as a win only if it still wins, and always does if it can also be stacked.
- Playing one puzzle never loses the urn or the piece that was begun in another, unless that's a
  fresh pile and fifty urns have been set aside. This doesn't protect the same puzzle's urn and
  piece, which a move replaces even if it's made in another tab or changes a friend's link's urn.
- An urn and a piece that a player could have made are opened whole. That the page opens the ones that
  were saved is only tested.
- The compiler checks that the page saves only through three functions in progress.stet, and the
  sound's switch. That two of them pass each change on to the browser, and that the third writes back
  just what could be read of a damaged save, is only tested.

## What's checked as it runs

- Whenever a puzzle is made, it's checked for rule 12's jugs and lines, and that the potter's urn can be stacked from
  its pile. It's proved that a puzzle that fails a check is never offered, so every puzzle can be won.
- Each move is checked to be on the open puzzle's pile, and each step of a pour to be within its jug.
- Each hint's move is checked to be one that the rules allow.

## What's only tested

- That an address keeps its puzzle. The tests pin the twelve urns and about a hundred fresh piles of
  each size. slow/every_pile.stet pins them all, and shows that every seed does give a pile.
- That a link that names no puzzle says so and changes nothing that's saved, for generated links.
- That pressing Share changes nothing.
- That the player's own urn stays saved just until a link's urn or piece changes or wins, for generated
  presses, and when the link's message warns of it.
- That damage to one urn, piece or win leaves the others, for generated saves and damage, and that the
  page says so.
- That a finger that rests does what a quick tap does, on each kind of thing that can be pressed. That's
  with Chromium's emulated touch. A long press on a plain button, such as Hint, is left to the browser.
- That the tags can be read and keep clear of each other, for generated urns and on thirteen screens.
- That the figures stand out in a light and a dark high-contrast theme, from the pixels of urn 12.
- That a link is shown if it can't be copied. A stand-in for the clipboard does the refusing.
- That following hints ends in a win, and flips no ring twice, from generated stacks and
  pieces of set and fresh piles.
- That each hint for a piece is the one that a model finds by pressing every button. That's tried for
  every piece beside each foot of the potter's urn in urns 1 to 7, and for generated ones.
- That the volume formula agrees with adding up thin discs. The rings, lines and bands of all twelve
  urns are read back from the page, and measured against such discs.
- That the finished urn turns, that a jug keeps its color from the row to its band, and when a
  line's tag turns green.
- The colors on the screen, which are read from the pixels of the first urn: its two bands while
  they're poured and as it turns, its painted lines, its blue, green and red levels, its jugs
  full and empty, and the figures of its rings in use.
- That it's the last 50 wins and urns of fresh piles that are kept.
- Whether a win is called the potter's shape, which is measured for every win of 900 fresh piles.
- Which sound a jug makes when it meets its line or misses, and that none is made with the sound off.
- That the largest pile, the board, Share and the dialogs fit screens from 320 pixels wide.
- The rest of the page: its figures and messages, dragging, keys and addresses, and that it hands
  the rules the right urn and jugs.

No test hears what the browser makes of a sound, or reads any other color in the style sheets. What a
screen reader is given is read from the page, but none has been run. The rest of the page's look was
judged from pictures.

## The code

| In site/src/ | What it has |
|-|-|
| rules/ | Rings, stacking, the piece, pouring, the puzzles, the solver, links and what's saved, with no vars or views |
| pictures/ | The paths and drawings of rings, liquid and finished urns |
| views/ | The parts of the page, each with its styles |
| game, pour, hand, progress, sound | The page's state, and what changes it. The urn and its liquid are one `Attempt` |

It uses Stet's look, icons, dialogs, toasts, shortcuts, undo history and `extra/sortable/dragging`. It
leaves `extra/sortable`'s lists, which let any row go anywhere, since a ring may only go on top of the
urn or under the piece, and is drawn as part of one picture. It leaves tooltips, since a phone couldn't
show them. The only toast is Share's, since every other message belongs under the urn that it's about.
