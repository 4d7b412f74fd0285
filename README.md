# The Measuring Urn

The Measuring Urn is a pottery puzzle in one web page, for anyone who likes to reason with small
numbers. A potter has left a pile of rings, and some have a line painted inside. You stack and flip
them into an urn where every jug that's poured stops exactly on a line. Get it right, and the urn is
fired, and turns on the wheel with its bands of liquid.

It's written in Stet, whose pages are experimental, and it has only been tried in Chromium.

## Win your first urn

With Stet and node 22.15 or later installed, run this command in the project's folder:

    stet run --watch

Then open http://127.0.0.1:8080/?urn=1, which is The Beaker. Its jugs hold 4 and 10 cups, so your urn
needs lines at 4 and 14 cups. The shelf has three rings, from left to right:

| Ring | Bottom rim | Top rim | It holds | Its line is |
|-|-|-|-|-|
| 1 | 3 | 4 | 6 cups | 4 cups up |
| 2 | 4 | 5 | 7 cups | 2 cups up |
| 3 | 4 | 4 | 6 cups | It has none |

1. Click ring 1, whose line is just right for the first jug. The message under the urn says "The urn
   holds 6 cups. The next ring needs a rim of 4."
2. Ring 2 would fit, but its line would be at 6 + 2 = 8 cups. So click ring 3, and the urn holds 12.
3. Click ring 2. Its line is now at 12 + 2 = 14 cups.
4. Press **Pour**. Both jugs stop on their lines, and the message says "It measures true, just as the
   potter meant."

## The rules

This is the only place where the rules are written down. Rings are numbered as they lie on the shelf.

### Rings

1. Rings join only where their rims, which are whole numbers, are equal. Any ring can be the lowest.
2. Every ring is in just one place: on the shelf, in the urn or on the board. A ring that's in use
   keeps its place on the shelf, which says where it is.
3. A ring holds a whole number of cups, is just as tall as its shape needs for that, and has at most
   one line. Its round stamps are its rims. The numbers beside it are its cups, counted apart over and
   under its line.
4. Clicking a ring, or dragging it to the wheel, stacks it on the urn. Clicking it again takes it off,
   along with any rings over it.
5. The ↑↓ button flips a ring, unless that would break a joint. A flip never changes what a ring holds.
6. Whatever is stacked, lifted or put on joins as it stands if it fits, and otherwise turned over. If
   neither end fits, nothing changes, and the message names the rim that it lacks.
7. **Undo** takes any move back, until you reload or open another puzzle. The **?** lists the keys.

### The board

8. The board beside the wheel holds one *piece* of joined rings. **Lift**, or dragging, moves a shelf
   ring there, or a ring of the urn with all those over it, and they go under any piece that's there.
   Lift is refused for a ring that's on the board already.
9. **Put on**, or dragging the piece to the wheel, moves it to the top of the urn. If it's dropped
   anywhere else, it stays on the board. **Turn over** turns it upside down. Clicking one of its rings
   returns that ring to the shelf, along with any rings under it.
10. The figures beside the piece are the cups from its bottom to its first line, from each line to the
    next, and from there to its top.
11. Pointing at a ring, or at Put on, previews where its lines would be in the urn, unless the urn is
    being poured or is turning.

### Pouring

12. No two jugs are equal, there's one line for each jug, and each is poured in its own color.
13. **Pour** empties the jugs into the urn in order, and stops at the first that misses. The piece is
    never poured or judged. Each level is worked out from the volume of the round vessel, and a line
    turns green only once its jug has met it.
14. An urn wins if every pour ends on a line, whatever its shape. Plain rings may be left over.
15. An urn is *fired*, and kept as a win, only once that very urn has been poured and has won, even if
    it came from a link. It's then shown turning, with a band for each jug.
16. Any change to the urn drains it, and the poured jugs are shown empty until then. A move that leaves
    the urn alone leaves its liquid too.

### Hints

17. **Hint** makes one move toward a win, and counts the board's rings as available. Following hints
    from any urn ends in a win, and never flips a ring back and forth.
18. A hint is the first of these that applies. A *foot* is any number of the urn's lowest rings, and a
    flip *in place* is one that the ring's own button allows, as it always does for a lone ring.
    - If the urn wins, the hint says to pour.
    - If adding rings can win, it adds one, or follows rule 19 if there's a piece.
    - If flips in place, and perhaps more rings, can win, it flips the lowest ring that has to be flipped.
    - Otherwise it takes rings off, down to the tallest foot that can win in those ways, so it never
      takes off a ring that could have stayed. Any flip is left for the next hint.
19. A win *keeps* the piece if it needs none of its rings, or has them all still joined, either way up
    and perhaps with flips in place. It may have plain rings of the piece over its last line. Only
    these three hints heed the piece, and they look at the wins that begin with the urn as it stands.
    - If one has the piece next, it puts the piece on as that win has it, unchanged if that can win.
    - If one keeps the piece, it adds that win's next ring from the shelf.
    - Only if none does are the piece's rings returned to the shelf.

### Puzzles and links

20. The **Cabinet** has twelve urns, and shows each in the shape that you gave it. It also offers fresh
    piles in three sizes. Every puzzle can be won, and its address always means the same jugs and
    rings, so it can be sent to a friend.
21. A link that names no puzzle opens the one that was played last, says so, and costs you no urn and
    no win. An address with no `urn`, or an empty one, opens that puzzle without a word.
22. **Share** copies a link to your urn and piece as they stand, and changes nothing in the game. It
    says "Link copied." in a toast, so the message under the urn stays as it was. If the browser won't
    copy, the link is shown, to be copied by hand.
23. That link is the puzzle's whole address, then `&wheel=` and `&board=`, as in
    `?urn=12&wheel=6f-11&board=9-3-1f`. Each lists rings from the bottom up, with an `f` on any that's
    upside down from how the potter left it. An empty list is left out, so with a bare wheel and an
    empty board the link is the plain address, and a friend sees their own urn.
24. Opening a link shows the sender's rings in the same order and the same way up, with the others as
    the potter left them, and says so. A list can't be read if it has a ring twice, a joint whose rims
    differ, or a spelling such as `01`, `+1` or `1F`, and no ring is flipped to make it fit. The puzzle
    then opens as it does from its plain address, and the message says why.
25. A link's urn and piece replace your own only once you change either of them, or win with that urn.
    Until then yours stay saved, and the link stays in the address. So a flip on the shelf, a move that
    changes nothing, a hint to pour and a pour that misses all cost you nothing. Undo goes back to
    yours even once they've been replaced.
26. If you had rings on the wheel or the board, and the link shows something else, the message warns
    that playing on replaces yours. Swapping a ring for one that's just like it isn't something else.

### What's saved

27. The browser keeps your wins, and each puzzle's urn and piece as you left them, with these limits:
    - Of fresh piles, it keeps the last 50 wins and the last 50 urns that were set aside, each with its
      piece. A bare wheel with a piece counts as one. Older ones go without a word.
    - Two tabs on the same puzzle each have their own urn and piece. The one that was played last is
      saved, even if the other had got further. A page that Back brings back counts as an older tab.
    - After a reload, a ring may trade places with one that's just like it.
28. A saved urn, piece or win that can't be read, or whose code names no puzzle, is dropped. A piece
    whose urn is dropped stands beside a bare wheel, even in a puzzle that has been won. If the save as
    a whole can't be read, the game starts again. Either way the message says so, after any word about
    a link, and the damaged text is left in the browser, under `measuring-urn.unread`.
    - A damaged number that a ring could have can still be read, so it brings no warning. That urn or
      piece is set out only as far as the pile allows, and that win counts only if it still wins.
29. Damage to one urn, piece or win never costs you another. If two urns or two pieces have come to
    have the same code, the one that can be made from that puzzle's pile is kept. There are two
    exceptions, where the damage looks like a sound save:
    - If both can be made from that pile, the later one is kept.
    - If an urn's ring becomes another of the pile, it can take that ring from the piece.

### The page

30. A word about a link or about damage stays under the urn until the next move, hint, pour or puzzle.
31. A finger drags a ring by resting on it first. If it lifts without having strayed more than 15
    pixels, that's a tap, which makes at most one move, and the same one however long the finger
    rested. A long press on a plain button, such as Hint, is left to the browser.
32. From 320 by 568 or 568 by 320 up, a line's tag has text at least 11 pixels high, points to its
    line, and is neither covered by another nor cut off, and the jugs' totals don't overlap. The
    mouth's stamp and the bare wheel's sketch are small on a phone.
33. In a high-contrast theme, each figure stands out from its ground by 4.5 to 1, or as well as it does
    without the theme.

## What's proved

These statements hold for every input. They're about the code that decides the game, which is nearly
all in site/src/rules/. It's only tested that the page gives that code the right rings and jugs, gets
an answer, and shows it.

**Rings and the board**
- Every joint in the urn or the piece has equal rims, no ring is used twice, and nothing is ever done
  to a ring but to flip it.
- What's stacked or put on goes on top of the urn, and what's lifted goes under the piece, turned over
  only if it has to be. Rings that could move are refused only if neither end fits, and a flip only if
  it would break a joint. Nothing changes then.
- Turning the piece over reverses it and flips each ring, and leaves the urn alone.
- The piece's figures add up to the level of each of its lines in turn, and in all to what it holds.
- A flipped ring holds the same, both in cups and by the formula for its volume. What was under any
  level is then over it, and two flips change nothing.
- A level inside a ring is the one that the formula gives, rounded down to a two-hundredth of the
  ring's height.

**Pouring and winning**
- An urn wins exactly when each jug's running total is the level of one of its lines. If a pile has as
  many lines as jugs, a winning urn has every painted ring, and meets every line.
- A jug is tipped only after all those before it have ended on lines. It's judged only when it's
  empty, and is called a miss exactly when it's off a line. No two jugs are given the same color.
- An urn that changes is drained, and is no longer fired. Any other move leaves its liquid alone.
- An urn is fired only if it wins, and either was poured or was opened as one of the earlier wins.

**Puzzles and hints**
- A puzzle's jugs meet the lines of the potter's own urn. Its code reads back as the same puzzle, and
  the next puzzle is never the one that's open.
- The solver finds every way to win that a player could stack, each just once, and nothing else.
  Plain rings over the last line don't make another way.
- A hint says to pour exactly when the urn wins. After any other hint, the wheel is bare or the urn
  can still win, perhaps by flips or with rings from the piece.
- A hint keeps the tallest foot that can win. It flips only a ring that its button could flip, and
  that every win from that urn needs flipped, and no such win needs a lower one flipped.
- A hint never takes apart a piece that a win from the urn could keep. One that heeds the piece
  puts it on whenever a win has it next, and unchanged if that can win. If it adds a ring instead,
  that's the next ring of a win that keeps the piece. No other kind of hint changes the piece.

**Links and saves**
- Share's two lists read back as the sender's rings, in the same order and the same way up, with the
  others as the potter left them. A link that's read gives just the rings that it lists.
- An urn and a piece that a player could have made are set out whole from a save. A piece that's read
  always has an urn beside it, even if that's a bare wheel.
- A win is added only for an urn that's fired, under its own puzzle's code. Saving never drops a win
  of one of the twelve urns, nor any win until there are fifty.
- A saved urn counts as a win only if it still wins, and always does if it can also be stacked.
- Playing one puzzle never loses the urn or the piece that was begun in another, unless that's a fresh
  pile and fifty urns have been set aside.

The compiler also checks that the page saves only through three functions in progress.stet, and the
sound's switch.

Some things are checked as the game runs. Each new puzzle is checked for unequal jugs, a line for each,
and a potter's urn that can be stacked, and it's proved that one that fails is never offered. Each
move is checked to be on the open puzzle's pile, each hint to be a move that the rules allow, and each
step of a pour to be within its jug.

## What's only tested

- **Levels.** The volume formula, and the sharing of liquid among an urn's rings, are checked against
  adding up thin discs. So are the rings, lines and bands that the page draws for all twelve urns.
- **Puzzles.** The tests pin the twelve urns and about a hundred fresh piles of each size to their
  addresses. slow/every_pile.stet pins them all, and shows that every seed gives a pile.
- **Hints.** The proofs are about the move that's chosen. Tests show that it's made as chosen, that
  a hint heeds the piece before it adds a ring, and that hints end in a win with no ring
  flipped twice. They also compare hints with a model that presses every button.
- **Links.** Tests cover putting the lists in an address and taking them out, broken links, Share, and
  when a link replaces your urn. A stand-in for the clipboard refuses to copy.
- **Saves.** Tests show that each change reaches the browser, that the page opens what was saved, and
  that it's the last 50 that are kept. Generated damage is used to show that all that can be read is
  kept, and the page's warning is tested too.
- **Touch and screens.** Rule 31 is tried with Chromium's emulated touch. The tags, the totals, the
  board, the shelf, Share and the dialogs are measured on 17 sizes of screen.
- **Colors.** The first urn's bands, lines, levels, jugs and figures are read from Chromium's pixels,
  and so are urn 12's figures in a light and a dark high-contrast theme. A test also checks that the
  jugs' colors are far apart.
- **The rest of the page.** Tests read back its messages and figures, dragging, keys, the pace of a
  pour, the turning urn, its choice of sounds, the count of ways that you've found, and whether a win
  is called the potter's shape.

No test hears a sound, reads any other color, or runs a screen reader. The rest of the page's look was
judged from pictures.

## The code

| In site/src/ | What it has |
|-|-|
| app.stet | It lays out the page from the views. |
| game.stet | It holds the open puzzle, and saves each change unless a link is only being looked at. |
| moves.stet, hand.stet, commands.stet | They turn clicks, drags and keys into moves. |
| address.stet | It opens the puzzle and the urn that the address names. |
| message.stet, notice.stet, words.stet | They choose the message under the urn. Its sentences are all in words.stet. |
| progress.stet, pour.stet, sound.stet | They use the browser's storage, pace a pour and make the sounds. |
| views/ | It has the parts of the page, each with its styles. |
| pictures/ | It draws rings, liquid and urns. staging.stet gives the stage's size and scales. |
| rules/ | It decides the game, with no vars or views. See the next table. |
| testing/ | It has the helpers, sentences and sizes of screen that the tests share. |

| In rules/ | What it has |
|-|-|
| shape, ring, piece, pouring | They give the geometry and the levels, and say what wins. |
| bench, bench/ | The first has the player's moves, and its parts set out a saved or linked bench. |
| attempt | It ties an urn to its puzzle and its liquid. |
| puzzle, collection, potter, choice | They make the puzzles, and give them their codes. |
| solver, piece_hint | They find the wins, and choose the hints. |
| link, records, salvage | They write and read links, say what's saved, and read a save that may be damaged. |
| makeable, ways, every_line | They hold what the claims speak of, and the lemmas. None of it runs. |

A module's tests are beside it, under the same name. Three subjects that span several modules have
files of their own, which are hints.tests, linked_urn.tests and damage.tests.

    stet test --scripts     # runs the tests, many of them in Chromium
    stet prove              # proves the claims
    stet release --scripts  # writes the site to site/dist

Without `--scripts`, the tests of colors in test/ are left out. After a change to the potter or the
solver, also run `stet run slow/every_pile.stet`, which throws all 300,000 fresh piles in about two
minutes.

The page uses Stet's look, icons, dialogs, toasts, shortcuts, undo history and
`extra/sortable/dragging`. It leaves `extra/sortable`'s lists, which let any row go anywhere, since a
ring may only go on top of the urn or under the piece, and is drawn as part of one picture. It leaves
tooltips, since a phone couldn't show them. The only toast is Share's, since every other message
belongs under the urn that it's about.
