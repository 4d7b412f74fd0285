.shelf {
  display: grid;
  grid-template-columns: repeat(3, 1fr);
  align-content: start;
  margin: 0;
  padding: 0;
  list-style: none;
  overflow: clip;
  border-radius: 0.7rem;
  background: linear-gradient(#3f2a1d, #54392a);
  box-shadow: inset 0 6px 18px rgb(0 0 0 / 0.4), 0 0 0 6px var(--molding);
}

li { position: relative; margin: 0; padding: 0.3rem 0 2.2rem; container-type: inline-size }
li:not(:nth-child(3n)) { box-shadow: 1px 0 rgb(0 0 0 / 0.3) }

/* The first place in each row draws the plank for all of it, so a short row has a whole plank. */
li:nth-child(3n + 1)::after {
  content: "";
  position: absolute;
  inset: auto auto 0 0;
  width: 300%;
  height: 0.55rem;
  background: var(--plank);
  box-shadow: 0 5px 7px -3px rgb(0 0 0 / 0.6);
}

.ring { display: block; width: 100%; padding: 0; border-radius: 0.7rem; cursor: pointer }
.ring:focus-visible, .flip:focus-visible, .lift:focus-visible { outline: 2px solid var(--gold); outline-offset: -2px }
.ring:hover { background: rgb(255 255 255 / 0.08) }
/* A long press lifts a ring, so it mustn't select the ring's numbers. */
.ring { user-select: none; -webkit-touch-callout: none }
.ring svg { display: block; width: 100%; height: auto; overflow: visible; transition: opacity 0.2s, filter 0.2s }
.misfit .ring svg { opacity: 0.78; filter: saturate(0.6) }
/* Only the clay of a ring that's in use fades. Its figures are still needed. */
.clay { transition: opacity 0.2s }
:is(.stacked, .lifted) .clay { opacity: 0.3 }

.whereabouts {
  position: absolute;
  bottom: 0.95rem;
  left: calc(50% - 0.3rem);
  z-index: 1;
  translate: -50%;
  padding: 0 0.4em;
  border-radius: 0.3rem;
  font-size: 0.78rem;
  font-weight: 600;
  line-height: 1.3rem;
  white-space: nowrap;
  pointer-events: none;
}
.stacked .whereabouts { background: #2b6a6f; color: #fff }
.lifted .whereabouts { background: #dcb27f; color: #3a1d0c }
@container (width < 11rem) { .roomy { display: none } }

/* A flipped ring is drawn afresh, and starts out looking as it did before. */
.flipping { transform-box: fill-box; transform-origin: center; animation: flip 0.3s ease-out }
@keyframes flip { from { scale: 1 -1 } }

.cups { fill: var(--cream); font-size: 34px; font-weight: 700 }
.split .cups { fill: var(--pale-cobalt) }
.unit { fill: #cbb59c; font-size: 21px }
.split path { stroke: var(--pale-cobalt); stroke-width: 4; stroke-linecap: round }

.flip, .lift {
  position: absolute;
  bottom: 0.65rem;
  display: flex;
  align-items: center;
  justify-content: center;
  width: 1.9rem;
  height: 1.9rem;
  padding: 0;
  border-radius: 1rem;
  background: rgb(255 255 255 / 0.14);
  color: var(--cream);
  cursor: pointer;
}
.flip { left: 0.4rem }
.lift { right: 0.4rem; width: 2.5rem; font-size: 0.85rem; font-weight: 600 }
.stuck { opacity: 0.25 }
.flip:hover, .lift:hover { background: var(--gold); color: #3a1d0c }

@media (width < 52rem) {
  li { padding: 0.2rem 0 2.1rem }
  .cups { font-size: 42px }
  .unit { display: none }
  .ring :global(.rim-stamp > *) { scale: 1.3 }
  .flip, .lift { bottom: 0.25rem; z-index: 1; background: #6d5140 }
  .whereabouts { bottom: 0.6rem; left: 50%; padding: 0 0.1em; font-size: 0.62rem; line-height: 1.1rem }
  .flip { left: 0.1rem }
  .lift { right: 0.1rem; width: 1.9rem; font-size: 0.72rem }
}

/* A high-contrast theme replaces the shelf's color, but leaves those in a picture. */
@media (forced-colors: active) {
  .cups, .split .cups, .unit { fill: CanvasText }
  .split path { stroke: CanvasText }
}
