.board {
  container-type: inline-size;
  display: grid;
  grid-template-rows: minmax(0, 1fr) auto;
  gap: 0.5rem;
  align-self: end;
  height: 76%;
  min-height: 0;
  padding: 0.5rem 0 0.6rem;
  border-radius: 1rem 0 0;
  background: rgb(6 18 22 / 0.4);
}
.board.target { background: rgb(244 196 83 / 0.18) }

/* A long press picks the piece up, so it mustn't select its figures. */
svg { width: 100%; height: 100%; user-select: none; -webkit-touch-callout: none }
.plank { fill: #b98a58 }
.invitation { fill: #b4c9c6; font-family: var(--font-heading); font-size: 27px }

.gauge, svg :global(.rim-stamp) { pointer-events: none }
.gauge path { fill: none; stroke: var(--pale-cobalt); stroke-width: 2 }
.gauge text { fill: var(--cream); font-size: 25px; font-weight: 700 }

.moves { display: flex; gap: 0.4rem; padding-inline: 0.5rem }
.moves button {
  flex: 1 1 auto;
  height: 2.2rem;
  padding: 0;
  border-radius: 0.5rem;
  background: var(--cream);
  color: #3a1d0c;
  font-weight: 600;
  text-align: center;
  white-space: nowrap;
  cursor: pointer;
}
.moves button:hover { background: var(--gold) }
.moves button:focus-visible { outline: 2px solid var(--gold); outline-offset: 1px }
.moves button[aria-disabled="true"] { background: var(--cream); opacity: 0.4; cursor: default }

@container (width < 11rem) {
  .moves { gap: 0.2rem; padding-inline: 0.2rem }
  .moves button { height: 1.9rem; font-size: 0.72rem }
  .gauge text { font-size: 31px }
}

@media (width < 52rem) {
  .board { gap: 0.1rem; height: 100%; padding: 0.2rem 0 0.25rem; border-radius: 0 }
  .gauge text { font-size: 31px }
}

@media (forced-colors: active) {
  .invitation, .gauge text { fill: CanvasText }
  .gauge path { stroke: CanvasText }
}
