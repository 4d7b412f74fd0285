.jugs { display: flex; flex: 1; gap: 0.3rem; min-width: 0; margin: 0; padding: 0; list-style: none }

li { display: grid; flex: 0 1 5.6rem; justify-items: center; gap: 0.3rem; min-width: 0; margin: 0; container-type: inline-size }
svg { width: 100%; overflow: visible }
text { fill: #26140a; font-size: 25px; font-weight: 700 }

.pot { transition: opacity 0.3s }
.jug-tipped .pot { opacity: 0.15 }
:is(.jug-tipped, .jug-met, .jug-missed) text { fill: var(--ink) }

.stop {
  display: inline-flex;
  align-items: center;
  gap: 0.25em;
  margin-right: 7%;
  padding: 0 0.5em;
  border-radius: 0.35rem;
  background: var(--cobalt);
  color: #fff;
  font-weight: 700;
  white-space: nowrap;
  transition: background 0.2s;
}
.stop small { color: inherit; font-weight: 400 }
/* A tick takes no more room than the word that it replaces. */
.stop :global(svg) { width: 0.8em; height: 0.8em }
.jug-met .stop { background: var(--met) }
.jug-missed .stop { background: var(--missed) }

@media (width < 52rem) {
  .jugs { gap: 0.15rem }
  li { flex-basis: 3.4rem; gap: 0.15rem }
  text { font-size: 32px }
}

/* A total is never wider than its jug's place, however many jugs share the row. */
@container (width < 3.6rem) {
  .stop { justify-content: center; gap: 0.1em; max-width: 100cqw; padding: 0 0.25em; font-size: min(0.8rem, 37cqw) }
}

@media (forced-colors: active) {
  :is(.jug-tipped, .jug-met, .jug-missed) text { fill: CanvasText }
}
