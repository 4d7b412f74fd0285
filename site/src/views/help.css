.rules { display: grid; gap: 0.7rem; margin: 1rem 0; padding: 0; list-style: none; counter-reset: rule }

li { position: relative; margin: 0; padding-left: 2.4rem; color: var(--faint-ink); font-size: 1rem; line-height: 1.45 }
.sharing { margin: 0 0 1rem; color: var(--faint-ink); font-size: 1rem }
li :global(svg), .sharing :global(svg) { display: inline; vertical-align: -0.15em }
strong { color: var(--ink) }

li::before {
  counter-increment: rule;
  content: counter(rule);
  position: absolute;
  left: 0.3rem;
  color: var(--clay);
  font: 700 1.8rem / 1 var(--font-heading);
}
