.cabinet { width: min(60rem, 100vw - 1.5rem); max-width: none }

header { display: flex; align-items: baseline; gap: 1rem; margin: 0 0 0.8rem }
header h2 { flex: none; margin: 0 }
header p { flex: 1; margin: 0; color: var(--faint-ink) }
header button { align-self: center }

ol {
  display: grid;
  grid-template-columns: repeat(6, 1fr);
  gap: 0.5rem;
  margin: 0;
  padding: 0;
  list-style: none;
}
li { margin: 0 }

ol a {
  display: grid;
  height: 100%;
  align-content: start;
  padding: 0.9rem 0.4rem 0.5rem;
  border-radius: 50% 50% 0.5rem 0.5rem / 30% 30% 0.5rem 0.5rem;
  background: radial-gradient(circle at 50% 45%, #2b5a5e, #12292f 80%);
  color: var(--cream);
  line-height: 1.25;
  text-align: center;
  text-decoration: none;
}
ol a:hover { filter: brightness(1.2) }
ol a[aria-current] { box-shadow: 0 0 0 3px var(--gold) }

svg { width: 100%; margin-bottom: 0.4rem; overflow: visible }
strong { font-family: var(--font-heading); font-size: 1rem }
ol small { color: #b4c9c6 }
.lump { fill: #a5573a }
text { fill: var(--cream); font-family: var(--font-heading); font-size: 22px }

nav { display: flex; flex-wrap: wrap; align-items: center; gap: 0.5rem; margin-top: 1rem }
nav p { flex: 1 1 20rem; margin: 0; color: var(--faint-ink) }
nav strong { color: var(--ink) }
nav .button { background: var(--plaster) }

@media (width < 52rem) {
  ol { grid-template-columns: repeat(3, 1fr) }
  strong { font-size: 0.85rem }
  ol small { font-size: 0.7rem }
}
