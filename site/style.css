@import "stet/look";

@palette { color: #b4532a; gray: warm }

:root {
  --font-heading: "Iowan Old Style", "Palatino Linotype", Palatino, Georgia, "Liberation Serif", serif;
  --radius: 0.7rem;

  --plaster: #f3e7d3;
  --paper: #fffaf0;
  --ink: #40271a;
  --faint-ink: #75573f;
  --molding: #e3d0b2;
  --plank: linear-gradient(#b98a58 35%, #8a5f37 35%);
  --clay: #c8643a;
  --clay-light: #e39466;
  --clay-dark: #7d3719;
  --cobalt: #2149b0;
  --pale-cobalt: #a9c4ff;
  --cream: #f7ecd9;
  --met: #1d7a48;
  --missed: #b92d2d;
  --gold: #f4c453;
}

@media (prefers-color-scheme: dark) {
  :root {
    --plaster: #241b16;
    --paper: #3d2f26;
    --ink: #f4e6d2;
    --faint-ink: #c4ad94;
    --molding: #382a21;
  }
}

body { background: var(--plaster); color: var(--ink) }
dialog { background: var(--paper); color: var(--ink) }
svg text { text-anchor: middle; dominant-baseline: central; user-select: none }

.workshop {
  display: grid;
  grid-template-rows: auto 1fr;
  max-width: 96rem;
  min-height: 100dvh;
  margin: 0 auto;
  padding: 0 1.75rem 1.25rem;
}

.masthead { display: flex; align-items: center; gap: 0.4rem; padding: 0.8rem 0 1rem }
.masthead > button:not(.ghost) { background: var(--paper) }
.tally { color: var(--faint-ink) }
h1 { margin: 0 auto 0 0; font-size: 1.55rem }

main { display: grid; grid-template-columns: minmax(0, 7fr) minmax(25rem, 6fr); gap: 2.25rem }

.niche {
  position: sticky;
  top: 1rem;
  display: grid;
  grid-template: minmax(0, 1fr) auto / minmax(0, 1fr) max(7.25rem, 31%);
  height: clamp(16rem, 100dvh - 5.5rem, 56rem);
  overflow: hidden;
  border-radius: 50% 50% 1rem 1rem / 26% 26% 1rem 1rem;
  background: radial-gradient(ellipse 75% 60% at 50% 55%, #2b5a5e, #16343b 70%, #0f252c);
  box-shadow: inset 0 10px 40px rgb(0 0 0 / 0.5), 0 0 0 6px var(--molding);
  color: var(--cream);
}

.niche footer {
  z-index: 1;
  grid-column: 1 / -1;
  display: flex;
  align-items: center;
  gap: 1rem;
  min-height: 4.2rem;
  padding: 0.4rem 1.25rem;
  background: rgb(6 18 22 / 0.8);
}

.message { flex: 1; margin: 0; font-size: 1.02rem; line-height: 1.3; text-align: center; text-wrap: balance }
.button.next { flex: none; border: 0; background: var(--gold); color: #3a1d0c; font-weight: 700 }

.table { display: flex; align-items: end; gap: 1rem; margin-bottom: 0.6rem }
.pour { height: 3rem; padding-inline: 1.3rem; font-size: 1.1rem }

.bench { display: flex; flex-direction: column; gap: 0.7rem; min-width: 0 }
.bench > header { display: flex; align-items: center; justify-content: space-between; gap: 0.5rem }
.tools { display: flex }
h2 { margin: 0; font-family: var(--font-heading); font-size: 1.8rem }

@media (width < 52rem) {
  .workshop { padding: 0 0.7rem 1rem }
  .masthead { gap: 0; padding: 0.4rem 0 0.7rem }
  .masthead > button { padding-inline: 0.6rem }
  h1, h2 { font-size: 1.2rem }
  main { grid-template-columns: minmax(0, 5fr) minmax(0, 6fr); gap: 1.2rem }

  .niche { border-radius: 3.5rem 1.2rem 0.8rem 0.8rem }
  .niche footer { gap: 0.5rem; min-height: 2.8rem; padding: 0.2rem 0.6rem }
  .message { font-size: 0.85rem }

  .bench { gap: 0.3rem }
  .tools button { padding-inline: 0.6rem }
  .table { gap: 0.3rem }
  .pour { padding-inline: 0.7rem; font-size: 1rem }
}

/* On an upright phone, the niche stays at the top while the shelf scrolls under it. */
@media (width < 52rem) and (orientation: portrait) {
  html { scroll-padding-top: 44dvh }
  main { display: flex; flex-direction: column; gap: 0.6rem }
  .niche { top: 0; z-index: 2; height: 42dvh }
}

@media (prefers-reduced-motion: reduce) {
  *, ::before, ::after { animation: none !important; transition: none !important }
}
