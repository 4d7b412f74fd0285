.shelf {
  display: grid;
  grid-template-columns: repeat(3, 1fr);
  align-content: start;
  margin: 0;
  padding: 0;
  list-style: none;
  overflow: clip;
  border-radius: 0.7rem;
  background: linear-gradient(#3f2a1d, #54392a);
  box-shadow: inset 0 6px 18px rgb(0 0 0 / 0.4), 0 0 0 6px var(--molding);
}

li { position: relative; margin: 0; padding: 0.3rem 0 0.6rem }

/* The first place in each row draws the plank for all of it, so a short row has a whole plank. */
li:nth-child(3n + 1)::after {
  content: "";
  position: absolute;
  inset: auto auto 0 0;
  width: 300%;
  height: 0.55rem;
  background: var(--plank);
  box-shadow: 0 5px 7px -3px rgb(0 0 0 / 0.6);
}

.ring { display: block; width: 100%; padding: 0; border-radius: 0.7rem; cursor: pointer }
.ring:focus-visible, .flip:focus-visible { outline: 2px solid var(--gold); outline-offset: -2px }
.ring:hover { background: rgb(255 255 255 / 0.08) }
svg { display: block; width: 100%; height: auto; overflow: visible; transition: opacity 0.2s, filter 0.2s }
.misfit .ring svg { opacity: 0.78; filter: saturate(0.6) }
.stacked .ring svg { opacity: 0.17; filter: grayscale(1) }

.cups { fill: var(--cream); font-size: 34px; font-weight: 700 }
.split .cups { fill: var(--pale-cobalt) }
.unit { fill: #cbb59c; font-size: 21px }
.split path { stroke: var(--pale-cobalt); stroke-width: 4; stroke-linecap: round }

.flip {
  position: absolute;
  inset: auto auto 0.8rem 0.4rem;
  display: grid;
  place-items: center;
  width: 1.9rem;
  height: 1.9rem;
  padding: 0;
  border-radius: 50%;
  background: rgb(255 255 255 / 0.14);
  color: var(--cream);
  cursor: pointer;
}
.flip.stuck { opacity: 0.25 }
.flip:hover { background: var(--gold); color: #3a1d0c }
