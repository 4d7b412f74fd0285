.carried {
  position: fixed;
  z-index: 10;
  width: min(16rem, 42vw);
  translate: -50% -50%;
  rotate: -4deg;
  filter: drop-shadow(0 10px 8px rgb(0 0 0 / 0.45));
  pointer-events: none;
}
