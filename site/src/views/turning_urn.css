.wheel-mark { fill: var(--gold) }

.fired { animation: cool 1.4s ease-out }
@keyframes cool { from { filter: brightness(2.6) sepia(0.8) } }
