.stacked-ring, .piece-ring { cursor: pointer }
.stacked-ring:hover, .piece-ring:hover { filter: brightness(1.08) }

.stacked-ring { animation: land 0.3s cubic-bezier(0.3, 0, 0.6, 1.25) }
@keyframes land { from { translate: 0 -60px; opacity: 0 } }
/* Otherwise dragging a ring selects the board, and the browser takes over the next drag from there. */
.stacked-ring { user-select: none }

/* The piece is drawn small, so its lines are painted thicker. */
.piece-ring :global(.paint) { stroke-width: 9 }
