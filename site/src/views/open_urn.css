.floor { fill: #cfb088 }
.slab { fill: var(--clay); stroke: var(--clay-dark); stroke-width: 1.5 }

.stacked-ring { cursor: pointer; animation: land 0.3s cubic-bezier(0.3, 0, 0.6, 1.25) }
/* Otherwise dragging a ring selects the board, and the browser takes over the next drag from there. */
.stacked-ring { user-select: none }
.stacked-ring:hover { filter: brightness(1.08) }
@keyframes land { from { translate: 0 -60px; opacity: 0 } }

.preview { opacity: 0.8; pointer-events: none }
.faint { opacity: 0.5 }
