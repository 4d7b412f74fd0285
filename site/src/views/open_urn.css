.floor { fill: #cfb088 }
.slab { fill: var(--clay); stroke: var(--clay-dark); stroke-width: 1.5 }

.stacked-ring { cursor: pointer; animation: land 0.3s cubic-bezier(0.3, 0, 0.6, 1.25) }
.stacked-ring:hover { filter: brightness(1.08) }
@keyframes land { from { translate: 0 -60px; opacity: 0 } }

.preview { opacity: 0.8; pointer-events: none }
.faint { opacity: 0.5 }
