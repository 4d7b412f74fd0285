.floor { fill: #cfb088 }
.slab { fill: var(--clay); stroke: var(--clay-dark); stroke-width: 1.5 }

.preview { opacity: 0.8; pointer-events: none }
.faint { opacity: 0.5 }
