.floor { fill: #cfb088 }
.slab { fill: var(--clay); stroke: var(--clay-dark); stroke-width: 1.5 }

.stacked-ring { cursor: pointer; animation: land 0.3s cubic-bezier(0.3, 0, 0.6, 1.25) }
.stacked-ring:hover { filter: brightness(1.08) }
@keyframes land { from { translate: 0 -60px; opacity: 0 } }

.line-tag path { stroke: var(--pale-cobalt); stroke-width: 2 }
.line-tag rect { fill: var(--cobalt); stroke: var(--pale-cobalt); stroke-width: 1.5 }
.line-tag text { fill: #fff; font-size: 23px; font-weight: 700 }
.line-tag.met rect { fill: var(--met); stroke: #b9f0cf }
.line-tag.met path { stroke: #b9f0cf }
.drowned-line { stroke: #fff; stroke-width: 2; stroke-dasharray: 7 6; pointer-events: none }

.preview { opacity: 0.8; pointer-events: none }
.faint { opacity: 0.5 }
