.brief { animation: appear 0.5s; pointer-events: none }
@keyframes appear { from { opacity: 0 } }

text { fill: var(--cream); font-family: var(--font-heading); font-size: 29px }
.levels { fill: var(--gold); font-size: 33px; font-weight: 700 }

.sketch { transition: opacity 0.2s }
.sketch.hidden { opacity: 0 }

.chalk { fill: none; stroke: var(--cream); stroke-width: 2.5; stroke-dasharray: 9 8; stroke-linecap: round; opacity: 0.75 }
.wash { opacity: 0.88 }
.line { stroke: var(--cobalt); stroke-width: 5 }
.level rect { fill: var(--cobalt); stroke: var(--pale-cobalt) }
.level text { fill: #fff; font-family: var(--font-sans); font-size: 19px; font-weight: 700 }

@media (forced-colors: active) {
  text, .levels { fill: CanvasText }
  .chalk { stroke: CanvasText }
}
