.line-tag path { stroke: var(--pale-cobalt); stroke-width: 2 }
.line-tag rect { fill: var(--cobalt); stroke: var(--pale-cobalt); stroke-width: 1.5 }
.line-tag text { fill: #fff; font-size: 23px; font-weight: 700 }
.line-tag.met rect { fill: var(--met); stroke: #b9f0cf }
.line-tag.met path { stroke: #b9f0cf }
.drowned-line { stroke: #fff; stroke-width: 2; stroke-dasharray: 7 6; pointer-events: none }

@media (forced-colors: active) {
  .line-tag path, .line-tag.met path { stroke: CanvasText }
}
