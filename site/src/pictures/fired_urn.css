.foot { fill: var(--clay); stroke: var(--clay-dark); stroke-width: 1.5 }
.glaze { fill: rgb(240 205 165 / 0.4); stroke: rgb(255 235 205 / 0.7); stroke-width: 1.5 }
.surface { filter: brightness(1.15) }
.met-line { fill: none; stroke: var(--cobalt); stroke-width: 5 }

.hoop, .clay, .clay-edge, .gilding { fill: none; stroke-linecap: round; stroke-linejoin: round }
.hoop { stroke: var(--clay); stroke-width: 4 }
.clay-edge { stroke: var(--clay-dark); stroke-width: 13 }
.clay { stroke: #d87a4c; stroke-width: 9 }
.gilding { stroke: #fff3cf; stroke-width: 2.6; opacity: 0.92 }
