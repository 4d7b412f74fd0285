.glazes { position: absolute; width: 0; height: 0 }

.hollow { stroke: #a9825a; stroke-width: 1 }
.far-rim { fill: var(--clay-light); stroke: var(--clay-dark); stroke-width: 1 }
.cut-edge { fill: var(--clay); stroke: var(--clay-dark); stroke-width: 1.5; stroke-linejoin: round }
.paint { fill: none; stroke: var(--cobalt); stroke-width: 5 }
.paint-level { stroke: var(--cobalt); stroke-width: 1.5; stroke-dasharray: 5 6; opacity: 0.6 }

.rim-stamp circle { fill: #6b3a22; stroke: #f6e3c5; stroke-width: 1.5; transition: fill 0.2s }
.rim-stamp text { fill: #fff4e0; font-size: 19px; font-weight: 700 }
.rim-stamp.lit circle { fill: var(--gold); stroke: #6b3a22 }
.rim-stamp.lit text { fill: #3a1d0c }
