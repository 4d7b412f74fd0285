.stage { display: block; width: 100%; height: 100%; overflow: visible }
.zoom { transition: scale 0.35s }

.wheel-top { fill: #8a6644 }
.wheel-side { fill: #5d4028 }
.groove { fill: none; stroke: #5d4028; opacity: 0.6 }
