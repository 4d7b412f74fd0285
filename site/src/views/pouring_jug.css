path, ellipse { pointer-events: none }

.surface { filter: brightness(1.18); opacity: 0.8 }
.band { opacity: 0.94 }

.tipping { rotate: -88deg; animation: tip 0.35s ease-out }
@keyframes tip { from { rotate: -25deg; translate: 50px -30px; opacity: 0 } }

.stream { stroke-width: 8; stroke-linecap: round }
.glint { stroke: #fff7; stroke-width: 2.5; stroke-dasharray: 22 38; animation: fall 0.18s linear infinite }
@keyframes fall { to { stroke-dashoffset: -60 } }

.ripple {
  fill: none;
  stroke: #fffb;
  stroke-width: 2;
  transform-box: fill-box;
  transform-origin: center;
  animation: spread 0.4s ease-out infinite;
}
@keyframes spread { from { scale: 0.2 } to { opacity: 0 } }
