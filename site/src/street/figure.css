.hop { transition: transform 170ms linear; --unlit: 0.42; }
.backing { fill: #17121c; }
.face { stroke: #8b8077; stroke-width: 1.9; stroke-linecap: round; }
.face.lit { stroke: #fff; }

@media (prefers-reduced-motion: reduce) {
  .hop { transition: none; }
}
