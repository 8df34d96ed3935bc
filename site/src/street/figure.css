.hop { transition: transform 170ms linear; }

/* Unlit, he's cold gray glass, with no haze and no core. */
.fallen { --unlit: 1; }
.fallen :global(.gas-white) { color: #a3b1c6; --bore: 2.8px; }
.fallen :global(.gas-gold) { color: #a98f45; }
.backing { fill: #17121c; }
.face { stroke: #a3b1c6; stroke-width: 1.9; stroke-linecap: round; }
.face.lit { stroke: #fff; }

@media (prefers-reduced-motion: reduce) {
  .hop { transition: none; }
}
