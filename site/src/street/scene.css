.scene { position: relative; overflow: hidden; border-radius: 10px 10px 0 0; }
.camera > svg { position: absolute; inset: 0; width: 100%; height: 100%; will-change: transform; }
.bloom { filter: blur(13px) saturate(1.8) brightness(1.3); }
.mirrored-signs { filter: blur(2.2px) saturate(1.6) brightness(1.25); }
.mirrored-hawker { filter: blur(0.8px); opacity: 0.75; }

/* On the layer itself, this shadow would be worked out again for every frame of rain. */
.routes { filter: drop-shadow(0 0 1.5px #000) drop-shadow(0 0 1.5px #000); }
.route { stroke: #ffe9c2; stroke-opacity: 0.85; stroke-width: 3; stroke-dasharray: 0 8; stroke-linecap: round; }
.route.fork { stroke-opacity: 1; stroke-width: 4.4; }
.route.dead-end { stroke: #ff7b88; }
.tag circle { fill: #15121f; stroke: #6d6580; }
.tag text { fill: #cfc6dd; font-size: 10.5px; font-weight: 700; text-anchor: middle; }
.tag.taken { opacity: 0; }

.coachwork { fill: #08070f; }
.over .tag, .over .route { opacity: 0; }

.bus-gone { transform: translateX(300px); animation: drive-off 1.6s ease-in; }

@keyframes drive-off { from { transform: none; } }

.camera {
  position: relative;
  aspect-ratio: 1280 / 410;
  width: max(100%, 52rem);
  left: calc(var(--pan) * (100% - max(100%, 52rem)));
  transform-origin: 100% 66%;
  transition: transform 1s ease-in-out, left 0.6s;
}

.close-up { transform: scale(2.3); }

/* A layer that's marked as changing isn't redrawn for a zoom, and would be blurred. */
.close-up > svg { will-change: auto; }

.subtitle {
  position: absolute;
  inset: 0.8rem 0 auto;
  width: fit-content;
  margin: 0 auto;
  padding: 0.2em 0.8em;
  border-radius: 4px;
  background: #000c;
  color: var(--paper);
  font: italic clamp(1.05rem, 2.2vw, 1.7rem) var(--font-heading);
}

@media (max-width: 40rem) {
  .close-up { transform: scale(1.9); }
}

@media (prefers-reduced-motion: reduce) {
  .camera { transition: none; }
  .bus-gone { animation: none; }
}
