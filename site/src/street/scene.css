.scene { position: relative; overflow: hidden; border-radius: 10px 10px 0 0; }
.camera { position: relative; aspect-ratio: 1280 / 410; }
.camera > svg { position: absolute; inset: 0; width: 100%; height: 100%; will-change: transform; }
.bloom { filter: blur(13px) saturate(1.8) brightness(1.3); }
.mirrored-signs { filter: blur(2.2px) saturate(1.6) brightness(1.25); }
.mirrored-hawker { filter: blur(0.8px); opacity: 0.75; }

.route { stroke: #ffe9c2; stroke-opacity: 0.3; stroke-width: 1.6; stroke-dasharray: 0 7; stroke-linecap: round; }
.tag circle { fill: #15121f; stroke: #6d6580; }
.tag text { fill: #cfc6dd; font-size: 10.5px; font-weight: 700; text-anchor: middle; }
.tag.taken { opacity: 0; }
