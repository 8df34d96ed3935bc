.scene { position: relative; overflow: hidden; border-radius: 10px 10px 0 0; }
.camera { position: relative; aspect-ratio: 1280 / 410; }
.camera > svg { position: absolute; inset: 0; width: 100%; height: 100%; will-change: transform; }
.bloom { filter: blur(13px) saturate(1.8) brightness(1.3); }
