@import "stet/look";

@palette { color: #ffc34d; gray: cool }

:root {
  color-scheme: dark;
  --night: #0a0914;
  --coin: #ffd166;
  --brass: #c9a04e;
  --paper: #eadfc3;
  --font-heading: Georgia, "Times New Roman", serif;
}

:root, body, main { background: var(--night); }

/* The street and its cellar are sized to fit in the window, with the masthead, the controls and a hint. */
main {
  width: min(100%, max(60rem, (100dvh - 8.5rem) * 1280 / 780));
  margin-inline: auto;
}

/* If this were inherited, every tube would be restyled whenever the camera moved. */
@property --pan { syntax: "<number>"; inherits: false; initial-value: 0; }

.gas-red { color: #ff4d5e; }
.gas-orange { color: #ff9440; }
.gas-gold { color: #ffd84d; }
.gas-green { color: #4dee8c; }
.gas-cyan { color: #3fe0f0; }
.gas-blue { color: #5c93ff; }
.gas-violet { color: #b57bff; }
.gas-pink { color: #ff66c4; }
.gas-white { color: #ffe9c2; }

/* A tube is one path stroked three times: a haze, the colored glass and a hot core. */
.neon { --bore: 3.2px; fill: none; stroke: currentColor; stroke-linecap: round; stroke-linejoin: round; }
.neon.fine { --bore: 2px; }
.neon.lettering { --bore: 1.45px; }
.neon .haze { stroke-width: calc(var(--bore) * 3.2); stroke-opacity: 0; }
.neon .glass { stroke-width: var(--bore); stroke-opacity: var(--unlit, 0.17); }
.neon .core { stroke-width: calc(var(--bore) * 0.36); stroke: #fff; stroke-opacity: 0; }
.neon.lit .haze { stroke-opacity: 0.16; }
.neon.lit .glass { stroke-opacity: 1; }
.neon.lit .core { stroke-opacity: 0.85; }

.engraved { fill: #d9cba6; font: 700 11px var(--font-heading); letter-spacing: 0.12em; text-anchor: middle; }

/* A hotspot's ring is its target, and shows when it's hovered over or has the focus. */
.hotspot { cursor: pointer; outline: none; }
.hotspot .ring { fill: transparent; stroke: transparent; stroke-width: 2; }
.hotspot:hover .ring { stroke: #ffffff88; }
.hotspot.target .ring { stroke: #9fe3ff99; stroke-dasharray: 4 4; }
.hotspot.hinted .ring { stroke: #7df0ab; stroke-width: 3.5; stroke-dasharray: none; }
.hotspot.held .ring { fill: #9fe3ff22; stroke: #9fe3ff; stroke-width: 3; stroke-dasharray: none; }
.hotspot:focus-visible .ring { stroke: #fff; stroke-width: 3; }
