.chart { margin: 0.3rem 0 2rem; padding: 0.8rem 1rem; border: 1px solid #262238; border-radius: 10px; background: #100e1c; }
h2 { display: inline; margin-right: 0.8rem; color: var(--paper); font-size: 1.08rem; }
p { display: inline; color: #a49cb6; font-size: 0.8rem; }
.paper { margin-top: 0.5rem; overflow-x: auto; user-select: none; }
svg { display: block; width: 100%; min-width: 56rem; max-width: none; }

.rule { stroke: #2c2840; }
.tick { fill: #a49cb6; font-size: 11px; text-anchor: middle; }
.tag { fill: currentColor; font-size: 13px; font-weight: 700; text-anchor: end; }
.tube-name { fill: #cfc6dd; font-size: 13px; }
.relay-name { fill: var(--coin); font-size: 11px; font-style: italic; text-anchor: end; }

.block-raised, .block-filed { cursor: pointer; font-size: 10.5px; }
.block-raised rect, .block-filed rect { fill: transparent; stroke: currentColor; stroke-opacity: 0.5; }
.block-raised text, .block-filed text { fill: #a49cb6; }
.block-filed rect { stroke-dasharray: 2 3; }
.lit rect { fill: color-mix(in srgb, currentColor 48%, #100e1c); stroke: #100e1c; stroke-opacity: 1; }
.lit text { fill: #fff; }
.lit.block-filed rect { stroke: currentColor; }
.block-raised:hover rect, .block-filed:hover rect, .lit.block-filed:hover rect { stroke: #fff; }

.trace, .fall, .now { fill: none; pointer-events: none; }
.trace { stroke: #fff6df; stroke-width: 2.5; stroke-linecap: round; }
.fall { stroke: #fff; stroke-width: 3.2; stroke-linecap: round; }
.traveled { opacity: 0.35; }
.now { stroke: #ffffff30; stroke-width: 11; }
