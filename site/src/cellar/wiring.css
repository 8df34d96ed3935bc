.lead { stroke: #8a5636; stroke-width: 2.5; }
.lead.live { stroke: #ff9d54; }
.socket { fill: #050505; stroke: var(--brass); stroke-width: 4; }

.sheath { fill: none; stroke: #000; stroke-opacity: 0.6; stroke-width: 8; }
.strand { fill: none; stroke: color-mix(in srgb, currentColor 42%, #111); stroke-width: 3.6; }
.live .sheath { stroke: currentColor; stroke-opacity: 0.25; }
.live .strand { stroke: currentColor; }
.gland { fill: #cfc8b8; }

.plug circle { fill: #17130f; stroke: currentColor; stroke-width: 2; }
.plug text { fill: #fff; font-size: 13px; font-weight: 700; text-anchor: middle; }
.plug.live circle { fill: currentColor; }
.plug.live text { fill: #100c08; }

.slate { fill: #262b30; stroke: #41494f; stroke-width: 1.5; }
.jaws { fill: var(--brass); }
.blade { stroke: #e58c55; stroke-width: 6; stroke-linecap: round; }
.handle { stroke: #b3302f; stroke-width: 12; stroke-linecap: round; }
