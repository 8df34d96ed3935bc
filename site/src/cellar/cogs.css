.change-gear, .wheel, .idler { fill-rule: evenodd; stroke: #0d0b0a; stroke-linejoin: round; }
.wheel { fill: #46505a; }
.idler { fill: #6b7680; }
.arm { stroke: #2d353c; stroke-width: 13; stroke-linecap: round; }

.gear-tiny { fill: #d9d2c0; }
.gear-small { fill: #5fae97; }
.gear-medium { fill: #d3a748; }
.gear-large { fill: #c9744a; }

.hub { fill: #1b1714; stroke: #ffffff40; }
.teeth { fill: var(--paper); font-size: 11px; font-weight: 700; text-anchor: middle; }
