.disc, .lobe-raised { fill: #e0bd6b; stroke: #6d5320; stroke-linejoin: round; }
.disc { fill: #b98f3e; }
.lobe-filed { fill: transparent; stroke: #e0bd6b99; stroke-dasharray: 2 3; }
.stamp { fill: #4a3510; font-size: 9px; font-weight: 700; text-anchor: middle; }
.nut { fill: #4b545c; stroke: #1b1714; }

.rod { fill: #c8d0d6; stroke: #14181b; }
.bracket { fill: #7a4a2e; }
.contact { fill: #9aa3ab; }
.spark { fill: #9fe3ff; opacity: 0; }
.closed .contact { fill: #fff; }
.closed .spark { opacity: 0.25; }
.lobe { cursor: pointer; }
.lobe:hover { stroke: #fff; }
