.base { fill: #b98f3e; }
.tooth-raised { fill: #e0bd6b; stroke: #6d5320; }
.tooth-filed { fill: none; stroke: #e0bd6b99; stroke-dasharray: 2 3; }
text { font-size: 11px; font-weight: 700; text-anchor: middle; }
.number-raised { fill: #3a2908; }
.number-filed { fill: #b39a5e; }
