.wall { fill: color-mix(in srgb, currentColor 5%, #110f1d); }
.stone { fill: #252138; }
.ironwork { fill: none; stroke: #08070f; stroke-width: 3; }
.fascia, .door { fill: #08070f; stroke: #29243c; }
.shop-window { fill: color-mix(in srgb, currentColor 9%, #07060d); stroke: #2c2740; stroke-width: 2; }
.pavement { fill: #262238; }
.road { fill: #0d0c18; }
