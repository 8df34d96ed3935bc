.casting { fill: #2f5a4e; stroke: #10201c; stroke-width: 2; }
.well { fill: #0e1211; stroke: #4d8574; }
.windings { fill: none; stroke: #b8683a; stroke-width: 17; stroke-dasharray: 7 3; }
.sprocket { fill: #39424a; }
.shaft { fill: #b9c2c9; }
.chain { fill: none; stroke: #3d444a; stroke-width: 2; }
.links { fill: none; stroke: #69727a; stroke-width: 4; stroke-dasharray: 5 7; stroke-linecap: round; }
