.case { fill: #1f2a30; stroke: #56646c; stroke-linejoin: round; }
.relay-contrary .case { stroke: #f08fb4; stroke-width: 1.6; }
.relay-slow .case { stroke: #8fd9b6; stroke-width: 1.6; }
.coil { fill: #7d4527; }
.turns { stroke: #0008; }
.post, .armature { fill: none; stroke: #9aa3ab; stroke-width: 2; stroke-linecap: round; }
.point { fill: #9aa3ab; }
.fed .coil { fill: #ff9d54; }
.closed .case { fill: #2d4652; }
.closed .armature { stroke: #fff; }
.closed .point { fill: #fff; stroke: #9fe3ff66; stroke-width: 6; }
