.cellar {
  overflow-x: auto;
  border-top: 5px solid #2c2622;
  border-radius: 0 0 10px 10px;
  background: radial-gradient(90% 120% at 50% 0, #33271d, #15100d);
  user-select: none;
}

.cellar > svg { display: block; width: 100%; min-width: 60rem; max-width: none; will-change: transform; }

.panel { fill: #171b1d; stroke: #343b3f; stroke-width: 1.5; }
.panel.sealed { fill: #251718; stroke: #59302f; }
.nameplate { fill: var(--paper); stroke: #6d5320; }
.name { fill: #2a2015; font: 700 11.5px var(--font-heading); text-anchor: middle; }
.board { fill: #43301f; stroke: #241910; stroke-width: 2; }
.peg { fill: #b9c2c9; }
.vacancy { fill: none; stroke: #eadfc377; stroke-width: 1.5; stroke-dasharray: 4 5; }

.outline { fill: #12303dcc; stroke: #9fe3ff; stroke-width: 1.5; pointer-events: none; }
.outline text { fill: #fff; stroke: none; font-size: 13px; font-weight: 700; text-anchor: middle; }

.seal rect { fill: #a3282b; stroke: #4c1113; }
.seal { pointer-events: none; }

.cellar[inert] { opacity: 0.45; transition: opacity 1s; }
