// Everything in the street that doesn't glow: the sky, the buildings and the road.
import ./plots { Plot, fascia, pavement }
import ./shops

const skyline = "M0 330 V120 h38 v-34 h44 v58 h30 v-84 h12 v-22 h3 v22 h40 V330 Z "
  + "M1040 330 V96 h52 v38 h26 v-72 h18 v-26 h3 v26 h30 v90 h30 v-44 h46 v30 h35 V330 Z"

pub view Backdrop(row: [Plot]) {
  <defs>
    <linearGradient id="sky" x2="0" y2="1">
      <stop offset="0" stop-color="#0a0914"/>
      <stop offset="1" stop-color="#35204d"/>
    </linearGradient>
    <radialGradient id="halo">
      <stop offset="0" stop-color="#ffd98a" stop-opacity="0.42"/>
      <stop offset="1" stop-color="#ffd98a" stop-opacity="0"/>
    </radialGradient>
    <radialGradient id="shadow">
      <stop offset="0.72" stop-color="#05040a" stop-opacity="0.96"/>
      <stop offset="1" stop-color="#05040a" stop-opacity="0"/>
    </radialGradient>
    <pattern id="bricks" width="28" height="16" patternUnits="userSpaceOnUse">
      <path d="M0 0.5 h28 M0 8.5 h28 M7 0 v8 M21 8 v8" stroke="#000" stroke-opacity="0.3"/>
    </pattern>
    <pattern id="far-windows" width="39" height="51" patternUnits="userSpaceOnUse">
      <path
        d="M5 6 h4 v6 h-4z M18 23 h4 v6 h-4z M31 23 h4 v6 h-4z M5 40 h4 v6 h-4z"
        fill="#2c2546"
      />
    </pattern>
  </defs>
  <rect width={plots.width} height={pavement} fill="url(#sky)"/>
  <path d={skyline} fill="#131024"/>
  <path d={skyline} fill="url(#far-windows)"/>
  for i, plot in row key i {
    if plot.is_shop() { <Building plot={plot} roof={F64(8 + i * 17 % 16)}/> }
  }
  <rect class="road" y={pavement} width={plots.width} height={plots.height - pavement}/>
  <rect class="pavement" y={pavement} width={plots.width} height="9"/>
}

view Building(plot: Plot, roof: F64) {
  inner = plot.width - 6.0

  <g class="gas-{shops.wording(plot.sign).gas.name}" transform="translate({plot.left + 3.0} 0)">
    <rect class="wall" y={roof} width={inner} height={pavement - roof}/>
    <rect fill="url(#bricks)" y={roof} width={inner} height={fascia - roof}/>
    <rect class="stone" x="-2" y={roof - 4.0} width={inner + 4.0} height="6"/>
    <path class="ironwork" d="M{inner - 6.0} {roof} V{fascia} M0 84 H{inner} M0 190 H{inner}"/>
    <rect class="fascia" x="4" y={fascia} width={inner - 8.0} height="32" rx="3"/>
    <rect class="shop-window" x="8" y={fascia + 38.0} width={inner - 48.0} height="45"/>
    <rect class="door" x={inner - 33.0} y={fascia + 38.0} width="25" height="54"/>
    <rect class="shop-window" x={inner - 28.0} y={fascia + 44.0} width="15" height="20"/>
  </g>
}
