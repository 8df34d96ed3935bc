// The rain, and the puddles that it leaves.
import ./plots { height, pavement, width }

const puddles = "M20 362 q10 -18 110 -17 t170 3 q80 -6 130 6 t-10 26 q20 22 -90 24 t-150 -4 q-120 8 -140 -12 t-20 -26 Z "
  + "M470 358 q30 -16 150 -13 t180 5 q40 12 0 26 q30 24 -90 27 t-170 -6 q-70 -2 -50 -18 t-20 -21 Z "
  + "M838 360 q20 -17 130 -15 t190 1 q110 0 104 20 t-50 18 q0 22 -130 20 t-170 -8 q-70 -4 -56 -16 t-18 -20 Z"

// Goes over the reflections, and dulls them everywhere but in the puddles.
pub view Tarmac() {
  <path class="tarmac" d="M0 {pavement + 9.0} H{width} V{height} H0 Z {puddles}"/>
  <path class="water" d={puddles}/>
}

pub view Rain() {
  for i in 0..14 {
    <div
      class="ripple"
      style.left="{4 + i * 37 % 92}%"
      style.top="{87 + i * 5 % 9}%"
      style.animation-delay="{i * -310}ms"
    ></div>
  }
  <svg class="rain" viewBox="0 0 {width} {height * 2.0}">
    <pattern id="drops" width="173" height={height / 2.0} patternUnits="userSpaceOnUse">
      <path d="M12 10 v22 M49 120 v16 M77 61 v26 M103 170 v18 M131 28 v14 M158 99 v24 M30 168 v12"/>
    </pattern>
    <rect width={width} height={height * 2.0} fill="url(#drops)"/>
  </svg>
}
