// A part of the drawing that works as a button, for the pointer and the keyboard alike.
pub view Hotspot(label: Str, children: view(), on.press, ...g) {
  <g
    class="hotspot"
    role="button"
    tabindex="0"
    aria-label={label}
    data-tip={label}
    on.click={on.press()}
    on.keydown.enter={on.press()}
    on.keydown.space.prevent={on.press()}
    ...
  >
    children()
  </g>
}
