// A part of the drawing that works as a button, for the pointer and the keyboard alike. A key
// presses it once, however long it's held.
pub view Hotspot(label: Str, children: view(), on.press, ...g) {
  <g
    class="hotspot"
    role="button"
    tabindex="0"
    aria-label={label}
    data-tip={label}
    on.click={on.press()}
    on.keydown.enter={if not event.repeat { on.press() }}
    on.keydown.space.prevent={if not event.repeat { on.press() }}
    ...
  >
    children()
  </g>
}
