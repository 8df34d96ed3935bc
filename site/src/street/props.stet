// The things that change hands at the window.
import ../point { ring }
import ./neon { Stroke, fine }

pub type Prop = nothing | coin | note | bun

pub table strokes(prop: Prop) -> List<Stroke> {
  :nothing => []
  :coin    => [fine(:gold, "{ring(0, 0, 5.5)} M0 -2 v4")]
  :note    => [fine(:green, "M-13 -2 h25 v14 h-25 z {ring(-0.5, 5, 3.5)} M-9 5 h1 M7 5 h1")]
  :bun     => [fine(:white, "M-9 6 q-1 -13 9 -13 t9 13 z M0 -7 v4 M-4 -6 l-1 4 M4 -6 l1 4")]
}
